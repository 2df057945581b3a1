import ./testing/fixtures { sample_day, today }

test "a room's records are interleaved by time" {
  expect of(sample_day().room("214")).map(event => "{today().show(event.at)} {event.text}") == [
    "14:10 Ngozi Okafor in, night 149.00",
    "15:05 laundry 12.00 (C203)",
    "16:00 occupied",
    "21:40 empty",
    "02:00 room charge 149.00 (C212)",
    "Jan 9 11:00 Ngozi Okafor out",
  ]
}
