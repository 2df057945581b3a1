import ./testing/fixtures { at, stay, today }

fn is_due(kind: StayKind, from: Str, until: Str) -> Bool {
  stay("Ito", kind, from, until).is_due(today())
}

test "a night stay is due for each night, and not on the day that it leaves" {
  expect is_due(:night, "15:00", "08 11:00")
  expect is_due(:night, "02:59", "08 11:00")
  expect is_due(:night, "05 15:00", "01:00")
  expect not is_due(:night, "06 15:00", "11:00")
  expect not is_due(:night, "08 03:00", "09 11:00")
}

test "a daytime stay is due once" {
  expect is_due(:day, "09:00", "16:00")
  expect not is_due(:day, "07 02:00", "09:00")
}

test "a crew is due for each 24 hours that it begins" {
  expect is_due(:crew, "05:00", "23:00")
  expect not is_due(:crew, "07 02:00", "01:30")
  expect not is_due(:crew, "06 14:00", "14:00")
  expect is_due(:crew, "06 14:00", "14:01")
}

test "over all its days, a crew pays for just the periods that it began" (start: u8, length: u8) {
  from = at("03:00") + 30m * Int(start)
  booking = Booking { id: "B1", guest: "Crew", kind: :crew, arrives: from, rate: 95 }
  crew = Stay { booking, from, until: from + 30m * (Int(length) + 1) }
  days = List.filled_by(20, n => Hours { start: at("01 03:00") + 24h * n })
  expect days.count(hours => crew.is_due(hours)) == (Int(length) + 1).ceil_div(48)
}

test "a crew may leave three hours off its time, and others one" {
  crew = stay("Crew", :crew, "09:00", "22:00")
  expect crew.surely_covers(at("18:59")) and not crew.surely_covers(at("19:00"))
  expect crew.may_cover(at("01:00")) and not crew.may_cover(at("01:01"))

  guest = stay("Ito", :day, "09:00", "22:00")
  expect guest.surely_covers(at("20:59")) and not guest.surely_covers(at("21:00"))
  expect guest.may_cover(at("23:00")) and not guest.may_cover(at("23:01"))
}

test "stays that follow each other don't clash" {
  first = stay("Ito", :day, "09:00", "16:00")
  expect not first.clashes_with(stay("Roy", :night, "16:00", "08 11:00"))
  expect first.clashes_with(stay("Roy", :night, "12:00", "08 11:00"))
}
