import ./records { Room }
import ./testing/fixtures { day_of, occupied, overnight, room_charge, sample_day, stay }
import ./testing/offering { accept_best }

test "the day can close once each mismatch is explained or handed over" {
  var audit = Audit(sample_day())
  for _ in 0..6 { audit.decide(accept_best(audit.day)) }
  left = mismatches.find(audit.day)
  expect left.map(mismatch => mismatch.room) == ["440"] and not audit.can_close()

  audit.decide(:request(Check { by: :housekeeping, about: left }))
  expect audit.can_close() and audit.lapsed == []
  expect audit.day.total() == 1553.30  // 1664.10 - 46.80 + 119 - 54 - 129
}

test "undo takes back the last decision alone" {
  var audit = Audit(sample_day(), [:note("Lift 2 is out")])
  audit.decide(accept_best(audit.day))
  audit.undo()
  expect audit.day == sample_day() and audit.notes == ["Lift 2 is out"]
  audit.undo()
  audit.undo()
  expect audit.decisions == []
}

test "accepting twice doesn't bill twice" {
  day = day_of([("214", Room { stays: [overnight("Ito")] })])
  audit = Audit(day, [accept_best(day), accept_best(day)])
  expect audit.day.total() == 129 and audit.lapsed.size == 1
}

test "a double entry lapses if a new export shows a second stay, or lacks the room" {
  room = Room { stays: [overnight("Ito")], charges: [room_charge("C1"), room_charge("C2")] }
  two_stays = Room { ..room, stays: room.stays + [stay("Roy", :day, "06:00", "14:00")] }
  exported_again = day_of([each(("214", two_stays), ("305", room))])
  audit = Audit(exported_again, [accept_best(day_of([("214", room)]))])
  expect audit.day == exported_again and audit.lapsed.size == 1 and audit.accepted == []
}

test "a check doesn't cover a mismatch that turns up later" {
  about = mismatches.find(day_of([("440", Room { reports: [occupied("21:00")] })]))
  later = day_of([("440", Room { reports: [occupied("21:00")], charges: [room_charge("C1")] })])
  expect not Audit(later, [:request(Check { by: :desk, about })]).can_close()
}
