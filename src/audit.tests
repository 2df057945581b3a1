import server/scenarios { write_file }
import ./corrections { Fix }
import ./exports { Exports }
import ./records { Room }
import ./testing/fixtures {
  bill, bo, cy, day_of, ito, occupied, overnight, refunded_night, room_charge, roy, sample,
  sample_day, stay, tax,
}
import ./testing/offering { accept_best }
import ./testing/sittings { at_the_hotel, export, exports_of, handover_notes, sit }

test "the day can close once each mismatch is explained or handed over" {
  var audit = Audit(sample_day())
  for _ in 0..6 { audit.decide(accept_best(audit.day)) }
  left = mismatches.find(audit.day)
  expect left.map(mismatch => mismatch.room) == ["440"] and not audit.can_close()

  audit.decide(:request(Check { by: :housekeeping, about: left }))
  expect audit.can_close() and audit.lapsed == []
  expect audit.day.total() == 1553.30  // 1664.10 - 46.80 + 119 - 54 - 129
}

test "undo takes back the last decision alone" {
  var audit = Audit(sample_day(), [:note("Lift 2 is out")])
  audit.decide(accept_best(audit.day))
  audit.undo()
  expect audit.day == sample_day() and audit.notes == ["Lift 2 is out"]
  audit.undo()
  audit.undo()
  expect audit.decisions == []
}

test "accepting twice doesn't bill twice" {
  day = day_of([("214", Room { stays: [overnight("Ito")] })])
  audit = Audit(day, [accept_best(day), accept_best(day)])
  expect audit.day.total() == 129 and audit.lapsed.size == 1
}

test "a double entry lapses if a new export shows a second stay, or lacks the room" {
  room = Room { stays: [overnight("Ito")], charges: [room_charge("C1"), room_charge("C2")] }
  two_stays = Room { ..room, stays: room.stays + [stay("Roy", :day, "06:00", "14:00")] }
  exported_again = day_of([each(("214", two_stays), ("305", room))])
  audit = Audit(exported_again, [accept_best(day_of([("214", room)]))])
  expect audit.day == exported_again and audit.lapsed.size == 1 and audit.accepted == []
}

test "a check doesn't cover a mismatch that turns up later" {
  about = mismatches.find(day_of([("440", Room { reports: [occupied("21:00")] })]))
  later = day_of([("440", Room { reports: [occupied("21:00")], charges: [room_charge("C1")] })])
  expect not Audit(later, [:request(Check { by: :desk, about })]).can_close()
}

test "a saved decision to void the second stay's tax lapses" {
  day = day_of([("108", Room { stays: [ito(), roy()], charges: bill(1) + bill(2) })])
  fix = Fix { from: "108", to: "108", corrections: [:void_charge(tax("T2"))] }
  night = Audit(day, [:accept(Proposal { cause: :entered_twice(tax("T2")), fix })])
  expect night.day == day and night.lapsed.size == 1
}

test "a correction that billing has since made isn't made again" with scenarios {
  at_the_hotel(sample(), () => {
    sit("aa", ["total 1617.30"]).quit()
    credited = sample().charges + "C221,220,2027-01-08 02:50,restaurant,-46.80\n"
    export(Exports { ..sample(), charges: credited })
    sit("", ["records have changed: 1 accepted explanation", "corrections 0.00, total 1617.30"])
      .quit()
  })
}

// An older program raised Cy's misposted 99.00 to Bo's refunded rate, and then posted Cy's night.
const older_night: Str = embed "../test/older-audit.json"

test "an older night opens, and drops just the explanation that's no longer offered"
    with scenarios {
  var host = Room { stays: [bo()], charges: refunded_night(129) + [room_charge("R2", 99)] }
  var guest = Room { stays: [cy()] }
  host.stays[0].booking.id = "B2"
  guest.stays[0].booking.id = "B3"
  at_the_hotel(exports_of([("108", host), ("305", guest)]), () => {
    write_file("hotel/2027-01-07-audit.json", older_night)
    sit("", ["Dropped", "1 accepted explanation", "108  wrong rate", "total 198.00"]).interrupt()
    sit("cb").close()
    expect handover_notes().ends_with("records changed\n- Wrong rate posted in 108\n")
  })
}
