// A room move that the desk didn't record.
import server/scenarios
import ../records { Room }
import ../testing/fixtures {
  at, bo, credited_bill, day_of, di, empty, extra, minibar, occupied, overnight, prices,
  room_charge, stay, tax,
}
import ../testing/offering {
  after, best_offer, billed_after, causes, expect_best, first_offers, offers,
}
import ../testing/sittings { at_the_hotel, exports_of, sit }

test "an unrecorded move clears both rooms, and takes the later charges along" {
  ito = overnight("Ito")
  (early, late) = (extra("C1", "16:00"), extra("C2", "23:00"))
  left = Room {
    stays: [ito],
    reports: [occupied("17:00"), empty("21:00")],
    charges: [early, late, room_charge("C3")],
  }

  entered = Room { reports: [empty("17:05"), occupied("21:10")], charges: [extra("C4", "19:00")] }
  day = day_of([("214", left), ("305", entered)])
  expect_best(day, :room_move(ito.booking), clears: 3)
  expect best_offer(day).proposal.fix.corrections
    == [:move_stay(ito, at("19:00")), :move_charge(late), :move_charge(room_charge("C3"))]
}

test "a move isn't offered if it would create a mismatch, or nobody was seen there" {
  left = Room { stays: [overnight("Ito")], reports: [empty("18:00")], charges: [room_charge("C1")] }
  entered = each(
    Room { reports: [occupied("18:10"), empty("23:00")] },
    Room { stays: [stay("Roy", :night, "22:00", "08 11:00", 0)], reports: [occupied("18:10")] },
    Room { reports: [occupied("09:00")] },
  )
  expect not causes(first_offers(day_of([("214", left), ("305", entered)])))
    .any(cause => cause is :room_move(_))
}

test "a move takes a tax from before the guest came, but not from their time in the old room" {
  time = each("04:00", "15:00")
  charges = [room_charge("R1", time: time), tax("T1", 12.90, time)]
  left = Room { stays: [overnight("Ito")], reports: [occupied("17:00"), empty("21:00")], charges }
  day = day_of([("214", left), ("305", Room { reports: [occupied("21:00")] })])
  expect_best(day, :room_move(overnight("Ito").booking), clears: 2)
  expect billed_after(day, "305").has(12.90) == (time == "04:00")
}

test "a daytime guest who moves takes a tax from check-in, if it's credited after she has left" {
  hers = credited_bill(1, 99, 30, "09:00")
  day = day_of([
    ("108", Room { stays: [di()], reports: [occupied("10:00"), empty("12:00")], charges: hers }),
    ("210", Room { reports: [occupied("12:05")] }),
  ])
  expect prices(after(day, offers(day)[0]).room("210").charges) == prices(hers)
}

test "a credit in a vacant room doesn't show that a missing guest is there" with scenarios {
  // An empty room is reason enough to suspect swapped digits, but only after a no-show.
  (vacant, offered) = each(("410", "explanation 1 of 2"), ("180", "explanation 1 of 4"))
  exports = exports_of([
    ("108", Room { stays: [bo()], reports: [empty("22:00")], charges: [room_charge("R1")] }),
    (vacant, Room { charges: [minibar("K1", "21:00", -8)] }),
  ])
  at_the_hotel(exports, () => sit("", ["No-show: Bo never came to 108", offered]).interrupt())
}
