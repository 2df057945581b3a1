// A guest whose room was found empty, as a no-show or after leaving early.
import server/scenarios
import ../records { Room }
import ../testing/fixtures {
  at, bo, credited_bill, cy, day_of, empty, extra, occupied, overnight, room_charge, stay, tax,
}
import ../testing/offering { causes, expect_best, first_offers }
import ../testing/sittings { at_the_hotel, handover_notes, in_108, instructions, sit }

test "a guest who never came isn't billed" {
  ito = overnight("Ito")
  room = Room {
    stays: [ito],
    reports: [empty("18:00"), empty("23:00")],
    charges: [room_charge("C1")],
  }

  expect_best(day_of([("214", room)]), :no_show(ito.booking), clears: 2, change: -129)
}

test "a guest who bought something isn't a no-show, and still pays" {
  ito = overnight("Ito")
  room = Room {
    stays: [ito],
    reports: [empty("23:00")],
    charges: [extra("C1", "16:00"), room_charge("C2")],
  }

  expect causes(first_offers(day_of([("214", room)]))).size == 1
  expect_best(day_of([("214", room)]), :left_early(ito.booking), clears: 1)
}

test "a no-show doesn't take the charge of the room's other guest" {
  ito = stay("Ito", :day, "06:00", "14:00")
  charges = [room_charge("C1", time: each("14:30", "02:00"))]
  room = Room { stays: [ito, overnight("Roy")], reports: [empty("10:00")], charges }
  expect_best(day_of([("214", room)]), :no_show(ito.booking), clears: 2)
}

test "a guest who left a day early isn't billed for the night" {
  ito = stay("Ito", :night, "05 15:00", "08 11:00")
  room = Room {
    stays: [ito],
    reports: [empty("10:00"), empty("21:00")],
    charges: [room_charge("C1")],
  }

  expect_best(day_of([("214", room)]), :left_early(ito.booking), clears: 2, change: -129)
}

test "a guest who left a day early isn't taxed for the night" {
  ito = stay("Ito", :night, "05 15:00", "08 11:00")
  room = Room {
    stays: [ito],
    reports: [empty("10:00")],
    charges: [room_charge("R1"), tax("T1", 12.90)],
  }

  expect_best(day_of([("214", room)]), :left_early(ito.booking), clears: 1, change: -141.90)
}

test "a guest who left early but owes the night keeps the tax, though billed twice" {
  bill = [room_charge("R1"), tax("T1", 12.90), room_charge("R2")]
  room = Room {
    stays: [overnight("Ito")],
    reports: [occupied("21:00"), empty("01:00")],
    charges: if each(false, true) { bill + [tax("T2", 12.90)] } else { bill },
  }

  expect first_offers(day_of([("214", room)]))
      .map(explanation => explanation.proposal.fix.corrections)
    == [[:change_departure(overnight("Ito"), at("01:00"))]]
}

test "a no-show is refunded a bill whose room charge and tax were both credited" with scenarios {
  room = Room { stays: [cy()], reports: [empty("22:00")], charges: credited_bill(1, 99, 30) }
  at_the_hotel(in_108(room), () => {
    sit("", ["No-show: Cy never came to 108"]).interrupt()
    sit("a").close()
    expect handover_notes().contains("total 0.00")
    expect instructions().count(each => each.starts_with("Void")) == 4
  })
}

test "a no-show and an early departure that tie are pointed out, and the arrows go round them"
    with scenarios {
  (no_show, left) = ("No-show: Bo never came to 108", "Bo left 108 without checking out")
  tie = "Another clears as much or more. Press o to compare."
  (right_arrow, left_arrow) = ("\x1b[C", "\x1b[D")
  room = Room { stays: [bo()], reports: [empty("22:00")], charges: [room_charge("R1")] }
  at_the_hotel(in_108(room), () => {
    sitting = sit("", ["explanation 1 of 2", no_show, tie])
    sitting.press(right_arrow, ["explanation 2 of 2", left, tie])
    sitting.press(right_arrow, ["explanation 1 of 2", no_show])
    sitting.press(left_arrow, ["explanation 2 of 2", left])
    sitting.press("a", ["All clear", "total 129.00"])
  })
}
