import ./fixtures { day_of, empty, extra, occupied, overnight, room_charge, stay }
import ./proposals { Cause }
import ./records { Money, Room }

// What's offered for the day's first mismatch.
fn offered(day: Day) -> List<Explanation> { offer(day, mismatches.find(day)[0]) }

fn causes(day: Day) -> List<Cause> { offered(day).map(explanation => explanation.proposal.cause) }

// Expects the best explanation of every mismatch to be this one, which clears the whole day.
fn expect_best(day: Day, cause: Cause, clears: Int, change: Money = 0) {
  found = mismatches.find(day)
  expect found.size == clears
  for mismatch in found {
    best = offer(day, mismatch)[0]
    expect best.proposal.cause == cause
    expect best.clears.size == clears
    fixed = corrections.apply(day, best.proposal.fix) else panic("it was refused")
    expect mismatches.find(fixed) == []
    expect fixed.total() == day.total() + change
  }
}

test "a charge that was entered twice is voided" {
  charges = [room_charge("C1"), room_charge("C2")]
  day = day_of([("214", Room { stays: [overnight("Ito")], charges })])
  expect_best(day, :entered_twice(room_charge("C2")), clears: 1, change: -129)
}

test "a charge that was never posted is posted" {
  day = day_of([("214", Room { stays: [overnight("Ito")] })])
  expect_best(day, :never_posted(overnight("Ito").booking), clears: 1, change: 129)
}

test "of two equal charges for two stays, one is corrected and neither is voided" {
  ito = stay("Ito", :day, "06:00", "14:00", 79)
  charges = [room_charge("C1"), room_charge("C2")]
  day = day_of([("214", Room { stays: [ito, overnight("Roy")], charges })])
  expect causes(day).size == 1
  expect_best(day, :wrong_amount(ito.booking, room_charge("C2")), clears: 1, change: -50)
}

test "charges under swapped digits move together" {
  charges = [extra("C1", "20:00"), room_charge("C2")]
  day = day_of([("412", Room { charges }), ("421", Room { stays: [overnight("Ito")] })])
  expect_best(day, :wrong_room(charges), clears: 3)
}

test "swapped digits come before a double entry that would leave a room unbilled" {
  charges = [room_charge("C1"), room_charge("C2")]
  day = day_of([
    ("412", Room { stays: [overnight("Roy")], charges }),
    ("421", Room { stays: [overnight("Ito")] }),
  ])
  expect causes(day) == [:wrong_room([room_charge("C2")]), :entered_twice(room_charge("C2"))]
}

test "swapped digits come before a room that merely has the same rate" {
  day = day_of([
    ("412", Room { charges: [room_charge("C1")] }),
    ("413", Room { stays: [overnight("Roy")] }),
    ("421", Room { stays: [overnight("Ito")] }),
  ])
  expect offered(day).map(explanation => explanation.proposal.fix.to) == ["421", "413"]
}

test "a charge isn't moved to a room where it would be wrong too" {
  billed = Room { stays: [overnight("Ito")], charges: [room_charge("C2")] }
  target = each(billed, Room { stays: [overnight("Ito", 149)] }, Room {})
  expect causes(day_of([("412", Room { charges: [room_charge("C1")] }), ("421", target)])) == []
}

test "housekeeping swapped a room's digits" {
  ito = Room {
    stays: [overnight("Ito")],
    reports: [occupied("17:00")],
    charges: [room_charge("C1")],
  }

  day = day_of([("412", Room { reports: [occupied("21:00")] }), ("421", ito)])
  expect_best(day, :swapped_report(occupied("21:00")), clears: 1)
}
