// A missing room charge, and whom it's posted for.
import server/scenarios
import ../explanations
import ../exports { Exports }
import ../mismatches
import ../records { Charge, Day, Room, Stay }
import ../testing/fixtures { at, bo, crew_a, crew_b, day_of, overnight, room_charge, stay }
import ../testing/offering { after, expect_best }
import ../testing/sittings { at_the_hotel, exports_of, handover_notes, in_108, sit }

test "a charge that was never posted is posted" {
  day = day_of([("214", Room { stays: [overnight("Ito")] })])
  expect_best(day, :never_posted(overnight("Ito").booking), clears: 1, change: 129)
}

fn expect_each_is_billed_for_itself(day: Day) {
  for mismatch in mismatches.find(day) {
    :unbilled(booking) = mismatch.problem else continue
    [offered] = explanations.offer(day, mismatch) else panic("there should be just one")
    expect offered.clears == [mismatch]
    expect offered.proposal.fix.corrections is [:post_charge(payer, _)] and payer == booking
    expect_each_is_billed_for_itself(after(day, offered))
  }
}

test "however stays at one rate follow each other, each is offered its own missing charge" {
  var second = crew_b(each("16:00", "17:00", "17:01", "19:00", "20:01"))
  if each(false, true) { second.booking.arrives = at("07:00") }  // It began in another room.
  var stays: List<Stay> = [crew_a(), second]
  if each(false, true) { stays.push(stay("Crew C", :crew, "01:00", "08 09:00", 89)) }
  if each(false, true) { stays.reverse() }
  expect_each_is_billed_for_itself(day_of([("502", Room { stays })]))
}

// Crew B follows Crew A in 502, and stays into the next day.
fn two_crews(charges: [Charge] = []) -> Exports {
  exports_of([("502", Room { stays: [crew_a(), crew_b(leaves: "08 14:00")], charges })])
}

test "a charge at one crew's check-in isn't the last crew's" with scenarios {
  at_the_hotel(two_crews([room_charge("R1", 89, "19:00")]), () => {
    sit("", ["Queue: 1 open", "Crew A isn't billed", "to 502 for Crew A"]).interrupt()
    sit("a").close()
    expect handover_notes().contains("total 178.00")
  })
}

test "two crews that are billed in one batch have an empty queue" with scenarios {
  at_the_hotel(two_crews([room_charge("R1", 89), room_charge("R2", 89)]), () => {
    sit("", ["All clear", "total 178.00"]).interrupt()
  })
}

test "each unbilled crew has one explanation, which bills that crew" with scenarios {
  (keys, first, second) = each(("", "A", "B"), ("j", "B", "A"))
  at_the_hotel(two_crews(), () => {
    sit(keys, ["1 of 1", "Crew {first} isn't billed", "to 502 for Crew {first}"]).interrupt()
    sit("{keys}a", ["Queue: 1 open", "Crew {second} isn't billed", "for Crew {second}"]).interrupt()
    sit("a", ["All clear", "total 178.00"]).interrupt()
  })
}

test "one crew's departure doesn't post a charge that clears the other's mismatch" with scenarios {
  at_the_hotel(two_crews(), () => {
    sit("rdj\r2027-01-08 13:00\rJo\r", ["Refused. This mismatch would remain"]).interrupt()
  })
}

test "an unbilled stay within another at its rate is offered its charge once that one is billed"
    with scenarios {
  at_the_hotel(in_108(Room { stays: [bo(), stay("Eve", :day, "21:00", "01:00")] }), () => {
    sitting = sit("", ["Queue: 3 open", "Booked to both Bo and Eve"])
    sitting.press("jj", ["Eve isn't billed the 129.00 due", "No explanation fits"])
    sitting.press("k", ["Room charge never posted in 108", "to 108 for Bo"])
    sitting.press("a", ["Queue: 2 open", "Eve isn't billed", "to 108 for Eve"])
    sitting.press("a", ["Queue: 1 open", "108  booked twice", "total 258.00"])
  })
}

test "a lone explanation isn't said to tie with another" with scenarios {
  at_the_hotel(in_108(Room { stays: [bo()] }), () => {
    expect not sit("", ["explanation 1 of 1"]).screen().contains("Another clears")
  })
}
