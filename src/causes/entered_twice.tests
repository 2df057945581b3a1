// A charge that was entered twice, and what's voided with it.
import ../audit { Audit }
import ../documents
import ../explanations { Explanation }
import ../mismatches
import ../records { Charge, Room }
import ../testing/drawn { Slot }
import ../testing/drawn_rooms { Guests, faultless_room }
import ../testing/fixtures {
  bill, day_of, ito, levy, overnight, parking, prices, room_charge, roy, stay,
}
import ../testing/jumbled { Hour, Record, jumbled_day }
import ../testing/offering {
  after_one_accept, causes, expect_best, expect_close, explained, first_offers, offers,
}

test "a charge that was entered twice is voided" {
  charges = [room_charge("C1"), room_charge("C2")]
  day = day_of([("214", Room { stays: [overnight("Ito")], charges })])
  expect_best(day, :entered_twice(room_charge("C2")), clears: 1, change: -129)
}

test "of two equal charges for two stays, one is corrected and neither is voided" {
  ito = stay("Ito", :day, "06:00", "14:00", 79)
  charges = [room_charge("C1"), room_charge("C2")]
  day = day_of([("214", Room { stays: [ito, overnight("Roy")], charges })])
  expect causes(first_offers(day)).size == 1
  expect_best(day, :wrong_amount(ito.booking, room_charge("C2")), clears: 1, change: -50)
}

test "stays that each have one charge are never offered a double entry" (
  stays: List<(Slot, Slot, Hour)>,
) {
  var entries = List<Record>()
  for index, (rate, amount, hour) in stays.first_items(4) {
    entries += [:booked(0, :day, 12 + 3 * index, 1, rate % 2), :charged(0, hour, true, amount % 2)]
  }

  day = jumbled_day(entries)
  for mismatch in mismatches.find(day) {
    expect explanations.offer(day, mismatch).all(each => each.proposal.cause is :wrong_amount(_, _))
  }
}

test "a batch that ran again is voided with its tax, and nothing else" {
  charges = bill(1) + bill(2, 99, "02:20") + [parking("02:20")]
  night = after_one_accept(day_of([("108", Room { stays: [roy()], charges })]))
  expect night.day.room("108").charges == bill(1) + [parking("02:20")]
  expect night.day.total() == 123.90
  expect documents.correction_rows(night).map(row => row[2]) == ["-99.00", "-9.90"]
}

test "a duplicate leaves the tax beside it if that's the only one" {
  charges = [room_charge("R1", 99)] + bill(2, 99, "02:20") + [parking("02:20")]
  expect_close([roy()], charges, total: 123.90, voiding: [charges[1]])
}

test "two stays' batches that ran again are voided in any order" {
  charges = bill(1) + bill(2) + bill(3, 99, "02:20") + bill(4, 99, "02:20")
  var night = Audit(day_of([("108", Room { stays: [ito(), roy()], charges })]))
  while not night.can_close() { night.decide(:accept(each(offers(night.day)).proposal)) }
  expect night.day.room("108").charges == bill(1) + bill(2) and night.day.total() == 217.80
}

test "a duplicate takes its tax, but not a free stay's levy" {
  stays = [ito(0), roy()]
  again: List<Charge> =
    each([room_charge("R3", 99)], bill(3, 99, "02:20") + [levy("L3", "02:20"), levy("L4", "02:20")])
  charges = bill(2) + [levy("L1"), levy("L2")] + again
  expect explained(Room { stays, charges }).total() == 116.90
}

test "a bill that ran again is voided with its parking, though the other stay has none" {
  right = bill(1) + bill(2) + [parking("02:00")]
  charges = right + bill(3, 99, "02:20") + [Charge { ..parking("02:20"), id: "P3" }]
  night = after_one_accept(day_of([("108", Room { stays: [ito(), roy()], charges })]))
  expect night.day.room("108").charges == right
}

table Lag        | length: Duration {
  no_time        | 0s
  five_minutes   | 5m
  twenty_minutes | 20m
}

fn voids_room_charge(offered: Explanation) -> Bool {
  offered.proposal.cause is :entered_twice(charge) and charge.is_for_room()
}

test "whichever bills are posted again, a queue that's emptied leaves each guest billed once" (
  guests: Guests,
  is_posted_again: [Bool; 3],
  lag: Lag,
  choices: [u8; 9],
) {
  room_charges_first = each(true, false)
  right = faultless_room(guests)
  var room = right
  for index, charge in right.charges {
    if is_posted_again[index / 3] {
      room.charges.push(Charge { ..charge, id: "{charge.id}b", at: charge.at + lag.length })
    }
  }

  var night = Audit(day_of([("108", room)]))
  for choice in choices {
    var offered = offers(night.day)
    if offered.is_empty() { break }
    if room_charges_first and offered.any(voids_room_charge) { offered.retain(voids_room_charge) }
    night.decide(:accept(offered[choice % offered.size].proposal))
  }

  (billed, owed) = (prices(night.day.room("108").charges), prices(right.charges))
  for price in owed {
    expect billed.count(other => other == price) >= owed.count(other => other == price)
  }

  // Once a tax is voided by itself, the room charges may not have one each, and then the rest stay.
  if room_charges_first and night.can_close() { expect billed == owed }
}
