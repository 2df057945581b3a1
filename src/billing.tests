// Which extras are stray or entered twice, and which charge a credit cancels.
import random
import ./testing/drawn_rooms { Guests, faultless_room }
import ./testing/fixtures {
  bill, credit, extra, ito, levy, problems_of, room_charge, roy, stay, tax,
}
import ./testing/offering { expect_close }

test "each of two stays in a room has its own tax" {
  expect_close([ito(), roy()], bill(1) + bill(2), total: 217.80)
}

test "a tax within a minute of its room charge isn't stray, though the guest has left" {
  charges = [room_charge("R1", 99), tax("T1", time: each("02:00", "01:59", "02:01"))]
  expect_close([ito()], charges, total: 108.90)
}

test "a tax that's further from its room charge is an ordinary extra" {
  far = tax("T1", time: each("02:02", "01:58", "08 02:01:01"))
  expect problems_of([ito()], [room_charge("R1", 99), far]) == [:stray(far)]
}

test "two crews each pay a flat levy, minutes apart" {
  crews = [
    stay("Air A", :crew, "06:15", "17:00", 89),
    stay("Air B", :crew, "20:30", "08 14:00", 95),
  ]
  charges = [room_charge("R1", 89), levy("L1"), room_charge("R2", 95, "02:05"), levy("L2", "02:05")]
  expect_close(crews, charges, total: 192)
}

test "a third tax for two stays is a duplicate, wherever it's listed" {
  var charges = bill(1) + bill(2)
  charges.insert(each(0..5), tax("T3"))
  expect_close([ito(), roy()], charges, total: 217.80, voiding: [tax("T3")])
}

test "a second tax for one stay is a duplicate" {
  guest = each(roy(), ito())
  expect_close([guest], bill(2) + [tax("T3")], total: 108.90, voiding: [tax("T3")])
}

test "an ordinary extra is still a duplicate in a room with two stays" {
  (first, again) = (extra("E1", "21:00", 12), extra("E2", "21:01", 12))
  charges = bill(1) + bill(2) + [first, again]
  expect_close([ito(), roy()], charges, total: 229.80, voiding: [again])
}

test "a tax beside a room charge that has no stay is stray" {
  expect problems_of([], bill(1)) == [:stray(room_charge("R1", 99)), :stray(tax("T1"))]
}

test "a tax goes with a room charge at the wrong rate, but not with a spare or a reversed one" {
  wrong = room_charge("R1", 89)
  expect problems_of([ito()], [wrong, tax("T1")]) == [:wrong_rate(ito().booking, wrong)]

  (spare, its_tax) = (room_charge("R2", 99, "02:05"), tax("T2", time: "02:05"))
  charges = bill(1) + [spare, its_tax]
  expect problems_of([ito()], charges) == [:repeated(spare), :stray(its_tax)]
  expect problems_of([roy()], charges) == [:repeated(spare), :repeated(its_tax)]
  expect problems_of([ito()], charges + [room_charge("R3", -99, "02:30")]) == [:stray(its_tax)]
}

test "the earliest taxes stand, whatever their ids" {
  charges = bill(1) + bill(2) + [tax("T3", time: "01:59")]
  expect_close([ito(), roy()], charges, total: 217.80, voiding: [tax("T2")])
}

test "one stay's second tax doesn't make a later stay's only tax the duplicate" {
  charges = bill(1) + [tax("T3")] + bill(2, 99, each("02:05", "02:30"))
  expect_close([ito(), roy()], charges, total: 217.80, voiding: [tax("T3")])
}

test "three taxes that go with three stays all stand, however they're spread" {
  stays = [ito(), stay("Air A", :crew, "15:30", "19:00", 99), roy()]
  charges = bill(1) + [room_charge("R2", 99), tax("T2", time: "02:05")] + bill(3, 99, "02:05")
  expect_close(stays, charges, total: 326.70)
}

test "a lone guest's purchase is a duplicate even if one entry falls beside the room charge" {
  (first, second) = each(("01:55", "02:00"), ("02:00", "02:05"))
  again = extra("E2", second, 12)
  charges = bill(2) + [extra("E1", first, 12), again]
  expect_close([roy()], charges, total: 120.90, voiding: [again])
}

test "a departed guest's tax isn't a duplicate of a stray one" {
  early = tax("T0", time: "01:55")
  expect problems_of([ito()], bill(1) + [early]) == [:stray(early)]
}

test "a credit is for the drink that was rung up twice, and not for a later one" {
  drinks = [extra("E1", "20:00", 8), extra("E2", "20:01", 8), extra("E3", "21:30", 8)]
  expect_close([roy()], bill(1) + drinks + [extra("K1", "22:00", -8)], total: 124.90)
}

test "a batch that's run again and reversed leaves two stays their taxes" {
  stays = [ito(), stay("Air A", :crew, "15:30", "19:00", 99)]
  again = bill(3, 99, "02:20") + [credit("K1", 99, "02:30"), tax("K2", -9.90, "02:30")]
  expect_close(stays, bill(1) + bill(2, 99, each("02:00", "02:05")) + again, total: 217.80)
}

test "records that agree have an empty queue, with any stays' taxes" (guests: Guests, seed: u64) {
  var room = faultless_room(guests), rng = random.new(seed)
  rng.shuffle(edit room.stays)
  rng.shuffle(edit room.charges)
  expect problems_of(room.stays, room.charges) == []
}

test "a levy that's entered twice is found, and every stay keeps one of its own" (
  guests: Guests,
  choice: u8,
) {
  var room = faultless_room(guests)
  again = Charge { ..room.charges[3 * (choice % guests.size) + 2], id: each("A", "Z") }
  room.charges.push(again)
  found = problems_of(room.stays, room.charges)

  // Nothing is called a duplicate around a change of guests.
  around =
    room.stays.count(each => each.may_cover(again.at - 10m) or each.may_cover(again.at + 10m))
  if found.is_empty() and around > 1 { return }

  [:repeated(voided)] = found else panic("expected one duplicate, and found {found}")
  levies = room.charges.filter(charge => charge.item == again.item and charge != voided)
  levied = levies.map(charge => charge.at).sorted()
  billed = room.charges.filter(charge => charge.item == "room").map(charge => charge.at).sorted()
  expect levied.size == billed.size
  for index, time in billed { expect time - 1m <= levied[index] <= time + 1m }
}
