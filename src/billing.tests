import random
import ./audit { Audit }
import ./corrections { Fix }
import ./mismatches { Problem }
import ./proposals { Cause, Proposal }
import ./records { Report }
import ./testing/drawn_rooms { Guests, Overcharges, credited_room, faultless_room }
import ./testing/fixtures {
  bill, credit, day_of, extra, ito, levy, prices, problems_of, room_charge, roy, stay, tax,
}
import ./testing/offering { expect_close, first_offers }

test "each of two stays in a room has its own tax" {
  expect_close([ito(), roy()], bill(1) + bill(2), total: 217.80)
}

test "a tax within a minute of its room charge isn't stray, though the guest has left" {
  charges = [room_charge("R1", 99), tax("T1", time: each("02:00", "01:59", "02:01"))]
  expect_close([ito()], charges, total: 108.90)
}

test "a tax that's further from its room charge is an ordinary extra" {
  far = tax("T1", time: each("02:02", "01:58", "08 02:01:01"))
  expect problems_of([ito()], [room_charge("R1", 99), far]) == [:stray(far)]
}

test "two crews each pay a flat levy, minutes apart" {
  crews = [
    stay("Air A", :crew, "06:15", "17:00", 89),
    stay("Air B", :crew, "20:30", "08 14:00", 95),
  ]
  charges = [room_charge("R1", 89), levy("L1"), room_charge("R2", 95, "02:05"), levy("L2", "02:05")]
  expect_close(crews, charges, total: 192)
}

test "a third tax for two stays is a duplicate, wherever it's listed" {
  var charges = bill(1) + bill(2)
  charges.insert(each(0..5), tax("T3"))
  expect_close([ito(), roy()], charges, total: 217.80, voiding: [tax("T3")])
}

test "a second tax for one stay is a duplicate" {
  guest = each(roy(), ito())
  expect_close([guest], bill(2) + [tax("T3")], total: 108.90, voiding: [tax("T3")])
}

test "an ordinary extra is still a duplicate in a room with two stays" {
  (first, again) = (extra("E1", "21:00", 12), extra("E2", "21:01", 12))
  charges = bill(1) + bill(2) + [first, again]
  expect_close([ito(), roy()], charges, total: 229.80, voiding: [again])
}

test "a tax beside a room charge that has no stay is stray" {
  expect problems_of([], bill(1)) == [:stray(room_charge("R1", 99)), :stray(tax("T1"))]
}

test "a tax goes with a room charge at the wrong rate, but not with a spare or a reversed one" {
  wrong = room_charge("R1", 89)
  expect problems_of([ito()], [wrong, tax("T1")]) == [:wrong_rate(ito().booking, wrong)]

  (spare, its_tax) = (room_charge("R2", 99, "02:05"), tax("T2", time: "02:05"))
  charges = bill(1) + [spare, its_tax]
  expect problems_of([ito()], charges) == [:repeated(spare), :stray(its_tax)]
  expect problems_of([roy()], charges) == [:repeated(spare), :repeated(its_tax)]
  expect problems_of([ito()], charges + [room_charge("R3", -99, "02:30")]) == [:stray(its_tax)]
}

test "the earliest taxes stand, whatever their ids" {
  charges = bill(1) + bill(2) + [tax("T3", time: "01:59")]
  expect_close([ito(), roy()], charges, total: 217.80, voiding: [tax("T2")])
}

test "one stay's second tax doesn't make a later stay's only tax the duplicate" {
  charges = bill(1) + [tax("T3")] + bill(2, 99, each("02:05", "02:30"))
  expect_close([ito(), roy()], charges, total: 217.80, voiding: [tax("T3")])
}

test "three taxes that go with three stays all stand, however they're spread" {
  stays = [ito(), stay("Air A", :crew, "15:30", "19:00", 99), roy()]
  charges = bill(1) + [room_charge("R2", 99), tax("T2", time: "02:05")] + bill(3, 99, "02:05")
  expect_close(stays, charges, total: 326.70)
}

test "a lone guest's purchase is a duplicate even if one entry falls beside the room charge" {
  (first, second) = each(("01:55", "02:00"), ("02:00", "02:05"))
  again = extra("E2", second, 12)
  charges = bill(2) + [extra("E1", first, 12), again]
  expect_close([roy()], charges, total: 120.90, voiding: [again])
}

test "a departed guest's tax isn't a duplicate of a stray one" {
  early = tax("T0", time: "01:55")
  expect problems_of([ito()], bill(1) + [early]) == [:stray(early)]
}

test "a saved decision to void the second stay's tax lapses" {
  day = day_of([("108", Room { stays: [ito(), roy()], charges: bill(1) + bill(2) })])
  fix = Fix { from: "108", to: "108", corrections: [:void_charge(tax("T2"))] }
  night = Audit(day, [:accept(Proposal { cause: :entered_twice(tax("T2")), fix })])
  expect night.day == day and night.lapsed.size == 1
}

test "a credit that settles a room charge isn't stray, though the guest has left" {
  expect_close([ito()], [room_charge("R1", 129), credit("K1", 30)], total: 99)
}

test "a credit settles only an earlier room charge, and only if it comes to the cent" {
  charge = room_charge("R1", 129)
  other = each(credit("K1", 29.99), credit("K1", 30.01), credit("K1", 30, "08 01:59:59"))
  expect problems_of([roy()], [charge, other]) == [:wrong_rate(roy().booking, charge)]
}

test "a credit goes with a stay only beside its settling credit, and if a tax of its covers it" {
  settled = bill(1, 129) + [credit("K1", 30, "02:20")]
  (given, goes_with_it) = each(
    (tax("K2", -3, "02:19"), true),
    (tax("K2", -12.89, "02:21"), true),
    (tax("K2", -3, "08 02:21:01"), false),
    (tax("K2", -12.91, "02:20"), false),
    (tax("K2", 3, "02:20"), false),
    (extra("K2", "02:20", -3), false),
    (credit("K2", 3, "02:20"), false),
  )
  expected: List<Problem> = if goes_with_it { [] } else { [:stray(given)] }
  expect problems_of([ito()], settled + [given]) == expected
}

test "three stays that are credited a minute apart each have their own tax credit" {
  stays = [ito(), stay("Air A", :crew, "15:30", "19:00", 99), roy()]
  var charges = List<Charge>()
  for id in 0..3 {
    charges += [room_charge("R{id}", 119, "02:0{id}"), tax("T{id}", 11.90, "02:0{id}")]
    charges += [credit("K{id}", 20, "02:1{id}"), tax("J{id}", -2, "02:1{id}")]
  }

  share = pair_up(stays, charges).folio(stays[each(0..3)], stays, charges).share
  expect prices(share) == [("tax", -2), ("tax", 11.90)]
}

fn both_overcharged() -> List<Charge> { [room_charge("R1", 129), room_charge("R2", 129)] }

test "two stays' credits aren't duplicates" {
  charges = both_overcharged() + [credit("K1", 30), credit("K2", 30, "02:11")]
  expect_close([ito(), roy()], charges, total: 198)
}

test "one credit doesn't settle two stays' overcharges" {
  expect problems_of([ito(), roy()], both_overcharged() + [credit("K1", 30)])
    == [:wrong_rate(ito().booking, room_charge("R2", 129))]
}

test "a credit that's entered twice is a duplicate, wherever it's listed" {
  var charges: List<Charge> = [room_charge("R1", 129), credit("K1", 30)]
  charges.insert(each(0..3), credit("K2", 30))
  expect_close([roy()], charges, total: 99, voiding: [credit("K2", 30)])
}

test "a credited room charge is matched by what it comes to, before its time" {
  stays = [ito(79), roy()]
  charges = [room_charge("R1", 89), credit("K1", 10), room_charge("R2", 129), credit("K2", 30)]
  expect_close(stays, charges, total: 178)
}

test "a charge at another stay's rate is matched to the stay that its credit is for" {
  stays = [stay("Air A", :crew, "06:00", "08:00", 79), ito()]
  charges = [room_charge("R1", 99, "08:00"), credit("K1", 20, "08:10"), room_charge("R2", 99)]
  expect_close(stays, charges, total: 178)
}

test "a goodwill credit doesn't take a stay's charge to a cheaper stay" {
  cheap = stay("Air A", :crew, "06:00", "08:00", 79)
  charges = [room_charge("R2", 99), credit("K1", 20)]
  expect problems_of([cheap, roy()], charges) == [:unbilled(cheap.booking)]
  expect_close([cheap, roy()], charges + [room_charge("R1", 79)], total: 158)
}

test "a credit is for the drink that was rung up twice, and not for a later one" {
  drinks = [extra("E1", "20:00", 8), extra("E2", "20:01", 8), extra("E3", "21:30", 8)]
  expect_close([roy()], bill(1) + drinks + [extra("K1", "22:00", -8)], total: 124.90)
}

test "a batch that's run again and reversed leaves two stays their taxes" {
  stays = [ito(), stay("Air A", :crew, "15:30", "19:00", 99)]
  again = bill(3, 99, "02:20") + [credit("K1", 99, "02:30"), tax("K2", -9.90, "02:30")]
  expect_close(stays, bill(1) + bill(2, 99, each("02:00", "02:05")) + again, total: 217.80)
}

test "records that agree have an empty queue, with any stays' taxes" (guests: Guests, seed: u64) {
  var room = faultless_room(guests), rng = random.new(seed)
  rng.shuffle(edit room.stays)
  rng.shuffle(edit room.charges)
  expect problems_of(room.stays, room.charges) == []
}

test "records that agree have an empty queue, with any stays' overcharges credited" (
  guests: Guests,
  overcharges: Overcharges,
  seed: u64,
) {
  room = credited_room(guests, overcharges, seed)
  expect problems_of(room.stays, room.charges) == []
}

test "a no-show is refunded one whole bill, and a mistyped booking takes one along" (
  guests: Guests,
  overcharges: Overcharges,
  seed: u64,
) {
  room = credited_room(guests, overcharges, seed)
  for guest in room.stays.filter(each => each.surely_covers(each.from + 1h)) {
    // Nothing tells apart the bills of two stays at one rate.
    bills = room.stays
      .filter(other => other.booking.rate == guest.booking.rate)
      .map(other => prices(room.charges.filter(charge => charge.id[1..] == other.booking.id[1..])))

    day = day_of([
      ("108", Room { ..room, reports: [Report { at: guest.from + 1h, state: :empty }] }),
      ("180", Room { reports: [Report { at: guest.from, state: :occupied }] }),
    ])
    offered = first_offers(day).map(each => each.proposal)
    cause = each(Cause.no_show(guest.booking), :swapped_booking(guest.booking))
    proposal = offered.first_where(each => each.cause == cause) else panic("no {cause}")
    taken = proposal.fix.corrections.filter_map(made => {
      if made is :void_charge(charge) | :move_charge(charge) { charge } else { none }
    })

    expect bills.has(prices(taken))
  }
}

test "a levy that's entered twice is found, and every stay keeps one of its own" (
  guests: Guests,
  choice: u8,
) {
  var room = faultless_room(guests)
  again = Charge { ..room.charges[3 * (choice % guests.size) + 2], id: each("A", "Z") }
  room.charges.push(again)
  found = problems_of(room.stays, room.charges)

  // Nothing is called a duplicate around a change of guests.
  around =
    room.stays.count(each => each.may_cover(again.at - 10m) or each.may_cover(again.at + 10m))
  if found.is_empty() and around > 1 { return }

  [:repeated(voided)] = found else panic("expected one duplicate, and found {found}")
  levies = room.charges.filter(charge => charge.item == again.item and charge != voided)
  levied = levies.map(charge => charge.at).sorted()
  billed = room.charges.filter(charge => charge.item == "room").map(charge => charge.at).sorted()
  expect levied.size == billed.size
  for index, time in billed { expect time - 1m <= levied[index] <= time + 1m }
}
