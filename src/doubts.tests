// Corrections that would clear a mismatch, but are held back since they may leave a bill wrong.
import server/scenarios
import ./audit { Audit }
import ./mismatches { Mismatch }
import ./records { Money, Report }
import ./testing/drawn_rooms { BillingTime, Delay, Guests, faultless_room }
import ./testing/fixtures {
  ann, at, bill, bo, credit, cy, day_of, di, empty, extra, ito, levy, occupied, overnight,
  refunded_night, room_charge, roy, stay, tax,
}
import ./testing/offering { after_one_accept, endings, expect_best, explained, offers }
import ./testing/sittings { at_the_hotel, export, exports_of, in_108, sit }

test "a night that billing has refunded is unbilled, and needs a check" {
  var night = Audit(day_of([("108", Room { stays: [roy()], charges: refunded_night(99) })]))
  about = mismatches.find(night.day)
  expect about.map(mismatch => mismatch.problem) == [:unbilled(roy().booking)]
  expect offers(night.day) == []

  night.decide(:request(audit.Check { by: :billing, about }))
  expect night.can_close() and night.day.total() == 0
}

test "a room charge is still posted after one at another rate was refunded" {
  night = after_one_accept(day_of([("108", Room { stays: [roy()], charges: refunded_night(129) })]))
  expect night.accepted[0].proposal.cause is :never_posted(_) and night.day.total() == 99
}

test "a guest who stayed on isn't charged for a night that billing has refunded" {
  room = Room {
    stays: [stay("Roy", :night, "06 15:00", "11:00", 99)],
    reports: [Report { at: at("23:00"), state: :occupied }],
    charges: refunded_night(99),
  }

  day = day_of([("108", room)])
  expect mismatches.find(day).size == 1 and offers(day) == []
}

test "a refunded night never comes back, whatever else the room was charged" {
  other = room_charge("R2", each<Amount>(99, 159), each("19:45", "02:00", "02:21"))
  charges = [room_charge("R1"), credit("K1", 129, "02:20"), other]
  (room, next_door) = each(
    (Room { stays: [bo()], charges }, Room {}),
    (Room { stays: [bo()], charges }, Room { stays: [cy()] }),
    (Room { stays: [ann(), bo()], reports: [empty("15:00")], charges }, Room {}),
  )
  for ending in endings(day_of([("108", room), ("305", next_door)])) {
    expect ending.room("108").charges == charges
    expect mismatches.find(ending).any(mismatch => mismatch.room == "108")
  }
}

test "a night that's refunded and billed lower isn't raised to its rate again" with scenarios {
  lower = room_charge("R2", 99, "02:21")
  at_the_hotel(in_108(Room { stays: [bo()], charges: [lower] }), () => {
    sit("", ["Wrong rate posted in 108"]).interrupt()
    export(in_108(Room { stays: [bo()], charges: refunded_night(129) + [lower] }))
    sit("", ["Bo is billed 99.00, not 129.00", "No explanation fits"]).interrupt()
    sit("rcJo\ry", ["All clear", "total 99.00"]).interrupt()
  })
}

test "another guest's charge isn't raised in place of a refunded night" with scenarios {
  room = Room { stays: [bo()], charges: refunded_night(129) + [room_charge("R2", 99)] }
  (exports, keys, total) = each(
    (exports_of([("108", room), ("305", Room { stays: [cy()] })]), "aja", "198.00"),
    (in_108(Room { ..room, stays: [bo(), ann()], reports: [empty("15:00")] }), "a", "99.00"),
  )
  at_the_hotel(exports, () => {
    sit(keys, ["Queue: 1 open", "108  wrong rate", "No explanation fits", "total {total}"])
      .interrupt()
  })
}

test "a charge that billing has adjusted in parts is left for a check" {
  charges: List<records.Charge> = each(
    [room_charge("R1", 192), credit("K1", 30), credit("K2", 33, "02:20")],
    [room_charge("R1", 189), credit("K1", 30), credit("K2", 30)],
    [room_charge("R1", 192), credit("K1", 30)],
    [room_charge("R1"), room_charge("R2"), credit("K1", 100), credit("K2", 29)],
    [room_charge("R1", 100), room_charge("R2", 29, "02:10")],
  )
  day = day_of([("214", Room { stays: [overnight("Ito")], charges })])
  expect mismatches.find(day) != [] and offers(day) == []
}

test "a credit holds up the correction of an equal charge that came after it" {
  stays = [stay("Ito", :day, "06:00", "08:00"), stay("Air A", :crew, "09:00", "12:00", 79)]
  charges = [room_charge("R1", time: "09:00"), credit("K1", 5, "09:00"), room_charge("R2")]
  day = day_of([("214", Room { stays, charges })])
  expect mismatches.find(day)
    == [Mismatch { room: "214", problem: :wrong_rate(stays[1].booking, charges[2]) }]
  expect offers(day) == []
}

test "an undercharge that's been topped up isn't voided as the other stay's duplicate" {
  stays = [stay("Air A", :crew, "07:00", "08:00", 79), stay("Ito", :day, "09:00", "10:00", 99)]
  charges = [room_charge("R1", 79), room_charge("R2", 79, "09:00"), room_charge("R3", 20, "09:00")]
  day = day_of([("214", Room { stays, charges })])
  expect mismatches.find(day) != [] and offers(day) == []
}

test "a purchase that's refunded in two equal parts keeps both" {
  refund = [extra("E1", "20:00", 8), extra("K1", "21:00", -2), extra("K2", "21:00", -2)]
  day = day_of([("214", Room { stays: [overnight("Ito", 0)], charges: refund })])
  expect mismatches.find(day) != [] and offers(day) == []
}

test "a credit for something else doesn't hold up a correction" {
  wrong = room_charge("R1", 192)
  other = each(extra("K1", "02:10", -5), credit("K1", 30, "22:00"))
  day = day_of([("214", Room { stays: [overnight("Ito")], charges: [wrong, other] })])
  expect_best(day, :wrong_amount(overnight("Ito").booking, wrong), clears: 1, change: -63)
}

test "a duplicate whose tax billing has partly credited needs a check" {
  charges = bill(1) + bill(2, 99, "02:20") + [tax("K1", -5, "02:30")]
  expect offers(day_of([("108", Room { stays: [roy()], charges })])) == []
}

type Mistake = overcharged | undercharged | billed_twice | rung_up_twice(buys_again: Bool)

// Billing adjusts a mistake by these many quarters at a time, and may stop before it's all mended.
type Quarters = Int where 1 <= it <= 4
type Adjustments = List<(Quarters, Delay)> where it.size <= 4

// Returns the entry that's wrong, and by how much.
fn make_mistake(edit room: Room, guest: Size, mistake: Mistake) -> (Charge, Amount) {
  if mistake is :rung_up_twice(buys_again) {
    drink = Charge { id: "E1", at: room.stays[guest].from + 20m, item: "bar", amount: 8 }
    room.charges += [drink, Charge { ..drink, id: "E2", at: drink.at + 1m }]
    if buys_again {
      room.charges.push(Charge { ..drink, id: "E3", at: drink.at + 20m })
    }

    return (Charge { ..drink, at: drink.at + 20m }, 8)
  }

  charge = copy room.charges[3 * guest]
  if mistake is :billed_twice {
    room.charges.push(Charge { ..charge, id: "R9" })
    return (charge, charge.amount)
  }

  error: Amount = if mistake is :overcharged { 20 } else { -20 }
  room.charges[3 * guest].amount += error
  (charge, error)
}

test "whatever billing has adjusted, no correction takes the total past what the guests owe" (
  guests: Guests,
  mistake: Mistake,
  adjustments: Adjustments,
  choices: [u8; 4],
) {
  var room = faultless_room(guests)
  var owed = day_of([("108", room)]).total()
  if mistake is :rung_up_twice(buys_again) {
    owed += if buys_again { 16 } else { 8 }
  }

  (wrong, error) = make_mistake(edit room, choices[0] % guests.size, mistake)
  var mended = 0
  for id, (quarters, delay) in adjustments {
    mended += quarters
    if mended > 4 { break }
    amount = Money.units(-error.units * quarters / 4)
    room.charges.push(Charge { ..wrong, id: "K{id}", at: wrong.at + delay.length, amount })
  }

  var night = Audit(day_of([("108", room)]))
  for choice in choices[1..] {
    offered = offers(night.day)
    if offered.is_empty() { return }
    before = night.day.total()
    night.decide(:accept(offered[choice % offered.size].proposal))
    expect min(before, owed) <= night.day.total() <= max(before, owed)
  }
}

test "a stay keeps its tax when its room charge is missing, entered twice or posted afresh" {
  charges: List<Charge> = each(
    [tax("T1")] + bill(2),
    [room_charge("R0", 99, "08:30")] + bill(1) + bill(2),
    [room_charge("R0", 99)] + bill(1) + bill(2, 99, "02:05"),
    [room_charge("R0", 129), tax("T1"), credit("K0", 129), room_charge("R1", 99, "02:10")]
      + bill(2),
  )
  expect explained(Room { stays: [ito(), roy()], charges }).total() == 217.80
}

test "a free stay keeps its levy" {
  stays = [ito(0), roy()]
  charges = [levy("L1"), room_charge("R2", 99), levy("L2")]
  expect explained(Room { stays, charges }).total() == 107
}

type RoomSlip = never_posted | entered_again(BillingTime) | posted_afresh(BillingTime)

test "whatever befalls a room charge, no correction voids a stay's only tax or levy" (
  guests: Guests,
  slip: RoomSlip,
  choices: [u8; 5],
) {
  var room = faultless_room(guests)
  guest = choices[0] % guests.size
  charge = copy room.charges[3 * guest]
  if slip is :entered_again(posting) | :posted_afresh(posting) {
    room.charges.push(Charge { ..charge, id: "R9", at: posting.time(room.stays[guest].from) })
  }

  if slip is not :entered_again(_) { _ = room.charges.remove(3 * guest) }

  var night = Audit(day_of([("108", room)]))
  for choice in choices[1..] {
    offered = offers(night.day)
    if offered.is_empty() { return }
    night.decide(:accept(offered[choice % offered.size].proposal))
    expect night.day.room("108").charges.count(each => each.item != "room") == 2 * guests.size
  }
}

test "whatever is entered twice, guests on each side of an empty room keep a night and its tax" {
  (first, vacant, second) = each(
    ("09:00", "15:00", "21:00"),
    ("09:00", "15:00", "15:00"),
    ("09:00", "15:00", "16:30"),
    ("13:58", "14:01", "14:05"),
  )
  (hers, walk_ins) = (bill(1, 99, first), bill(2, 99, second))
  again: List<Charge> = each([], bill(3, 99, first), bill(3, 99, second), bill(3, 99, "17:30"))
  var room = Room { stays: [di()], reports: [empty(vacant), occupied("18:00")] }
  room.charges = hers + walk_ins.first_items(if again.is_empty() { 2 } else { each(1, 2) }) + again
  if each(false, true) {
    room.stays.push(stay("Eve", :night, "23:00", "08 11:00", 99))
    room.charges += bill(4, 99)
  }

  if each(false, true) { room.charges.reverse() }
  for ending in endings(day_of([("108", room)])) {
    for posted in room.charges {
      expect ending.room("108").charges
        .any(kept => kept.item == posted.item and side(kept, vacant) == side(posted, vacant))
    }
  }
}

// Whether it was posted before the room was found empty, for the walk-in, or in the night's batch.
fn side(charge: Charge, vacant: Str) -> Int {
  Int(charge.at >= at(vacant)) + Int(charge.at >= at("02:00"))
}

test "a double entry is still offered unless an empty room, and then a walk-in, come between" {
  (again, reports) = each(
    ("09:05", [empty("15:00"), occupied("22:00")]),
    ("21:00", [occupied("16:00"), empty("17:00")]),
    ("21:00", [empty("21:01"), occupied("22:00")]),
    ("21:00", [empty("08:00"), occupied("22:00")]),
  )
  room = Room { stays: [di()], reports, charges: bill(1, 99, "09:00") + bill(2, 99, again) }
  expect endings(day_of([("108", room)])).all(ending => ending.total() == 108.90)
}

test "a walk-in's bill isn't a second entry of the daytime guest's" with scenarios {
  charges = bill(1, 99, "09:00") + bill(2, 99, "21:00")
  room = Room { stays: [di()], reports: [empty("15:00"), occupied("22:00")], charges }
  at_the_hotel(in_108(room), () => {
    sit("", ["Queue: 3 open", "Occupied at 22:00", "No explanation fits"]).interrupt()
    sit("j", ["A second entry of room charge 99.00 (R2)", "No explanation fits"]).interrupt()
    sit("jj", ["No stay accounts for tax 9.90 (T2)", "No explanation fits"]).interrupt()
    sit("rwEd\rnight\r21:00\r07:00\r99\rJo\ry", ["All clear", "total 217.80"]).interrupt()
    sit("ursJo\ry", ["Charge entered twice in 108"]).interrupt()
    sit("a", ["All clear", "total 108.90"]).interrupt()
  })
}
