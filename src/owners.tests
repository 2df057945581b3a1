// Which charges a stay takes, if it's moved or voided while another bill is in the room.
import server/scenarios
import ./mismatches
import ./proposals { Cause }
import ./records { Amount, Charge, Money, Report, Room }
import ./testing/drawn_rooms { Guests, Overcharges, credited_room }
import ./testing/fixtures {
  ann, bill, bo, credit, cy, day_of, di, empty, extra, levy, occupied, overnight, prices,
  room_charge, stay, tax,
}
import ./testing/missing_guest { true_endings, without_bo }
import ./testing/offering { after, billed_after, causes, expect_best, first_offers, offers }
import ./testing/sittings { at_the_hotel, exports_of, handover_notes, instructions, sit }

// A daytime guest's room, which goes to a night guest at 129. Both are billed in one batch.
fn shared_room(day_rate: Amount, day_tax: Amount, found_empty: Str) -> Room {
  Room {
    stays: [stay("Ito", :day, "06:00", "14:00", day_rate), overnight("Roy")],
    reports: [empty(found_empty)],
    charges: [
      room_charge("R1", day_rate),
      tax("T1", day_tax),
      levy("L1"),
      room_charge("R2"),
      tax("T2", 12.90),
      levy("L2"),
    ],
  }
}

const day_prices: [(Amount, Amount); 3] = [(79, 7.90), (129, 12.90), (149, 14.90)]

test "a guest who moves takes their own tax and levy, and not the other guest's" {
  (day_rate, day_tax) = each(day_prices)
  (guest, time) = each((0, "10:00"), (1, "21:00"))
  left = shared_room(day_rate, day_tax, found_empty: time)
  day = day_of([("214", left), ("305", Room { reports: [occupied(time)] })])
  expect_best(day, :room_move(left.stays[guest].booking), clears: 2)
  expect billed_after(day, "305")
    == if guest == 0 { [day_tax, 4, day_rate] } else { [12.90, 4, 129] }
}

test "a no-show's tax and levy are voided, and not the other guest's" {
  (day_rate, day_tax) = each(day_prices)
  (guest, time) = each((0, "10:00"), (1, "21:00"))
  room = shared_room(day_rate, day_tax, found_empty: time)
  refund: Money = if guest == 0 { day_rate + day_tax + 4 } else { 145.90 }
  expect_best(
    day_of([("214", room)]),
    :no_show(room.stays[guest].booking),
    clears: 1,
    change: -refund,
  )
}

test "an extra that could be either guest's isn't voided with a no-show" {
  var room = shared_room(79, 7.90, found_empty: "10:00")
  room.charges.push(extra("E1", "02:00"))
  expect_best(day_of([("214", room)]), :no_show(room.stays[0].booking), clears: 1, change: -90.90)
}

test "a no-show doesn't take the only tax of a guest who pays more and is taxed less" {
  (guest, time) = each((0, "10:00"), (1, "21:00"))
  refund: Money = if guest == 0 { 86.90 } else { 134 }
  charges = [
    room_charge("R2"),
    tax("T2", 5, "02:01"),
    room_charge("R1", 79, "02:02"),
    tax("T1", 7.90, "02:03"),
  ]

  room = Room { ..shared_room(79, 7.90, found_empty: time), charges }
  expect_best(day_of([("214", room)]), :no_show(room.stays[guest].booking), 1, change: -refund)
}

test "a no-show is refunded each of two taxes that have one name" {
  var room = shared_room(129, 12.90, found_empty: "10:00")
  room.charges += [tax("T3", 2), tax("T4", 2)]
  expect_best(day_of([("214", room)]), :no_show(room.stays[0].booking), clears: 1, change: -147.90)
}

test "a room charge that stays behind for another guest keeps its tax" {
  left = Room { ..shared_room(129, 12.90, "21:00"), charges: [room_charge("R1"), tax("T1", 12.90)] }
  entered = Room { reports: [occupied("21:00")], charges: [room_charge("R2"), tax("T2", 12.90)] }
  day = day_of([("214", left), ("305", entered)])
  expect_best(day, :room_move(overnight("Roy").booking), clears: 5)
  expect billed_after(day, "305") == [129, 12.90]
}

// Both guests' rate is 129, and the daytime guest was charged 159 on arrival and credited since.
fn shared_and_credited(credited: Str, found_empty: Str) -> Room {
  Room {
    stays: [stay("Ito", :day, "06:00", "14:00"), overnight("Roy")],
    reports: [empty(found_empty)],
    charges: [room_charge("R1", 159, "06:00"), credit("K1", 30, credited), room_charge("R2")],
  }
}

const credit_times: [Str; 4] = ["06:00", "07:00", "22:00", "02:00"]

test "a no-show's credit is voided with its room charge, and not with the other guest's" {
  (guest, time) = each((0, "10:00"), (1, "21:00"))
  room = shared_and_credited(each(credit_times), found_empty: time)
  day = day_of([("214", room)])
  expect_best(day, :no_show(room.stays[guest].booking), clears: 1, change: -129)
  expect billed_after(day, "214") == if guest == 0 { [129] } else { [159, -30] }
}

test "a credit moves with its room charge, whenever it was given" {
  (guest, time) = each((0, "10:00"), (1, "21:00"))
  left = shared_and_credited(each(credit_times), found_empty: time)
  day = day_of([("214", left), ("305", Room { reports: [occupied(time)] })])
  expect_best(day, :room_move(left.stays[guest].booking), clears: 2)
  expect billed_after(day, "305") == if guest == 0 { [159, -30] } else { [129] }
}

test "a no-show isn't refunded a tax that billing has partly credited" {
  var room = shared_and_credited("22:00", found_empty: "10:00")
  room.charges += [tax("T1", 15.90, "06:00"), tax("K2", -3, "22:02")]
  expect causes(offers(day_of([("214", room)]))) == [:left_early(room.stays[0].booking)]
}

type Other = misposted | after_checkout | by_day

test "whoever else is billed with a guest who has gone, each bill ends whole in any order" {
  (has_moved, other) = (each(false, true), each(Other.all))
  rate = each<Amount>(99, 159)
  (his_time, their_time) = each(
    ("02:00", "02:00"),
    ("02:00", "02:01"),
    ("02:00", "01:59"),
    ("02:00", "02:10"),
    ("20:00", "20:00"),
  )
  his = bill(1, 129, his_time) + [levy("L1", his_time)]
  theirs = bill(2, rate, their_time) + [levy("L2", their_time)]
  var room = Room { reports: [empty("15:00")], charges: each(his + theirs, theirs + his) }
  var next_door = Room {}
  match other {
    :misposted => next_door.stays.push(cy(rate))
    :after_checkout => room.stays.push(ann(rate))
    :by_day => room.stays.push(di(rate))
  }

  for ending in true_endings(without_bo(has_moved, room, next_door), has_moved) {
    expect mismatches.find(ending) == []
    (old_room, new_room) = (ending.room("108").charges, ending.room("210").charges)

    // Once he has 108 to himself, a move leaves the tax from his time there on his bill for 108.
    stays_his = his_time == "20:00" and other is not :by_day
    kept: List<Charge> = if has_moved { his } else { [] }
    expect prices(if stays_his { new_room + old_room } else { new_room }) == prices(kept)
    left: List<Charge> = if other is :after_checkout { [] } else { theirs }
    elsewhere = ending.room("305").charges
    expect prices(if stays_his { elsewhere } else { elsewhere + old_room }) == prices(left)
  }
}

test "a guest who has gone leaves the taxes if two bills don't have one each" {
  taxes: List<Charge> =
    each([tax("T1", 12.90)], [tax("T2")], [tax("T1", 12.90), tax("T2"), tax("T3", 2)])
  charges = taxes + [room_charge("R1"), room_charge("R2", 99)]
  day = without_bo(each(false, true), Room { stays: each([], [di()]), charges })
  best = offers(day)[0]
  expect best.proposal.cause is :no_show(_) | :room_move(_)
  expect after(day, best).room("108").charges == taxes + [room_charge("R2", 99)]
}

test "a no-show or a departure leaves a misposted bill its tax, in either order" with scenarios {
  (arrives, keys, stay_change) = each(
    ("07 19:45", "a", "Mark Bo (B-Bo) in 108 as a no-show"),
    ("06 19:45", "rd11:00\rJo\ry", "Set the departure of Bo (B-Bo) from 108 to 11:00"),
  )
  room = Room {
    stays: [stay("Bo", :night, arrives, "08 11:00")],
    reports: [empty("22:00")],
    charges: bill(1, 129) + bill(2),
  }

  at_the_hotel(exports_of([("108", room), ("305", Room { stays: [cy()] })]), () => {
    sit(each("{keys}a", "ja{keys}")).close()
    expect handover_notes().contains("total 108.90")
    expected: List<Text> = [
      stay_change,
      "Void room charge 129.00 (R1) in 108",
      "Void tax 12.90 (T1) in 108",
      "Move room charge 99.00 (R2) from 108 to 305",
      "Move tax 9.90 (T2) from 108 to 305",
    ]
    expect instructions() == expected.sorted()
  })
}

test "a room move leaves a bill after checkout its tax, in either order" with scenarios {
  room = Room {
    stays: [ann(), bo()],
    reports: [empty("15:00"), empty("22:00")],
    charges: bill(1, 129) + bill(2),
  }

  at_the_hotel(exports_of([("108", room), ("210", Room { reports: [occupied("22:05")] })]), () => {
    sit(each("aa", "jaa")).close()
    expect handover_notes().contains("total 141.90")
    expect instructions() == [
      "Move Bo (B-Bo) from 108 to 210 as of 22:00",
      "Move room charge 129.00 (R1) from 108 to 210",
      "Move tax 12.90 (T1) from 108 to 210",
      "Void room charge 99.00 (R2) in 108",
      "Void tax 9.90 (T2) in 108",
    ]
  })
}

test "a no-show is refunded one whole bill, and a mistyped booking takes one along" (
  guests: Guests,
  overcharges: Overcharges,
  seed: u64,
) {
  room = credited_room(guests, overcharges, seed)
  for guest in room.stays.filter(each => each.surely_covers(each.from + 1h)) {
    // Nothing tells apart the bills of two stays at one rate.
    bills = room.stays
      .filter(other => other.booking.rate == guest.booking.rate)
      .map(other => prices(room.charges.filter(charge => charge.id[1..] == other.booking.id[1..])))

    day = day_of([
      ("108", Room { ..room, reports: [Report { at: guest.from + 1h, state: :empty }] }),
      ("180", Room { reports: [Report { at: guest.from, state: :occupied }] }),
    ])
    offered = first_offers(day).map(each => each.proposal)
    cause = each(Cause.no_show(guest.booking), :swapped_booking(guest.booking))
    proposal = offered.first_where(each => each.cause == cause) else panic("no {cause}")
    taken = proposal.fix.corrections.filter_map(made => {
      if made is :void_charge(charge) | :move_charge(charge) { charge } else { none }
    })

    expect bills.has(prices(taken))
  }
}
