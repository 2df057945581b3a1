import ./records { Amount, Money, Room }
import ./testing/drawn
import ./testing/fixtures {
  credit, day_of, empty, extra, levy, occupied, overnight, room_charge, stay, tax,
}
import ./testing/jumbled { Record, jumbled_day }
import ./testing/offering { after, billed_after, causes, expect_best, offers }

// A daytime guest's room, which goes to a night guest at 129. Both are billed in one batch.
fn shared_room(day_rate: Amount, day_tax: Amount, found_empty: Str) -> Room {
  Room {
    stays: [stay("Ito", :day, "06:00", "14:00", day_rate), overnight("Roy")],
    reports: [empty(found_empty)],
    charges: [
      room_charge("R1", day_rate),
      tax("T1", day_tax),
      levy("L1"),
      room_charge("R2"),
      tax("T2", 12.90),
      levy("L2"),
    ],
  }
}

const day_prices: [(Amount, Amount); 3] = [(79, 7.90), (129, 12.90), (149, 14.90)]

test "a guest who moves takes their own tax and levy, and not the other guest's" {
  (day_rate, day_tax) = each(day_prices)
  (guest, time) = each((0, "10:00"), (1, "21:00"))
  left = shared_room(day_rate, day_tax, found_empty: time)
  day = day_of([("214", left), ("305", Room { reports: [occupied(time)] })])
  expect_best(day, :room_move(left.stays[guest].booking), clears: 2)
  expect billed_after(day, "305")
    == if guest == 0 { [day_tax, 4, day_rate] } else { [12.90, 4, 129] }
}

test "a no-show's tax and levy are voided, and not the other guest's" {
  (day_rate, day_tax) = each(day_prices)
  (guest, time) = each((0, "10:00"), (1, "21:00"))
  room = shared_room(day_rate, day_tax, found_empty: time)
  refund: Money = if guest == 0 { day_rate + day_tax + 4 } else { 145.90 }
  expect_best(
    day_of([("214", room)]),
    :no_show(room.stays[guest].booking),
    clears: 1,
    change: -refund,
  )
}

test "an extra that could be either guest's isn't voided with a no-show" {
  var room = shared_room(79, 7.90, found_empty: "10:00")
  room.charges.push(extra("E1", "02:00"))
  expect_best(day_of([("214", room)]), :no_show(room.stays[0].booking), clears: 1, change: -90.90)
}

test "a no-show doesn't take the only tax of a guest who pays more and is taxed less" {
  (guest, time) = each((0, "10:00"), (1, "21:00"))
  refund: Money = if guest == 0 { 86.90 } else { 134 }
  charges = [
    room_charge("R2"),
    tax("T2", 5, "02:01"),
    room_charge("R1", 79, "02:02"),
    tax("T1", 7.90, "02:03"),
  ]

  room = Room { ..shared_room(79, 7.90, found_empty: time), charges }
  expect_best(day_of([("214", room)]), :no_show(room.stays[guest].booking), 1, change: -refund)
}

test "a no-show is refunded each of two taxes that have one name" {
  var room = shared_room(129, 12.90, found_empty: "10:00")
  room.charges += [tax("T3", 2), tax("T4", 2)]
  expect_best(day_of([("214", room)]), :no_show(room.stays[0].booking), clears: 1, change: -147.90)
}

test "a room charge that stays behind for another guest keeps its tax" {
  left = Room { ..shared_room(129, 12.90, "21:00"), charges: [room_charge("R1"), tax("T1", 12.90)] }
  entered = Room { reports: [occupied("21:00")], charges: [room_charge("R2"), tax("T2", 12.90)] }
  day = day_of([("214", left), ("305", entered)])
  expect_best(day, :room_move(overnight("Roy").booking), clears: 5)
  expect billed_after(day, "305") == [129, 12.90]
}

// Both guests' rate is 129, and the daytime guest was charged 159 on arrival and credited since.
fn credited_room(credited: Str, found_empty: Str) -> Room {
  Room {
    stays: [stay("Ito", :day, "06:00", "14:00"), overnight("Roy")],
    reports: [empty(found_empty)],
    charges: [room_charge("R1", 159, "06:00"), credit("K1", 30, credited), room_charge("R2")],
  }
}

const credit_times: [Str; 4] = ["06:00", "07:00", "22:00", "02:00"]

test "a no-show's credit is voided with its room charge, and not with the other guest's" {
  (guest, time) = each((0, "10:00"), (1, "21:00"))
  room = credited_room(each(credit_times), found_empty: time)
  day = day_of([("214", room)])
  expect_best(day, :no_show(room.stays[guest].booking), clears: 1, change: -129)
  expect billed_after(day, "214") == if guest == 0 { [129] } else { [159, -30] }
}

test "a credit moves with its room charge, whenever it was given" {
  (guest, time) = each((0, "10:00"), (1, "21:00"))
  left = credited_room(each(credit_times), found_empty: time)
  day = day_of([("214", left), ("305", Room { reports: [occupied(time)] })])
  expect_best(day, :room_move(left.stays[guest].booking), clears: 2)
  expect billed_after(day, "305") == if guest == 0 { [159, -30] } else { [129] }
}

test "a no-show isn't refunded a tax that billing has partly credited" {
  var room = credited_room("22:00", found_empty: "10:00")
  room.charges += [tax("T1", 15.90, "06:00"), tax("K2", -3, "22:02")]
  expect causes(offers(day_of([("214", room)]))) == [:left_early(room.stays[0].booking)]
}

test "on any day, each explanation in a series removes just what it names" (
  entries: List<Record>,
  choices: [u8; 6],
) {
  var day = jumbled_day(entries)
  for choice in choices {
    before = mismatches.find(day)
    if before.is_empty() { return }
    found = offer(day, before[choice % before.size])
    if found.is_empty() { continue }
    chosen = found[choice % found.size]
    day = after(day, chosen)
    expect Set.of(mismatches.find(day)) == Set.of(before).difference(Set.of(chosen.clears))
  }
}

test "on a drawn night, every offer removes just what it names, and a move costs nothing" (
  night: drawn.Night,
  choices: [u8; 4],
) {
  var day = night.day()
  for choice in choices {
    before = mismatches.find(day)
    offered = offers(day)
    if offered.is_empty() { return }
    for explanation in offered {
      fix = explanation.proposal.fix
      fixed = after(day, explanation)
      expect Set.of(mismatches.find(fixed)) == Set.of(before).difference(Set.of(explanation.clears))
      expect fixed.total() == day.total() + if fix.from == fix.to { fix.change() } else { 0 }
      expect recheck(day, explanation.proposal) == explanation
    }

    day = after(day, offered[choice % offered.size])
  }
}
