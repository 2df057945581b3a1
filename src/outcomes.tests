// How guests' bills come out, whichever explanations are accepted and in whatever order.
import ./answers
import ./billing
import ./mismatches
import ./proposals { Cause }
import ./records { Amount, Charge, Day, Money, Room, Stay }
import ./testing/drawn
import ./testing/fixtures {
  ann, bill, bo, credit, credited_bill, crew_a, crew_b, cy, day_of, di, empty, levy, occupied,
  prices, room_charge, stay, tax,
}
import ./testing/offering { after, offers }

// Each explanation that puts a guest in a room, and that room.
fn guests_placed(day: Day) -> Set<(Cause, Text)> {
  placing = offers(day)
    .map(each => each.proposal)
    .filter(proposal => proposal.cause is :stayed_on(_) | :room_move(_) | :swapped_booking(_))
  Set.of(placing.map(proposal => (proposal.cause, proposal.fix.to)))
}

test "on a drawn night, no refund anywhere puts a guest in a room" (night: drawn.Night) {
  day = night.day()
  placed = guests_placed(day)
  for number, _ in day.rooms {
    for hours in 0..24 by 3 {
      var refunded = copy day
      given = day.hours.start + 1h * hours
      refunded.rooms[number].charges.push(Charge {
        id: "K1",
        at: given,
        item: "minibar",
        amount: -8,
      })

      expect placed.has_all(guests_placed(refunded))
    }
  }
}

test "of stays at one rate, a room charge at any price is for the one that it was posted during" {
  (guest, time) = each((crew_a(), "06:15"), (crew_a(), "17:00"), (crew_b(), "19:00"))
  (amount, is_credited) = each<(Amount, Bool)>((89, false), (70, false), (109, true))
  var stays: List<Stay> = [crew_a(), crew_b()]
  var charges: List<Charge> = [room_charge("R1", amount, time)]
  if is_credited { charges.push(credit("K1", 20, "20:00")) }

  // The other crew may be billed too, outside both their times.
  if each(false, true) {
    charges.push(room_charge("R2", 89, each("18:30", "02:00", "04:00")))
  }

  // A dearer stay's rate is what the credited crew was charged.
  if is_credited and each(false, true) {
    stays.push(stay("Eve", :day, "03:00", "04:00", 109))
    charges.push(room_charge("R3", 109))
  }

  if each(false, true) { stays.reverse() }
  if each(false, true) { charges.reverse() }
  pairs = billing.pair_up(stays, charges).pairs
  own = pairs.first_where(pair => pair.charge.id == "R1") else panic("it's left over")

  // The amount comes first, so a crew keeps a charge at its rate that's near it alone.
  is_outbid = amount != 89
    and charges.any(it => it.id == "R2" and stays.filter(each => each.may_cover(it.at)) == [guest])
  expect own.stay == guest or is_outbid
}

// The endings in which Bo moved or never came, and a spare bill is moved or voided as one.
fn true_endings(day: Day, has_moved: Bool) -> List<Day> {
  offered = offers(day).filter(each => match each.proposal.cause {
    :no_show(_) => not has_moved
    :room_move(_) | :wrong_room(_) | :billed_after_checkout(_, _) => true
    else => false
  })

  if offered.is_empty() { return [day] }
  offered.flat_map(each => true_endings(after(day, each), has_moved))
}

// Bo's room is found empty, and he's seen in 210 if he has moved.
fn without_bo(has_moved: Bool, room: Room, next_door: Room = Room {}) -> Day {
  day_of([
    ("108", Room { ..room, stays: room.stays + [bo()], reports: room.reports + [empty("22:00")] }),
    ("210", Room { reports: if has_moved { [occupied("22:05")] } else { [] } }),
    ("305", next_door),
  ])
}

type Other = misposted | after_checkout | by_day

test "whoever else is billed with a guest who has gone, each bill ends whole in any order" {
  (has_moved, other) = (each(false, true), each(Other.all))
  rate = each<Amount>(99, 159)
  (his_time, their_time) = each(
    ("02:00", "02:00"),
    ("02:00", "02:01"),
    ("02:00", "01:59"),
    ("02:00", "02:10"),
    ("20:00", "20:00"),
  )
  his = bill(1, 129, his_time) + [levy("L1", his_time)]
  theirs = bill(2, rate, their_time) + [levy("L2", their_time)]
  var room = Room { reports: [empty("15:00")], charges: each(his + theirs, theirs + his) }
  var next_door = Room {}
  match other {
    :misposted => next_door.stays.push(cy(rate))
    :after_checkout => room.stays.push(ann(rate))
    :by_day => room.stays.push(di(rate))
  }

  for ending in true_endings(without_bo(has_moved, room, next_door), has_moved) {
    expect mismatches.find(ending) == []
    (old_room, new_room) = (ending.room("108").charges, ending.room("210").charges)

    // Once he has 108 to himself, a move leaves the tax from his time there on his bill for 108.
    stays_his = his_time == "20:00" and other is not :by_day
    kept: List<Charge> = if has_moved { his } else { [] }
    expect prices(if stays_his { new_room + old_room } else { new_room }) == prices(kept)
    left: List<Charge> = if other is :after_checkout { [] } else { theirs }
    elsewhere = ending.room("305").charges
    expect prices(if stays_his { elsewhere } else { elsewhere + old_room }) == prices(left)
  }
}

test "a guest who has gone leaves the taxes if two bills don't have one each" {
  taxes: List<Charge> =
    each([tax("T1", 12.90)], [tax("T2")], [tax("T1", 12.90), tax("T2"), tax("T3", 2)])
  charges = taxes + [room_charge("R1"), room_charge("R2", 99)]
  day = without_bo(each(false, true), Room { stays: each([], [di()]), charges })
  best = offers(day)[0]
  expect best.proposal.cause is :no_show(_) | :room_move(_)
  expect after(day, best).room("108").charges == taxes + [room_charge("R2", 99)]
}

test "a tax that a no-show leaves behind is settled with its room charge" {
  day = without_bo(false, Room { charges: bill(1, 129) + bill(2, 99) })
  left = after(day, offers(day)[0])
  [mismatch] = mismatches.find(left) else panic("only the room charge is stray")
  (action, total) = each<(answers.Action, Money)>((:void, 0), (:confirm, 108.90))
  :allowed(shown) = answers.judge(left, answers.Answer { mismatch, action, line: "Jo said" })
    else panic("it was refused")
  expect mismatches.find(after(left, shown)) == [] and after(left, shown).total() == total
}

test "a guest who has gone takes his own tax credit, and leaves another's" {
  his = credited_bill(1, 129, each<Amount>(0, 20, 30))
  hers = credited_bill(2, 79, each<Amount>(0, 20, 30), each("02:00", "09:00"))
  room = Room { stays: [di(79)], charges: each(his + hers, hers + his) }

  has_moved = each(false, true)
  [ending] = true_endings(without_bo(has_moved, room), has_moved) else panic("there's one way")
  expect mismatches.find(ending) == [] and prices(ending.room("108").charges) == prices(hers)
  expect prices(ending.room("210").charges) == prices(if has_moved { his } else { [] })
}

test "a misposted bill doesn't take a stay's tax credit that's beside it" {
  (hers, misposted) = (credited_bill(1, 99, 30), bill(2, 159, "02:20"))
  day = day_of([
    ("108", Room { stays: [di()], charges: hers + misposted }),
    ("305", Room { stays: [cy(159)] }),
  ])
  expect after(day, offers(day)[0]).room("108").charges == hers
}

test "a no-show needs a check if one tax credit may be either guest's" {
  charges = credited_bill(1, 129, 30) + credited_bill(2, 99, 30).first_items(3)
  expect not offers(without_bo(false, Room { stays: [di()], charges }))
    .any(each => each.proposal.cause is :no_show(_))
}

test "a no-show is offered though the two bills that it leaves have equal extras" {
  others = bill(2, 99) + [levy("L2")] + bill(3, each<Amount>(99, 79)) + [levy("L3")]
  id = each(1, 4)
  his = bill(id, 129) + [levy("L{id}")]
  day = without_bo(false, Room { stays: [di()], charges: his + others })
  best = offers(day)[0]
  expect best.proposal.cause is :no_show(_)
  expect prices(after(day, best).room("108").charges) == prices(others)
}
