// A room that's billed after its guest has checked out.
import server/scenarios
import ../audit { Audit }
import ../explanations { Explanation }
import ../mismatches { Mismatch }
import ../records { Charge, Day, Report, Room, Stay }
import ../testing/fixtures {
  ann, at, bill, credit, day_of, empty, extra, levy, minibar, occupied, overnight, parking,
  room_charge, roy, stay, tax,
}
import ../testing/offering { causes }
import ../testing/sittings {
  at_the_hotel, export, exports_of, handover_notes, in_108, listed_rows, sit,
}

// What the batch posts for Ann, who has left.
fn night_charge() -> Charge { room_charge("R1", 99) }

// Ann's room, found empty and then billed, with these records too.
fn vacated(charges: [Charge] = [], stays: [Stay] = []) -> Room {
  Room { stays: [ann()] + stays, reports: [empty("15:00")], charges: [night_charge()] + charges }
}

fn offered_in(day: Day, charge: Charge = night_charge()) -> Explanation? {
  offered = explanations.offer(day, Mismatch { room: "108", problem: :stray(charge) })
  offered.first_where(each => each.proposal.cause is :billed_after_checkout(_, _))
}

fn guest_named(room: Room) -> Text? {
  :billed_after_checkout(booking, _) = (try offered_in(day_of([("108", room)]))).proposal.cause
    else panic("that's the cause that was looked for")
  booking.guest
}

// The ids of what's voided, or nothing if it isn't offered.
fn voided(room: Room, next_door: Room = Room {}) -> Text {
  offered = offered_in(day_of([("108", room), ("305", next_door)])) else return ""
  ids = offered.proposal.fix.corrections.map(correction => {
    :void_charge(charge) = correction else panic("it only voids")
    charge.id
  })

  ids.join(" ")
}

test "a bill after checkout needs a stay that ended today, and not in a move" {
  (leaves, is_today) =
    each((at("07 02:59"), false), (at("03:00"), true), (at("15:00"), true), (at("15:01"), false))
  has_moved_on = each(false, true)
  room = Room { ..vacated(), stays: [Stay { ..ann(), until: leaves, has_moved_on }] }
  expect (guest_named(room) == "Ann") == (is_today and not has_moved_on)
}

test "a bill after checkout is a stray room charge, and not a duplicate or an extra" {
  drink = extra("E1", "20:00", 99)
  expect offered_in(day_of([("108", vacated([drink]))]), drink) is none

  day = day_of([
    ("108", vacated([room_charge("R2", 99)], [stay("Di", :day, "11:30", "14:00", 99)])),
  ])
  [mismatch] = mismatches.find(day) else panic("there's one duplicate")
  expect causes(explanations.offer(day, mismatch)) == [:entered_twice(room_charge("R2", 99))]
}

test "a bill after checkout needs an empty room, and nobody unbooked there at any time" {
  reports: List<Report> = each([occupied("10:30")], [occupied("12:00"), empty("15:00")])
  expect guest_named(Room { ..vacated(), reports }) is none
}

test "of the stays that fit, the last to leave is named, and then the first by id" {
  (other, named) = each(
    (stay("Zoe", :night, "06 18:00", "10:01", 99), "Zoe"),
    (stay("Abe", :night, "06 18:00", "09:59", 99), "Ann"),
    (stay("Abe", :night, "06 18:00", "10:00", 99), "Abe"),
    (stay("Zoe", :night, "06 18:00", "10:00", 99), "Ann"),
    (stay("Zoe", :night, "06 18:00", "11:00", 89), "Ann"),
    (stay("Zoe", :night, "06 18:00", "15:01", 99), "Ann"),
  )
  stays: List<Stay> = each([ann(), other], [other, ann()])
  expect guest_named(Room { ..vacated(), stays }) == named
}

test "a bill after checkout takes every extra within a minute, to the second" {
  (side, beyond) = (each(-1, 1), each(0s, 1s))
  drink = Charge { ..extra("E1", "02:00"), at: at("02:00") + (1m + beyond) * side }
  expect voided(vacated([drink])) == if beyond == 0s { "R1 E1" } else { "R1" }
}

test "a bill after checkout takes extras that are no stay's, even beside another room charge" {
  expect voided(vacated([tax("T1"), tax("T2", 2)])) == "R1 T1 T2"
  expect voided(vacated([tax("T1"), room_charge("R2")])) == "R1 T1"
  expect voided(vacated([tax("T1"), room_charge("R2"), tax("T2", 12.90)])) == "R1 T1 T2"
}

test "a bill after checkout leaves the tax and levy of a stay in the same batch" {
  (rate, its_tax) = each<(records.Amount, records.Amount)>((79, 7.90), (129, 12.90))
  di = stay("Di", :day, "11:30", "14:00", rate)
  hers = [room_charge("R2", rate), tax("T2", its_tax), levy("L2")]
  expect voided(vacated(hers, [di])) == "R1"
  expect voided(vacated([tax("T1")] + hers, [di])) == "R1 T1"
  expect voided(vacated([tax("T1"), levy("L1")] + hers, [di])) == "R1 L1 T1"
}

test "a bill after checkout leaves another stay's credit, and a free stay's levy" {
  di = stay("Di", :day, "11:30", "14:00", 79)
  expect voided(vacated([room_charge("R2", 89, "11:30"), credit("K2", 10, "02:00")], [di])) == "R1"

  free = stay("Di", :day, "11:30", "14:00", 0)
  batch = [tax("T1"), levy("L1"), levy("L2")]
  expect voided(vacated(batch, [free])) == "R1 T1"
  expect voided(vacated([room_charge("R3"), levy("L3")] + batch, [free])) == "R1 T1"
}

test "a bill after checkout leaves the tax of a bill that another room's stay is missing" {
  (rate, its_tax) = each<(records.Amount, records.Amount)>((79, 7.90), (99, 9.90), (129, 12.90))
  misposted = [room_charge("R2", rate), tax("T2", its_tax)]
  waiting = Room { stays: [overnight("Bo", rate)] }
  expect voided(vacated(misposted), waiting) == "R1"
  expect voided(vacated([tax("T1")] + misposted), waiting) == "R1 T1"

  billed = Room { ..waiting, charges: [room_charge("R3", rate)] }
  expect voided(vacated([tax("T1")] + misposted), billed) == "R1 T1 T2"
}

test "a bill after checkout isn't refunded again" {
  expect voided(vacated([tax("T1"), tax("K1", -9.90, "02:20")])) == "R1"
  expect voided(vacated([tax("T1"), each(credit("K1", 30), tax("K1", -3, "02:20"))])) == ""
  expect voided(vacated([credit("K1", 30, "02:01")])) == "R1 K1"
}

test "a confirmed tax holds back a bill after checkout" {
  expect voided(Room { ..vacated([tax("T1")]), confirmed: [:stray(tax("T1"))] }) == ""
}

test "a bill after checkout outlasts a reordered export, but not one that changes its grounds" {
  room = vacated([tax("T1"), levy("L1")])
  offered = offered_in(day_of([("108", room)])) else panic("it wasn't offered")
  (exported, stands) = each(
    (Room { ..room, charges: room.charges.reversed() }, true),
    (Room { ..room, charges: room.charges + [extra("E1", "02:01")] }, false),
    (Room { ..room, reports: [] }, false),
    (Room { ..room, reports: room.reports + [occupied("21:00")] }, false),
  )
  night = Audit(day_of([("108", exported)]), [:accept(offered.proposal)])
  expect night.lapsed.is_empty() == stands
  expect night.day.room("108") == if stands { Room { ..room, charges: [] } } else { exported }
}

type BatchMinute = Int where 0 <= it <= 3

// A room charge that's posted this long after 02:00, with its levy and then its tax.
data BatchedBill { minute: BatchMinute, is_tax_late: Bool, has_extras: Bool }

fn BatchedBill.bill(self, id: Int, rate: records.Amount) -> List<Charge> {
  time = "02:0{@minute}"
  charge = room_charge("R{id}", rate, time)
  if not @has_extras { return [charge] }
  taxed = "02:0{@minute + Int(@is_tax_late)}"
  [charge, levy("L{id}", time), tax("T{id}", rate - 70, taxed)]
}

test "however the batch is timed, a bill after checkout costs no other stay its tax or levy" (
  anns: BatchedBill,
  others: [BatchedBill?; 2],
  drink: BatchMinute,
) {
  stays = [stay("Di", :day, "11:30", "14:00", 79), stay("Roy", :night, "19:45", "08 06:00")]
  var room = Room { ..vacated(), charges: anns.bill(1, 99) + [extra("E1", "02:0{drink}")] }
  var theirs = List<Charge>()
  for index, other in others {
    posting = other else continue
    room.stays.push(stays[index])
    theirs += BatchedBill { ..posting, has_extras: true }.bill(index + 2, stays[index].booking.rate)
  }

  room.charges += theirs
  (day, charge) = (day_of([("108", room)]), copy room.charges[0])
  offered = offered_in(day, charge) else panic("it wasn't offered")
  after = Audit(day, [:accept(offered.proposal)]).day
  left = after.room("108").charges
  expect after.total() == day.total() + offered.proposal.fix.change()

  // Levies are all alike, so it's their number that counts.
  expect theirs.all(own => own.item == "city levy" or left.has(own))
  expect left.count(it => it.item == "city levy") >= theirs.count(it => it.item == "city levy")

  for posted in room.charges {
    if not is_near(posted, charge) {
      expect left.has(posted)
    } else if not theirs.any(own => own.is_for_room() and is_near(posted, own)) {
      expect not left.has(posted)
    }
  }
}

fn is_near(a: Charge, b: Charge) -> Bool { (a.at - b.at).seconds().abs() <= 60 }

const after_checkout = "Ann was billed after checking out of 108"

test "a room that was billed after checkout is voided, and listed in both documents"
    with scenarios {
  at_the_hotel(in_108(vacated()), () => {
    sit("", ["explanation 1 of 1", after_checkout]).interrupt()
    sit("a", ["All clear", "total 0.00"]).interrupt()
    sit().close()
    expect handover_notes().contains("- {after_checkout}\n")
    expect listed_rows()
      == [`"108","Void room charge 99.00 (R1) in 108","-99.00","` + after_checkout + `"`]
  })
}

test "a bill after checkout takes its tax and levy, and is saved and undone as one" with scenarios {
  extras = [minibar("E1", "12:30", 8), tax("T1"), levy("L1", "02:01"), parking("02:02")]
  at_the_hotel(in_108(vacated(extras)), () => {
    sit("", ["Queue: 5 open", "total 135.90", "minibar 8.00", "No explanation fits"]).interrupt()
    for keys in ["j", "jj", "jjj"] {
      sit(keys, [after_checkout, "Clears 3 mismatches"]).interrupt()
    }

    sit("jjjj", ["No stay accounts for parking", "No explanation fits"]).interrupt()

    for keys in ["ja", ""] { sit(keys, ["Queue: 2 open", "total 23.00"]).interrupt() }
    sit("", ["No stay accounts for minibar"]).interrupt()
    sit("j", ["No stay accounts for parking"]).interrupt()
    sit("u", ["Queue: 5 open", "total 135.90"]).interrupt()
  })
}

test "a bill after checkout needs an empty report from the departure to the charge" with scenarios {
  (reports, shown) = each<(List<Report>, Str)>(
    ([empty("10:00")], after_checkout),
    ([empty("02:00")], after_checkout),
    ([empty("09:59")], "No explanation fits"),
    ([empty("02:01")], "No explanation fits"),
    ([], "Ann stayed on in 108"),
  )
  at_the_hotel(in_108(Room { ..vacated(), reports }), () => {
    sitting = sit("", [shown])
    expect not sitting.screen().contains("1 of 2")
    sitting.quit()
  })
}

test "a charge at another rate wasn't billed after checkout" with scenarios {
  at_the_hotel(in_108(Room { ..vacated(), charges: [room_charge("R1", 129)] }), () => {
    sit("", ["Queue: 1 open", "No explanation fits"]).interrupt()
  })
}

test "a bill after checkout waits until an unbooked guest's report is struck" with scenarios {
  at_the_hotel(in_108(Room { ..vacated(), reports: [empty("15:00"), occupied("21:00")] }), () => {
    sit("", ["Occupied at 21:00", "No explanation fits"]).interrupt()
    sit("j", ["No stay accounts for room charge", "No explanation fits"]).interrupt()
    sit("rsWrong room\ry", ["Queue: 1 open", after_checkout]).interrupt()
    sit("a", ["All clear", "total 0.00"]).interrupt()
  })
}

test "a wrong room that clears more comes before a bill after checkout" with scenarios {
  at_the_hotel(exports_of([("108", vacated()), ("305", Room { stays: [roy()] })]), () => {
    sit("", ["1 of 2", "Wrong room: billing typed 108 for 305", "Clears 2 mismatches"]).interrupt()
    sit("o", ["2 of 2", after_checkout]).interrupt()
    sit("oa", ["total 0.00", "Queue: 1 open", "305  unbilled"]).interrupt()
  })
}

test "a bill after checkout leaves a later daytime guest's" with scenarios {
  room = vacated([tax("T1")] + bill(2, 79, "11:30"), [stay("Di", :day, "11:30", "14:00", 79)])
  at_the_hotel(in_108(room), () => {
    sit("", [after_checkout, "Void room charge 99.00 (R1)", "Void tax 9.90 (T1)"]).interrupt()
    sit("a", ["All clear", "total 86.90"]).interrupt()
  })
}

test "a bill after checkout is dropped once the exports lack it" with scenarios {
  at_the_hotel(in_108(vacated()), () => {
    sit("a").quit()
    export(in_108(Room { ..vacated(), charges: [] }))
    sit("", ["records have changed: 1 accepted explanation", "All clear", "total 0.00"]).close()
    expect handover_notes()
      .ends_with("Accepted, but dropped when the records changed\n- {after_checkout}\n")
  })
}
