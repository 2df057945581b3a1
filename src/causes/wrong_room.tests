// A record that was made under the wrong room's number, by swapped digits or otherwise.
import random
import server/scenarios
import ../audit { Audit }
import ../explanations
import ../mismatches { Mismatch }
import ../records { Charge, Day, Room, Stay }
import ../testing/drawn_rooms { Guest, Guests, faultless_room }
import ../testing/fixtures {
  at, bill, bo, credit, day_of, empty, extra, ito, levy, occupied, overnight, parking, prices,
  room_charge, roy, stay, tax,
}
import ../testing/offering { after_one_accept, causes, expect_best, first_offers, offers }
import ../testing/sittings { at_the_hotel, exports_of, instructions, listed_rows, sit }

test "charges under swapped digits move together" {
  charges = [extra("C1", "20:00"), room_charge("C2")]
  day = day_of([("412", Room { charges }), ("421", Room { stays: [overnight("Ito")] })])
  expect_best(day, :wrong_room(charges), clears: 3)
}

test "swapped digits come before a double entry that would leave a room unbilled" {
  charges = [room_charge("C1"), room_charge("C2")]
  day = day_of([
    ("412", Room { stays: [overnight("Roy")], charges }),
    ("421", Room { stays: [overnight("Ito")] }),
  ])
  expect causes(first_offers(day))
    == [:wrong_room([room_charge("C2")]), :entered_twice(room_charge("C2"))]
}

// Rooms 412 and 421 are both let and billed, and 412 has these extras too.
fn neighbors(extras: [records.Charge]) -> Day {
  day_of([
    ("412", Room { stays: [overnight("Roy")], charges: [room_charge("R1")] + extras }),
    ("421", Room { stays: [overnight("Ito")], charges: [room_charge("R2")] }),
  ])
}

test "a bill of two lines that's rung up twice isn't passed to the room with swapped digits" {
  dinner = [extra("E1", "20:00", 40), extra("E2", "20:00", 4)]
  again = [extra("E3", "20:01", 40), extra("E4", "20:01", 4)]
  expect causes(first_offers(neighbors(dinner[..] + again)))[0] == :entered_twice(again[0])
}

test "a duplicate that needs a check isn't passed to the room with swapped digits instead" {
  partly_refunded = [extra("E1", "20:00", 40), extra("E2", "20:01", 40), extra("K1", "21:00", -30)]
  expect causes(first_offers(neighbors(partly_refunded))) == []

  var day = neighbors([tax("T1"), tax("T2")])
  day.rooms["412"].stays.push(stay("Air A", :crew, "06:00", "10:00", 0))
  expect causes(first_offers(day)) == []
}

type Purchase = once | twice | before_arrival

test "whatever else is wrong with the extras, a purchase that's rung up twice is best voided" (
  purchases: [Purchase; 4],
) {
  var extras = List<records.Charge>(), repeats = List<records.Charge>()
  for id, purchase in purchases {
    time = if purchase is :before_arrival { "1{id}:00" } else { "2{id}:00" }
    extras.push(extra("E{id}", time))
    if purchase is :twice { repeats.push(extra("F{id}", time)) }
  }

  var day = neighbors(extras + repeats)
  day.rooms["421"].stays[0].from = at("08:00")
  for charge in repeats {
    best = explanations.offer(day, Mismatch { room: "412", problem: :repeated(charge) })[0]
    expect best.proposal.cause == :entered_twice(charge)
  }
}

test "a levy that looks repeated goes along with a room charge under swapped digits" {
  misposted = [room_charge("R2", 159), levy("L2")]
  day = day_of([
    (
      "412",
      Room { stays: [overnight("Roy")], charges: [room_charge("R1"), levy("L1")][..] + misposted },
    ),
    ("421", Room { stays: [overnight("Ito", 159)] }),
  ])
  expect_best(day, :wrong_room(misposted), clears: 3)
}

test "swapped digits come before a room that merely has the same rate" {
  day = day_of([
    ("412", Room { charges: [room_charge("C1")] }),
    ("413", Room { stays: [overnight("Roy")] }),
    ("421", Room { stays: [overnight("Ito")] }),
  ])
  expect first_offers(day).map(explanation => explanation.proposal.fix.to) == ["421", "413"]
}

test "a charge isn't moved to a room where it would be wrong too" {
  billed = Room { stays: [overnight("Ito")], charges: [room_charge("C2")] }
  target = each(billed, Room { stays: [overnight("Ito", 149)] }, Room {})
  expect causes(first_offers(day_of([
    ("412", Room { charges: [room_charge("C1")] }),
    ("421", target),
  ]))) == []
}

test "housekeeping swapped a room's digits" {
  ito = Room {
    stays: [overnight("Ito")],
    reports: [occupied("17:00")],
    charges: [room_charge("C1")],
  }

  day = day_of([("412", Room { reports: [occupied("21:00")] }), ("421", ito)])
  expect_best(day, :swapped_report(occupied("21:00")), clears: 1)
}

test "the desk swapped a room's digits" {
  ito = overnight("Ito")
  day = day_of([
    ("412", Room { stays: [ito], reports: [empty("21:00")] }),
    ("421", Room { reports: [occupied("21:10")], charges: [room_charge("C1")] }),
  ])
  expect_best(day, :swapped_booking(ito.booking), clears: 4)
}

test "a room charge under swapped digits takes its tax, and not the other guest's" {
  own: List<Charge> = [room_charge("R1"), tax("T1", 12.90)]
  misposted = bill(2, 99, each("02:10", "02:00"))
  night = after_one_accept(day_of([
    ("108", Room { stays: [roy()] }),
    ("180", Room { stays: [stay("Ito", :night, "16:00", "08 08:00")], charges: own + misposted }),
  ]))
  expect night.day.room("108").charges == misposted and night.day.room("180").charges == own
  expect night.day.total() == 250.80
}

test "a room charge in an unrelated room takes its tax" {
  night = after_one_accept(day_of([
    ("108", Room { stays: [roy()] }),
    ("305", Room { charges: bill(2, 99, "02:10") }),
  ]))
  expect night.day.room("108").charges == bill(2, 99, "02:10") and night.day.total() == 108.90
}

// Room 180 as it's left once its best explanation has moved a room charge to Roy in 108.
fn left_in_180(stays: [Stay], charges: [Charge]) -> List<Charge> {
  day = day_of([("108", Room { stays: [roy()] }), ("180", Room { stays, charges })])
  best = offers(day)[0].proposal
  expect best.cause is :wrong_room(_)
  Audit(day, [:accept(best)]).day.room("180").charges
}

test "an item stays if room charges that were posted together don't have one each" {
  own: List<Charge> = [room_charge("R1"), tax("T1", 12.90)]
  shared: List<Charge> = each([parking("02:00")], [levy("L1"), levy("L2"), levy("L3")])
  expect left_in_180([overnight("Ito")], own + shared + bill(2)) == own + shared
}

test "a stay keeps its levy, though it's the one that looks repeated" {
  own: List<Charge> = [room_charge("R1"), levy("L1", each("02:00", "02:02"))]
  expect left_in_180([overnight("Ito")], own + bill(2, 99, "01:55") + [levy("L2", "01:55")]) == own
}

test "a tax that looks repeated still goes under swapped digits, if it's beside no room charge" {
  own: List<Charge> = [room_charge("R1"), tax("T1", time: "02:02")]
  misposted = [room_charge("R2", 99), tax("T2", time: "02:02")]
  expect left_in_180([overnight("Ito")], own + misposted) == own
}

test "a misposted room charge doesn't take the tax of one that was reversed and posted afresh" {
  own: List<Charge> = [
    room_charge("R0", 192),
    tax("T1", 12.90),
    credit("K0", 192),
    room_charge("R1", time: "02:10"),
  ]
  expect left_in_180([overnight("Ito")], own + [room_charge("R2", 99)]) == own
}

test "room charges share their taxes, though there isn't one each in another run" {
  earlier = [room_charge("R1", 79, "08:30"), tax("T1", 7.90, "08:30"), tax("T9", 2, "08:30")]
  stays = [ito(79), overnight("Lee")]
  own = earlier[..] + [room_charge("R3"), tax("T3", 12.90)]
  expect left_in_180(stays, own + bill(2)) == own
}

test "a bill that's posted to another guest's room moves whole, and leaves theirs whole" (
  hosts: Guests,
  visitor: Guest,
  seed: u64,
) {
  (host, guest) = (faultless_room(hosts), faultless_room([visitor]))
  var charges = host.charges + guest.charges.map(charge => Charge { ..charge, id: "{charge.id}b" })
  var rng = random.new(seed)
  rng.shuffle(edit charges)
  typed = each("180", "305")
  day = day_of([("108", Room { stays: guest.stays }), (typed, Room { ..host, charges })])
  for offered in first_offers(day) {
    if offered.proposal.cause is not :wrong_room(_) { continue }
    fixed = Audit(day, [:accept(offered.proposal)]).day
    expect prices(fixed.room("108").charges) == prices(guest.charges)
    expect prices(fixed.room(typed).charges) == prices(host.charges)
  }
}

test "a report under swapped digits is listed with the room that was written" with scenarios {
  billed = Room { stays: [bo()], charges: [room_charge("R1")] }
  at_the_hotel(
    exports_of([("108", billed), ("180", Room { reports: [occupied("22:00")] })]),
    () => {
      title = "Swapped digits: housekeeping wrote 180 for 108"
      sit("", [title]).quit()
      sit("a").close()
      expect listed_rows() == ["180,Move the 22:00 report (occupied) from 180 to 108,0.00,{title}"]
    },
  )
}

test "a booking under swapped digits comes first, and moves as of its arrival" with scenarios {
  exports = exports_of([
    ("108", Room { stays: [bo()], reports: [empty("22:00")] }),
    ("180", Room { reports: [occupied("22:05")], charges: [room_charge("R1")] }),
  ])
  at_the_hotel(exports, () => {
    title = "Swapped digits: the desk typed 108 for 180"
    sitting = sit("", ["explanation 1 of", title, "Clears 4 mismatches"])
    sitting.press("a", ["All clear", "corrections 0.00, total 129.00"])
    sitting.close()
    expect instructions() == ["Move Bo (B-Bo) from 108 to 180 as of 19:45"]
  })
}
