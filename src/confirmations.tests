import server/scenarios
import ./corrections { Fix }
import ./records { Charge }
import ./testing/fixtures { ann, day_of, empty, extra, occupied, room_charge, roy, stay, tax }
import ./testing/offering { after, best_offer, causes, offers }
import ./testing/sittings { at_the_hotel, export, exports_of, in_108, sit }

fn confirming(day: Day, number: Str, problem: Problem) -> Day {
  expect mismatches.problems(day.room(number), day.hours).has(problem)
  fix = Fix { from: number, to: number, corrections: [], confirms: problem }
  corrections.apply(day, fix) else panic("it was refused")
}

test "a confirmation takes one mismatch out of the queue, and it stays out" {
  charges = [extra("E1", "21:00"), extra("E2", "21:05"), room_charge("R1", 79)]
  day = confirming(
    day_of([("108", Room { stays: [roy()], charges })]),
    "108",
    :repeated(charges[1]),
  )
  expect causes(offers(day)) == [:wrong_amount(roy().booking, charges[2])]
  expect mismatches.find(after(day, best_offer(day))) == []
}

test "a confirmed charge isn't moved, nor a confirmed stay given one" {
  charge = room_charge("R1", 99)
  day = day_of([("108", Room { stays: [roy()] }), ("305", Room { charges: [charge] })])
  expect causes(offers(confirming(day, "305", :stray(charge)))) == [:never_posted(roy().booking)]
  expect causes(offers(confirming(day, "108", :unbilled(roy().booking)))) == []
}

test "a confirmed tax holds back the room charge that would take it along" {
  bill = [room_charge("R2", 99, "02:05"), tax("T2", time: "02:05")]
  misposted = day_of([("108", Room { stays: [roy()] }), ("305", Room { charges: bill })])
  expect causes(offers(confirming(misposted, "305", :stray(bill[1]))))
    == [:never_posted(roy().booking)]

  charges = [room_charge("R1", 99), tax("T1")][..] + bill
  rerun = day_of([("108", Room { stays: [roy()], charges })])
  expect causes(offers(confirming(rerun, "108", :repeated(bill[1])))) == []
}

test "a confirmed discount isn't voided for a no-show, or moved with its guest" {
  charge = room_charge("R1", 79)
  day = day_of([
    ("108", Room { stays: [roy()], reports: [empty("23:00")], charges: [charge] }),
    ("305", Room { reports: [occupied("23:00")] }),
  ])
  expect causes(offers(confirming(day, "108", :wrong_rate(roy().booking, charge))))
    == [:left_early(roy().booking)]
}

test "a free night isn't moved to a room where a charge is waiting" {
  day = day_of([
    ("108", Room { stays: [roy()], reports: [empty("23:00")] }),
    (each("305", "180"), Room { reports: [occupied("23:00")], charges: [room_charge("R1", 99)] }),
  ])
  expect causes(offers(day)).has(:room_move(roy().booking))
  expect not causes(offers(confirming(day, "108", :unbilled(roy().booking))))
    .any(cause => cause is :room_move(_) | :swapped_booking(_) | :wrong_room(_))
}

test "a free stay isn't left the charge of a no-show" {
  di = stay("Di", :day, "08:30", "15:00", 99)
  room = Room { stays: [di, roy()], reports: [empty("23:00")], charges: [room_charge("R1", 99)] }
  day = day_of([("108", room)])
  expect offers(day)[0].proposal.fix.change() == 0
  expect offers(confirming(day, "108", :unbilled(di.booking)))[0].proposal.fix.change() == -99
}

test "a guest who follows a free stay at the same rate can still be billed" {
  di = stay("Di", each(records.StayKind.day, :crew), "08:30", "19:30", 99)
  day = confirming(day_of([("108", Room { stays: [di, roy()] })]), "108", :unbilled(di.booking))
  expect causes(offers(day)) == [:never_posted(roy().booking)]
}

test "one free room of a booking doesn't make its other room free" {
  day = day_of([("108", Room { stays: [roy()] }), ("305", Room { stays: [roy()] })])
  expect offers(confirming(day, "108", :unbilled(roy().booking))).map(it => it.proposal.fix.from)
    == ["305"]
}

test "an explanation doesn't name a confirmed mismatch among those that it clears" {
  room = Room { stays: [ann()], reports: [occupied("21:00")], charges: [extra("E1", "12:30")] }
  day = confirming(day_of([("108", room)]), "108", :stray(room.charges[0]))
  expect offers(day).map(explanation => explanation.clears.size) == [1]
}

test "confirmations outlast a restart, but not a change to their own charge" with scenarios {
  drinks: List<Charge> = [extra("E1", "21:00", 8), extra("E2", "21:05", 8)]
  at_the_hotel(in_108(Room { stays: [roy()], charges: drinks + [room_charge("R1", 79)] }), () => {
    for keys in ["rcA second drink\ryrcA discount\ry", ""] {
      sit(keys, ["All clear", "corrections 0.00, total 95.00"]).interrupt()
    }

    export(in_108(Room { stays: [roy()], charges: drinks + [room_charge("R1", 69)] }))
    sit("", ["records have changed: 1 answer", "Queue: 1 open", "wrong rate"]).interrupt()
  })
}

test "a confirmed charge or stay isn't paired with another room's" with scenarios {
  misposted = Room { charges: [room_charge("R1", 99)] }
  at_the_hotel(exports_of([("108", Room { stays: [roy()] }), ("305", misposted)]), () => {
    sitting = sit("", ["explanation 1 of 2"])
    sitting.press("jrcJo\ry", ["explanation 1 of 1", "never posted"])
    sitting.press("a", ["All clear", "total 198.00"])
    sitting.press("uukrcJo\ry", ["Room 305", "No explanation fits"])
    sitting.press("rvJo\ry", ["All clear", "total 0.00"])
  })
}
