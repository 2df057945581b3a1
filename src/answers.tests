import json
import ./audit { Audit, Check }
import ./documents
import ./exports
import ./folder { Progress }
import ./records { Report }
import ./testing/drawn
import ./testing/fixtures {
  ann, at, credit, day_of, empty, extra, occupied, room_charge, roy, stay, tax,
}

fn night_in(room: Room) -> Audit { Audit(day_of([("108", room)])) }

fn verdict(night: Audit, problem: Problem, action: Action) -> Verdict {
  judge(night.day, Answer { mismatch: Mismatch { room: "108", problem }, action, line: "Jo said" })
}

fn answered(night: Audit, problem: Problem, action: Action) -> Audit {
  :allowed(shown) = verdict(night, problem, action) else panic("it was refused")
  Audit(night.opening, night.decisions + [:accept(shown.proposal)])
}

fn queue(night: Audit) -> List<Problem> {
  mismatches.find(night.day).map(mismatch => mismatch.problem)
}

test "a struck report no longer counts, however many copies of it the room has" {
  report = occupied("21:00")
  room = Room { reports: List.filled(each(1, 2), report) + [occupied("22:00")] }
  night = answered(night_in(room), :no_booking(report), :strike)
  expect queue(night) == [:no_booking(occupied("22:00"))]
  expect documents.correction_list(night).lines()[1]
    == "108,Strike the 21:00 report (occupied) in 108,0.00,Answer in 108: Report struck"
}

test "an answer has to fit a mismatch that's in the queue" {
  night = night_in(Room { stays: [roy()], reports: [empty("23:30")] })
  (problem, action) = each(
    (Problem.unbilled(roy().booking), Action.strike),
    (:found_empty(roy().booking, empty("23:30")), :confirm),
    (:stray(room_charge("R1")), :confirm),
  )
  expect verdict(night, problem, action) == :refused([:does_not_fit])
}

test "the handover lists the answers in order, and no check or correction for a confirmation" {
  var night = night_in(Room { stays: [roy()], reports: [empty("23:30")] })
  night.decide(:request(Check { by: :desk, about: mismatches.find(night.day) }))
  night = answered(night, :unbilled(roy().booking), :confirm)
  night = answered(night, :found_empty(roy().booking, empty("23:30")), :strike)
  expect documents.handover(night, 0).ends_with("""
    total 0.00

    Corrections to make
    - Answer in 108: Report struck
        Strike the 23:30 report (empty) in 108

    Answers
    - 108: Roy isn't billed the 99.00 due
        Confirmed as billed
        Jo said
    - 108: Empty at 23:30, but booked to Roy
        Report struck
        Jo said

    """)
}

test "an answer is dropped if a new export lacks its mismatch or its room" {
  minibar = extra("E1", "12:30")
  night = answered(night_in(Room { charges: [minibar] }), :stray(minibar), :confirm)
  expect night.can_close()

  changed = day_of([(each("108", "305"), Room { charges: [extra("E1", "12:30", 80)] })])
  resumed = Audit(changed, night.decisions)
  expect resumed.day == changed and not resumed.can_close()
  expect documents.handover(resumed, 0).contains(
    "80.00\n\nAnswered, but dropped when the records changed\n- 108: No stay accounts for bar 18.50"
  )
}

test "a voided room charge takes its tax, unless that's confirmed or billing has given a credit" {
  (minibar, charge, its_tax) = (extra("E1", "12:30", 8), room_charge("R1", 99), tax("T1"))
  room = Room { stays: [ann()], charges: [minibar, charge, its_tax] }
  expect answered(night_in(room), :stray(charge), :void).day.room("108").charges == [minibar]
  expect answered(night_in(room), :stray(its_tax), :void).day.total() == 107

  confirmed = answered(night_in(room), :stray(its_tax), :confirm)
  expect verdict(confirmed, :stray(charge), :void) == :refused([:is_confirmed(:stray(its_tax))])

  refund = credit("K1", 30, "02:20")
  credited = night_in(Room { ..room, charges: room.charges + [refund] })
  expect verdict(credited, :stray(each(charge, refund)), :void)
    == :refused([:doubted(:may_be_adjusted)])
}

test "a voided room charge leaves the guest's own tax, however the export is ordered" {
  (own, stray) = ([room_charge("R1", 99), tax("T1")], [room_charge("R2"), tax("T2", 12.90)])
  room = Room { stays: [roy()], charges: own[..] + stray }
  night = answered(night_in(room), :stray(stray[0]), :void)
  expect night.day.room("108").charges == own

  reordered = night_in(Room { ..room, charges: room.charges.reversed() })
  expect Audit(reordered.day, night.decisions).day.total() == 108.90
}

test "a stray charge that may be a top-up isn't voided" {
  charges = [room_charge("R1", 79), room_charge("R2", 20, "02:10")]
  expect verdict(night_in(Room { stays: [roy()], charges }), :stray(charges[1]), :void)
    == :refused([:doubted(:may_be_adjusted)])
}

test "a late checkout has to clear its mismatch, and create none" {
  reports = [occupied("11:15"), empty("15:00")]
  night = night_in(Room { stays: [ann()], reports, charges: [extra("E1", "12:30", 18)] })
  seen = Problem.no_booking(reports[0])
  expect verdict(night, seen, :departure(ann(), at("10:10"))) == :refused([:would_remain])
  expect verdict(night, seen, :departure(ann(), at("17:00")))
    == :refused([:would_create(:found_empty(ann().booking, reports[1]))])

  late = answered(night, seen, :departure(ann(), at("13:00")))
  expect queue(late) == [] and late.day.total() == 18
}

test "a departure needs a stay of the room's that has begun, and didn't end in a move" {
  moved = Stay { ..ann(), has_moved_on: true }
  night = night_in(Room { stays: [moved, roy()] })
  (leaving, time) = each((moved, "13:00"), (ann(), "13:00"), (roy(), "19:45"))
  expect verdict(night, :unbilled(roy().booking), :departure(leaving, at(time)))
    == :refused([:does_not_fit])
}

test "a guest who stays on is billed once, unless the night is free or was refunded" {
  (seen, later) = (Problem.no_booking(occupied("21:00")), at("09 10:00"))
  room = Room { stays: [ann()], reports: [occupied("21:00")] }
  billed = Room { ..room, charges: [room_charge("R1", 99)] }
  night = answered(night_in(each(room, billed)), seen, :departure(ann(), later))
  expect queue(night) == [] and night.day.total() == 99

  free = ann(0)
  unpaid = answered(night_in(Room { ..room, stays: [free] }), seen, :departure(free, later))
  expect unpaid.day.room("108").charges == []

  refunded = night_in(Room { ..room, charges: billed.charges + [credit("K1", 99)] })
  expect verdict(refunded, seen, :departure(ann(), later)) == :refused([:doubted(:was_refunded)])
}

test "a stay that no longer owes loses its own bill, and not the next guest's" {
  booked_on = Stay { ..ann(), until: at("08 10:00") }
  bills = [room_charge("R1"), credit("K1", 30), tax("T1"), room_charge("R2", 99), tax("T2")]
  night = night_in(Room { stays: [booked_on, roy()], charges: bills })
  left = answered(night, queue(night)[0], :departure(booked_on, at("09:00")))
  expect queue(left) == [] and left.day.total() == 108.90
}

test "a departure doesn't void a bill that's confirmed, or partly credited" {
  (booked_on, charge) = (Stay { ..ann(), until: at("08 10:00") }, room_charge("R1", 79))
  room = Room { stays: [booked_on], reports: [empty("15:00")], charges: [charge] }
  [missed, discount] = queue(night_in(room)) else panic("there are two mismatches")
  early = Action.departure(booked_on, at("09:00"))
  expect verdict(answered(night_in(room), discount, :confirm), missed, early)
    == :refused([:is_confirmed(discount)])

  refund = credit("K1", 30)
  expect verdict(night_in(Room { ..room, charges: [charge, refund] }), missed, early)
    == :refused([:doubted(:may_be_adjusted), :would_create(:stray(refund))])
}

test "a departure doesn't bill a free night" {
  night = night_in(Room { stays: [roy()], reports: [empty("23:30")] })
  [missed, unbilled] = queue(night) else panic("there are two mismatches")
  expect verdict(answered(night, unbilled, :confirm), missed, :departure(roy(), at("23:00")))
    == :refused([:is_confirmed(unbilled)])
}

test "a departure doesn't post for one guest to clear another's mismatch" {
  (di, eve) = (stay("Di", :day, "09:00", "17:00"), stay("Eve", :day, "15:30", "22:00"))
  night = night_in(Room { stays: [di, eve], charges: [room_charge("R1", time: "16:00")] })
  expect verdict(night, :unbilled(eve.booking), :departure(di, at("14:00")))
    == :refused([:would_bill_another])
}

test "a departure is dropped if it would now be refused, or have other corrections" {
  room = Room { stays: [ann()], reports: [occupied("21:00")] }
  night = answered(night_in(room), :no_booking(room.reports[0]), :departure(ann(), at("09 10:00")))
  changed = night_in(
    each(
      Room { ..room, reports: room.reports + [empty("23:00")] },
      Room { ..room, charges: [room_charge("R1", 99)] },
      Room { ..room, stays: [ann(89)] },
    )
  )
  resumed = Audit(changed.day, night.decisions)
  expect resumed.day == changed.day and resumed.lapsed.size == 1
}

fn cy_walks_in(rate: Amount = 129, leaves: Str = "08 07:00") -> Action {
  :walk_in(WalkIn { guest: "Cy", kind: :night, arrives: at("20:00"), leaves: at(leaves), rate })
}

test "a walk-in is billed once, unless the night is free, refunded or charged at another rate" {
  (room, seen) = (Room { reports: [occupied("21:00")] }, Problem.no_booking(occupied("21:00")))
  billed = Room { ..room, charges: [room_charge("R1")] }
  night = answered(night_in(each(room, billed)), seen, cy_walks_in())
  expect queue(night) == [] and night.day.total() == 129
  expect answered(night_in(room), seen, cy_walks_in(0)).day.room("108").charges == []
  expect verdict(night_in(billed), seen, cy_walks_in(99))
    is :refused([:would_create(:wrong_rate(_, _))])

  refunded = Room { ..room, charges: billed.charges + [credit("K1", 129)] }
  expect verdict(night_in(refunded), seen, cy_walks_in()) == :refused([:doubted(:was_refunded)])
}

test "a walk-in doesn't take the charge of a daytime guest at the same rate" {
  di = stay("Di", :day, "08:30", "15:00")
  room = Room { stays: [di], reports: [occupied("21:00")], charges: [room_charge("R1"), tax("T1")] }
  night = answered(night_in(room), :no_booking(room.reports[0]), cy_walks_in())
  expect queue(night) == [] and night.day.total() == 267.90
}

test "a walk-in's id isn't that of another day's booking, or of another walk-in" {
  exported = exports.Exports {
    bookings: """
      booking,guest,room,kind,arrives,leaves,rate
      W108-20270107-2000,Eve,305,night,2027-02-01 15:00,2027-02-02 11:00,99
      """,
    housekeeping: "room,time,state\n108,2027-01-07 20:10,occupied\n108,2027-01-07 23:00,occupied",
    charges: "charge,room,time,item,amount",
  }

  var night = Audit(exports.read(exported, fixtures.today()).day)
  night = answered(night, :no_booking(occupied("20:10")), cy_walks_in(0, leaves: "20:30"))
  night = answered(night, :no_booking(occupied("23:00")), cy_walks_in(0))
  expect night.day.room("108").stays.map(each => each.booking.id)
    == ["W108-20270107-2000-2", "W108-20270107-2000-3"]
}

// Every kind of answer to the mismatch, whether it fits or not, with its times around this one.
fn attempts(day: Day, mismatch: Mismatch, time: Moment) -> List<Answer> {
  var actions: List<Action> = [:confirm, :void, :strike]
  actions += day.room(mismatch.room).stays.map(each => Action.departure(each, time))
  rates: [Amount; 3] = [0, 79, 99]
  for rate in rates {
    actions.push(:walk_in(WalkIn {
      guest: "Cy",
      kind: :night,
      arrives: time - 8h,
      leaves: time,
      rate,
    }))
  }

  actions.map(action => Answer { mismatch, action, line: "Jo said" })
}

// Looks at the records alone, and not at what the room says has been confirmed.
fn expect_confirmations_stand(night: Audit) {
  for explanation in night.accepted {
    Answer { mismatch, action, .. } = explanation.proposal.answer() else continue
    if action is not :confirm { continue }
    room = night.day.room(mismatch.room)
    pairs = Matching(room, night.day.hours).pairs
    expect match mismatch.problem {
      :stray(charge) | :repeated(charge) | :wrong_rate(_, charge) => room.charges.has(charge)
      :unbilled(booking) => pairs.all(pair => pair.stay.booking != booking)
      else => false
    }
  }
}

data Turn { mismatch: u8, hour: u8, choice: u8 }

test "on a drawn night, each answer does what it showed, and no confirmed bill changes" (
  drawn_night: drawn.Night,
  turns: [Turn; 6],
) {
  var night = Audit(drawn_night.day())
  for turn in turns {
    before = mismatches.find(night.day)
    if before.is_empty() { break }
    chosen = before[turn.mismatch % before.size]
    var options = List<Explanation>()
    for answer in attempts(night.day, chosen, at("03:00") + 1h * (turn.hour % 32)) {
      if judge(night.day, answer) is :allowed(shown) { options.push(shown) }
    }

    options += explanations.offer(night.day, chosen)
    for shown in options {
      var next = copy night
      next.decide(:accept(shown.proposal))
      expect shown.clears.has(chosen) and Set.of(before).has_all(Set.of(shown.clears))
      expect Set.of(mismatches.find(next.day)) == Set.of(before).difference(Set.of(shown.clears))
      expect next.day.total() == night.day.total() + shown.proposal.fix.change()
      expect_confirmations_stand(next)
    }

    if not options.is_empty() {
      night.decide(:accept(options[turn.choice % options.size].proposal))
    }
  }

  saved = json.encode(Progress { decisions: night.decisions, is_closed: false })
  resumed = Audit(drawn_night.day(), json.decode_saved<Progress>(saved).decisions)
  expect resumed.lapsed == [] and documents.handover(resumed, 0) == documents.handover(night, 0)
}
