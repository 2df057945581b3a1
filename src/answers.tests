import ./audit { Audit, Check }
import ./documents
import ./fixtures { ann, bo, credit, day_of, empty, extra, occupied, room_charge, tax }

fn night_in(room: Room) -> Audit { Audit(day_of([("108", room)])) }

fn verdict(night: Audit, problem: Problem, action: Action) -> Verdict {
  judge(night.day, Answer { mismatch: Mismatch { room: "108", problem }, action, line: "Jo said" })
}

fn answered(night: Audit, problem: Problem, action: Action) -> Audit {
  :allowed(shown) = verdict(night, problem, action) else panic("it was refused")
  Audit(night.opening, night.decisions + [:accept(shown.proposal)])
}

fn queue(night: Audit) -> List<Problem> {
  mismatches.find(night.day).map(mismatch => mismatch.problem)
}

test "a struck report no longer counts, however many copies of it the room has" {
  report = occupied("21:00")
  room = Room { reports: List.filled(each(1, 2), report) + [occupied("22:00")] }
  night = answered(night_in(room), :no_booking(report), :strike)
  expect queue(night) == [:no_booking(occupied("22:00"))]
  expect documents.correction_list(night).lines()[1]
    == "108,Strike the 21:00 report (occupied) in 108,0.00,Answer in 108: Report struck"
}

test "an answer has to fit a mismatch that's in the queue" {
  night = night_in(Room { stays: [bo()], reports: [empty("23:30")] })
  (problem, action) = each(
    (Problem.unbilled(bo().booking), Action.strike),
    (:found_empty(bo().booking, empty("23:30")), :confirm),
    (:stray(room_charge("R1")), :confirm),
  )
  expect verdict(night, problem, action) == :refused([:does_not_fit])
}

test "the handover lists the answers in order, and no check or correction for a confirmation" {
  var night = night_in(Room { stays: [bo()], reports: [empty("23:30")] })
  night.decide(:request(Check { by: :desk, about: mismatches.find(night.day) }))
  night = answered(night, :unbilled(bo().booking), :confirm)
  night = answered(night, :found_empty(bo().booking, empty("23:30")), :strike)
  expect documents.handover(night, 0).ends_with("""
    total 0.00

    Corrections to make
    - Answer in 108: Report struck
        Strike the 23:30 report (empty) in 108

    Answers
    - 108: Bo isn't billed the 99.00 due
        Confirmed as billed
        Jo said
    - 108: Empty at 23:30, but booked to Bo
        Report struck
        Jo said

    """)
}

test "an answer is dropped if a new export lacks its mismatch or its room" {
  minibar = extra("E1", "12:30")
  night = answered(night_in(Room { charges: [minibar] }), :stray(minibar), :confirm)
  expect night.can_close()

  changed = day_of([(each("108", "305"), Room { charges: [extra("E1", "12:30", 80)] })])
  resumed = Audit(changed, night.decisions)
  expect resumed.day == changed and not resumed.can_close()
  expect documents.handover(resumed, 0).contains(
    "80.00\n\nAnswered, but dropped when the records changed\n- 108: No stay accounts for bar 18.50"
  )
}

test "a voided room charge takes its tax, unless that's confirmed or billing has given a credit" {
  (minibar, charge, its_tax) = (extra("E1", "12:30", 8), room_charge("R1", 99), tax("T1"))
  room = Room { stays: [ann()], charges: [minibar, charge, its_tax] }
  expect answered(night_in(room), :stray(charge), :void).day.room("108").charges == [minibar]
  expect answered(night_in(room), :stray(its_tax), :void).day.total() == 107

  confirmed = answered(night_in(room), :stray(its_tax), :confirm)
  expect verdict(confirmed, :stray(charge), :void) == :refused([:is_confirmed(:stray(its_tax))])

  refund = credit("K1", 30, "02:20")
  credited = night_in(Room { ..room, charges: room.charges + [refund] })
  expect verdict(credited, :stray(each(charge, refund)), :void) == :refused([:may_be_adjusted])
}

test "a voided room charge leaves the guest's own tax, however the export is ordered" {
  (own, stray) = ([room_charge("R1", 99), tax("T1")], [room_charge("R2"), tax("T2", 12.90)])
  room = Room { stays: [bo()], charges: own[..] + stray }
  night = answered(night_in(room), :stray(stray[0]), :void)
  expect night.day.room("108").charges == own

  reordered = night_in(Room { ..room, charges: room.charges.reversed() })
  expect Audit(reordered.day, night.decisions).day.total() == 108.90
}

test "a stray charge that may be a top-up isn't voided" {
  charges = [room_charge("R1", 79), room_charge("R2", 20, "02:10")]
  expect verdict(night_in(Room { stays: [bo()], charges }), :stray(charges[1]), :void)
    == :refused([:may_be_adjusted])
}
