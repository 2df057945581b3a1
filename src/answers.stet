// What the auditor has found out about a mismatch, and the corrections that follow from it.
import unicode
import ./billing { Matching }
import ./clock
import ./confirmations
import ./corrections { Correction, Fix }
import ./doubts { Doubt }
import ./explanations { Explanation }
import ./fairness
import ./findings { Findings }
import ./mismatches { Mismatch, Problem }
import ./posting
import ./proposals { Proposal }
import ./records { Amount, Booking, Charge, Day, Room, Stay, StayKind }

pub table Kind | key: Char | title: Str {
  departure    | 'd'       | "Departure"
  walk_in      | 'w'       | "Walk-in"
  void         | 'v'       | "Void"
  strike       | 's'       | "Strike the report"
  confirm      | 'c'       | "Confirm as billed"
}

pub type Line = Text where not unicode.trim(it).is_empty()

pub data WalkIn { guest: Line, kind: StayKind, arrives: Moment, leaves: Moment, rate: Amount }
  where arrives < leaves and rate >= 0

pub type Action = departure(Stay, Moment) | walk_in(WalkIn) | void | strike | confirm

// `line` says who told her, or why.
pub data Answer { mismatch: Mismatch, action: Action, line: Line }

pub type Objection =
  | does_not_fit
  | would_remain
  | would_create(Problem)
  | is_confirmed(Problem)
  | doubted(Doubt)
  | would_bill_another

pub type Verdict = allowed(Explanation) | refused(List<Objection>)

pub fn Action.kind(self) -> Kind {
  match self {
    :departure(_, _) => :departure
    :walk_in(_) => :walk_in
    :void => :void
    :strike => :strike
    :confirm => :confirm
  }
}

// The stays that a departure can be given for.
pub fn departing(room: Room) -> List<Stay> { room.stays.filter(stay => not stay.has_moved_on) }

pub fn Kind.fits(self, problem: Problem, room: Room) -> Bool {
  match self {
    :departure => not departing(room).is_empty()
    :walk_in => problem is :no_booking(_) | :stray(_)
    :void => problem is :stray(_)
    :strike => problem is :no_booking(_) | :found_empty(_, _)
    :confirm => problem is :stray(_) | :repeated(_) | :wrong_rate(_, _) | :unbilled(_)
  }
}

fn Answer.fits(self, findings: Findings) -> Bool {
  if @action is :departure(stay, at) and (stay.has_moved_on or at <= stay.from) { return false }
  findings.problems.has(@mismatch.problem) and @action.kind().fits(@mismatch.problem, findings.room)
}

// Works out what the answer would do to this day, or why it's refused.
pub fn judge(day: Day, answer: Answer) -> Verdict {
  // It clears its mismatch, creates none and breaks no confirmation.
  claim if result is :allowed(shown) {
    shown.proposal.cause == :answered(answer)
      and shown.is_sound(day)
      and shown.clears.has(answer.mismatch)
      and shown.keeps_confirmations(day)
  }

  // It takes no other stay's charges, and doesn't charge again for a night that's been refunded.
  claim if result is :allowed(shown) {
    Proposal { cause, fix } = shown.proposal
    fix.from == answer.mismatch.room
      and day.rooms.get(fix.from) is some(room)
      and fairness.takes_no_others(cause, fix.corrections, Matching(room, day.hours))
      and fairness.bills_no_refunded_night(fix.corrections, room)
  }

  claim if result is :allowed(shown) { shown.posts_for_no_other() }

  // Only a confirmation confirms anything. It covers one mismatch, and changes no record.
  claim if result is :allowed(shown) {
    fix = shown.proposal.fix
    if answer.action is :confirm {
      fix.confirms == answer.mismatch.problem and fix.corrections.is_empty()
    } else {
      fix.confirms is none
    }
  }

  Mismatch { room: number, problem } = answer.mismatch
  if not day.rooms.has(number) { return :refused([:does_not_fit]) }
  findings = Findings(day, number)
  if not answer.fits(findings) { return :refused([:does_not_fit]) }

  fix = Fix {
    from: number,
    to: number,
    corrections: corrections_for(answer, findings, day),
    confirms: if answer.action is :confirm { problem } else { none },
  }

  (fixed, _) = corrections.preview(day, fix) else return :refused([:does_not_fit])
  broken = confirmations.broken(findings.room, fix.corrections, fixed, day.hours)
  objections = broken.map(confirmed => Objection.is_confirmed(confirmed))
    + doubts.about(fix.corrections, findings).map(doubt => Objection.doubted(doubt))
    + left_wrong(problem, findings, fixed)
  if not objections.is_empty() { return :refused(objections) }

  explanation = explanations.try_out(day, Proposal { cause: :answered(answer), fix })
    else panic("it clears its mismatch, creates none and breaks no confirmation")
  if explanation.bills_another() { return :refused([:would_bill_another]) }
  :allowed(explanation)
}

// Returns none unless the answer is still allowed, and has the same corrections.
pub fn recheck(day: Day, answer: Answer, fix: Fix) -> Explanation? {
  :allowed(explanation) = judge(day, answer) else return none
  if explanation.proposal.fix == fix { explanation } else { none }
}

fn corrections_for(answer: Answer, findings: Findings, day: Day) -> List<Correction> {
  claim if findings.problems.has(answer.mismatch.problem) {
    fairness.takes_no_others(:answered(answer), result, findings.matching)
  }

  problem = answer.mismatch.problem
  match answer.action {
    :departure(stay, at) => departure(stay, at, findings)
    :walk_in(WalkIn { guest, kind, arrives, leaves, rate }) => {
      booking = Booking { id: unused_id(day, findings.number, arrives), guest, kind, arrives, rate }
      stay = Stay { booking, from: arrives, until: leaves }
      [Correction.add_stay(stay)] + missing_charge(stay, findings.room.stays + [stay], findings)
    }
    :void => {
      :stray(charge) = problem else panic("only a stray charge is voided")
      voiding(findings.with_extras(charge))
    }
    :strike => {
      // An equal report may have been moved here from another room.
      copies = findings.room.reports.filter(report => problem.report() == report)
      copies.map(report => Correction.strike_report(report))
    }
    :confirm => []
  }
}

fn departure(stay: Stay, at: Moment, findings: Findings) -> List<Correction> {
  claim fairness.voids_only_its_bill(stay.booking, result, findings.matching)

  changed = Stay { ..stay, until: at }
  billed = if changed.is_due(findings.hours) {
    stays = findings.room.stays.map(each => if each == stay { changed } else { each })
    missing_charge(changed, stays, findings)
  } else {
    folio = findings.folio(stay)
    bill = folio.for_room + folio.share
    voids = voiding(bill)
    spec taken = fairness.taken_by([Correction.change_departure(stay, at)] + voids)
    proof fairness.a_bill_has_no_order(bill, taken, stay, findings.matching)
    voids
  }

  [Correction.change_departure(stay, at)] + billed
}

// The id doesn't count the night's walk-ins, or dropping one would change those after it.
fn unused_id(day: Day, number: Str, arrives: Moment) -> Text {
  claim not day.has_booking(result)

  stamp = clock.in_full(arrives).replace("-", "").replace(":", "").replace(" ", "-")
  var id = "W{number}-{stamp}", attempt = 1
  while day.has_booking(id) {
    attempt += 1
    id = "W{number}-{stamp}-{attempt}"
  }

  id
}

// Posts the room charge that this stay lacks, if it does once the room has these stays. One that it
// could only have by leaving another stay unbilled isn't its own.
fn missing_charge(stay: Stay, stays: [Stay], findings: Findings) -> List<Correction> {
  claim result is [] | [:post_charge(_, _)]

  changed = Room { stays, charges: findings.room.charges }
  (before, after) = (findings.matching, Matching(changed, findings.hours))
  takes_anothers = not before.pairs.any(pair => pair.stay.booking == stay.booking)
    and after.unbilled.any(other => not before.unbilled.has(other))
  if not after.unbilled.has(stay) and not takes_anothers { return [] }
  [:post_charge(stay.booking, posting.time_for(stay.booking, stay.from, stays, findings))]
}

// The room charge comes first. A new export may have its rows in another order, which mustn't make
// the corrections differ.
fn voiding(charges: [Charge]) -> List<Correction> {
  claim every charge: Charge { fairness.taken_by(result).has(charge) == charges.has(charge) }

  in_order = charges.sorted_by(charge => (not charge.is_for_room(), charge.id[..]))
  in_order.map(charge => Correction.void_charge(charge))
}

fn left_wrong(chosen: Problem, findings: Findings, fixed: Room) -> List<Objection> {
  mismatches.problems(fixed, findings.hours).filter_map(problem => {
    if problem == chosen { return Objection.would_remain }
    if findings.problems.has(problem) { none } else { Objection.would_create(problem) }
  })
}
