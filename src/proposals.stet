// Guesses at what went wrong. A guess may be bad, since explanations.stet tries each one before
// it's offered.
import ./answers { Answer }
import ./billing { Matching }
import ./clock { Hours }
import ./corrections { Correction, Fix }
import ./doubts
import ./fairness
import ./findings { Findings }
import ./mismatches { Problem }
import ./posting
import ./records { Booking, Charge, Day, Report, Room, RoomNumber, Stay }

pub type Cause =
  | entered_twice(Charge)
  | never_posted(Booking)
  | wrong_amount(Booking, Charge)
  | wrong_room(List<Charge>)
  | swapped_report(Report)
  | swapped_booking(Booking)
  | room_move(Booking)
  | no_show(Booking)
  | left_early(Booking)
  | stayed_on(Booking)
  | billed_after_checkout(Booking, Charge)
  | answered(Answer)  // The auditor gives this one, so it's never guessed.

// Several proposals may have one cause, and differ in its time or in the charges that go with it.
pub data Proposal { cause: Cause, fix: Fix }

pub fn Proposal.answer(self) -> Answer? {
  if @cause is :answered(answer) { answer } else { none }
}

// A proposal that doesn't yet name its rooms.
pub data Guess { cause: Cause, corrections: List<Correction> }

spec fn are_fair(guesses: [Guess], findings: Findings) -> Bool {
  every guess in guesses {
    fairness.is_fair(guess.cause, guess.corrections, findings.room, findings.matching)
  }
}

spec fn are_fair_moves(guesses: [Guess], source: Findings) -> Bool {
  are_fair(guesses, source) and every guess in guesses { corrections.only_moves(guess.corrections) }
}

// Proposes fixes that move records from `source` to `target`, or stay inside it if they're the
// same.
pub fn between(source: Findings, target: Findings, day: Day) -> List<Proposal> {
  claim every proposal in result {
    proposal.fix.from == source.number
      and proposal.fix.confirms is none
      and fairness.is_fair(proposal.cause, proposal.fix.corrections, source.room, source.matching)
      and fairness.bills_no_refunded_night(proposal.fix.corrections, source.room)
  }

  guesses = if source.number == target.number {
    inside(source, day)
  } else {
    across(source, target)
  }

  guesses.map(guess => Proposal {
    cause: guess.cause,
    fix: Fix { from: source.number, to: target.number, corrections: guess.corrections },
  })
}

// Whether swapping two neighboring digits turns one into the other. A zero that came to the front
// has been dropped, so 13 may be 013.
pub fn is_digit_swap(a: Str, b: Str) -> Bool {
  if a.size + 1 == b.size { return is_digit_swap("0{a}", b) }
  if b.size + 1 == a.size { return is_digit_swap(a, "0{b}") }
  if a.size != b.size { return false }
  for at in 1..a.size {
    if a[at - 1] == b[at - 1] { continue }
    return a[at - 1].is_digit()
      and a[at].is_digit()
      and a[at - 1] == b[at]
      and a[at] == b[at - 1]
      and a.bytes[at + 1..] == b.bytes[at + 1..]
  }

  false
}

fn inside(findings: Findings, day: Day) -> List<Guess> {
  claim are_fair(result, findings)
  claim every guess in result {
    fairness.bills_no_refunded_night(guess.corrections, findings.room)
  }

  slips = findings.problems.filter_map(problem => billing_slip(findings, problem))
  prove are_fair(slips, findings)
  guesses = slips
    + findings.room.stays.flat_map(stay => absences(findings, stay) + extensions(findings, stay))
    + bills_after_checkout(findings, day)
  prove are_fair(guesses, findings)
  doubts.without_doubtful(guesses, findings)
}

fn billing_slip(findings: Findings, problem: Problem) -> Guess? {
  match problem {
    :repeated(charge) => double_entry(findings, charge)
    :unbilled(booking) => Guess {
      cause: :never_posted(booking),
      corrections: [
        :post_charge(
          booking,
          posting.time_for(booking, booking.arrives, findings.room.stays, findings),
        ),
      ],
    }
    :wrong_rate(booking, charge) => Guess {
      cause: :wrong_amount(booking, charge),
      corrections: [:change_amount(charge, booking.rate)],
    }
    :no_booking(_) | :found_empty(_, _) | :double_booked(_, _) | :stray(_) => none
  }
}

fn double_entry(findings: Findings, charge: Charge) -> Guess {
  claim if findings.problems.has(:repeated(charge)) { are_fair([result], findings) }

  extras: List<Charge> = if charge.is_for_room() {
    findings.matching.voided_along(charge)
  } else {
    []
  }

  prove if charge.is_for_room() { findings.matching.leaves_stays_theirs([charge] + extras) }

  Guess { cause: :entered_twice(charge), corrections: voided_with(charge, extras) }
}

fn voided_with(charge: Charge, extras: [Charge]) -> List<Correction> {
  claim result.first() == :void_charge(charge)
  claim every correction in result[1..] { correction is :void_charge(extra) and extras.has(extra) }
  claim identical(fairness.taken_by(result), [charge] + extras)
    and identical(fairness.taken_by(result[1..]), extras)

  [Correction.void_charge(charge)] + extras.map(extra => Correction.void_charge(extra))
}

fn across(source: Findings, target: Findings) -> List<Guess> {
  claim are_fair_moves(result, source)

  moves = source.room.stays.flat_map(stay => room_moves(source, stay, target))
  if is_digit_swap(source.number, target.number) {
    swapped_charges(source) + swapped_bookings(source) + swapped_reports(source) + moves
  } else {
    misposted_charges(source, target) + moves
  }
}

// The charges that don't belong may have been mistyped all together, or just one of them.
fn swapped_charges(source: Findings) -> List<Guess> {
  claim are_fair_moves(result, source)

  loose = movable_charges(source)
  singly = loose.map(charge => wrong_room(source.with_extras(charge)))
  if loose.size < 2 { return singly }
  together = mistyped_together(source, loose)
  if together.size > 1 { singly + [wrong_room(together)] } else { singly }
}

// A repeated extra only joins the others if it could be the tax of a room charge among them.
fn mistyped_together(findings: Findings, loose: [Charge]) -> List<Charge> {
  proved require every charge in loose { mismatches.is_unmatched(charge, findings.matching) }
  claim fairness.are_no_stays(result, findings.matching)

  leftovers = loose.filter(charge => charge.is_for_room())
  extras = findings.matching.moved_along(leftovers)
  charges = findings.matching.charges
  moved = charges.filter(charge => {
    if leftovers.has(charge) or extras.has(charge) or findings.problems.has(:stray(charge)) {
      return true
    }

    not leftovers.is_empty()
      and loose.has(charge)
      and not extras.any(extra => extra.item == charge.item)
      and not charges.any(other => other.is_for_room() and billing.is_beside(charge, other))
  })

  proof billing.taking_more_leaves_theirs(findings.matching, extras, moved)
  moved
}

// A repeated extra that's too doubtful to void isn't passed to another guest either.
fn movable_charges(findings: Findings) -> List<Charge> {
  claim every charge in result {
    findings.problems.has(:stray(charge)) or findings.problems.has(:repeated(charge))
  }

  slips = findings.problems.filter_map(problem => billing_slip(findings, problem))
  voidable = Set.of(doubts.without_doubtful(slips, findings).map(guess => guess.cause))
  findings.problems.filter_map(problem => match problem {
    :stray(charge) => charge
    :repeated(charge) if charge.is_for_room() or voidable.has(:entered_twice(charge)) => charge
    else => none
  })
}

// Between unrelated numbers, the only evidence is a room charge that the other room lacks.
fn misposted_charges(source: Findings, target: Findings) -> List<Guess> {
  claim are_fair_moves(result, source)

  source.problems.filter_map(problem => {
    :stray(charge) = problem else return none
    is_lacked = lacks(target.problems, charge)
    if charge.is_for_room() and is_lacked { wrong_room(source.with_extras(charge)) } else { none }
  })
}

fn lacks(problems: [Problem], charge: Charge) -> Bool {
  problems.any(problem => problem is :unbilled(booking) and booking.rate == charge.amount)
}

fn wrong_room(charges: [Charge]) -> Guess {
  claim result.cause is :wrong_room(_) and corrections.only_moves(result.corrections)
  claim identical(fairness.taken_by(result.corrections), charges)

  Guess {
    cause: :wrong_room(charges),
    corrections: charges.map(charge => Correction.move_charge(charge)),
  }
}

fn swapped_reports(source: Findings) -> List<Guess> {
  claim are_fair_moves(result, source)

  doubted = source.problems.filter_map(problem => problem.report())
  doubted.map(report => Guess {
    cause: :swapped_report(report),
    corrections: [:move_report(report)],
  })
}

fn swapped_bookings(source: Findings) -> List<Guess> {
  claim are_fair_moves(result, source)

  source.room.stays.flat_map(
    stay => moving(source, stay, stay.from, :swapped_booking(stay.booking))
  )
}

// A guest who is missing from one room may be whoever turned up in the other. Nobody recorded when,
// so each sign of the move is tried as its time, the latest first.
fn room_moves(source: Findings, stay: Stay, target: Findings) -> List<Guess> {
  claim are_fair_moves(result, source)

  missed = source.times_missed(stay)
  signs = target.signs_of_a_guest()
  if missed.is_empty() or signs.is_empty() { return [] }
  times =
    (missed + signs).filter(at => stay.from < at < stay.until and missed.any(gone => at <= gone))
  (times.sorted().reversed() + [stay.from]).flat_map(
    at => moving(source, stay, at, :room_move(stay.booking))
  )
}

// A stay takes its extras, except those from its time in the old room. Its room charge, and what
// goes with that, may have to stay behind for another guest.
fn moving(source: Findings, stay: Stay, at: Moment, cause: Cause) -> List<Guess> {
  require cause is :room_move(booking) | :swapped_booking(booking) and booking == stay.booking
  claim are_fair_moves(result, source)

  folio = source.folio(stay)
  extras = folio.extras.filter(
    charge => at == stay.from
      or at <= charge.at
      or not stay.may_cover(charge.at)
      or folio.tied.has(charge)
  )
  var choices: List<List<Charge>> = [extras.filter(charge => not folio.share.has(charge))]
  if not folio.for_room.is_empty() { choices.push(extras + folio.for_room) }
  choices.map(charges => Guess { cause, corrections: moved_with(stay, at, charges) })
}

fn moved_with(stay: Stay, at: Moment, charges: [Charge]) -> List<Correction> {
  claim result.first() == :move_stay(stay, at) and corrections.only_moves(result)
  claim identical(fairness.taken_by(result), charges)

  [Correction.move_stay(stay, at)] + charges.map(charge => Correction.move_charge(charge))
}

// A guest whose room was found empty may have never come, or may have left without checking out.
fn absences(findings: Findings, stay: Stay) -> List<Guess> {
  claim are_fair(result, findings)

  missed = findings.times_missed(stay)
  if missed.is_empty() or stay.has_moved_on { return [] }

  var guesses = missed.map(at => Guess {
    cause: :left_early(stay.booking),
    corrections: [:change_departure(stay, at)],
  })

  if stay.from == stay.booking.arrives and findings.hours.has(stay.from) {
    guesses.insert(0, Guess { cause: :no_show(stay.booking), corrections: [:cancel_stay(stay)] })
  }

  folio = findings.folio(stay)
  bill = folio.for_room + folio.share
  voids = bill.map(charge => Correction.void_charge(charge))
  prove identical(fairness.taken_by(voids), bill)
  prove every guess in guesses {
    identical(fairness.taken_by(guess.corrections + voids), bill)
  }

  guesses.flat_map(guess => {
    is_due = guess.corrections[0] is :change_departure(_, at)
      and Stay { ..stay, until: at }.is_due(findings.hours)
    if is_due { [guess] } else { without_and_with(guess, voids) }
  })
}

// A guest who was due to leave today may be staying for another night.
fn extensions(findings: Findings, stay: Stay) -> List<Guess> {
  claim are_fair(result, findings)

  if stay.has_moved_on or stay.booking.kind is :day or not findings.hours.has(stay.until) {
    return []
  }

  if not findings.signs_of_a_guest().any(at => at > stay.until) { return [] }
  guess = Guess {
    cause: :stayed_on(stay.booking),
    corrections: [:change_departure(stay, stay.until + 24h)],
  }

  without_and_with(guess, [:post_charge(stay.booking, stay.until)])
}

// The night's batch bills an empty room if the desk was slow to check its guest out.
fn bills_after_checkout(findings: Findings, day: Day) -> List<Guess> {
  claim are_fair(result, findings)

  if findings.problems.any(problem => problem is :no_booking(_)) { return [] }
  late = findings.problems.filter_map(problem => {
    :stray(charge) = problem else return none
    if not charge.is_for_room() { return none }
    ((try last_to_leave_before(findings, charge)).booking, charge)
  })

  if late.is_empty() { return [] }
  misposted = may_be_misposted(findings, day)
  late.map(((booking, charge)) => billed_after_checkout(findings, booking, charge, misposted))
}

fn billed_after_checkout(
  findings: Findings,
  booking: Booking,
  charge: Charge,
  misposted: [Charge],
) -> Guess {
  claim result.cause == :billed_after_checkout(booking, charge)
  claim fairness.voids_only_its_batch(charge, result.corrections)
  claim if findings.problems.has(:stray(charge)) and charge.is_for_room() {
    fairness.are_no_stays(fairness.taken_by(result.corrections), findings.matching)
  }

  var extras = findings.matching.batched_with(charge, misposted)

  // A new export may have its rows in another order, which mustn't make the corrections differ.
  extras.sort_by(extra => (extra.at, extra.id[..]))
  prove if charge.is_for_room() { findings.matching.leaves_stays_theirs([charge] + extras) }

  Guess { cause: :billed_after_checkout(booking, charge), corrections: voided_with(charge, extras) }
}

// Those of the room's leftover room charges that some unbilled stay lacks. Finding them takes the
// whole hotel, and only matters if there are several to share extras between.
fn may_be_misposted(findings: Findings, day: Day) -> List<Charge> {
  leftovers = findings.problems.filter_map(problem => {
    if problem is :stray(charge) | :repeated(charge) and charge.is_for_room() {
      charge
    } else {
      none
    }
  })

  if leftovers.size < 2 { return [] }
  everywhere = mismatches.find(day).map(mismatch => mismatch.problem)
  leftovers.filter(charge => lacks(everywhere, charge))
}

// The last to leave of today's departures at the charge's rate, whose room was then found empty.
fn last_to_leave_before(findings: Findings, charge: Charge) -> Stay? {
  gone = findings.room.stays.filter(stay => {
    findings.hours.has(stay.until)
      and not stay.has_moved_on
      and stay.booking.rate == charge.amount
      and findings.room.reports.any(
        report => report.state is :empty and stay.until <= report.at <= charge.at
      )
  })

  gone.min_by(stay => (charge.at - stay.until, stay.booking.id[..]))
}

fn without_and_with(guess: Guess, optional: [Correction]) -> List<Guess> {
  if optional.is_empty() { return [guess] }
  [guess, Guess { ..guess, corrections: guess.corrections + optional }]
}

expect is_digit_swap("412", each("421", "142"))
expect not is_digit_swap("412", each("412", "214", "413", "124", "4120", ""))
expect not is_digit_swap("1A", "A1")
