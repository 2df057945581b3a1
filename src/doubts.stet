// A correction could clear its mismatch and still leave a guest's bill wrong. These are the doubts
// that hold one back, so that the mismatch stays in the queue for a check.
import ./billing { Matching }
import ./corrections { Correction }
import ./fairness
import ./findings { Findings }
import ./proposals { Guess }
import ./records { Amount, Charge, Room }

// What billing may have done already. This holds back an answer as well as a guess.
pub type Doubt = may_be_adjusted | was_refunded

pub fn about(made: [Correction], findings: Findings) -> List<Doubt> {
  claim if result.is_empty() { fairness.bills_no_refunded_night(made, findings.room) }

  var found = List<Doubt>()
  if may_redo_an_adjustment(made, findings.matching) { found.push(:may_be_adjusted) }
  if bills_a_refunded_night(made, findings.room) { found.push(:was_refunded) }
  found
}

// A guess at a double entry is also held back if the charge may be another guest's.
pub fn without_doubtful(guesses: [Guess], findings: Findings) -> List<Guess> {
  claim every kept in result {
    guesses.has(kept) and fairness.bills_no_refunded_night(kept.corrections, findings.room)
  }

  vacancies = vacancies_before_a_walk_in(findings)
  guesses.filter(guess => {
    may_be_anothers = guess.cause is :entered_twice(charge)
      and (may_be_a_stays_only_one(charge, findings.matching)
        or may_void_a_walk_ins(guess.corrections, vacancies, findings.matching))
    not may_be_anothers and about(guess.corrections, findings).is_empty()
  })
}

fn bills_a_refunded_night(made: [Correction], room: Room) -> Bool {
  claim result == not fairness.bills_no_refunded_night(made, room)

  made.any(correction => match correction {
    :post_charge(booking, _) => billing.is_night_refunded(booking.rate, room.charges)
    :change_amount(_, amount) => billing.is_night_refunded(amount, room.charges)
    else => false
  })
}

// Billing may mend a charge itself in several entries, or only in part. Those entries are matched
// to nothing, and may be for something else, so only billing can say what's left to correct.
fn may_redo_an_adjustment(made: [Correction], matching: Matching) -> Bool {
  standing = matching.unused_credits.filter(credit => not made.has(:void_charge(credit)))
  made.any(correction => match correction {
    :change_amount(charge, rate) if rate > charge.amount =>
      matching.leftovers.any(other => may_top_up(other, charge, rate))
    :change_amount(charge, _) => standing.any(credit => may_be_taken_off(credit, charge, matching))
    // Two equal credits may be two parts of one adjustment, unless the charge is known to be right.
    :void_charge(credit) if matching.unused_credits.has(credit) => matching.charges.any(charge => {
      may_be_taken_off(credit, charge, matching)
        and not made.has(:void_charge(charge))
        and not matching.pairs.any(pair => pair.charge == charge and pair.comes_to_rate())
    })
    :void_charge(charge) => standing.any(credit => may_be_taken_off(credit, charge, matching))
      or (matching.leftovers.has(charge)
        and matching.pairs.any(pair => may_top_up(charge, pair.charge, pair.stay.booking.rate)))
    else => false
  })
}

fn may_top_up(leftover: Charge, charge: Charge, rate: Amount) -> Bool {
  charge.amount + leftover.amount <= rate
}

// Equal charges may have been matched the wrong way round, so a credit after any of them counts.
fn may_be_taken_off(credit: Charge, charge: Charge, matching: Matching) -> Bool {
  charge.amount > 0
    and credit.item == charge.item
    and matching.charges.any(
      equal => equal.amount == charge.amount and billing.credits(credit, equal)
    )
    and not matching.are_on_separate_bills(credit, charge)
}

// Whether the extra is of an item that goes with a stay, and the room has no more of those than it
// has stays. Then it may be the tax of a stay whose room charge is missing or isn't beside it.
fn may_be_a_stays_only_one(extra: Charge, matching: Matching) -> Bool {
  alike = matching.charges.filter(charge => charge.item == extra.item and charge.amount > 0)
  alike.has(extra)
    and alike.size <= matching.owing()
    and alike.any(charge => matching.goes_with_a_stay(charge))
}

// When the room was found empty, with somebody who isn't booked seen there afterwards.
fn vacancies_before_a_walk_in(findings: Findings) -> List<Moment> {
  vacant = findings.room.reports.filter(report => {
    report.state is :empty
      and findings.problems.any(problem => problem is :no_booking(seen) and seen.at > report.at)
  })

  vacant.map(report => report.at)
}

fn may_void_a_walk_ins(made: [Correction], vacancies: [Moment], matching: Matching) -> Bool {
  not vacancies.is_empty()
    and made.any(
      each => each is :void_charge(charge) and repeats_across(charge, vacancies, matching)
    )
}

// Whether the room fell vacant between this room charge, or extra of one, and what it repeats.
fn repeats_across(charge: Charge, vacancies: [Moment], matching: Matching) -> Bool {
  if not matching.charges.any(other => other.is_for_room() and billing.is_beside(charge, other)) {
    return false
  }

  leftovers = matching.leftovers.filter(
    leftover => not charge.is_for_room() and billing.is_beside(charge, leftover)
  )
  (leftovers + [charge]).any(entry => {
    first = matching.original_of(entry) else return false
    (from, until) = (min(first.at, entry.at), max(first.at, entry.at))
    from < until and vacancies.any(at => from <= at <= until)
  })
}
