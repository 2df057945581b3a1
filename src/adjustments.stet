// Billing may mend a charge itself in several entries, or only in part. Those entries are matched
// to nothing, and may be for something else, so only billing can say what's left to correct.
import ./billing { Matching }
import ./corrections { Correction }
import ./records { Amount, Charge }

// Whether these corrections might do again, or undo, what billing has already done.
pub fn interfere(made: [Correction], matching: Matching) -> Bool {
  standing = matching.unused_credits.filter(credit => not made.has(:void_charge(credit)))
  made.any(correction => match correction {
    :change_amount(charge, rate) if rate > charge.amount =>
      matching.leftovers.any(other => may_top_up(other, charge, rate))
    :change_amount(charge, _) => standing.any(credit => may_be_taken_off(credit, charge, matching))
    // Two equal credits may be two parts of one adjustment, unless the charge is known to be right.
    :void_charge(credit) if matching.unused_credits.has(credit) => matching.charges.any(charge => {
      may_be_taken_off(credit, charge, matching)
        and not made.has(:void_charge(charge))
        and not matching.pairs.any(pair => pair.charge == charge and pair.comes_to_rate())
    })
    :void_charge(charge) => standing.any(credit => may_be_taken_off(credit, charge, matching))
      or (matching.leftovers.has(charge)
        and matching.pairs.any(pair => may_top_up(charge, pair.charge, pair.stay.booking.rate)))
    else => false
  })
}

fn may_top_up(leftover: Charge, charge: Charge, rate: Amount) -> Bool {
  charge.amount + leftover.amount <= rate
}

// Equal charges may have been matched the wrong way round, so a credit after any of them counts.
fn may_be_taken_off(credit: Charge, charge: Charge, matching: Matching) -> Bool {
  charge.amount > 0
    and credit.item == charge.item
    and matching.charges.any(
      equal => equal.amount == charge.amount and billing.credits(credit, equal)
    )
    and not matching.are_on_separate_bills(credit, charge)
}
