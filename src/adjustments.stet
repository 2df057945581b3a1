// Billing may mend a charge itself in several entries, or only in part. Those entries are matched
// to nothing, and may be for something else, so only billing can say what's left to correct.
import ./billing { Pairing }
import ./corrections { Correction }
import ./records { Amount, Charge }

// Whether these corrections might do again, or undo, what billing has already done.
pub fn interfere(made: [Correction], charges: [Charge], pairing: Pairing) -> Bool {
  standing = pairing.unused_credits.filter(credit => not made.has(:void_charge(credit)))
  made.any(correction => match correction {
    :change_amount(charge, rate) if rate > charge.amount =>
      pairing.leftovers.any(other => may_top_up(other, charge, rate))
    :change_amount(charge, _) =>
      standing.any(credit => may_be_taken_off(credit, charge, charges, pairing))
    // Two equal credits may be two parts of one adjustment, unless the charge is known to be right.
    :void_charge(credit) if pairing.unused_credits.has(credit) => charges.any(charge => {
      may_be_taken_off(credit, charge, charges, pairing)
        and not made.has(:void_charge(charge))
        and not pairing.pairs.any(pair => pair.charge == charge and pair.comes_to_rate())
    })
    :void_charge(charge) => standing.any(
      credit => may_be_taken_off(credit, charge, charges, pairing)
    )
      or (pairing.leftovers.has(charge)
        and pairing.pairs.any(pair => may_top_up(charge, pair.charge, pair.stay.booking.rate)))
    else => false
  })
}

fn may_top_up(leftover: Charge, charge: Charge, rate: Amount) -> Bool {
  charge.amount + leftover.amount <= rate
}

// Equal charges may have been matched the wrong way round, so a credit after any of them counts.
fn may_be_taken_off(credit: Charge, charge: Charge, charges: [Charge], pairing: Pairing) -> Bool {
  charge.amount > 0
    and credit.item == charge.item
    and charges.any(equal => equal.amount == charge.amount and billing.credits(credit, equal))
    and not pairing.are_on_separate_bills(credit, charge, charges)
}
