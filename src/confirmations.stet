// Protects what the auditor has confirmed as billed from later explanations and answers.
import ./billing
import ./clock { Hours }
import ./corrections { Correction }
import ./mismatches { Problem }
import ./records { Room }

// The confirmations that are broken if a room goes from `before` to `after`. `made` has the
// corrections to its own records, and so is empty for a room that things only move into.
pub fn broken(before: Room, made: [Correction], after: Room, hours: Hours) -> List<Problem> {
  before.confirmed.filter(problem => {
    // A stay may be matched to a charge that moves in, or that another stay gives up.
    gains_a_charge = problem is :unbilled(booking)
      and billing.times_billed(booking, after, hours) > billing.times_billed(booking, before, hours)
    gains_a_charge or made.any(correction => overrides(correction, problem))
  })
}

fn overrides(correction: Correction, confirmed: Problem) -> Bool {
  match correction {
    :void_charge(charge) | :move_charge(charge) | :change_amount(charge, _) =>
      confirmed is :stray(kept) | :repeated(kept) | :wrong_rate(_, kept) and kept == charge
    :post_charge(booking, _) => confirmed == :unbilled(booking)
    // The confirmation belongs to this room, and couldn't protect the stay in another.
    :move_stay(stay, _) => confirmed == :unbilled(stay.booking) and not stay.has_moved_on
    :move_report(_)
      | :change_departure(_, _)
      | :cancel_stay(_)
      | :strike_report(_)
      | :add_stay(_) => false
  }
}
