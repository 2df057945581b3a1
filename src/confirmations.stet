// Protects what the auditor has confirmed as billed from later explanations and answers.
import ./billing
import ./clock { Hours }
import ./corrections { Correction }
import ./mismatches { Problem }
import ./records { Booking, Day, Room }

// Each confirmation that `before` has still stands in `after`.
pub spec fn stand(before: Day, after: Day) -> Bool {
  every number: Text {
    if before.rooms.get(number) is some(room) {
      after.rooms.get(number) is some(later) and stand_in_room(room, later, before.hours)
    }
  }
}

// A confirmed charge is still there as it was, and a confirmed stay has gained no room charge.
pub spec fn stand_in_room(before: Room, after: Room, hours: Hours) -> Bool {
  every problem in before.confirmed {
    after.confirmed.has(problem) and match problem {
      :stray(charge) | :repeated(charge) | :wrong_rate(_, charge) =>
        after.charges.has(charge) or not before.charges.has(charge)
      :unbilled(booking) =>
        billing.bills_of(booking, after, hours) <= billing.bills_of(booking, before, hours)
      else => true
    }
  }
}

// The confirmations that are broken if a room goes from `before` to `after`. `made` has the
// corrections to its own records, and so is empty for a room that things only move into.
pub fn broken(before: Room, made: [Correction], after: Room, hours: Hours) -> List<Problem> {
  claim if result.is_empty()
      and corrections.keeps_other_charges(before, made, after)
      and (every problem in before.confirmed { after.confirmed.has(problem) }) {
    stand_in_room(before, after, hours)
  }

  before.confirmed.filter(problem => {
    // A stay may be matched to a charge that moves in, or that another stay gives up.
    gains_a_charge = problem is :unbilled(booking)
      and billing.times_billed(booking, after, hours) > billing.times_billed(booking, before, hours)
    gains_a_charge or made.any(correction => overrides(correction, problem))
  })
}

fn overrides(correction: Correction, confirmed: Problem) -> Bool {
  match correction {
    :void_charge(charge) | :move_charge(charge) | :change_amount(charge, _) =>
      confirmed is :stray(kept) | :repeated(kept) | :wrong_rate(_, kept) and kept == charge
    :post_charge(booking, _) => confirmed == :unbilled(booking)
    // The confirmation belongs to this room, and couldn't protect the stay in another.
    :move_stay(stay, _) => confirmed == :unbilled(stay.booking) and not stay.has_moved_on
    :move_report(_)
      | :change_departure(_, _)
      | :cancel_stay(_)
      | :strike_report(_)
      | :add_stay(_) => false
  }
}
