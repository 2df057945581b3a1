// The rules on what any explanation or answer may take from a bill, or add to one. They're only for
// claims, and are kept apart from the code that they judge.
import ./billing { Matching }
import ./clock { Hours }
import ./corrections { Correction }
import ./mismatches
import ./proposals { Cause }
import ./records { Booking, Charge, Room, Stay }

// A double entry voids only a duplicate, a fix that moves a charge only moves things, and a stay
// takes only its own charges with it.
pub spec fn is_fair(cause: Cause, made: [Correction], room: Room, matching: Matching) -> Bool {
  takes_no_others(cause, made, matching)
    and if cause is :entered_twice(charge) {
      voids_only_repeats(charge, made, matching)
    } else if cause is :billed_after_checkout(booking, charge) {
      was_vacated(booking, charge, room, matching.hours) and voids_only_its_batch(charge, made)
    } else {
      corrections.only_moves(made) or every correction in made { correction is not :move_charge(_) }
    }
}

// They void one duplicate and no more, but for a room charge's extras that were repeated with it.
pub spec fn voids_only_repeats(charge: Charge, made: [Correction], matching: Matching) -> Bool {
  made.first() == :void_charge(charge)
    and mismatches.is_duplicate(charge, matching)
    and every correction in made[1..] {
      charge.is_for_room()
        and correction is :void_charge(extra)
        and matching.is_repeated_with(extra, charge, taken_by(made[1..]))
    }
}

// The room charge is at the rate of a guest who left today, housekeeping found the room empty
// between the two, and nobody unbooked has been seen there.
pub spec fn was_vacated(booking: Booking, charge: Charge, room: Room, hours: Hours) -> Bool {
  opaque
  problems = mismatches.problems(room, hours)
  charge.is_for_room()
    and charge.amount == booking.rate
    and problems.has(:stray(charge))
    and (every problem in problems { problem is not :no_booking(_) })
    and any stay in room.stays {
      stay.booking == booking
        and not stay.has_moved_on
        and hours.start <= stay.until < hours.start + 24h
        and any report in room.reports {
          report.state is :empty and stay.until <= report.at and report.at <= charge.at
        }
    }
}

// They void the room charge and extras within a minute of it, and do nothing else.
pub spec fn voids_only_its_batch(charge: Charge, made: [Correction]) -> Bool {
  opaque
  made.first() == :void_charge(charge) and every correction in made[1..] {
    correction is :void_charge(extra)
      and not extra.is_for_room()
      and billing.is_within_a_minute(extra, charge)
  }
}

// None of them makes a charge of an amount that billing has refunded for this room.
pub spec fn bills_no_refunded_night(made: [Correction], room: Room) -> Bool {
  every correction in made {
    match correction {
      :post_charge(booking, _) => not billing.has_refunded_night(room.charges, booking.rate)
      :change_amount(_, amount) => not billing.has_refunded_night(room.charges, amount)
      :move_charge(_)
        | :move_report(_)
        | :move_stay(_, _)
        | :change_departure(_, _)
        | :cancel_stay(_)
        | :void_charge(_)
        | :strike_report(_)
        | :add_stay(_) => true
    }
  }
}

// The charges that are voided or moved out of the room.
pub spec fn taken_by(made: [Correction]) -> [Charge] {
  made.flat_map(correction => {
    if correction is :void_charge(charge) | :move_charge(charge) { [charge] } else { [] }
  })
}

// Whatever the corrections void or move belongs to the stay that the cause names, or else is no
// stay's. A stay's bill is voided only if it no longer owes.
pub spec fn takes_no_others(cause: Cause, made: [Correction], matching: Matching) -> Bool {
  taken = taken_by(made)
  match cause {
    :no_show(booking) | :left_early(booking) => voids_only_its_bill(booking, made, matching)
    :room_move(booking) | :swapped_booking(booking) => made.first() is some(:move_stay(stay, _))
      and stay.booking == booking
      and may_move_with(taken, stay, matching)
    :entered_twice(_) | :wrong_room(_) | :billed_after_checkout(_, _) =>
      are_no_stays(taken, matching)
    :never_posted(_) | :wrong_amount(_, _) | :swapped_report(_) | :stayed_on(_) => taken.is_empty()
    :answered(answer) => match answer.action {
      :departure(stay, _) => voids_only_its_bill(stay.booking, made, matching)
      :void => are_no_stays(taken, matching)
      :walk_in(_) | :strike | :confirm => taken.is_empty()
    }
  }
}

pub spec fn voids_only_its_bill(booking: Booking, made: [Correction], matching: Matching) -> Bool {
  taken = taken_by(made)
  made.first() is some(:cancel_stay(stay) | :change_departure(stay, _))
    and stay.booking == booking
    and (taken.is_empty()
      or (is_just_its_bill(taken, stay, matching) and not still_owes(made[0], matching.hours)))
}

// None is a stay's room charge or credit, and a room charge among them costs no stay its tax.
pub spec fn are_no_stays(taken: [Charge], matching: Matching) -> Bool {
  (every charge in taken { mismatches.is_unmatched(charge, matching) })
    and if taken.any(charge => charge.is_for_room()) { matching.leaves_stays_theirs(taken) }
}

spec fn still_owes(made: Correction, hours: Hours) -> Bool {
  made is :change_departure(stay, at) and Stay { ..stay, until: at }.owes(hours)
}

// These are the stay's whole bill, and nothing else.
pub spec fn is_just_its_bill(taken: [Charge], stay: Stay, matching: Matching) -> Bool {
  opaque
  matching.is_whole_bill(taken, stay)
    and every charge in taken { matching.is_own(charge, stay, taken) }
}

pub proof fn a_bill_has_no_order(bill: [Charge], taken: [Charge], stay: Stay, matching: Matching) {
  require every charge: Charge { taken.has(charge) == bill.has(charge) }
  claim if is_just_its_bill(bill, stay, matching) { is_just_its_bill(taken, stay, matching) }
}

pub spec fn may_move_with(taken: [Charge], stay: Stay, matching: Matching) -> Bool {
  opaque
  every charge in taken {
    matching.is_own(charge, stay, taken) or matching.is_purchase(charge, stay)
  }
}
