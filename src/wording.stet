// The words for mismatches, explanations and records, shared by the screen and the documents.
import ./answers { Answer, Objection, WalkIn }
import ./clock { Hours }
import ./corrections { Correction, Fix }
import ./mismatches { Problem }
import ./proposals { Proposal }
import ./records { Booking, Charge, Money, Room, Stay, StayKind }

// A few words, for the queue.
pub fn tag(problem: Problem) -> Text {
  match problem {
    :no_booking(_) => "not booked"
    :found_empty(_, _) => "found empty"
    :double_booked(_, _) => "booked twice"
    :unbilled(_) => "unbilled"
    :wrong_rate(_, _) => "wrong rate"
    :stray(_) => "stray charge"
    :repeated(_) => "billed twice"
  }
}

pub fn problem(found: Problem, hours: Hours) -> Text {
  match found {
    :no_booking(report) => "Occupied at {hours.show(report.at)}, but nobody is booked"
    :found_empty(booking, report) =>
      "Empty at {hours.show(report.at)}, but booked to {booking.guest}"
    :double_booked(one, other) => "Booked to both {one.guest} and {other.guest}"
    :unbilled(booking) => "{booking.guest} isn't billed the {booking.rate} due"
    :wrong_rate(booking, charge) => "{booking.guest} is billed {charge.amount}, not {booking.rate}"
    :stray(charge) => "No stay accounts for {named(charge)}"
    :repeated(charge) => "A second entry of {named(charge)}"
  }
}

pub fn title(proposal: Proposal) -> Text {
  Fix { from, to, .. } = proposal.fix
  match proposal.cause {
    :entered_twice(_) => "Charge entered twice in {from}"
    :never_posted(_) => "Room charge never posted in {from}"
    :wrong_amount(booking, charge)
      if proposals.is_digit_swap("{booking.rate.units}", "{charge.amount.units}") =>
        "Swapped digits in the amount for {from}"
    :wrong_amount(_, _) => "Wrong rate posted in {from}"
    :wrong_room(_) if proposals.is_digit_swap(from, to) =>
      "Swapped digits: billing typed {from} for {to}"
    :wrong_room(_) => "Wrong room: billing typed {from} for {to}"
    :swapped_report(_) => "Swapped digits: housekeeping wrote {from} for {to}"
    :swapped_booking(_) => "Swapped digits: the desk typed {from} for {to}"
    :room_move(_) => "Unrecorded room move from {from} to {to}"
    :no_show(booking) => "No-show: {booking.guest} never came to {from}"
    :left_early(booking) => "{booking.guest} left {from} without checking out"
    :stayed_on(booking) => "{booking.guest} stayed on in {from}"
    :billed_after_checkout(booking, _) => "{booking.guest} was billed after checking out of {from}"
    :answered(given) => "Answer in {from}: {answer(given)}"
  }
}

pub fn answer(given: Answer) -> Text {
  match given.action {
    :departure(stay, at) => "Departure of {guest(stay.booking)} at {clock.in_full(at)}"
    :walk_in(WalkIn { guest: name, kind, arrives, leaves, rate }) =>
      "Walk-in, {name}, {terms(kind, arrives, leaves, rate)}"
    :void => "Charge voided"
    :strike => "Report struck"
    :confirm => "Confirmed as billed"
  }
}

pub fn refusal(objections: [Objection], hours: Hours) -> Text {
  reasons: List<Text> = objections.map(objection => match objection {
    :does_not_fit => "It doesn't fit this mismatch."
    :would_remain => "This mismatch would remain."
    :would_create(found) => "It would create \"{tag(found)}\": {problem(found, hours)}."
    :is_confirmed(found) => "It would change what you confirmed as billed: {problem(found, hours)}."
    :doubted(:may_be_adjusted) =>
      "Billing may have adjusted this bill already, by a credit or a top-up."
    :doubted(:was_refunded) => "It would post a room charge that billing has refunded."
    :would_bill_another => "It would charge one guest, and clear another's mismatch."
  })

  "Refused. {reasons.join("\n")}"
}

// An instruction to whoever keys the correction in.
pub fn correction(made: Correction, fix: Fix, hours: Hours) -> Text {
  Fix { from, to, .. } = fix
  match made {
    :move_charge(charge) => "Move {named(charge)} from {from} to {to}"
    :move_report(report) =>
      "Move the {hours.show(report.at)} report ({report.state.name}) from {from} to {to}"
    :move_stay(stay, at) => "Move {guest(stay.booking)} from {from} to {to} as of {hours.show(at)}"
    :change_departure(stay, at) =>
      "Set the departure of {guest(stay.booking)} from {from} to {hours.show(at)}"
    :cancel_stay(stay) => "Mark {guest(stay.booking)} in {from} as a no-show"
    :void_charge(charge) => "Void {named(charge)} in {from}"
    :post_charge(booking, _) => "Post room charge {booking.rate} to {from} for {guest(booking)}"
    :change_amount(charge, amount) => "Change {named(charge)} in {from} to {amount}"
    :strike_report(report) =>
      "Strike the {hours.show(report.at)} report ({report.state.name}) in {from}"
    :add_stay(Stay { booking, from: arrives, until, .. }) =>
      "Book {guest(booking)} into {from}, {terms(booking.kind, arrives, until, booking.rate)}"
  }
}

fn terms(kind: StayKind, arrives: Moment, leaves: Moment, rate: Money) -> Text {
  "{kind.name}, from {clock.in_full(arrives)} to {clock.in_full(leaves)}, at {rate}"
}

pub fn signed(change: Money) -> Text {
  if change > 0 { "+{change}" } else { "{change}" }
}

fn guest(booking: Booking) -> Text { "{booking.guest} ({booking.id})" }

pub fn stay(booked: Stay, hours: Hours) -> Text {
  "{guest(booked.booking)}, from {hours.show(booked.from)} to {hours.show(booked.until)}"
}

pub fn named(charge: Charge) -> Text {
  item = if charge.is_for_room() { "room charge" } else { charge.item[..] }
  "{item} {charge.amount} ({charge.id})"
}
