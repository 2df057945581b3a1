// Looks at what a day's mismatches are offered, and at where accepting that leads.
import ../audit { Audit, Decision }
import ../corrections
import ../explanations { Explanation }
import ../mismatches { Problem }
import ../proposals { Cause }
import ../records { Amount, Charge, Day, Money, Room, Stay }
import ./fixtures { day_of, problems_of }

// What's offered for any of the day's mismatches, each once, in the order of the queue.
pub fn offers(day: Day) -> List<Explanation> {
  Set.of(mismatches.find(day).flat_map(mismatch => explanations.offer(day, mismatch))).keys()
}

// What's offered for the first mismatch, as on the audit's first screen.
pub fn first_offers(day: Day) -> List<Explanation> {
  explanations.offer(day, mismatches.find(day)[0])
}

pub fn best_offer(day: Day) -> Explanation { first_offers(day)[0] }

pub fn causes(offered: [Explanation]) -> List<Cause> { offered.map(each => each.proposal.cause) }

pub fn accept_best(day: Day) -> Decision { :accept(best_offer(day).proposal) }

pub fn after(day: Day, accepted: Explanation) -> Day {
  corrections.apply(day, accepted.proposal.fix) else panic("it was refused")
}

// Each day that's left once nothing more is offered.
pub fn endings(day: Day) -> List<Day> {
  offered = offers(day)
  if offered.is_empty() { [day] } else { offered.flat_map(each => endings(after(day, each))) }
}

// Expects the best explanation of every mismatch to be this one, which clears the whole day.
pub fn expect_best(day: Day, cause: Cause, clears: Int, change: Money = 0) {
  found = mismatches.find(day)
  expect found.size == clears
  for mismatch in found {
    best = explanations.offer(day, mismatch)[0]
    expect best.proposal.cause == cause
    expect best.clears.size == clears
    fixed = after(day, best)
    expect mismatches.find(fixed) == []
    expect fixed.total() == day.total() + change
  }
}

// Expects the queue to hold just these duplicates, and the day to close once they're voided.
pub fn expect_close(stays: [Stay], charges: [Charge], total: Money, voiding: [Charge] = []) {
  expect problems_of(stays, charges) == voiding.map(charge => Problem.repeated(charge))
  var night = Audit(day_of([("108", Room { stays, charges })]))
  for charge in voiding {
    best = best_offer(night.day).proposal
    expect best.cause == :entered_twice(charge) and best.fix.corrections == [:void_charge(charge)]
    night.decide(:accept(best))
  }

  expect night.can_close()
  expect night.day.total() == total
}

// Accepts the best explanation of any mismatch until there's none, and returns the day that's left.
pub fn explained(room: Room) -> Day {
  var night = Audit(day_of([("108", room)]))
  while offers(night.day).first() is some(best) { night.decide(:accept(best.proposal)) }

  night.day
}

// Accepts the best explanation of the first mismatch, and expects that to empty the queue.
pub fn after_one_accept(day: Day) -> Audit {
  night = Audit(day, [accept_best(day)])
  expect mismatches.find(night.day) == []
  night
}

// What the room has been billed once the best explanation is accepted.
pub fn billed_after(day: Day, number: Str) -> List<Amount> {
  after(day, best_offer(day)).room(number).charges.map(charge => charge.amount)
}
