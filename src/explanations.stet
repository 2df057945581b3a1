// Tries each proposal, and offers only those that do what they say.
import ./billing { Matching }
import ./confirmations
import ./corrections { Fix }
import ./fairness
import ./findings { Findings }
import ./mismatches { Mismatch, Problem }
import ./proposals { Cause, Proposal }
import ./records { Day }

pub data Explanation { proposal: Proposal, clears: List<Mismatch> }

// Applying it removes just the mismatches that it names, and creates none in any room.
pub spec fn Explanation.is_sound(self, day: Day) -> Bool {
  corrections.apply(day, @proposal.fix) is some(fixed)
    and (every named in @clears { mismatches.is_in(day, named) })
    and every mismatch: Mismatch {
      mismatches.is_in(fixed, mismatch)
        == (mismatches.is_in(day, mismatch) and not @clears.has(mismatch))
    }
}

pub spec fn Explanation.keeps_confirmations(self, day: Day) -> Bool {
  corrections.apply(day, @proposal.fix) is some(fixed) and confirmations.stand(day, fixed)
}

// A room charge that it posts is for each guest whose bill it says it puts right.
pub spec fn Explanation.posts_for_no_other(self) -> Bool {
  every correction in @proposal.fix.corrections {
    every mismatch in @clears {
      if correction is :post_charge(payer, _)
          and mismatch.problem is :unbilled(named) | :wrong_rate(named, _) {
        payer == named
      }
    }
  }
}

// If it puts a guest in a room, it accounts for something other than money that was paid back.
spec fn Explanation.rests_on_no_credit(self) -> Bool {
  grounds = @clears.filter(each => not (each.problem is :stray(charge) and charge.amount < 0))
  match @proposal.cause {
    :room_move(_) => grounds.any(each => each.room == @proposal.fix.to)
    :stayed_on(_) | :swapped_booking(_) => not grounds.is_empty()
    else => true
  }
}

// The explanations that clear this mismatch, with the one that has the most evidence first.
pub fn offer(day: Day, mismatch: Mismatch) -> List<Explanation> {
  claim every offered in result { offered.is_sound(day) and offered.clears.has(mismatch) }
  claim every offered in result { offered.keeps_confirmations(day) }
  claim every offered in result {
    offered.rests_on_no_credit() and offered.posts_for_no_other()
  }

  // Two separate stays in one room aren't treated as duplicates.
  claim every offered in result {
    fix = offered.proposal.fix
    if offered.proposal.cause is :entered_twice(charge) {
      day.rooms.get(fix.from) is some(room)
        and fairness.voids_only_repeats(charge, fix.corrections, matching_of(room, day))
    }
  }

  // A room is said to be billed after checkout only if it was found empty in between. Accepting
  // that takes just the listed charges off the total.
  claim every offered in result {
    fix = offered.proposal.fix
    if offered.proposal.cause is :billed_after_checkout(booking, charge) {
      day.rooms.get(fix.from) is some(room)
        and fairness.was_vacated(booking, charge, room, day.hours)
        and fairness.voids_only_its_batch(charge, fix.corrections)
        and corrections.apply(day, fix) is some(fixed)
        and fixed.cents() == day.cents() + fix.cents()
    }
  }

  // A stay that's cut short or moved takes no other stay's charges with it.
  claim every offered in result {
    Proposal { cause, fix } = offered.proposal
    day.rooms.get(fix.from) is some(room)
      and fairness.takes_no_others(cause, fix.corrections, matching_of(room, day))
  }

  // A night that billing has refunded isn't charged again.
  claim every offered in result {
    fix = offered.proposal.fix
    day.rooms.get(fix.from) is some(room)
      and fairness.bills_no_refunded_night(fix.corrections, room)
  }

  // An explanation that moves a charge doesn't change the day's total by a cent.
  claim every offered in result {
    fix = offered.proposal.fix
    if fix.corrections.any(correction => correction is :move_charge(_)) {
      corrections.apply(day, fix) is some(fixed) and fixed.cents() == day.cents()
    }
  } by {
    a_fair_move_costs_nothing(offered, day)
  }

  sound = proposed_for(day, mismatch.room).filter_map(proposal => try_out(day, proposal))
  best_first(sound.filter(each => each.clears.has(mismatch) and each.is_plausible()))
}

// Returns none unless this day's records bear the proposal out.
pub fn recheck(day: Day, proposal: Proposal) -> Explanation? {
  claim if result is some(checked) {
    checked.proposal == proposal and checked.is_sound(day) and is_fair(proposal, day)
  }

  claim if result is some(checked) {
    checked.keeps_confirmations(day)
      and checked.rests_on_no_credit()
      and checked.posts_for_no_other()
      and proposal.fix.confirms is none
  }

  fix = proposal.fix
  if not day.rooms.has(fix.from) or not day.rooms.has(fix.to) { return none }
  if not proposals.between(Findings(day, fix.from), Findings(day, fix.to), day).has(proposal) {
    return none
  }

  explanation = try try_out(day, proposal)
  if explanation.is_plausible() { explanation } else { none }
}

// The claims name the matching through this, so that their proofs needn't look into how it's made.
spec fn matching_of(room: records.Room, day: Day) -> Matching {
  opaque

  Matching(room, day.hours)
}

spec fn is_fair(proposal: Proposal, day: Day) -> Bool {
  day.rooms.get(proposal.fix.from) is some(room)
    and matching_of(room, day).hours == day.hours
    and fairness.is_fair(proposal.cause, proposal.fix.corrections, room, matching_of(room, day))
    and fairness.bills_no_refunded_night(proposal.fix.corrections, room)
}

proof fn a_fair_move_costs_nothing(offered: Explanation, day: Day) {
  require is_fair(offered.proposal, day) and offered.is_sound(day)

  spec fix = offered.proposal.fix
  claim if fix.corrections.any(correction => correction is :move_charge(_)) {
    corrections.apply(day, fix) is some(fixed) and fixed.cents() == day.cents()
  }
}

// Every proposal that touches this room.
fn proposed_for(day: Day, number: Str) -> List<Proposal> {
  claim every proposal in result { is_fair(proposal, day) }

  here = Findings(day, number)
  var proposed = proposals.between(here, here, day)
  for other, _ in day.rooms {
    if other == number { continue }
    there = Findings(day, other)
    proposed += proposals.between(here, there, day) + proposals.between(there, here, day)
  }

  proposed
}

// Returns none if the fix would clear nothing, create a mismatch or break a confirmation.
pub fn try_out(day: Day, proposal: Proposal) -> Explanation? {
  claim if result is some(tried) { tried.proposal == proposal and tried.is_sound(day) }
  claim if result is some(tried) { tried.keeps_confirmations(day) }

  fix = proposal.fix
  (source, target) = try corrections.preview(day, fix)
  var clears = try cleared(day, fix.from, source)
  if fix.to != fix.from { clears += try cleared(day, fix.to, target) }
  broken = confirmations.broken(day.room(fix.from), fix.corrections, source, day.hours)
    + confirmations.broken(day.room(fix.to), [], target, day.hours)
  if clears.is_empty() or not broken.is_empty() { none } else { Explanation { proposal, clears } }
}

// The mismatches that go if a room's records become `fixed`, or none if any would appear.
fn cleared(day: Day, number: Str, fixed: records.Room) -> List<Mismatch>? {
  claim if result is some(gone) {
    every mismatch: Mismatch {
      was = mismatch.room == number and mismatches.is_in(day, mismatch)
      remains =
        mismatch.room == number and mismatches.problems(fixed, day.hours).has(mismatch.problem)
      gone.has(mismatch) == (was and not remains) and (was or not remains)
    }
  }

  before = mismatches.in_room(number, day.room(number), day.hours)
  after = Set.of(mismatches.in_room(number, fixed, day.hours))
  if not Set.of(before).has_all(after) { return none }
  before.filter(mismatch => not after.has(mismatch))
}

fn Explanation.is_plausible(self) -> Bool { @has_evidence() and not @bills_another() }

// A charge doesn't say whose it is, so one that's posted for one guest may be matched to another.
pub fn Explanation.bills_another(self) -> Bool {
  claim result or @posts_for_no_other()

  @proposal.fix.corrections.any(correction => {
    :post_charge(payer, _) = correction else return false
    @clears.any(each => each.problem is :unbilled(named) | :wrong_rate(named, _) and named != payer)
  })
}

// The mismatches that speak for it. Money that's paid back doesn't show that anyone is in a room.
fn Explanation.evidence(self) -> List<Mismatch> {
  if @proposal.cause is not :stayed_on(_) | :room_move(_) | :swapped_booking(_) { return @clears }
  @clears.filter(each => not each.problem.is_stray_credit())
}

// Any guest could have moved to any free room, so a move has to account for something in both. And
// a mistyped charge alone is no reason to think that the guest is in another room.
fn Explanation.has_evidence(self) -> Bool {
  claim if result { @rests_on_no_credit() }

  (fix, evidence) = (@proposal.fix, @evidence())
  match @proposal.cause {
    :room_move(_) =>
      evidence.any(each => each.room == fix.from) and evidence.any(each => each.room == fix.to)
    :swapped_booking(_) => evidence.any(
      each => each.problem is :no_booking(_) | :found_empty(_, _) | :double_booked(_, _)
    )
    else => not evidence.is_empty()
  }
}

// Keeps one explanation for each cause: the first that was proposed of those with the most
// evidence, and then of those that clear the most.
fn best_first(found: [Explanation]) -> List<Explanation> {
  claim every kept in result { found.has(kept) }

  ranked = found.sorted_by(
    each => (-each.evidence().size, remoteness(each.proposal.fix), -each.clears.size)
  )
  var best = List<Explanation>(), seen = Set<(Cause, Text, Text)>()
  for explanation in ranked {
    fix = explanation.proposal.fix
    if seen.add((explanation.proposal.cause, fix.from, fix.to)) { best.push(explanation) }
  }

  best
}

// Two rooms may match by chance, unless their numbers are a slip of the fingers apart.
fn remoteness(fix: Fix) -> Int {
  if fix.from == fix.to { 0 } else if proposals.is_digit_swap(fix.from, fix.to) { 1 } else { 2 }
}
