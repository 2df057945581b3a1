// The one exception to rule 1, that no decision creates a mismatch.
//
// A stay accounts for the extras that go with it. Once it's cancelled, cut short or moved, those
// that it leaves to a leftover room charge would turn stray, or look like duplicates. Rule 1 would
// then forbid a true no-show until that other bill had gone. So they're excused while they're
// beside a leftover room charge, whose own mismatch stands for the whole bill.
import ./billing { Matching }
import ./clock { Hours }
import ./corrections { Correction }
import ./mismatches { Mismatch, Problem }
import ./records { Charge, Day, Room }

// This extra was beside a leftover room charge when a stay was corrected, and wasn't stray. If it
// was a duplicate already, it's still listed as one.
pub data Excuse { extra: Charge, was_duplicate: Bool }

// All that an excuse may hide: a stray or repeated extra, while it's beside a leftover room charge.
pub spec fn is_excusable(problem: Problem, matching: Matching) -> Bool {
  problem is :stray(extra) | :repeated(extra)
    and not extra.is_for_room()
    and any leftover in matching.leftovers { billing.is_within_a_minute(extra, leftover) }
}

pub spec fn may_hide(day: Day, mismatch: Mismatch) -> Bool {
  day.rooms.get(mismatch.room) is some(room)
    and is_excusable(mismatch.problem, Matching(room, day.hours))
}

// The queue leaves out nothing but what's confirmed, and what an excuse may hide.
pub proof fn nothing_else_is_hidden(day: Day, mismatch: Mismatch) {
  claim if mismatches.is_in_records(day, mismatch) {
    mismatches.is_in(day, mismatch)
      or mismatches.is_confirmed(day, mismatch)
      or may_hide(day, mismatch)
  }
}

pub fn hide(given: [Excuse], problem: Problem, matching: Matching) -> Bool {
  claim if result { is_excusable(problem, matching) }

  :stray(extra) | :repeated(extra) = problem else return false
  given.any(excuse => excuse.extra == extra and (problem is :stray(_) or not excuse.was_duplicate))
    and matching.is_beside_a_leftover(extra)
}

// The excuses that the room has once these corrections are made to it.
pub fn once_made(made: [Correction], room: Room, hours: Hours) -> List<Excuse> {
  // Only a no-show, a departure or a move excuses anything.
  claim result == room.excuses or any correction in made {
    correction is :cancel_stay(_) | :change_departure(_, _) | :move_stay(_, _)
  }

  if not made.any(correction => correction.alters_a_stay()) { return room.excuses }
  matching = Matching(room, hours)
  extras = matching.charges.filter(charge => matching.is_beside_a_leftover(charge))
  if extras.is_empty() { return [] }

  var found = mismatches.disagreements(room.reports, matching)
  found.retain(problem => not hide(room.excuses, problem, matching))
  extras
    .filter(extra => not found.has(:stray(extra)))
    .map(extra => Excuse { extra, was_duplicate: found.has(:repeated(extra)) })
}
