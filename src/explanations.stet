// Tries each proposal, and offers only those that do what they say.
import ./corrections { Fix }
import ./mismatches { Mismatch, Problem }
import ./proposals { Findings, Proposal }
import ./records { Day }

pub data Explanation { proposal: Proposal, clears: List<Mismatch> }

// The explanations that clear this mismatch, with the one that clears the most first.
pub fn offer(day: Day, mismatch: Mismatch) -> List<Explanation> {
  here = Findings(day, mismatch.room)
  proposed = day.rooms.keys().flat_map(number => {
    if number == here.number { return proposals.between(here, here) }
    there = Findings(day, number)
    proposals.between(here, there) + proposals.between(there, here)
  })

  sound = proposed.filter_map(proposal => try_out(day, proposal))
  best_first(sound.filter(explanation => explanation.clears.has(mismatch)))
}

// Returns none if the fix would clear nothing, or create a mismatch.
fn try_out(day: Day, proposal: Proposal) -> Explanation? {
  fix = proposal.fix
  (source, target) = try corrections.preview(day, fix)
  var clears = try cleared(day, fix.from, source)
  if fix.to != fix.from { clears += try cleared(day, fix.to, target) }
  if clears.is_empty() { none } else { Explanation { proposal, clears } }
}

// The mismatches that go if a room's records become `fixed`, or none if any would appear.
fn cleared(day: Day, number: Str, fixed: records.Room) -> List<Mismatch>? {
  before = mismatches.in_room(number, day.room(number), day.hours)
  after = mismatches.in_room(number, fixed, day.hours)
  if after.any(mismatch => not before.has(mismatch)) { return none }
  before.filter(mismatch => not after.has(mismatch))
}

fn best_first(found: [Explanation]) -> List<Explanation> {
  found.sorted_by(each => (-each.clears.size, is_far_fetched(each.proposal.fix)))
}

// Two rooms may match by chance, unless their numbers are a slip of the fingers apart.
fn is_far_fetched(fix: Fix) -> Bool {
  fix.from != fix.to and not proposals.is_digit_swap(fix.from, fix.to)
}
