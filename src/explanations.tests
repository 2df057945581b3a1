// What's true of every explanation, whatever its cause. causes/ has the tests of each.
import ./records { Charge }
import ./testing/drawn
import ./testing/jumbled { Record, jumbled_day }
import ./testing/offering { after, offers }

test "on any day, each explanation in a series removes just what it names" (
  entries: List<Record>,
  choices: [u8; 6],
) {
  var day = jumbled_day(entries)
  for choice in choices {
    before = mismatches.find(day)
    if before.is_empty() { return }
    found = offer(day, before[choice % before.size])
    if found.is_empty() { continue }
    chosen = found[choice % found.size]
    day = after(day, chosen)
    expect Set.of(mismatches.find(day)) == Set.of(before).difference(Set.of(chosen.clears))
  }
}

test "on a drawn night, every offer removes just what it names, and a move costs nothing" (
  night: drawn.Night,
  choices: [u8; 4],
) {
  var day = night.day()
  for choice in choices {
    before = mismatches.find(day)
    offered = offers(day)
    if offered.is_empty() { return }
    for explanation in offered {
      fix = explanation.proposal.fix
      fixed = after(day, explanation)
      expect Set.of(mismatches.find(fixed)) == Set.of(before).difference(Set.of(explanation.clears))
      expect fixed.total() == day.total() + if fix.from == fix.to { fix.change() } else { 0 }
      expect recheck(day, explanation.proposal) == explanation
    }

    day = after(day, offered[choice % offered.size])
  }
}

// Each explanation that puts a guest in a room, and that room.
fn guests_placed(day: Day) -> Set<(Cause, Text)> {
  placing = offers(day)
    .map(each => each.proposal)
    .filter(proposal => proposal.cause is :stayed_on(_) | :room_move(_) | :swapped_booking(_))
  Set.of(placing.map(proposal => (proposal.cause, proposal.fix.to)))
}

test "on a drawn night, no credit anywhere puts a guest in a room" (night: drawn.Night) {
  day = night.day()
  placed = guests_placed(day)
  for number, _ in day.rooms {
    for hours in 0..24 by 3 {
      var credited = copy day
      given = day.hours.start + 1h * hours
      credited.rooms[number].charges.push(Charge {
        id: "K1",
        at: given,
        item: "minibar",
        amount: -8,
      })

      expect placed.has_all(guests_placed(credited))
    }
  }
}
