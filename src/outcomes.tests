// How guests' bills come out, whichever explanations are accepted and in whatever order.
import ./corrections
import ./drawn
import ./explanations { Explanation }
import ./fixtures { ann, credit, day_of, empty, room_charge, stay }
import ./mismatches
import ./proposals { Cause }
import ./records { Amount, Charge, Day, Room, Stay }

fn bo() -> Stay { stay("Bo", :night, "19:45", "08 11:00", 129) }

fn cy() -> Stay { stay("Cy", :night, "16:00", "08 11:00", 99) }

// What's offered for any of the day's mismatches.
fn offers(day: Day) -> List<Explanation> {
  Set.of(mismatches.find(day).flat_map(mismatch => explanations.offer(day, mismatch))).keys()
}

fn after(day: Day, accepted: Explanation) -> Day {
  corrections.apply(day, accepted.proposal.fix) else panic("it was refused")
}

// Each day that's left once nothing more is offered.
fn endings(day: Day) -> List<Day> {
  offered = offers(day)
  if offered.is_empty() { [day] } else { offered.flat_map(each => endings(after(day, each))) }
}

test "a refunded night never comes back, whatever else the room was charged" {
  other = room_charge("R2", each<Amount>(99, 159), each("19:45", "02:00", "02:21"))
  charges = [room_charge("R1"), credit("K1", 129, "02:20"), other]
  (room, next_door) = each(
    (Room { stays: [bo()], charges }, Room {}),
    (Room { stays: [bo()], charges }, Room { stays: [cy()] }),
    (Room { stays: [ann(), bo()], reports: [empty("15:00")], charges }, Room {}),
  )
  for ending in endings(day_of([("108", room), ("305", next_door)])) {
    expect ending.room("108").charges == charges
    expect mismatches.find(ending).any(mismatch => mismatch.room == "108")
  }
}

// Each explanation that puts a guest in a room, and that room.
fn guests_placed(day: Day) -> Set<(Cause, Text)> {
  placing = offers(day)
    .map(each => each.proposal)
    .filter(proposal => proposal.cause is :stayed_on(_) | :room_move(_) | :swapped_booking(_))
  Set.of(placing.map(proposal => (proposal.cause, proposal.fix.to)))
}

test "on a drawn night, no refund anywhere puts a guest in a room" (night: drawn.Night) {
  day = night.day()
  placed = guests_placed(day)
  for number, _ in day.rooms {
    for hours in 0..24 by 3 {
      var refunded = copy day
      at = day.hours.start + 1h * hours
      refunded.rooms[number].charges.push(Charge { id: "K1", at, item: "minibar", amount: -8 })
      expect placed.has_all(guests_placed(refunded))
    }
  }
}
