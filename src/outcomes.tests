// How guests' bills come out, whichever explanations are accepted and in whatever order.
import ./corrections
import ./explanations { Explanation }
import ./fixtures { ann, credit, day_of, empty, room_charge, stay }
import ./mismatches
import ./records { Amount, Day, Room, Stay }

fn bo() -> Stay { stay("Bo", :night, "19:45", "08 11:00", 129) }

fn cy() -> Stay { stay("Cy", :night, "16:00", "08 11:00", 99) }

// What's offered for any of the day's mismatches.
fn offers(day: Day) -> List<Explanation> {
  Set.of(mismatches.find(day).flat_map(mismatch => explanations.offer(day, mismatch))).keys()
}

fn after(day: Day, accepted: Explanation) -> Day {
  corrections.apply(day, accepted.proposal.fix) else panic("it was refused")
}

// Each day that's left once nothing more is offered.
fn endings(day: Day) -> List<Day> {
  offered = offers(day)
  if offered.is_empty() { [day] } else { offered.flat_map(each => endings(after(day, each))) }
}

test "a refunded night never comes back, whatever else the room was charged" {
  other = room_charge("R2", each<Amount>(99, 159), each("19:45", "02:00", "02:21"))
  charges = [room_charge("R1"), credit("K1", 129, "02:20"), other]
  (room, next_door) = each(
    (Room { stays: [bo()], charges }, Room {}),
    (Room { stays: [bo()], charges }, Room { stays: [cy()] }),
    (Room { stays: [ann(), bo()], reports: [empty("15:00")], charges }, Room {}),
  )
  for ending in endings(day_of([("108", room), ("305", next_door)])) {
    expect ending.room("108").charges == charges
    expect mismatches.find(ending).any(mismatch => mismatch.room == "108")
  }
}
