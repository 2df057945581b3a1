// A night on which Bo has moved or never came, and 108 has somebody else's bill too.
import ../records { Day, Room }
import ./fixtures { bo, day_of, empty, occupied }
import ./offering { after, offers }

// Bo's room is found empty, and he's seen in 210 if he has moved.
pub fn without_bo(has_moved: Bool, room: Room, next_door: Room = Room {}) -> Day {
  day_of([
    ("108", Room { ..room, stays: room.stays + [bo()], reports: room.reports + [empty("22:00")] }),
    ("210", Room { reports: if has_moved { [occupied("22:05")] } else { [] } }),
    ("305", next_door),
  ])
}

// The endings in which Bo moved or never came, and a spare bill is moved or voided as one.
pub fn true_endings(day: Day, has_moved: Bool) -> List<Day> {
  offered = offers(day).filter(each => match each.proposal.cause {
    :no_show(_) => not has_moved
    :room_move(_) | :wrong_room(_) | :billed_after_checkout(_, _) => true
    else => false
  })

  if offered.is_empty() { return [day] }
  offered.flat_map(each => true_endings(after(day, each), has_moved))
}
