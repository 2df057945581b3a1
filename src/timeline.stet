// A room's three sets of records in one order of time, for judging an explanation by.
import ./audit { Department }
import ./records { Room, Stay }
import ./wording

pub data Event { at: Moment, source: Department, text: Text }

pub fn of(room: Room) -> List<Event> {
  reports = room.reports.map(report => Event {
    at: report.at,
    source: :housekeeping,
    text: report.state.name,
  })

  charges = room.charges.map(charge => Event {
    at: charge.at,
    source: :billing,
    text: wording.named(charge),
  })

  (room.stays.flat_map(stay => in_and_out(stay)) + reports + charges).sorted_by(event => event.at)
}

fn in_and_out(stay: Stay) -> List<Event> {
  booking = stay.booking
  leaves = if stay.has_moved_on { "moves" } else { "out" }
  [
    Event {
      at: stay.from,
      source: :desk,
      text: "{booking.guest} in, {booking.kind.name} {booking.rate}",
    },
    Event { at: stay.until, source: :desk, text: "{booking.guest} {leaves}" },
  ]
}
