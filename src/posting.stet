// Chooses the time of a room charge that the audit posts.
//
// A charge doesn't say whose it is, so its time is all that can get it matched to the right one of
// several stays. That may take a time outside the hotel day, which is harmless. Only exported
// charges are put in days by their times, so this one counts in today's total anyway, and the
// correction list names its guest and gives no time.
//
// The time is saved with the decision, so choosing another would drop that from a saved night.
import ./billing
import ./corrections
import ./findings { Findings }
import ./records { Booking, Room, Stay }

// The first time that gets the charge matched to this booking, once the room has these stays. If
// there's none, trying the correction out shows whom it would bill.
pub fn time_for(booking: Booking, begins: Moment, stays: [Stay], findings: Findings) -> Moment {
  earliest = max(begins, findings.hours.start)
  preferred = clear_of_free_stays(earliest, findings.room)
  times = [preferred] + changes_of_guest(stays).filter(time => time > earliest)
  times.first_where(time => would_bill(booking, time, stays, findings)) else preferred
}

// A stay that's confirmed as unbilled mustn't be matched to the charge, so this waits out any that
// may be in the room.
fn clear_of_free_stays(at: Moment, room: Room) -> Moment {
  free =
    room.stays.filter(stay => stay.may_cover(at) and room.confirmed.has(:unbilled(stay.booking)))
  free.map(stay => stay.latest_departure() + 1m).max() else at
}

// When each stay begins, and just after it ends, in order.
fn changes_of_guest(stays: [Stay]) -> List<Moment> {
  Set.of(stays.flat_map(stay => [stay.from, stay.until + 1m])).keys().sorted()
}

fn would_bill(booking: Booking, at: Moment, stays: [Stay], findings: Findings) -> Bool {
  charges = findings.room.charges + [corrections.posted_for(booking, at)]
  billing.times_billed(booking, Room { stays, charges }, findings.hours) > 0
}
