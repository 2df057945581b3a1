// Finds where the desk, housekeeping and billing disagree. A room's problems depend on its own
// records alone, so a correction only has to be tried on the rooms that it touches.
import ./billing { Matching }
import ./clock { Hours }
import ./excuses
import ./records { Booking, Charge, Day, Report, Room, RoomNumber, Stay }

pub type Problem =
  | no_booking(Report)  // It was occupied, and the desk has nobody there.
  | found_empty(Booking, Report)
  | double_booked(Booking, Booking)
  | unbilled(Booking)
  | wrong_rate(Booking, Charge)
  | stray(Charge)  // No stay accounts for it.
  | repeated(Charge)

pub data Mismatch { room: RoomNumber, problem: Problem }

// The housekeeping report that the desk's records contradict.
pub fn Problem.report(self) -> Report? {
  if self is :no_booking(report) | :found_empty(_, report) { report } else { none }
}

pub fn Problem.is_stray_credit(self) -> Bool { self is :stray(charge) and charge.amount < 0 }

pub spec fn is_in(day: Day, mismatch: Mismatch) -> Bool {
  day.rooms.get(mismatch.room) is some(room) and problems(room, day.hours).has(mismatch.problem)
}

// The records disagree in this way, whether or not it's in the queue.
pub spec fn is_in_records(day: Day, mismatch: Mismatch) -> Bool {
  day.rooms.get(mismatch.room) is some(room)
    and disagreements(room.reports, Matching(room, day.hours)).has(mismatch.problem)
}

pub spec fn is_confirmed(day: Day, mismatch: Mismatch) -> Bool {
  day.rooms.get(mismatch.room) is some(room) and room.confirmed.has(mismatch.problem)
}

// Lists the day's mismatches in the order of their rooms.
pub fn find(day: Day) -> List<Mismatch> {
  claim every mismatch: Mismatch { result.has(mismatch) == is_in(day, mismatch) }

  numbers = day.rooms.keys().sorted_by(number => (number.size, number[..]))
  found = numbers.flat_map(number => in_room(number, day.room(number), day.hours))

  // A mismatch is listed with the room that it names.
  prove every mismatch: Mismatch {
    if is_in(day, mismatch) {
      numbers.has(mismatch.room)
        and in_room(mismatch.room, day.room(mismatch.room), day.hours).has(mismatch)
    }
  }

  found
}

pub fn in_room(number: Str, room: Room, hours: Hours) -> List<Mismatch> {
  claim every mismatch: Mismatch {
    result.has(mismatch)
      == (mismatch.room == number and problems(room, hours).has(mismatch.problem))
  }

  problems(room, hours).map(problem => Mismatch { room: number, problem })
}

// Two separate stays in one room aren't treated as duplicates, and no stay's charge is called
// stray.
pub spec fn loose_charges_are_unowned(found: [Problem], matching: Matching) -> Bool {
  every problem in found {
    match problem {
      :repeated(charge) => is_duplicate(charge, matching)
      :stray(charge) => is_unmatched(charge, matching) and is_nobodys(charge, matching)
      else => true
    }
  }
}

// It's a room charge that's left over once every stay has one, or an extra that settles none.
pub spec fn is_unmatched(charge: Charge, matching: Matching) -> Bool {
  opaque
  matching.leftovers.has(charge) or matching.is_extra(charge)
}

// If it's an extra, no guest can have been in the room, and it goes with no stay.
spec fn is_nobodys(charge: Charge, matching: Matching) -> Bool {
  opaque
  charge.is_for_room()
    or (not matching.stays.any(stay => billing.is_within_an_hour(charge, stay))
      and not matching.pairs.any(pair => billing.goes_with(charge, pair, matching.charges)))
}

pub spec fn is_duplicate(charge: Charge, matching: Matching) -> Bool {
  matching.may_be_repeat(charge)
    and is_unmatched(charge, matching)
    and (charge.is_for_room() or billing.leaves_one_each(charge, matching.charges, matching.pairs))
}

pub fn problems(room: Room, hours: Hours) -> List<Problem> {
  claim loose_charges_are_unowned(result, Matching(room, hours))

  problems_given(room, Matching(room, hours))
}

// The same, for a caller that keeps the room's matching.
pub fn problems_given(room: Room, matching: Matching) -> List<Problem> {
  proved require identical(matching, Matching(room, matching.hours))
  claim loose_charges_are_unowned(result, matching)
  claim every problem: Problem {
    result.has(problem)
      == (disagreements(room.reports, matching).has(problem)
        and not room.confirmed.has(problem)
        and not excuses.hide(room.excuses, problem, matching))
  }

  found = disagreements(room.reports, matching)
  if room.confirmed.is_empty() and room.excuses.is_empty() { return found }
  found.filter(
    problem => not room.confirmed.has(problem) and not excuses.hide(room.excuses, problem, matching)
  )
}

// What the records alone say. It isn't given the room, so it can't see what's confirmed or excused.
pub fn disagreements(reports: [Report], matching: Matching) -> List<Problem> {
  claim loose_charges_are_unowned(result, matching)

  clashes(matching.stays, matching.hours)
    + reports.flat_map(report => contradictions(report, matching))
    + billing_problems(matching)
}

fn clashes(stays: [Stay], hours: Hours) -> List<Problem> {
  claim every problem in result { problem is :double_booked(_, _) }

  var found = List<Problem>()
  for index, stay in stays {
    for other in stays[..index] {
      if stay.clashes_with(other) and stay.overlaps(hours) and other.overlaps(hours) {
        found.push(:double_booked(other.booking, stay.booking))
      }
    }
  }

  found
}

fn contradictions(report: Report, matching: Matching) -> List<Problem> {
  match report.state {
    :occupied if matching.may_be_occupied(report.at) => []
    :occupied => [:no_booking(report)]
    :empty => {
      missing = matching.stays.filter(stay => stay.surely_covers(report.at))
      missing.map(stay => Problem.found_empty(stay.booking, report))
    }
  }
}

fn billing_problems(matching: Matching) -> List<Problem> {
  claim loose_charges_are_unowned(result, matching)

  var found = matching.unbilled.map(stay => Problem.unbilled(stay.booking))
  for pair in matching.pairs {
    if not pair.comes_to_rate() { found.push(:wrong_rate(pair.stay.booking, pair.charge)) }
  }

  allowed = matching.allowed_extras()
  for charge in matching.charges {
    if matching.is_settling(charge) { continue }
    if charge.is_for_room() {
      if not matching.leftovers.has(charge) { continue }
      found.push(if matching.is_repeat(charge) { :repeated(charge) } else { :stray(charge) })
    } else if not matching.may_be_occupied(charge.at) and not matching.goes_with_a_stay(charge) {
      found.push(:stray(charge))
    } else if not allowed.has(charge) and matching.is_repeat(charge) {
      found.push(:repeated(charge))
    }
  }

  found
}
