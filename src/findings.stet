// A room with its matching and its problems, which are worked out once for all the guesses and
// answers that are about it.
import ./billing { Matching }
import ./clock { Hours }
import ./fairness
import ./mismatches { Problem }
import ./records { Charge, Day, Room, RoomNumber, Stay }

pub type Findings {
  pub readonly number: RoomNumber,
  pub readonly room: read Room,
  pub readonly hours: Hours,
  pub readonly matching: Matching,
  pub readonly problems: List<Problem>,
}
  claim identical(@matching, Matching(@room, @hours)) and @matching.hours == @hours
  claim @matching.pairs_its_charges()
  claim mismatches.loose_charges_are_unowned(@problems, @matching)
  claim @problems == mismatches.problems(@room, @hours)

pub fn Findings.new(day: Day, number: Str) -> Findings {
  from day

  room = day.room(number)
  matching = Matching(room, day.hours)
  problems = mismatches.problems_given(room, matching)
  Findings { number, room, hours: day.hours, matching, problems }
}

// The charge, and whatever it takes along if it was posted to the wrong room.
pub fn Findings.with_extras(self, charge: Charge) -> List<Charge> {
  claim if mismatches.is_unmatched(charge, @matching) { fairness.are_no_stays(result, @matching) }

  if not charge.is_for_room() { return [charge] }
  extras = @matching.moved_along([charge])
  moved = @matching.charges.filter(other => other == charge or extras.has(other))
  proof billing.taking_more_leaves_theirs(@matching, extras, moved)
  moved
}

pub fn Findings.folio(self, stay: Stay) -> billing.Folio {
  claim every taken: List<Charge> {
    if taken.all(charge => result.for_room.has(charge) or result.extras.has(charge)) {
      fairness.may_move_with(taken, stay, @matching)
    }
  }

  claim (result.for_room + result.share).is_empty()
    or fairness.is_just_its_bill(result.for_room + result.share, stay, @matching)

  folio = @matching.folio(stay)
  spec (bill, everything) = (folio.for_room + folio.share, folio.for_room + folio.extras)
  prove every taken: List<Charge> {
    if taken.all(charge => everything.has(charge)) {
      fairness.may_move_with(taken, stay, @matching)
    }
  } by {
    billing.taking_fewer_is_fair(@matching, stay, taken, everything)
  }

  proof billing.taking_fewer_is_fair(@matching, stay, bill, everything)
  folio
}

pub fn Findings.times_missed(self, stay: Stay) -> List<Moment> {
  @problems.filter_map(problem => {
    if problem is :found_empty(booking, report) and booking == stay.booking {
      report.at
    } else {
      none
    }
  })
}

pub fn Findings.signs_of_a_guest(self) -> List<Moment> {
  @problems.filter_map(problem => match problem {
    :no_booking(report) => report.at
    :stray(charge) if not problem.is_stray_credit() => charge.at
    else => none
  })
}
