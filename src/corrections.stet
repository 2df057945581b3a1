// Changes to the records, and what each does to the day's total.
import ./excuses
import ./mismatches { Problem }
import ./records { Amount, Booking, Charge, Day, Money, Report, Room, RoomNumber, Stay }

pub type Correction =
  | move_charge(Charge)
  | move_report(Report)
  | move_stay(Stay, Moment)  // from that time on
  | change_departure(Stay, Moment)
  | cancel_stay(Stay)
  | void_charge(Charge)
  | post_charge(Booking, Moment)
  | change_amount(Charge, Amount)
  | strike_report(Report)
  | add_stay(Stay)

// Corrections to the room `from` that are made together. Whatever they move goes to the room `to`.
pub data Fix {
  from: RoomNumber,
  to: RoomNumber,
  corrections: List<Correction>,
  // A problem in the room `from` that needs no correction.
  confirms: Problem? = none,
}

// How much this adds to the day's total.
pub fn Correction.change(self) -> Money {
  match self {
    :void_charge(charge) => -charge.amount
    :post_charge(booking, _) => booking.rate
    :change_amount(charge, amount) => amount - charge.amount
    :move_charge(_)
      | :move_report(_)
      | :move_stay(_, _)
      | :change_departure(_, _)
      | :cancel_stay(_)
      | :strike_report(_)
      | :add_stay(_) => 0
  }
}

pub fn Correction.alters_a_stay(self) -> Bool {
  self is :cancel_stay(_) | :change_departure(_, _) | :move_stay(_, _)
}

pub spec fn Fix.cents(self) -> Int { @corrections.sum(correction => correction.change().units) }

pub fn Fix.change(self) -> Money {
  claim result.units == @cents()

  Money.units(@corrections.sum(correction => correction.change().units))
}

pub spec fn only_moves(made: [Correction]) -> Bool {
  every correction in made {
    correction is :move_charge(_) | :move_report(_) | :move_stay(_, _)
  }
}

pub spec fn Correction.alters(self, charge: Charge) -> Bool {
  self is :void_charge(named) | :move_charge(named) | :change_amount(named, _) and named == charge
}

// Each charge is still in the room as it was, unless one of the corrections names it.
pub spec fn keeps_other_charges(before: Room, made: [Correction], after: Room) -> Bool {
  every charge in before.charges {
    after.charges.has(charge) or any correction in made { correction.alters(charge) }
  }
}

// The day once the fix is made, or none if it names a room or a record that isn't there.
pub fn apply(take day: Day, fix: Fix) -> Day? {
  claim if result is some(fixed) { fixed.cents() == day.cents() + fix.cents() }

  // Moving a charge never changes the day's total by a cent.
  claim if result is some(fixed) and only_moves(fix.corrections) { fixed.cents() == day.cents() }

  (source, target) = try preview(day, fix)
  var rooms = day.rooms
  rooms[fix.from] = source
  rooms[fix.to] = target
  Day { hours: day.hours, rooms, exported_ids: day.exported_ids }
}

// The rooms `from` and `to` as `apply` would leave them.
pub fn preview(day: Day, fix: Fix) -> (Room, Room)? {
  claim if result is some((source, target)) {
    day.rooms.get(fix.from) is some(from)
      and day.rooms.get(fix.to) is some(to)
      and if fix.from == fix.to {
        source == target and target.cents() == to.cents() + fix.cents()
      } else {
        source.cents() + target.cents() == from.cents() + to.cents() + fix.cents()
      }
  }

  claim if result is some((source, target)) {
    day.rooms.get(fix.from) is some(from)
      and day.rooms.get(fix.to) is some(to)
      and keeps_other_charges(from, fix.corrections, source)
      and (every problem: Problem {
        source.confirmed.has(problem) == (from.confirmed.has(problem) or fix.confirms == problem)
      })
      and (fix.from == fix.to
        or (keeps_other_charges(to, [], target) and target.confirmed == to.confirmed))
  }

  var source = try day.rooms.get(fix.from), moved = Room {}
  spec opening = source
  for done, correction in fix.corrections {
    invariant source.cents() + moved.cents()
      == opening.cents() + fix.corrections[..done].sum(made => made.change().units)
    invariant keeps_other_charges(opening, fix.corrections, source)

    if not correct(edit source, correction, edit moved) { return none }
  }

  source.excuses = excuses.once_made(fix.corrections, day.room(fix.from), day.hours)
  if fix.confirms is some(problem) { source.confirmed.push(problem) }
  if fix.to == fix.from { return (joined(source, moved), joined(source, moved)) }
  (source, joined(try day.rooms.get(fix.to), moved))
}

pub fn posted_for(booking: Booking, at: Moment) -> Charge {
  Charge { id: "audit-{booking.id}", at, item: records.room_item, amount: booking.rate }
}

fn joined(room: Room, moved: Room) -> Room {
  Room {
    stays: room.stays + moved.stays,
    reports: room.reports + moved.reports,
    charges: room.charges + moved.charges,
    confirmed: room.confirmed,
    excuses: room.excuses,
  }
}

// Returns false if the room doesn't have the record.
fn correct(edit room: Room, correction: Correction, edit moved: Room) -> Bool {
  claim if result {
    room.cents() + moved.cents()
      == (old room).cents() + (old moved).cents() + correction.change().units
  }

  claim every charge in (old room).charges { room.charges.has(charge) or correction.alters(charge) }
  claim room.confirmed == (old room).confirmed

  match correction {
    :move_charge(charge) => {
      moved.charges.push(room.charges.remove(room.charges.find(charge) else return false))
    }
    :move_report(report) => {
      moved.reports.push(room.reports.remove(room.reports.find(report) else return false))
    }
    :move_stay(stay, at) => {
      _ = room.stays.remove(room.stays.find(stay) else return false)
      if at > stay.from {
        room.stays.push(Stay { ..stay, until: at, has_moved_on: true })
      }

      moved.stays.push(Stay { ..stay, from: at })
    }
    :change_departure(stay, at) => room.stays[room.stays.find(stay) else return false].until = at
    :cancel_stay(stay) => _ = room.stays.remove(room.stays.find(stay) else return false)
    :void_charge(charge) => _ = room.charges.remove(room.charges.find(charge) else return false)
    :post_charge(booking, at) => room.charges.push(posted_for(booking, at))
    :change_amount(charge, amount) => {
      room.charges[room.charges.find(charge) else return false].amount = amount
    }
    :strike_report(report) => _ = room.reports.remove(room.reports.find(report) else return false)
    :add_stay(stay) => room.stays.push(stay)
  }

  true
}
