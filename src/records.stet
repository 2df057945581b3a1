// What the desk, housekeeping and billing have recorded, gathered by room.
import ./clock { Hours }
import ./excuses { Excuse }
import ./mismatches { Problem }

pub type Money = Decimal(2)

// The bound leaves room to add up millions of amounts.
pub type Amount = Money where -10_000_000_000 <= it <= 10_000_000_000

pub type RoomNumber = Text

pub type StayKind = night | day | crew

pub data Booking { id: Text, guest: Text, kind: StayKind, arrives: Moment, rate: Amount }

// The time that a booking spends in one room. A room move makes two stays of one booking, and the
// first of them `has_moved_on`.
pub data Stay { booking: Booking, from: Moment, until: Moment, has_moved_on: Bool = false }

// A room with luggage in it is occupied, even while its guest is out.
pub type RoomState = occupied | empty

pub data Report { at: Moment, state: RoomState }

pub data Charge { id: Text, at: Moment, item: Text, amount: Amount }

pub data Room {
  stays: List<Stay> = [],
  reports: List<Report> = [],
  charges: List<Charge> = [],
  // The auditor has found these to be right as they're billed, so they're no longer mismatches.
  confirmed: List<Problem> = [],
  // The extras that a corrected stay has left to a leftover room charge.
  excuses: List<Excuse> = [],
}

pub data Day {
  hours: Hours,
  rooms: Map<RoomNumber, Room>,
  // The id of each exported booking, even one that's for another day.
  exported_ids: Frozen<Set<Text>>,
}

// The item that pays for the room itself. Any other is an extra.
pub const room_item = "room"

// How far the desk's times may be from what really happened.
const usual_leeway = 1h

// A crew's pickup follows its flight, and not the time that the desk was given.
const crew_leeway = 3h

fn Stay.leaving_leeway(self) -> Duration {
  if @booking.kind is :crew and not @has_moved_on { crew_leeway } else { usual_leeway }
}

pub fn Stay.covers(self, at: Moment) -> Bool { @from <= at <= @until }

pub fn Stay.overlaps(self, hours: Hours) -> Bool { @from < hours.end() and hours.start < @until }

pub fn Stay.latest_departure(self) -> Moment { @until + @leaving_leeway() }

// Whether this stay accounts for a sign of life in its room.
pub fn Stay.may_cover(self, at: Moment) -> Bool {
  @from - usual_leeway <= at <= @latest_departure()
}

// Whether an empty room would contradict this stay.
pub fn Stay.surely_covers(self, at: Moment) -> Bool {
  @from + usual_leeway <= at < @until - @leaving_leeway()
}

pub fn Stay.clashes_with(self, other: Stay) -> Bool {
  both_settled = max(@from, other.from) + usual_leeway
  @surely_covers(both_settled) and other.surely_covers(both_settled)
}

// How many periods of 24 hours have begun between a crew's arrival and `time`.
spec fn periods_begun(arrives: Moment, time: Moment) -> Int {
  (time.micros() - arrives.micros()).ceil_div(86_400_000_000)
}

// A booking owes a room charge on the day that it arrives. After that a night stay owes one for
// each midnight that it reaches, and a crew for each 24 hours begun. Only its last room pays.
pub spec fn Stay.owes(self, hours: Hours) -> Bool {
  arrives = @booking.arrives
  is_last_room = not @has_moved_on and @from < hours.start + 24h
  is_last_room
    and (arrives >= hours.start
      or (@booking.kind is :night and @until >= hours.midnight())
      or (@booking.kind is :crew
        and periods_begun(arrives, @until) > periods_begun(arrives, hours.start)))
}

pub fn Stay.is_due(self, hours: Hours) -> Bool {
  claim result == @owes(hours)

  arrives = @booking.arrives
  if @has_moved_on or @from >= hours.end() { return false }
  if arrives >= hours.start { return true }

  match @booking.kind {
    :day => false
    :night => @until >= hours.midnight()
    :crew => {
      until_renewal = (arrives - hours.start).micros().floor_mod(24h.micros()) * 1us
      @until > hours.start + until_renewal
    }
  }
}

// A credit against the room isn't a night's charge, so it counts as an extra.
pub fn Charge.is_for_room(self) -> Bool {
  claim result == (@item == "room" and @amount.units >= 1)

  @item == room_item and @amount > 0
}

// The stays that should each have one room charge. A free stay needs none.
pub fn Room.due_stays(self, hours: Hours) -> List<Stay> {
  claim result == @stays.filter(stay => stay.owes(hours) and stay.booking.rate > 0)

  @stays.filter(stay => stay.is_due(hours) and stay.booking.rate > 0)
}

pub spec fn Room.cents(self) -> Int { @charges.sum(charge => charge.amount.units) }

pub fn Day.room(self, number: Str) -> read Room {
  @rooms.get(number) else panic("a room's number comes from the day's records")
}

pub fn Day.has_booking(self, id: Str) -> Bool {
  @exported_ids.has(id) or @rooms.any((_, room) => room.stays.any(stay => stay.booking.id == id))
}

pub spec fn Day.cents(self) -> Int { @rooms.values().sum(room => room.cents()) }

pub fn Day.total(self) -> Money {
  claim result.units == @cents()

  var total: Money = 0
  for _, room in @rooms {
    total += Money.units(room.charges.sum(charge => charge.amount.units))
  }

  total
}
