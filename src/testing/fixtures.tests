// Short ways to write the records of 7 January 2027.
import ../clock { Hours }
import ../exports { Exports }
import ../mismatches { Problem }
import ../records { Amount, Booking, Charge, Day, Money, Report, Room, Stay, StayKind }

pub fn today() -> Hours { Hours { start: at("03:00") } }

// "14:00" and "02:00" are within the hotel day, and "08 11:00" is on 8 January.
pub fn at(text: Str) -> Moment {
  date = if text.size > 5 { "" } else if text < "03:00" { "08 " } else { "07 " }
  clock.parse("2027-01-{date}{text}") else panic("that isn't a time")
}

pub fn stay(guest: Str, kind: StayKind, from: Str, until: Str, rate: Amount = 129) -> Stay {
  booking = Booking { id: "B-{guest}", guest, kind, arrives: at(from), rate }
  Stay { booking, from: at(from), until: at(until) }
}

pub fn overnight(guest: Str, rate: Amount = 129) -> Stay {
  stay(guest, :night, "15:00", "08 11:00", rate)
}

// These guests are the same in every test. Ann left this morning.
pub fn ann(rate: Amount = 99) -> Stay { stay("Ann", :night, "06 18:00", "10:00", rate) }

pub fn bo(rate: Amount = 129) -> Stay { stay("Bo", :night, "19:45", "08 11:00", rate) }

pub fn cy(rate: Amount = 99) -> Stay { stay("Cy", :night, "16:00", "08 11:00", rate) }

pub fn di(rate: Amount = 99) -> Stay { stay("Di", :day, "09:00", "14:00", rate) }

// Ito and Roy have a room one after the other, at one rate.
pub fn ito(rate: Amount = 99) -> Stay { stay("Ito", :day, "08:30", "15:00", rate) }

pub fn roy() -> Stay { stay("Roy", :night, "19:45", "08 06:00", 99) }

pub fn crew_a() -> Stay { stay("Crew A", :crew, "06:15", "17:00", 89) }

pub fn crew_b(arrives: Str = "19:00", leaves: Str = "01:00") -> Stay {
  stay("Crew B", :crew, arrives, leaves, 89)
}

pub fn occupied(time: Str) -> Report { Report { at: at(time), state: :occupied } }

pub fn empty(time: Str) -> Report { Report { at: at(time), state: :empty } }

pub fn room_charge(id: Str, amount: Amount = 129, time: Str = "02:00") -> Charge {
  Charge { id, at: at(time), item: "room", amount }
}

// Billing takes this much off an earlier room charge.
pub fn credit(id: Str, amount: Amount, time: Str = "02:10") -> Charge {
  room_charge(id, -amount, time)
}

pub fn extra(id: Str, time: Str, amount: Amount = 18.50) -> Charge {
  Charge { id, at: at(time), item: "bar", amount }
}

pub fn minibar(id: Str, time: Str, amount: Amount) -> Charge {
  Charge { id, at: at(time), item: "minibar", amount }
}

pub fn parking(time: Str) -> Charge {
  Charge { id: "P1", at: at(time), item: "parking", amount: 15 }
}

pub fn tax(id: Str, amount: Amount = 9.90, time: Str = "02:00") -> Charge {
  Charge { id, at: at(time), item: "tax", amount }
}

pub fn levy(id: Str, time: Str = "02:00") -> Charge {
  Charge { id, at: at(time), item: "city levy", amount: 4 }
}

// A room charge R{id}, and its tax T{id} of a tenth.
pub fn bill(id: Int, rate: Amount = 99, time: Str = "02:00") -> List<Charge> {
  [room_charge("R{id}", rate, time), tax("T{id}", Money.units(rate.units / 10), time)]
}

// A bill that's too high by this much, and credited at 02:20 with the tax on the difference.
pub fn credited_bill(id: Int, rate: Amount, excess: Amount, time: Str = "02:00") -> List<Charge> {
  if excess == 0 { return bill(id, rate, time) }
  bill(id, rate + excess, time)
    + [credit("K{id}", excess, "02:20"), tax("J{id}", Money.units(-excess.units / 10), "02:20")]
}

// A room charge that billing has credited in full.
pub fn refunded_night(rate: Amount) -> List<Charge> {
  [room_charge("R1", rate), credit("K1", rate, "02:20")]
}

// What a guest would see on these charges, whatever their ids, times and order.
pub fn prices(charges: [Charge]) -> List<(Text, Amount)> {
  charges.map(charge => (charge.item, charge.amount)).sorted()
}

pub fn problems_of(stays: [Stay], charges: [Charge], reports: [Report] = []) -> List<Problem> {
  mismatches.problems(Room { stays, reports, charges }, today())
}

pub fn day_of(rooms: [(Str, Room)]) -> Day {
  var day = Day { hours: today(), rooms: Map(), exported_ids: Frozen.of(Set<Text>()) }
  for (number, room) in rooms { day.rooms[number] = room }
  day
}

const sample_bookings: Str = embed "../../sample/bookings.csv"
const sample_housekeeping: Str = embed "../../sample/housekeeping.csv"
const sample_charges: Str = embed "../../sample/charges.csv"

pub fn sample() -> Exports {
  Exports { bookings: sample_bookings, housekeeping: sample_housekeeping, charges: sample_charges }
}

pub fn sample_day() -> Day {
  (exports.read(sample(), today()).day) catch _ { panic("the sample is valid") }
}
