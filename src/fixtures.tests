// Short ways to write the records of 7 January 2027.
import ./clock { Hours }
import ./exports { Exports }
import ./records { Amount, Booking, Charge, Day, Report, Room, Stay, StayKind }

pub fn today() -> Hours { Hours { start: at("03:00") } }

// "14:00" and "02:00" are within the hotel day, and "08 11:00" is on 8 January.
pub fn at(text: Str) -> Moment {
  date = if text.size > 5 { "" } else if text < "03:00" { "08 " } else { "07 " }
  clock.parse("2027-01-{date}{text}") else panic("that isn't a time")
}

pub fn stay(guest: Str, kind: StayKind, from: Str, until: Str, rate: Amount = 129) -> Stay {
  booking = Booking { id: "B-{guest}", guest, kind, arrives: at(from), rate }
  Stay { booking, from: at(from), until: at(until) }
}

pub fn overnight(guest: Str, rate: Amount = 129) -> Stay {
  stay(guest, :night, "15:00", "08 11:00", rate)
}

// Ann left this morning, and Bo came this evening.
pub fn ann() -> Stay { stay("Ann", :night, "06 18:00", "10:00", 99) }

pub fn bo() -> Stay { stay("Bo", :night, "19:45", "08 06:00", 99) }

pub fn occupied(time: Str) -> Report { Report { at: at(time), state: :occupied } }

pub fn empty(time: Str) -> Report { Report { at: at(time), state: :empty } }

pub fn room_charge(id: Str, amount: Amount = 129, time: Str = "02:00") -> Charge {
  Charge { id, at: at(time), item: "room", amount }
}

// Billing takes this much off an earlier room charge.
pub fn credit(id: Str, amount: Amount, time: Str = "02:10") -> Charge {
  room_charge(id, -amount, time)
}

pub fn extra(id: Str, time: Str, amount: Amount = 18.50) -> Charge {
  Charge { id, at: at(time), item: "bar", amount }
}

pub fn tax(id: Str, amount: Amount = 9.90, time: Str = "02:00") -> Charge {
  Charge { id, at: at(time), item: "tax", amount }
}

pub fn levy(id: Str, time: Str = "02:00") -> Charge {
  Charge { id, at: at(time), item: "city levy", amount: 4 }
}

pub fn day_of(rooms: [(Str, Room)]) -> Day {
  var day = Day { hours: today(), rooms: Map(), exported_ids: Frozen.of(Set<Text>()) }
  for (number, room) in rooms { day.rooms[number] = room }
  day
}

const bookings: Str = embed "../sample/bookings.csv"
const housekeeping: Str = embed "../sample/housekeeping.csv"
const charges: Str = embed "../sample/charges.csv"

pub fn sample() -> Exports { Exports { bookings, housekeeping, charges } }

pub fn sample_day() -> Day {
  (exports.read(sample(), today()).day) catch _ { panic("the sample is valid") }
}
