// Short ways to write the records of 7 January 2027.
import ./clock { Hours }
import ./records { Amount, Booking, Stay, StayKind }

pub fn today() -> Hours { Hours { start: at("03:00") } }

// "14:00" and "02:00" are within the hotel day, and "08 11:00" is on 8 January.
pub fn at(text: Str) -> Moment {
  date = if text.size > 5 { "" } else if text < "03:00" { "08 " } else { "07 " }
  clock.parse("2027-01-{date}{text}") else panic("that isn't a time")
}

pub fn stay(guest: Str, kind: StayKind, from: Str, until: Str, rate: Amount = 129) -> Stay {
  booking = Booking { id: "B-{guest}", guest, kind, arrives: at(from), rate }
  Stay { booking, from: at(from), until: at(until) }
}
