// Generated rooms whose records agree, for a test to make its own mistake in.
import random
import ../records { Amount, Booking, Charge, Money, Room, Stay, StayKind }
import ./fixtures { at, credit, levy, room_charge, tax }

// Generated stays have few rates and posting times, so that their charges often look alike.
pub type Minute = Int where 0 <= it <= 4
pub type Skew = Int where -1 <= it <= 1
pub type FewHours = Int where 1 <= it <= 4
pub type BillingTime = in_batch(Minute) | on_arrival | in_the_morning

pub fn BillingTime.time(self, arrives: Moment) -> Moment {
  match self {
    :in_batch(minute) => at("02:00") + 1m * minute
    :on_arrival => arrives
    :in_the_morning => at("04:00")
  }
}

pub data Guest {
  kind: StayKind,
  hours_before: FewHours,
  hours: FewHours,
  is_cheap: Bool,
  posting: BillingTime,
  tax_skew: Skew,
  levy_skew: Skew,
}

pub type Guests = List<Guest> where 1 <= it.size <= 3

// One stay after another, each rightly charged for its room, a tax and a flat levy.
pub fn faultless_room(guests: Guests) -> Room {
  var room = Room {}, vacated = at("06:00")
  for id, guest in guests {
    from = vacated + 1h * guest.hours_before
    vacated = from + 1h * guest.hours
    rate: Amount = if guest.is_cheap { 79 } else { 99 }
    its_tax: Amount = if guest.is_cheap { 7.90 } else { 9.90 }
    posted = guest.posting.time(from)
    booking = Booking { id: "B{id}", guest: "Ito", kind: guest.kind, arrives: from, rate }
    room.stays.push(Stay { booking, from, until: vacated })
    room.charges += [
      Charge { ..room_charge("R{id}", rate), at: posted },
      Charge { ..tax("T{id}", its_tax), at: posted + 1m * guest.tax_skew },
      Charge { ..levy("L{id}"), at: posted + 1m * guest.levy_skew },
    ]
  }

  room
}

// Twenty too much makes the cheap rate look like the other one.
pub table Overcharge | amount: Amount {
  by_twenty          | 20
  by_forty           | 40
}

pub table Delay | length: Duration {
  at_once       | 0s
  a_minute      | 1m
  ten_minutes   | 10m
  half_an_hour  | 30m
}

pub type Overcharges = [(Overcharge, Delay)?; 3]

// Each charge's id ends with the number of its guest, and each tax is a tenth of its room charge.
pub fn credited_room(guests: Guests, overcharges: Overcharges, seed: u64) -> Room {
  var room = faultless_room(guests), rng = random.new(seed)
  credits_taxes = each(false, true)
  for id in 0..guests.size {
    (overcharge, delay) = overcharges[id] else continue
    room.charges[3 * id].amount += overcharge.amount
    overtaxed = Money.units(overcharge.amount.units / 10)
    room.charges[3 * id + 1].amount += overtaxed
    given = room.charges[3 * id].at + delay.length
    room.charges.push(Charge { ..credit("K{id}", overcharge.amount), at: given })
    if credits_taxes {
      room.charges.push(Charge { ..tax("J{id}", -overtaxed), at: given + 1m * guests[id].tax_skew })
    }
  }

  rng.shuffle(edit room.stays)
  rng.shuffle(edit room.charges)
  room
}
