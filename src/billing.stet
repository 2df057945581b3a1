// Works out what each of a room's charges is for.
import ./clock { Hours }
import ./records { Charge, Room, Stay }

// The same extra, rung up again after longer than this, is a second purchase.
const repeat_window = 10m

// Leaves out each credit that exactly reverses an earlier charge, along with that charge.
pub fn unreversed(charges: [Charge]) -> List<Charge> {
  var standing = charges.filter(charge => charge.amount != 0).sorted_by(charge => charge.at)
  for credit in standing.filter(charge => charge.amount < 0) {
    reversed = standing.find_last_where(charge => reverses(credit, charge)) else continue
    _ = standing.remove(reversed)
    standing.retain(charge => charge != credit)
  }

  standing
}

fn credits(credit: Charge, charge: Charge) -> Bool {
  credit.amount < 0 and credit.item == charge.item and charge.at <= credit.at
}

fn reverses(credit: Charge, charge: Charge) -> Bool {
  credit.amount + charge.amount == 0 and credits(credit, charge)
}

pub data Pairing { pairs: List<(Stay, Charge)>, unbilled: List<Stay>, surplus: List<Charge> }

// Gives each due stay one room charge. Those are often posted in one batch at night, long after a
// daytime guest has gone, so the amount counts for more than the time.
pub fn pair_up(due: [Stay], charges: [Charge]) -> Pairing {
  surplus = charges.filter(charge => charge.is_for_room())
  var pairing = Pairing { pairs: [], unbilled: due, surplus }
  pairing.pair((stay, charge) => is_at_rate(stay, charge) and stay.may_cover(charge.at))
  pairing.pair(is_at_rate)
  pairing.pair((stay, charge) => stay.may_cover(charge.at))
  pairing.pair((_, _) => true)
  pairing
}

fn is_at_rate(stay: Stay, charge: Charge) -> Bool { charge.amount == stay.booking.rate }

// Whether the charge comes to the stay's rate, by itself or with a credit that billing has given.
pub fn comes_to_rate(charge: Charge, stay: Stay, charges: [Charge]) -> Bool {
  is_at_rate(stay, charge)
    or charges.any(
      credit => credits(credit, charge) and charge.amount + credit.amount == stay.booking.rate
    )
}

fn Pairing.pair(edit self, fits: fn(Stay, Charge) -> Bool) {
  for stay in replace(edit @unbilled, []) {
    if @surplus.find_where(charge => fits(stay, charge)) is some(index) {
      @pairs.push((stay, @surplus.remove(index)))
    } else {
      @unbilled.push(stay)
    }
  }
}

spec fn is_within_an_hour(charge: Charge, stay: Stay) -> Bool {
  stay.from - 1h <= charge.at <= stay.until + 1h
}

// Whether the two may belong to separate stays. A guest is often billed a little after leaving.
spec fn in_separate_stays(stays: [Stay], a: Charge, b: Charge) -> Bool {
  any one in stays {
    any other in stays {
      one != other and is_within_an_hour(a, one) and is_within_an_hour(b, other)
    }
  }
}

fn are_twins(stays: [Stay], a: Charge, b: Charge) -> Bool {
  claim if result { a.amount == b.amount and a.item == b.item and a.id != b.id }
  claim if result { not in_separate_stays(stays, a, b) }

  if a.amount != b.amount or a.item != b.item or a.id == b.id { return false }
  not stays.any(
    one => one.may_cover(a.at) and stays.any(other => other != one and other.may_cover(b.at))
  )
}

// What has to be true before one of a room's `charges` is called a duplicate. There's another like
// it that wasn't posted during a separate stay, and without it every stay can still have its own.
pub spec fn is_spare(charge: Charge, charges: [Charge], room: Room, hours: Hours) -> Bool {
  opaque
  has_twin = any other in charges {
    other.id != charge.id
      and other.item == charge.item
      and other.amount == charge.amount
      and not in_separate_stays(room.stays, other, charge)
  }

  due = room.due_stays(hours)
  alike = charges.count(other => other.item == charge.item and other.amount == charge.amount)
  leaves_enough = charges.count(other => other.is_for_room()) - 1 >= due.size
    and alike - 1 >= due.count(stay => stay.booking.rate == charge.amount)
  has_twin and (leaves_enough or not charge.is_for_room())
}

// Whether `charge` is a second entry of another of the room's unreversed `charges`.
pub fn is_repeat(charge: Charge, charges: [Charge], room: Room, hours: Hours) -> Bool {
  claim if result { is_spare(charge, charges, room, hours) }

  if not charge.is_for_room() {
    return charges.any(
      first => follows_closely(charge, first) and are_twins(room.stays, first, charge)
    )
  }

  // One night's batch may hold equal charges for several stays, so only an excess can be a repeat.
  due = room.due_stays(hours)
  owed = due.count(stay => stay.booking.rate == charge.amount)
  billed = charges.count(other => other.item == charge.item and other.amount == charge.amount)
  0 < owed < billed
    and due.size < charges.count(other => other.is_for_room())
    and charges.any(other => are_twins(room.stays, other, charge))
}

fn follows_closely(second: Charge, first: Charge) -> Bool {
  if first.at == second.at {
    first.id < second.id
  } else {
    first.at < second.at <= first.at + repeat_window
  }
}

spec fn is_within_a_minute(a: Charge, b: Charge) -> Bool { a.at <= b.at + 1m and b.at <= a.at + 1m }

// Where extras like this one go with several stays, there are enough for them all without it, and
// each stay that it goes with has another.
pub spec fn leaves_one_each(extra: Charge, charges: [Charge], pairs: [(Stay, Charge)]) -> Bool {
  opaque
  alike = charges.filter(other => {
    other.item == extra.item
      and other.amount == extra.amount
      and pairs.any(pair => is_within_a_minute(other, pair.1))
  })

  stays = pairs.count(pair => alike.any(other => is_within_a_minute(other, pair.1)))
  every pair in pairs {
    if stays > 1 and is_within_a_minute(extra, pair.1) {
      alike.size - 1 >= stays
        and alike.any(other => other != extra and is_within_a_minute(other, pair.1))
    }
  }
}
