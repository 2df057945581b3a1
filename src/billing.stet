// Works out what each of a room's charges is for.
part matching, owners, leftovers, tax_credits

import ./clock { Hours }
import ./records { Amount, Booking, Charge, Room, Stay }

// The same extra, rung up again after longer than this, is a second purchase.
const repeat_window = 10m

// An extra that's posted this close to a stay's room charge, as its tax is, goes with that stay.
const batch_window = 1m

spec fn cancels(credit: Charge, charge: Charge) -> Bool {
  charge.amount > 0
    and credit.amount.units == -charge.amount.units
    and credit.item == charge.item
    and credit.at >= charge.at
}

// A night is refunded if a room charge of this amount has been credited in full.
pub spec fn has_refunded_night(charges: [Charge], amount: Amount) -> Bool {
  any charge in charges {
    charge.item == "room"
      and charge.amount == amount
      and charges.any(credit => cancels(credit, charge))
  }
}

// How many more times an item was charged at this price than it was credited.
spec fn net_count(charges: [Charge], item: Str, cents: Int) -> Int {
  charges.count(charge => charge.item == item and charge.amount.units == cents)
    - charges.count(charge => charge.item == item and charge.amount.units == -cents)
}

// Leaves out each credit that exactly reverses an earlier charge, along with that charge.
fn unreversed(charges: [Charge]) -> List<Charge> {
  // Nothing is invented, and a credit takes just one charge with it.
  claim every charge: Charge { result.count_of(charge) <= charges.count_of(charge) }
  claim every like: Charge {
    net_count(result, like.item, like.amount.units)
      == net_count(charges, like.item, like.amount.units)
  }

  // Nothing goes without a reason, and nothing that could be reversed remains.
  claim every gone in charges {
    result.has(gone)
      or gone.amount == 0
      or charges.any(other => cancels(other, gone) or cancels(gone, other))
  }

  claim every credit in result { not result.any(charge => cancels(credit, charge)) }

  var standing = charges.filter(charge => charge.amount != 0).sorted_by(charge => charge.at)
  given = standing.filter(charge => charge.amount < 0)
  for done, credit in given {
    invariant every left in standing {
      if standing.any(charge => cancels(left, charge)) {
        standing.count_of(left) <= given[done..].count_of(left)
      }
    }

    reversed = reversed_by(credit, standing) else continue
    reversing = standing.find(credit) else continue
    spec (before, partner) = (standing, standing[reversed])
    prove cancels(credit, partner) and charges.has(credit) and charges.has(partner)
    _ = standing.remove(max(reversed, reversing))
    _ = standing.remove(min(reversed, reversing))
    prove every kept in before { kept == credit or kept == partner or standing.has(kept) }
  }

  standing
}

// Of equal charges, a credit is likeliest to be for one that was rung up twice, or else the latest.
fn reversed_by(credit: Charge, charges: [Charge]) -> Size? {
  claim if result is some(index) {
    index < charges.size and cancels(credit, charges[index])
  } else {
    not charges.any(charge => cancels(credit, charge))
  }

  charges.find_last_where(charge => reverses(credit, charge) and is_rung_up_again(charge, charges))
    else charges.find_last_where(charge => reverses(credit, charge))
}

// Equal entries within ten minutes don't count while each could have come with a room charge.
fn is_rung_up_again(charge: Charge, charges: [Charge]) -> Bool {
  earlier = charges.count(
    first => first.item == charge.item
      and first.amount == charge.amount
      and follows_closely(charge, first)
  )
  (from, until) = (charge.at - repeat_window - batch_window, charge.at + batch_window)
  earlier > 0
    and earlier >= charges.count(other => other.is_for_room() and from <= other.at <= until)
}

pub fn credits(credit: Charge, charge: Charge) -> Bool {
  credit.amount < 0 and credit.item == charge.item and charge.at <= credit.at
}

fn reverses(credit: Charge, charge: Charge) -> Bool {
  credit.amount + charge.amount == 0 and credits(credit, charge)
}

pub fn is_night_refunded(rate: Amount, charges: [Charge]) -> Bool {
  claim result == has_refunded_night(charges, rate)

  charges.any(charge => {
    charge.is_for_room()
      and charge.amount == rate
      and charges.any(credit => reverses(credit, charge))
  })
}

pub spec fn is_within_an_hour(charge: Charge, stay: Stay) -> Bool {
  stay.from - 1h <= charge.at <= stay.until + 1h
}

// Whether the two may belong to separate stays. A guest is often billed a little after leaving.
spec fn in_separate_stays(stays: [Stay], a: Charge, b: Charge) -> Bool {
  any one in stays {
    any other in stays {
      one != other and is_within_an_hour(a, one) and is_within_an_hour(b, other)
    }
  }
}

fn are_twins(stays: [Stay], a: Charge, b: Charge) -> Bool {
  claim if result { a.amount == b.amount and a.item == b.item and a.id != b.id }
  claim if result { not in_separate_stays(stays, a, b) }

  if a.amount != b.amount or a.item != b.item or a.id == b.id { return false }
  not stays.any(
    one => one.may_cover(a.at) and stays.any(other => other != one and other.may_cover(b.at))
  )
}

// What has to be true before one of a room's charges is called a duplicate. There's another like
// it that wasn't posted during a separate stay, and without it every stay can still have its own.
pub spec fn Matching.may_be_repeat(self, charge: Charge) -> Bool {
  opaque
  has_twin = any other in @charges {
    other.id != charge.id
      and other.item == charge.item
      and other.amount == charge.amount
      and not in_separate_stays(@stays, other, charge)
  }

  alike = @charges.count(other => other.item == charge.item and other.amount == charge.amount)
  leaves_enough = @charges.count(other => other.is_for_room()) - 1 >= @due.size
    and alike - 1 >= @due.count(stay => stay.booking.rate == charge.amount)
  has_twin and (leaves_enough or not charge.is_for_room())
}

// Whether it's a second entry of another of the room's charges.
pub fn Matching.is_repeat(self, charge: Charge) -> Bool {
  claim if result { @may_be_repeat(charge) }

  if not charge.is_for_room() {
    return @charges.any(
      first => follows_closely(charge, first) and are_twins(@stays, first, charge)
    )
  }

  // One night's batch may hold equal charges for several stays, so only an excess can be a repeat.
  owed = @due.count(stay => stay.booking.rate == charge.amount)
  billed = @charges.count(other => other.item == charge.item and other.amount == charge.amount)
  0 < owed < billed
    and @due.size < @charges.count(other => other.is_for_room())
    and @charges.any(other => are_twins(@stays, other, charge))
}

fn follows_closely(second: Charge, first: Charge) -> Bool {
  if first.at == second.at {
    first.id < second.id
  } else {
    first.at < second.at <= first.at + repeat_window
  }
}

// The charge that this one repeats is the last like it so far, or else the next.
pub fn Matching.original_of(self, charge: Charge) -> Charge? {
  twins = @charges.filter(other => are_twins(@stays, other, charge))
  twins.min_by(twin => (twin.at > charge.at, (twin.at - charge.at).micros().abs()))
}

pub fn is_beside(extra: Charge, room_charge: Charge) -> Bool {
  room_charge.at - batch_window <= extra.at <= room_charge.at + batch_window
}

fn Matching.has_extra(self, pair: Pair, extra: Charge) -> Bool {
  claim result == goes_with(extra, pair, @charges)

  is_beside(extra, pair.charge) or @has_tax_credit(pair, extra)
}

pub fn Matching.goes_with_a_stay(self, charge: Charge) -> Bool {
  claim result == (not charge.is_for_room() and goes_with_any(charge, @pairs, @charges))

  not charge.is_for_room() and @pairs.any(pair => @has_extra(pair, charge))
}

pub fn Matching.is_beside_a_leftover(self, charge: Charge) -> Bool {
  not charge.is_for_room() and @leftovers.any(leftover => is_beside(charge, leftover))
}

// The stays that any of these extras go with, each with its room charge.
fn Matching.stays_with(self, extras: [Charge]) -> List<Pair> {
  @pairs.filter(pair => extras.any(extra => @has_extra(pair, extra)))
}

pub spec fn is_within_a_minute(a: Charge, b: Charge) -> Bool {
  a.at <= b.at + 1m and b.at <= a.at + 1m
}

pub spec fn goes_with(extra: Charge, pair: Pair, charges: [Charge]) -> Bool {
  opaque

  claim result or not is_within_a_minute(extra, pair.charge)

  is_within_a_minute(extra, pair.charge) or is_tax_credit(extra, pair, charges)
}

spec fn goes_with_any(extra: Charge, pairs: [Pair], charges: [Charge]) -> Bool {
  opaque
  pairs.any(pair => goes_with(extra, pair, charges))
}

// Where extras like this one go with several stays, there are enough for them all without it, and
// each stay that it goes with has another.
pub spec fn leaves_one_each(extra: Charge, charges: [Charge], pairs: [Pair]) -> Bool {
  opaque

  claim result or goes_with_any(extra, pairs, charges)

  suffice_without(extra, alike_in_batches(extra, charges, pairs), charges, pairs)
}

spec fn alike_in_batches(extra: Charge, charges: [Charge], pairs: [Pair]) -> [Charge] {
  charges
    .filter(other => not other.is_for_room() and goes_with_any(other, pairs, charges))
    .filter(other => (other.item[..], other.amount) == (extra.item[..], extra.amount))
}

spec fn suffice_without(extra: Charge, alike: [Charge], charges: [Charge], pairs: [Pair]) -> Bool {
  opaque
  stays = pairs.count(pair => alike.any(other => goes_with(other, pair, charges)))
  every pair in pairs {
    if stays > 1 and goes_with(extra, pair, charges) {
      alike.size - 1 >= stays
        and alike.any(other => other != extra and goes_with(other, pair, charges))
    }
  }
}

// The extras that can't be duplicates, because each stay may have one of any item and amount.
pub fn Matching.allowed_extras(self) -> List<Charge> {
  claim every extra in @charges {
    extra.is_for_room() or result.has(extra) or leaves_one_each(extra, @charges, @pairs)
  }

  batch = @charges.filter(charge => @goes_with_a_stay(charge))
  proof filter_same(
    @charges,
    charge => @goes_with_a_stay(charge),
    charge => not charge.is_for_room() and goes_with_any(charge, @pairs, @charges),
  )

  // An extra that goes with no stay is owed to none.
  prove every extra in @charges {
    extra.is_for_room() or batch.has(extra) or leaves_one_each(extra, @charges, @pairs)
  }

  groups = batch.group_by(extra => (extra.item[..], extra.amount))
  prove every extra in batch {
    groups.get((extra.item[..], extra.amount)) is some(alike)
      and identical(alike, alike_in_batches(extra, @charges, @pairs))
  }

  prove every extra in batch {
    any alike in groups.values() {
      alike.has(extra) and identical(alike, alike_in_batches(extra, @charges, @pairs))
    }
  }

  allowed = groups.values().flat_map(alike => @one_each(alike))
  prove every alike in groups.values() {
    every extra in alike {
      allowed.has(extra) or suffice_without(extra, alike, @charges, @pairs)
    }
  }

  prove every extra in batch {
    allowed.has(extra) or leaves_one_each(extra, @charges, @pairs)
  }

  allowed
}

// The earliest of these equal extras stand, but not so that a stay loses its own to another's
// second.
fn Matching.one_each(self, alike: [Charge]) -> List<Charge> {
  claim every extra in alike {
    result.has(extra) or suffice_without(extra, alike, @charges, @pairs)
  }

  stays = @stays_with(alike).sorted_by(pair => pair.charge.at)
  prove stays.size == @pairs.count(pair => alike.any(other => goes_with(other, pair, @charges)))

  // A lone guest's purchase may still be rung up again just as the room is charged.
  if stays is [only] and alike.all(extra => only.stay.may_cover(extra.at)) { return [] }

  var rest = alike.sorted_by(extra => (extra.at, extra.id[..])), own = List<Charge>()
  for done, next in stays {
    invariant every extra in alike { own.has(extra) or rest.has(extra) }
    invariant every extra in own { alike.has(extra) }
    invariant every extra in rest { alike.has(extra) }
    invariant every pair in stays[..done] { own.any(extra => goes_with(extra, pair, @charges)) }

    if rest.find_where(extra => @has_extra(next, extra)) is some(index) {
      own.push(rest.remove(index))
    }
  }

  prove every pair in @pairs {
    if alike.any(extra => goes_with(extra, pair, @charges)) { stays.has(pair) }
  }

  prove every pair in @pairs {
    if alike.any(extra => goes_with(extra, pair, @charges)) {
      alike.any(extra => own.has(extra) and goes_with(extra, pair, @charges))
    }
  } by {
    prove if stays.has(pair) { own.any(extra => goes_with(extra, pair, @charges)) }
  }

  own + rest.first_items(stays.size - own.size)
}
