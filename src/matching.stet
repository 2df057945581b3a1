// Matches a room's stays to its room charges, and to the credits that settle them.
part of billing

// Three stays with three credits can be settled in 34 ways. This keeps a far busier room quick.
const max_ways_to_settle = 64

// Whether the credit brings a room charge down to the stay's rate.
fn settles(credit: Charge, charge: Charge, stay: Stay) -> Bool {
  charge.amount + credit.amount == stay.booking.rate and credits(credit, charge)
}

// A stay, the room charge that's matched to it, and the credit that settles that, if one does.
pub data Pair { stay: Stay, charge: Charge, credit: Charge? }

pub fn Pair.comes_to_rate(self) -> Bool {
  @charge.amount == @stay.booking.rate or @credit is not none
}

fn Pair.charges(self) -> List<Charge> {
  if @credit is some(credit) { [@charge, credit] } else { [@charge] }
}

// What a room's charges are for. It can only be made from a room, so its parts belong together.
pub type Matching {
  pub readonly hours: Hours,
  pub readonly stays: [Stay],
  // The stays that should each have one room charge.
  due: List<Stay>,
  // All that billing has posted, and what stands of that once each reversal is left out.
  pub readonly posted: [Charge],
  pub readonly charges: List<Charge>,
  pub readonly pairs: List<Pair>,
  pub readonly unbilled: List<Stay>,
  // The room charges that are matched to no stay.
  pub readonly leftovers: List<Charge>,
  pub readonly unused_credits: List<Charge>,
}

// Each stay's room charge is one of those that stand.
pub spec fn Matching.pairs_its_charges(self) -> Bool {
  every pair in @pairs { pair.charge.is_for_room() and @charges.has(pair.charge) }
}

pub fn Matching.new(room: Room, hours: Hours) -> Matching {
  from room
  claim result.hours == hours and identical(result.stays, room.stays)
  claim result.pairs_its_charges()

  (due, charges) = (room.due_stays(hours), unreversed(room.charges))
  Pairing { pairs, unbilled, leftovers, unused_credits } = pair_up(due, charges)
  Matching {
    hours,
    stays: room.stays,
    due,
    posted: room.charges,
    charges,
    pairs,
    unbilled,
    leftovers,
    unused_credits,
  }
}

// The claims that name a Matching rely on this, and on the claims of the three functions here.
pub proof fn a_matching_is_made_from_its_room(room: Room, hours: Hours) {
  spec made = Matching(room, hours)
  claim identical(made.posted, room.charges) and identical(made.due, room.due_stays(hours))
  claim identical(made.charges, unreversed(room.charges))

  spec paired = pair_up(room.due_stays(hours), unreversed(room.charges))
  claim identical(made.pairs, paired.pairs) and identical(made.unbilled, paired.unbilled)
  claim identical(made.leftovers, paired.leftovers)
  claim identical(made.unused_credits, paired.unused_credits)
}

// Such a credit is part of its stay's room charge, and not an extra.
pub fn Matching.is_settling(self, credit: Charge) -> Bool {
  @pairs.any(pair => pair.credit == credit)
}

pub fn Matching.may_be_occupied(self, at: Moment) -> Bool { @stays.any(stay => stay.may_cover(at)) }

// How many stays owe for this day, free ones included.
pub fn Matching.owing(self) -> Int { @stays.count(stay => stay.is_due(@hours)) }

// How many of the room's charges are matched to this booking.
pub spec fn bills_of(booking: Booking, room: Room, hours: Hours) -> Int {
  opaque
  Matching(room, hours).pairs.count(pair => pair.stay.booking == booking)
}

pub fn times_billed(booking: Booking, room: Room, hours: Hours) -> Int {
  claim result == bills_of(booking, room, hours)

  Matching(room, hours).pairs.count(pair => pair.stay.booking == booking)
}

// A matching that's being worked out.
data Pairing {
  pairs: List<Pair>,
  unbilled: List<Stay>,
  leftovers: List<Charge>,
  unused_credits: List<Charge>,
}

// Each due stay and each room charge is matched once or left over, and no credit is used twice.
spec fn Pairing.accounts_for(self, due: [Stay], charges: [Charge]) -> Bool {
  (every stay: Stay { @times_listed(stay) == due.count_of(stay) })
    and @accounts_for_charges(charges)
}

spec fn Pairing.times_listed(self, stay: Stay) -> Int {
  @pairs.count(pair => pair.stay == stay) + @unbilled.count_of(stay)
}

spec fn Pairing.accounts_for_charges(self, charges: [Charge]) -> Bool {
  (every charge: Charge {
    @pairs.count(pair => pair.charge == charge) + @leftovers.count_of(charge)
      == if charge.is_for_room() { charges.count_of(charge) } else { 0 }
  })
    and (every credit: Charge {
      @pairs.count(pair => pair.credit == credit) + @unused_credits.count_of(credit)
        == if credit.amount < 0 { charges.count_of(credit) } else { 0 }
    })
}

spec fn brings_to_rate(credit: Charge, pair: Pair) -> Bool {
  credit.amount < 0
    and credit.item == pair.charge.item
    and credit.at >= pair.charge.at
    and pair.charge.amount.units + credit.amount.units == pair.stay.booking.rate.units
}

// A pair's credit brings it to its rate, and it goes without one only if none that's left would.
spec fn Pairing.credits_settle(self) -> Bool {
  every pair in @pairs {
    if pair.credit is some(credit) {
      brings_to_rate(credit, pair)
    } else {
      every credit in @unused_credits { not brings_to_rate(credit, pair) }
    }
  }
}

// How badly a room charge fits a stay, from best to worst. The price counts for more than the time.
spec fn rank(price: Price, timing: Timing) -> Int {
  match (price, timing) {
    (:exact, :during) => 0
    (:exact, :near) => 1
    (:exact, :any_time) => 2
    (:credited, :during) => 3
    (:credited, :near) => 4
    (:credited, :any_time) => 5
    (:any_price, :during) => 6
    (:any_price, :near) => 7
    (:any_price, :any_time) => 8
  }
}

// The rank of a room charge, without any credit, for one of the due stays. The desk's own times
// only tell apart stays at the same rate.
spec fn misfit(stay: Stay, charge: Charge, due: [Stay]) -> Int {
  has_equal = any other in due { other != stay and other.booking.rate == stay.booking.rate }
  timing: Timing = if not stay.may_cover(charge.at) {
    :any_time
  } else if has_equal and not stay.covers(charge.at) {
    :near
  } else {
    :during
  }

  rank(if charge.amount == stay.booking.rate { :exact } else { :any_price }, timing)
}

// Once a credit has settled a pair, it counts as a perfect fit.
spec fn Pair.misfit(self, due: [Stay]) -> Int {
  if @credit is none { misfit(@stay, @charge, due) } else { rank(:exact, :during) }
}

// No stay and room charge fit each other better than both of them fit what they were given.
spec fn Pairing.is_stable(self, due: [Stay]) -> Bool {
  every pair in @pairs {
    (every other in @pairs {
      misfit(pair.stay, other.charge, due) >= min(pair.misfit(due), other.misfit(due))
    })
      and (every charge in @leftovers { misfit(pair.stay, charge, due) >= pair.misfit(due) })
      and (every stay in @unbilled { misfit(stay, pair.charge, due) >= pair.misfit(due) })
  }
}

// A stay gets a room charge from outside its own times only if each stay at the same rate that it
// was posted during has one from its own times, or at a better price.
spec fn Pairing.follows_the_desk(self) -> Bool {
  every pair in @pairs {
    if pair.credit is none and not pair.stay.covers(pair.charge.at) {
      (every stay in @unbilled { not has_first_call(stay, pair) }) and every other in @pairs {
        if has_first_call(other.stay, pair) {
          other.stay.covers(other.charge.at)
            or other.credit is not none
            or (other.comes_to_rate() and not pair.comes_to_rate())
        }
      }
    }
  }
}

spec fn has_first_call(stay: Stay, pair: Pair) -> Bool {
  stay.booking.rate == pair.stay.booking.rate and stay.from <= pair.charge.at <= stay.until
}

proof fn a_stable_pairing_follows_the_desk(pairing: Pairing, due: [Stay]) {
  require pairing.is_stable(due)
  require every stay: Stay { pairing.times_listed(stay) == due.count_of(stay) }
  claim pairing.follows_the_desk()
}

// Gives each due stay one room charge. Those are often posted in one batch at night, long after a
// daytime guest has gone, so the amount counts for more than the time.
fn pair_up(due: [Stay], charges: [Charge]) -> Pairing {
  claim result.accounts_for(due, charges)
  claim result.credits_settle() and result.is_stable(due)
  claim result.follows_the_desk() by { a_stable_pairing_follows_the_desk(result, due) }
  claim result.unbilled.is_empty() or result.leftovers.is_empty()

  var pairing = Pairing {
    pairs: [],
    unbilled: due,
    leftovers: charges.filter(charge => charge.is_for_room()),
    unused_credits: charges.filter(charge => charge.amount < 0),
  }

  if pairing.unused_credits.is_empty() { return completed(pairing, due) }

  // Of two equal credits, the one that's left over has to be the one that `is_repeat` would name.
  pairing.unused_credits.sort_by(credit => (credit.at, credit.id[..]))

  // A charge at one stay's rate may be a cheaper stay's that has been credited. So if a stay is
  // left off its rate that some charge would pay, the credits are tried first.
  var best = completed(pairing, due)
  if not best.off_rate().any(stay => pairing.could_pay(stay)) { return best }
  for way in take ways_to_settle(pairing) {
    // Every way matches the same records by the same rules, so any of them may be the answer.
    invariant best.rearranges(pairing) and best.credits_settle() and best.is_stable(due)

    other = completed(way, due)
    if other.off_rate().size < best.off_rate().size { best = other }
  }

  best
}

fn Pairing.off_rate(self) -> List<Stay> {
  @unbilled + @pairs.filter(pair => not pair.comes_to_rate()).map(pair => pair.stay)
}

fn Pairing.could_pay(self, stay: Stay) -> Bool {
  @leftovers.any(charge => @has_price(charge, stay, :exact) or @has_price(charge, stay, :credited))
}

// Both hold the same stays, room charges and credits, however those are matched.
spec fn Pairing.rearranges(self, other: Pairing) -> Bool {
  (every stay: Stay { @times_listed(stay) == other.times_listed(stay) }) and @has_charges_of(other)
}

spec fn Pairing.has_charges_of(self, other: Pairing) -> Bool {
  every charge: Charge {
    @pairs.count(pair => pair.charge == charge) + @leftovers.count_of(charge)
        == other.pairs.count(pair => pair.charge == charge) + other.leftovers.count_of(charge)
      and @pairs.count(pair => pair.credit == charge) + @unused_credits.count_of(charge)
        == other.pairs.count(pair => pair.credit == charge) + other.unused_credits.count_of(charge)
  }
}

spec fn Pairing.is_all_credited(self) -> Bool {
  every pair in @pairs { pair.credit is some(credit) and brings_to_rate(credit, pair) }
}

// The ways in which the credits could settle some of the stays, beginning with none of them.
fn ways_to_settle(unmatched: Pairing) -> List<Pairing> {
  require unmatched.pairs.is_empty()
  claim every way in result { way.rearranges(unmatched) and way.is_all_credited() }

  var ways: List<Pairing> = [unmatched]
  for credit in unmatched.unused_credits {
    invariant every way in ways { way.rearranges(unmatched) and way.is_all_credited() }

    if ways.size >= max_ways_to_settle { break }
    ways += ways.flat_map(way => way.unbilled.filter_map(stay => way.settled(stay, credit)))
  }

  ways
}

fn Pairing.settled(self, stay: Stay, credit: Charge) -> Pairing? {
  claim if result is some(next) {
    next.rearranges(self) and (next.is_all_credited() or not @is_all_credited())
  }

  index = try @leftovers.find_where(
    charge => settles(credit, charge, stay) and not @is_anothers_first(charge, stay)
  )
  var way = self
  way.pairs.push(Pair {
    stay: way.unbilled.remove(try @unbilled.find(stay)),
    charge: way.leftovers.remove(index),
    credit: way.unused_credits.remove(try @unused_credits.find(credit)),
  })

  way
}

// It was posted during another waiting stay at this one's rate, and not during this one.
fn Pairing.is_anothers_first(self, charge: Charge, stay: Stay) -> Bool {
  not stay.covers(charge.at)
    and @unbilled.any(other => other.booking.rate == stay.booking.rate and other.covers(charge.at))
}

fn completed(take way: Pairing, due: [Stay]) -> Pairing {
  claim result.rearranges(old way)
  claim if (old way).is_all_credited() { result.credits_settle() and result.is_stable(due) }
  claim result.unbilled.is_empty() or result.leftovers.is_empty()

  // A charge at a stay's rate, from its own time, is beyond doubt. That's usually all there is.
  way.pair(:exact, :during, due)
  if way.unbilled.is_empty() or way.leftovers.is_empty() { return way }

  // The other stays take turns at what's left, with a looser fit each time round.
  way.unbilled.sort_by(stay => can_wait(stay, way.leftovers, due))
  for tried, price in best_price_first {
    invariant way.rearranges(old way)
    invariant if (old way).is_all_credited() { way.credits_settle() and way.is_stable(due) }
    invariant every earlier in best_price_first[..tried] { way.has_no_fit(earlier, :any_time, due) }

    for done, timing in best_timing_first {
      invariant way.rearranges(old way)
      invariant if (old way).is_all_credited() { way.credits_settle() and way.is_stable(due) }
      invariant every earlier in best_price_first[..tried] {
        way.has_no_fit(earlier, :any_time, due)
      }

      invariant every earlier in best_timing_first[..done] { way.has_no_fit(price, earlier, due) }

      way.pair(price, timing, due)
    }
  }

  way
}

// Of stays at one rate, one that may yet get a charge from its own time takes its turn last.
fn can_wait(stay: Stay, leftovers: [Charge], due: [Stay]) -> Bool {
  shares_its_rate(stay, due) and leftovers.any(charge => stay.covers(charge.at))
}

// How a room charge has to compare with a stay's rate.
type Price = exact | credited | any_price

const best_price_first: [Price; 3] = [:exact, :credited, :any_price]

// When it has to be posted. The desk's leeway counts as `near` for a stay that shares its rate, and
// as `during` for any other.
type Timing = during | near | any_time

const best_timing_first: [Timing; 3] = [:during, :near, :any_time]

fn shares_its_rate(stay: Stay, due: [Stay]) -> Bool {
  due.any(other => other != stay and other.booking.rate == stay.booking.rate)
}

fn Timing.allows(self, charge: Charge, stay: Stay, due: [Stay]) -> Bool {
  match self {
    :during if shares_its_rate(stay, due) => stay.covers(charge.at)
    :during | :near => stay.may_cover(charge.at)
    :any_time => true
  }
}

spec fn misfits_by(stays: [Stay], charges: [Charge], least: Int, due: [Stay]) -> Bool {
  every stay in stays {
    every charge in charges { misfit(stay, charge, due) >= least }
  }
}

// No waiting stay has a leftover room charge that fits it this well.
spec fn Pairing.has_no_fit(self, price: Price, timing: Timing, due: [Stay]) -> Bool {
  misfits_by(@unbilled, @leftovers, rank(price, timing) + 1, due)
}

// Gives each waiting stay in turn the first leftover room charge that fits it this well. Every
// better fit has to have been tried already.
fn Pairing.pair(edit self, price: Price, timing: Timing, due: [Stay]) {
  proved require misfits_by(@unbilled, @leftovers, rank(price, timing), due)
  claim @rearranges(old self)
  claim if (old self).credits_settle() { @credits_settle() }
  claim if (old self).is_stable(due) { @is_stable(due) }
  claim every stay in @unbilled { (old @unbilled).has(stay) }
  claim every charge in @leftovers { (old @leftovers).has(charge) }
  claim @has_no_fit(price, timing, due)

  spec waiting = @unbilled
  for done, stay in replace(edit @unbilled, []) {
    invariant every each: Stay {
      @times_listed(each) + waiting[done..].count_of(each) == (old self).times_listed(each)
    }

    invariant @has_charges_of(old self)
    invariant if (old self).is_stable(due) {
      every pair in @pairs {
        (every other in @pairs {
          misfit(pair.stay, other.charge, due) >= min(pair.misfit(due), other.misfit(due))
        })
          and (every charge in @leftovers { misfit(pair.stay, charge, due) >= pair.misfit(due) })
          and (every each in waiting { misfit(each, pair.charge, due) >= pair.misfit(due) })
      }
    }

    invariant every each in @unbilled { waiting.has(each) }
    invariant every charge in @leftovers { (old @leftovers).has(charge) }

    found = @leftovers.find_where(
      charge => timing.allows(charge, stay, due) and @has_price(charge, stay, price)
    )

    if found is some(index) {
      charge = @leftovers.remove(index)
      settling = @unused_credits.find_where(credit => settles(credit, charge, stay))
      credit: Charge? = if settling is some(at) { @unused_credits.remove(at) } else { none }
      @pairs.push(Pair { stay, charge, credit })
    } else {
      @unbilled.push(stay)
    }
  }
}

fn Pairing.has_price(self, charge: Charge, stay: Stay, price: Price) -> Bool {
  match price {
    :exact => charge.amount == stay.booking.rate
    :credited => @unused_credits.any(credit => settles(credit, charge, stay))
    :any_price => true
  }
}
