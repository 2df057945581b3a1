// Matches a room's stays to its room charges, and to the credits that settle them.
part of billing

// Three stays with three credits can be settled in 34 ways. This keeps a far busier room quick.
const max_ways_to_settle = 64

// Whether the credit brings a room charge down to the stay's rate.
fn settles(credit: Charge, charge: Charge, stay: Stay) -> Bool {
  credits(credit, charge) and charge.amount + credit.amount == stay.booking.rate
}

// A stay, the room charge that's matched to it, and the credit that settles that, if one does.
pub data Pair { stay: Stay, charge: Charge, credit: Charge? }

pub fn Pair.comes_to_rate(self) -> Bool {
  @charge.amount == @stay.booking.rate or @credit is not none
}

pub fn Pair.charges(self) -> List<Charge> {
  if @credit is some(credit) { [@charge, credit] } else { [@charge] }
}

pub data Pairing {
  pairs: List<Pair>,
  unbilled: List<Stay>,
  surplus: List<Charge>,
  unused_credits: List<Charge>,
}

// Gives each due stay one room charge. Those are often posted in one batch at night, long after a
// daytime guest has gone, so the amount counts for more than the time.
pub fn pair_up(due: [Stay], charges: [Charge]) -> Pairing {
  var pairing = Pairing {
    pairs: [],
    unbilled: due,
    surplus: charges.filter(charge => charge.is_for_room()),
    unused_credits: charges.filter(charge => charge.amount < 0),
  }

  // Of two equal credits, the one that's left over has to be the one that `is_repeat` would name.
  pairing.unused_credits.sort_by(credit => (credit.at, credit.id[..]))

  // A charge at one stay's rate may be a cheaper stay's that has been credited, so compare.
  ways = ways_to_settle(pairing).map(way => completed(way))
  ways.min_by(way => way.unbilled.size + way.pairs.count(pair => not pair.comes_to_rate()))
    else panic("the first way settles nothing")
}

// The ways in which the credits could settle some of the stays, beginning with none of them.
fn ways_to_settle(unmatched: Pairing) -> List<Pairing> {
  var ways: List<Pairing> = [unmatched]
  for credit in unmatched.unused_credits {
    if ways.size >= max_ways_to_settle { break }
    ways += ways.flat_map(way => way.unbilled.filter_map(stay => way.settled(stay, credit)))
  }

  ways
}

fn Pairing.settled(self, stay: Stay, credit: Charge) -> Pairing? {
  index = try @surplus.find_where(charge => settles(credit, charge, stay))
  var way = self
  way.pairs.push(Pair {
    stay: way.unbilled.remove(try @unbilled.find(stay)),
    charge: way.surplus.remove(index),
    credit: way.unused_credits.remove(try @unused_credits.find(credit)),
  })

  way
}

fn completed(take way: Pairing) -> Pairing {
  for price in Price.all {
    way.pair(price, in_time: true)
    way.pair(price, in_time: false)
  }

  way
}

// How a room charge has to compare with a stay's rate.
type Price = exact | credited | any_price

// With `in_time`, the charge also has to be posted while the guest may be in the room.
fn Pairing.pair(edit self, price: Price, in_time: Bool) {
  for stay in replace(edit @unbilled, []) {
    found = @surplus.find_where(
      charge => (not in_time or stay.may_cover(charge.at)) and @has_price(charge, stay, price)
    )

    if found is some(index) {
      charge = @surplus.remove(index)
      settling = @unused_credits.find_where(credit => settles(credit, charge, stay))
      credit: Charge? = if settling is some(at) { @unused_credits.remove(at) } else { none }
      @pairs.push(Pair { stay, charge, credit })
    } else {
      @unbilled.push(stay)
    }
  }
}

fn Pairing.has_price(self, charge: Charge, stay: Stay, price: Price) -> Bool {
  match price {
    :exact => charge.amount == stay.booking.rate
    :credited => @unused_credits.any(credit => settles(credit, charge, stay))
    :any_price => true
  }
}

// Such a credit is part of its stay's room charge, and not an extra.
pub fn Pairing.is_settling(self, credit: Charge) -> Bool {
  @pairs.any(pair => pair.credit == credit)
}
