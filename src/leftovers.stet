// Works out which extras a leftover room charge takes along, if it's moved or voided.
part of billing

// Each stay that one of these extras goes with is left one of that item when they're taken away.
pub spec fn leaves_stays_theirs(taken: [Charge], room: Room, hours: Hours) -> Bool {
  opaque
  charges = unreversed(room.charges)
  pair_up(room.due_stays(hours), charges).leaves_stays_theirs(taken, charges)
}

spec fn Pairing.leaves_stays_theirs(self, taken: [Charge], charges: [Charge]) -> Bool {
  every pair in @pairs {
    every extra in taken {
      if not extra.is_for_room() and is_within_a_minute(extra, pair.charge) {
        keeps_one(pair.charge, extra.item, taken, charges)
      }
    }
  }
}

pub spec fn goes_with_no_stay(charge: Charge, room: Room, hours: Hours) -> Bool {
  opaque
  pairs = pair_up(room.due_stays(hours), unreversed(room.charges)).pairs
  charge.is_for_room() or not pairs.any(pair => is_within_a_minute(charge, pair.charge))
}

pub proof fn taking_more_leaves_theirs(fewer: [Charge], more: [Charge], room: Room, hours: Hours) {
  require leaves_stays_theirs(fewer, room, hours)
  require every charge in more {
    fewer.has(charge) or charge.is_for_room() or goes_with_no_stay(charge, room, hours)
  }

  claim leaves_stays_theirs(more, room, hours)
}

// It's beside the duplicate room charge, and another like it remains and goes with a stay.
pub spec fn is_repeated_with(
  extra: Charge,
  duplicate: Charge,
  voided: [Charge],
  room: Room,
  hours: Hours,
) -> Bool {
  opaque
  charges = unreversed(room.charges)
  pairs = pair_up(room.due_stays(hours), charges).pairs
  not extra.is_for_room() and is_within_a_minute(extra, duplicate) and any other in charges {
    other.item == extra.item
      and other.amount == extra.amount
      and not voided.has(other)
      and pairs.any(pair => goes_with(other, pair, charges))
  }
}

// The extras that these leftover room charges take to another room.
pub fn moved_along(leftovers: [Charge], room: Room, hours: Hours) -> List<Charge> {
  claim leaves_stays_theirs(result, room, hours)
  claim every extra in result {
    pair_up(room.due_stays(hours), unreversed(room.charges)).is_extra(extra)
  }

  Deal(room, hours).share_of(leftovers)
}

// Those of a duplicate room charge's extras that are duplicates too.
pub fn voided_along(duplicate: Charge, room: Room, hours: Hours) -> List<Charge> {
  claim leaves_stays_theirs(result, room, hours)
  claim every extra in result {
    pair_up(room.due_stays(hours), unreversed(room.charges)).is_extra(extra)
      and is_repeated_with(extra, duplicate, result, room, hours)
  }

  deal = Deal(room, hours)
  share = deal.share_of([duplicate])
  remaining = deal.charges.filter(
    charge => deal.pairing.goes_with_a_stay(charge, deal.charges) and not share.has(charge)
  )
  repeats = share.filter(extra => remaining.any(other => are_alike(other, extra)))

  // Any of the equal room charges may be the real duplicate. If one of the others was posted with
  // no extras, these are a stay's own.
  is_whole_bill_again = repeats.any(extra => deal.pairing.each_has(extra, duplicate, remaining))
  if is_whole_bill_again { repeats } else { [] }
}

// Every extra that's beside this leftover room charge, but only its share of those that may be a
// stay's. The `misposted` room charges may belong to stays in other rooms.
pub fn batched_with(
  leftover: Charge,
  misposted: [Charge],
  room: Room,
  hours: Hours,
) -> List<Charge> {
  claim leaves_stays_theirs(result, room, hours)
  claim every extra in result {
    pair_up(room.due_stays(hours), unreversed(room.charges)).is_extra(extra)
      and is_within_a_minute(extra, leftover)
  }

  var deal = Deal(room, hours)
  for extra in copy deal.charges {
    invariant identical(deal.charges, unreversed(room.charges))
    invariant identical(deal.pairing, pair_up(room.due_stays(hours), unreversed(room.charges)))

    if not misposted.any(other => other != leftover and is_beside(extra, other)) {
      deal.give(extra, leftover)
    }
  }

  deal.share_of([leftover])
}

fn are_alike(a: Charge, b: Charge) -> Bool { a.item == b.item and a.amount == b.amount }

// Whether these extras hold one like `extra` for each stay that was charged as much as `duplicate`,
// without counting on any that another stay needs.
fn Pairing.each_has(self, extra: Charge, duplicate: Charge, extras: [Charge]) -> Bool {
  same_item = extras.filter(other => other.item == extra.item)
  alike = same_item.filter(other => other.amount == extra.amount)
  equals = @pairs.filter(pair => pair.charge.amount == duplicate.amount)
  equals.all(pair => alike.any(other => is_beside(other, pair.charge)))
    and alike.size >= equals.size
    and same_item.size >= @stays_with(same_item, extras).size
}

// A room's extras, dealt out among all its room charges.
type Deal {
  charges: List<Charge>,
  pairing: Pairing,
  owners: Map<Charge, Bill>,
  reversed: List<Charge>,
  // How many stays are due, free ones included.
  stays: Int,
}
  claim @pairing.deals_stays_theirs(@owners, @charges)

// Whatever is dealt to a leftover room charge, each stay that it goes with is dealt one of that
// item.
spec fn Pairing.deals_stays_theirs(self, owners: Map<Charge, Bill>, charges: [Charge]) -> Bool {
  every extra: Charge {
    if owners.get(extra) is some(owner) {
      charges.has(extra)
        and @is_extra(extra)
        and is_within_a_minute(extra, owner.charge)
        and every pair in @pairs {
          if is_within_a_minute(extra, pair.charge) { owns_one(owners, pair.bill(), extra.item) }
        }
    }
  }
}

fn Deal.new(room: Room, hours: Hours) -> Deal {
  charges = unreversed(room.charges)
  pairing = pair_up(room.due_stays(hours), charges)
  Deal {
    owners: pairing.owners(charges, pairing.bills()),
    reversed: room.charges.filter(charge => charge.is_for_room() and not charges.has(charge)),
    stays: room.stays.count(stay => stay.is_due(hours)),
    charges,
    pairing,
  }
}

// Gives the leftover room charge an extra that's beside it, unless that's part of a stay's bill.
fn Deal.give(edit self, extra: Charge, leftover: Charge) {
  proved require @charges.has(extra)
  claim identical(@pairing, old @pairing) and identical(@charges, old @charges)

  if extra.is_for_room() or not is_beside(extra, leftover) { return }
  if @pairing.is_settling(extra) or @pairing.goes_with_a_stay(extra, @charges) { return }
  @owners[extra] = Bill { charge: leftover, payer: :leftover }
}

fn Deal.share_of(self, leftovers: [Charge]) -> List<Charge> {
  claim @pairing.leaves_stays_theirs(result, @charges)
  claim every extra in result {
    @pairing.is_extra(extra) and leftovers.any(leftover => is_within_a_minute(extra, leftover))
  }

  @charges.filter(extra => {
    @owners.get(extra) is some(owner)
      and owner.payer is :leftover
      and leftovers.has(owner.charge)
      and not @may_be_a_stays(extra, owner)
  })
}

// A free stay's levy has no room charge, and a tax outlasts one that's reversed and posted afresh.
// So if a stay may go short, a leftover leaves an item that seems to have been posted for both.
fn Deal.may_be_a_stays(self, extra: Charge, leftover: Bill) -> Bool {
  same_item = @charges.filter(other => other.item == extra.item and other.amount > 0)
  if same_item.count(other => @owners.get(other) != leftover) >= @stays { return false }

  has_free_stay = @stays > @pairing.pairs.size
  posted =
    same_item.count(other => other.amount == extra.amount and is_beside(other, leftover.charge))
  (has_free_stay and posted > 1) or @reversed.any(charge => is_beside(extra, charge))
}
