// Works out which extras a leftover room charge takes along, if it's moved or voided.
part of billing

// Each stay that one of these extras goes with is left one of that item when they're taken away.
pub spec fn Matching.leaves_stays_theirs(self, taken: [Charge]) -> Bool {
  opaque
  every pair in @pairs {
    every extra in taken {
      if not extra.is_for_room() and is_within_a_minute(extra, pair.charge) {
        keeps_one(pair.charge, extra.item, taken, @charges)
      }
    }
  }
}

pub spec fn Matching.goes_with_no_stay(self, charge: Charge) -> Bool {
  opaque
  charge.is_for_room() or not @pairs.any(pair => is_within_a_minute(charge, pair.charge))
}

pub proof fn taking_more_leaves_theirs(matching: Matching, fewer: [Charge], more: [Charge]) {
  require matching.leaves_stays_theirs(fewer)
  require every charge in more {
    fewer.has(charge) or charge.is_for_room() or matching.goes_with_no_stay(charge)
  }

  claim matching.leaves_stays_theirs(more)
}

// It's beside the duplicate room charge, and another like it remains and goes with a stay.
pub spec fn Matching.is_repeated_with(
  self,
  extra: Charge,
  duplicate: Charge,
  voided: [Charge],
) -> Bool {
  opaque
  not extra.is_for_room() and is_within_a_minute(extra, duplicate) and any other in @charges {
    other.item == extra.item
      and other.amount == extra.amount
      and not voided.has(other)
      and @pairs.any(pair => goes_with(other, pair, @charges))
  }
}

// The extras that these leftover room charges take to another room.
pub fn Matching.moved_along(self, leftovers: [Charge]) -> List<Charge> {
  claim @leaves_stays_theirs(result)
  claim every extra in result { @is_extra(extra) }

  Deal(self).share_of(leftovers)
}

// Those of a duplicate room charge's extras that are duplicates too.
pub fn Matching.voided_along(self, duplicate: Charge) -> List<Charge> {
  claim @leaves_stays_theirs(result)
  claim every extra in result {
    @is_extra(extra) and @is_repeated_with(extra, duplicate, result)
  }

  share = Deal(self).share_of([duplicate])
  remaining = @charges.filter(charge => @goes_with_a_stay(charge) and not share.has(charge))
  repeats = share.filter(extra => remaining.any(other => are_alike(other, extra)))

  // Any of the equal room charges may be the real duplicate. If one of the others was posted with
  // no extras, these are a stay's own.
  is_whole_bill_again = repeats.any(extra => @each_has(extra, duplicate, remaining))
  if is_whole_bill_again { repeats } else { [] }
}

// Every extra that's beside this leftover room charge, but only its share of those that may be a
// stay's. The `misposted` room charges may belong to stays in other rooms.
pub fn Matching.batched_with(self, leftover: Charge, misposted: [Charge]) -> List<Charge> {
  claim @leaves_stays_theirs(result)
  claim every extra in result { @is_extra(extra) and is_within_a_minute(extra, leftover) }

  var deal = Deal(self)
  for extra in @charges {
    if not misposted.any(other => other != leftover and is_beside(extra, other)) {
      deal.give(extra, leftover)
    }
  }

  deal.share_of([leftover])
}

fn are_alike(a: Charge, b: Charge) -> Bool { a.item == b.item and a.amount == b.amount }

// Whether these extras hold one like `extra` for each stay that was charged as much as `duplicate`,
// without counting on any that another stay needs.
fn Matching.each_has(self, extra: Charge, duplicate: Charge, extras: [Charge]) -> Bool {
  same_item = extras.filter(other => other.item == extra.item)
  alike = same_item.filter(other => other.amount == extra.amount)
  equals = @pairs.filter(pair => pair.charge.amount == duplicate.amount)
  equals.all(pair => alike.any(other => is_beside(other, pair.charge)))
    and alike.size >= equals.size
    and same_item.size >= @stays_with(same_item).size
}

// A room's extras, dealt out among all its room charges.
type Deal { matching: read Matching, owners: Map<Charge, Bill>, reversed: List<Charge> }
  claim @matching.deals_stays_theirs(@owners)

// Whatever is dealt to a leftover room charge, each stay that it goes with is dealt one of that
// item.
spec fn Matching.deals_stays_theirs(self, owners: Map<Charge, Bill>) -> Bool {
  every extra: Charge {
    if owners.get(extra) is some(owner) {
      @charges.has(extra)
        and @is_extra(extra)
        and is_within_a_minute(extra, owner.charge)
        and every pair in @pairs {
          if is_within_a_minute(extra, pair.charge) { owns_one(owners, pair.bill(), extra.item) }
        }
    }
  }
}

fn Deal.new(matching: Matching) -> Deal {
  Deal {
    matching,
    owners: matching.owners(matching.bills()),
    reversed: matching.posted.filter(
      charge => charge.is_for_room() and not matching.charges.has(charge)
    ),
  }
}

// Gives the leftover room charge an extra that's beside it, unless that's part of a stay's bill.
fn Deal.give(edit self, extra: Charge, leftover: Charge) {
  proved require @matching.charges.has(extra)
  claim identical(@matching, old @matching)

  if extra.is_for_room() or not is_beside(extra, leftover) { return }
  if @matching.is_settling(extra) or @matching.goes_with_a_stay(extra) { return }
  @owners[extra] = Bill { charge: leftover, payer: :leftover }
}

fn Deal.share_of(self, leftovers: [Charge]) -> List<Charge> {
  claim @matching.leaves_stays_theirs(result)
  claim every extra in result {
    @matching.is_extra(extra) and leftovers.any(leftover => is_within_a_minute(extra, leftover))
  }

  share = @matching.charges.filter(extra => {
    @owners.get(extra) is some(owner)
      and owner.payer is :leftover
      and leftovers.has(owner.charge)
      and not @may_be_a_stays(extra, owner)
  })

  // What's dealt to a stay isn't in the share.
  prove every pair in @matching.pairs {
    every item: Text {
      if owns_one(@owners, pair.bill(), item) {
        keeps_one(pair.charge, item, share, @matching.charges)
      }
    }
  }

  share
}

// A free stay's levy has no room charge, and a tax outlasts one that's reversed and posted afresh.
// So if a stay may go short, a leftover leaves an item that seems to have been posted for both.
fn Deal.may_be_a_stays(self, extra: Charge, leftover: Bill) -> Bool {
  same_item = @matching.charges.filter(other => other.item == extra.item and other.amount > 0)
  stays = @matching.owing()
  if same_item.count(other => @owners.get(other) != leftover) >= stays { return false }

  has_free_stay = stays > @matching.pairs.size
  posted =
    same_item.count(other => other.amount == extra.amount and is_beside(other, leftover.charge))
  (has_free_stay and posted > 1) or @reversed.any(charge => is_beside(extra, charge))
}
