// Works out which charges are a stay's own, so that they can be moved or voided with it.
part of billing

// It isn't a room charge, or a credit that settles one.
pub spec fn Matching.is_extra(self, charge: Charge) -> Bool {
  not charge.is_for_room() and every pair in @pairs { pair.credit != charge }
}

// How many room charges are within a minute of it, whether they're matched to a stay or not.
spec fn Matching.bills_near(self, extra: Charge) -> Int {
  @pairs.count(pair => is_within_a_minute(extra, pair.charge))
    + @leftovers.count(leftover => is_within_a_minute(extra, leftover))
}

spec fn Matching.credits_a_tax(self, charge: Charge) -> Bool {
  any pair in @pairs { is_tax_credit(charge, pair, @charges) }
}

spec fn keeps_one(room_charge: Charge, item: Str, taken: [Charge], charges: [Charge]) -> Bool {
  any kept in charges {
    not kept.is_for_room()
      and kept.item == item
      and is_within_a_minute(kept, room_charge)
      and not taken.has(kept)
  }
}

// Each other bill that the extra is beside is left one of that item when these are taken away. A
// leftover room charge may be the bill of a guest in another room.
spec fn Matching.leaves_others_one(self, extra: Charge, stay: Stay, taken: [Charge]) -> Bool {
  opaque
  (every pair in @pairs {
    if pair.stay != stay and is_within_a_minute(extra, pair.charge) {
      keeps_one(pair.charge, extra.item, taken, @charges)
    }
  })
    and every leftover in @leftovers {
      if is_within_a_minute(extra, leftover) { keeps_one(leftover, extra.item, taken, @charges) }
    }
}

// It's the stay's room charge, the credit that settles that, or an extra that goes with the stay.
pub spec fn Matching.is_own(self, charge: Charge, stay: Stay, taken: [Charge]) -> Bool {
  any pair in @pairs {
    pair.stay == stay
      and (pair.charge == charge
        or pair.credit == charge
        or is_tax_credit(charge, pair, @charges)
        or (@is_extra(charge)
          and is_within_a_minute(charge, pair.charge)
          and @leaves_others_one(charge, stay, taken)))
  }
}

pub proof fn taking_fewer_is_fair(matching: Matching, stay: Stay, fewer: [Charge], more: [Charge]) {
  require every charge in fewer { more.has(charge) }
  claim every charge in fewer {
    if matching.is_own(charge, stay, more) { matching.is_own(charge, stay, fewer) }
  }
}

// An extra from a time when nobody else had the room, which is beside no room charge.
pub spec fn Matching.is_purchase(self, charge: Charge, stay: Stay) -> Bool {
  @is_extra(charge)
    and @bills_near(charge) == 0
    and stay.may_cover(charge.at)
    and every other in @stays {
      other == stay or charge.at < other.from or charge.at > other.until
    }
}

// These are one stay's room charge, its credit, and every extra that's beside that charge alone.
pub spec fn Matching.is_whole_bill(self, taken: [Charge], stay: Stay) -> Bool {
  any pair in @pairs {
    pair.stay == stay
      and taken.has(pair.charge)
      and (if pair.credit is some(credit) { taken.has(credit) })
      and every extra in @charges {
        if @is_beside_only(extra, pair) { taken.has(extra) }
      }
  }
}

// It's an extra that's beside this stay's room charge and no other. A tax credit doesn't count, as
// it may be another stay's.
spec fn Matching.is_beside_only(self, extra: Charge, pair: Pair) -> Bool {
  @is_extra(extra)
    and not @credits_a_tax(extra)
    and @bills_near(extra) == 1
    and is_within_a_minute(extra, pair.charge)
}

// A stay's own charges, and which others it takes along if it moves.
pub data Folio {
  // Its room charge and any credit that settles that.
  for_room: List<Charge>,
  // Its share of the extras that go with it.
  share: List<Charge>,
  // The part of that share that would be stray, or taken for another bill's, if it were parted from
  // the rest.
  tied: List<Charge>,
  // Its share, and the other extras and credits from its time in the room.
  extras: List<Charge>,
}

pub fn Matching.folio(self, stay: Stay) -> Folio {
  proved require @pairs_its_charges()
  claim every charge in result.for_room + result.share {
    @is_own(charge, stay, result.for_room + result.extras)
  }

  claim every charge in result.share { result.extras.has(charge) }
  claim every charge in result.extras { result.share.has(charge) or @is_purchase(charge, stay) }

  claim if result.for_room.is_empty() {
    result.share.is_empty()
  } else {
    @is_whole_bill(result.for_room + result.share, stay)
  }

  own = @pairs.first_where(pair => pair.stay == stay)
  dealt = @dealt_to(stay)
  credited = @tax_credits_on(dealt, stay)
  bought = @purchases(stay)
  share = @charges.filter(charge => dealt.has(charge) or credited.has(charge))
  folio = Folio {
    for_room: own?.charges() else [],
    tied: tied_together(share, credited, stay, @bills()),
    extras: @charges.filter(charge => share.has(charge) or bought.has(charge)),
    share,
  }

  proof a_share_leaves_others_one(self, stay, folio.for_room + folio.extras)
  prove every charge in folio.share {
    @charges.has(charge) and (dealt.has(charge) or credited.has(charge))
  }

  folio
}

// The stay's share of the extras that are beside its room charge.
fn Matching.dealt_to(self, stay: Stay) -> List<Charge> {
  claim every extra in result {
    @is_extra(extra)
      and any pair in @pairs { pair.stay == stay and is_within_a_minute(extra, pair.charge) }
  }

  claim result.is_empty() or @pairs.any(pair => pair.stay == stay)
  claim every pair in @pairs {
    every extra in @charges {
      if pair.stay == stay and @is_beside_only(extra, pair) { result.has(extra) }
    }
  }

  bills = @bills()
  owners = @owners(bills)
  dealt = @charges.filter(charge => owners.get(charge) is some(owner) and owner.is_for(stay))
  prove every extra in dealt {
    owners.get(extra) is some(owner)
      and owner.payer == :stay(stay)
      and bills.has(owner)
      and is_within_a_minute(extra, owner.charge)
  }

  dealt
}

// A stay can take its share, along with whatever isn't dealt among the room's bills.
proof fn a_share_leaves_others_one(matching: Matching, stay: Stay, taken: [Charge]) {
  require every charge in taken {
    matching.dealt_to(stay).has(charge)
      or not matching.is_extra(charge)
      or matching.credits_a_tax(charge)
      or matching.bills_near(charge) == 0
  }

  claim every extra in matching.dealt_to(stay) { matching.leaves_others_one(extra, stay, taken) }

  owners = matching.owners(matching.bills())
  prove every kept: Charge {
    if owners.get(kept) is some(owner) and owner.payer != :stay(stay) {
      matching.charges.has(kept) and not kept.is_for_room() and not taken.has(kept)
    }
  }

  prove every bill in matching.bills() {
    every item: Text {
      if bill.payer != :stay(stay) and owns_one(owners, bill, item) {
        keeps_one(bill.charge, item, taken, matching.charges)
      }
    }
  }
}

// The extras from a stay's time in the room that are on no bill.
fn Matching.purchases(self, stay: Stay) -> List<Charge> {
  claim every charge in result { @is_purchase(charge, stay) }

  @charges.filter(charge => {
    not charge.is_for_room()
      and not @is_settling(charge)
      and not @goes_with_a_stay(charge)
      and not @is_beside_a_leftover(charge)
      and stay.may_cover(charge.at)
      and not @stays.any(other => other != stay and other.covers(charge.at))
  })
}

// An item is tied if it's beside another room charge too, or is credited outside the stay's time.
fn tied_together(share: [Charge], credited: [Charge], stay: Stay, bills: [Bill]) -> List<Charge> {
  at_risk = share.filter(extra => bills_beside([extra], bills).size > 1)
    + credited.filter(credit => not stay.may_cover(credit.at))
  share.filter(extra => at_risk.any(other => other.item == extra.item))
}

// A room charge that may own extras.
data Bill { charge: Charge, payer: Payer }

type Payer = stay(Stay) | leftover

fn Bill.is_for(self, stay: Stay) -> Bool { @payer is :stay(paying) and paying == stay }

fn Pair.bill(self) -> Bill { Bill { charge: @charge, payer: :stay(@stay) } }

fn Matching.bills(self) -> List<Bill> {
  claim every pair in @pairs { result.has(pair.bill()) }
  claim every charge in @leftovers { result.has(Bill { charge, payer: :leftover }) }
  claim every bill in result {
    bill.payer is :leftover or any pair in @pairs { bill == pair.bill() }
  }

  claim every extra: Charge {
    result.count(bill => is_within_a_minute(extra, bill.charge)) == @bills_near(extra)
  }

  @pairs.map(pair => pair.bill()) + @leftovers.map(charge => Bill { charge, payer: :leftover })
}

fn bills_beside(extras: [Charge], bills: [Bill]) -> List<Bill> {
  bills.filter(bill => extras.any(extra => is_beside(extra, bill.charge)))
}

// Bills that were posted together make a run, and no extra can be beside bills of two runs.
fn run_starts(bills: [Bill]) -> List<Moment> {
  times = Set.of(bills.map(bill => bill.charge.at)).keys()
  times.filter(at => not times.any(earlier => earlier < at <= earlier + batch_window * 2))
}

fn run_of(extra: Charge, starts: [Moment]) -> Int {
  starts.count(start => start - batch_window <= extra.at)
}

spec fn is_beside_one(extra: Charge, bills: [Bill]) -> Bool {
  bills.count(bill => is_within_a_minute(extra, bill.charge)) == 1
}

spec fn owns_one(owners: Map<Charge, Bill>, bill: Bill, item: Str) -> Bool {
  any extra: Charge {
    owners.get(extra) == bill and extra.item == item and is_within_a_minute(extra, bill.charge)
  }
}

// Each of these extras is beside its owner, and every bill that it's beside owns one of that item.
spec fn is_fair_deal(owners: Map<Charge, Bill>, bills: [Bill]) -> Bool {
  every extra: Charge {
    if owners.get(extra) is some(owner) {
      bills.has(owner) and is_within_a_minute(extra, owner.charge) and every bill in bills {
        if is_within_a_minute(extra, bill.charge) { owns_one(owners, bill, extra.item) }
      }
    }
  }
}

// Whose each extra is, so that it can be moved or voided with that bill's room charge. One that's
// beside several is left out, unless they have one each, and so is a tax credit.
fn Matching.owners(self, bills: [Bill]) -> Map<Charge, Bill> {
  claim is_fair_deal(result, bills)
  claim every extra: Charge {
    if result.has(extra) {
      @charges.has(extra) and @is_extra(extra) and not @credits_a_tax(extra)
    }
  }

  claim every extra in @charges {
    if @is_extra(extra) and not @credits_a_tax(extra) and is_beside_one(extra, bills) {
      result.has(extra)
    }
  }

  batch = @charges.filter(charge => {
    not charge.is_for_room()
      and not @is_settling(charge)
      and not @is_a_tax_credit(charge)
      and bills.any(bill => is_beside(charge, bill.charge))
  })

  dealt_among(batch, bills)
}

fn dealt_among(batch: [Charge], bills: [Bill]) -> Map<Charge, Bill> {
  claim is_fair_deal(result, bills)
  claim every extra: Charge {
    if result.has(extra) { batch.has(extra) }
  }

  claim every extra in batch {
    if is_beside_one(extra, bills) { result.has(extra) }
  }

  var owners = Map<Charge, Bill>()
  starts = run_starts(bills)
  for done, clue in weakest_first {
    invariant is_fair_deal(owners, bills) and every extra: Charge {
      if owners.has(extra) { batch.has(extra) }
    }

    invariant if weakest_first[..done].has(:only_bill) {
      every extra in batch {
        if is_beside_one(extra, bills) { owners.has(extra) }
      }
    }

    lots = clue.lots(batch, starts)
    for dealt, extras in lots {
      invariant every lot in lots[..dealt] {
        if lot is [extra] and is_beside_one(extra, bills) { owners.has(extra) }
      }

      deal_out(extras, clue.takers(extras, bills), bills, edit owners)
    }
  }

  owners
}

// What may tell whose an extra is. Each takes a lot of extras, and lines it up with the bills that
// they're beside.
type Clue =
  | posting_order  // A room charge is followed by its tax.
  | size           // A higher rate pays a higher tax.
  | equal_extras   // Equal extras are posted in the order of their room charges.
  | only_bill      // An extra that's beside just one room charge belongs to that.

// Where two clues both fit an extra, the stronger has the last word.
const weakest_first: [Clue; 4] = [:posting_order, :size, :equal_extras, :only_bill]

// Sorts the extras into lots that are each dealt out together, in the order of their takers.
fn Clue.lots(self, batch: [Charge], starts: [Moment]) -> List<List<Charge>> {
  claim every lot in result {
    every extra in lot { batch.has(extra) and extra.item == lot[0].item }
  }

  claim if self is :only_bill {
    every extra in batch {
      any lot in result { lot is [only] and only == extra }
    }
  }

  if self is :only_bill { return batch.map(extra => [extra]) }
  in_order = if self is :posting_order {
    batch.sorted_by(extra => (extra.at, extra.amount, extra.id[..]))
  } else {
    batch.sorted_by(extra => (extra.amount, extra.at, extra.id[..]))
  }

  lots = in_order.group_by(extra => {
    amount: Amount? = if self is :equal_extras { extra.amount } else { none }
    (run_of(extra, starts), extra.item[..], amount)
  })

  prove every lot in lots.values() {
    every extra in lot { in_order.has(extra) }
  }

  lots.values()
}

fn Clue.takers(self, extras: [Charge], bills: [Bill]) -> List<Bill> {
  claim every bill: Bill {
    result.has(bill)
      == (bills.has(bill) and extras.any(extra => is_within_a_minute(extra, bill.charge)))
  }

  claim if extras is [extra] and is_beside_one(extra, bills) { result.size == 1 }

  var takers = bills_beside(extras, bills)
  match self {
    :posting_order => takers.sort_by(bill => (bill.charge.at, bill.charge.amount))
    :size => takers.sort_by(bill => (bill.charge.amount, bill.charge.at))
    :equal_extras => takers.sort_by(bill => (bill.charge.at, bill.charge.id[..]))
    :only_bill => {}
  }

  takers
}

// Gives each taker the extra in the same position, or gives none unless all of them fit. Half a
// deal could give one bill's only tax to another that has its own.
fn deal_out(extras: [Charge], takers: [Bill], bills: [Bill], edit owners: Map<Charge, Bill>) {
  proved require every extra in extras { extra.item == extras[0].item }
  proved require every bill: Bill {
    takers.has(bill)
      == (bills.has(bill) and extras.any(extra => is_within_a_minute(extra, bill.charge)))
  }

  claim if is_fair_deal(old owners, bills) { is_fair_deal(owners, bills) }
  claim every extra: Charge {
    if (old owners).has(extra) { owners.has(extra) }
  }

  claim every extra: Charge {
    if owners.has(extra) { (old owners).has(extra) or extras.has(extra) }
  }

  claim if extras is [extra] and takers.size == 1 { owners.has(extra) }

  if extras.size != takers.size { return }
  for index, bill in takers {
    invariant every i in 0..index { is_within_a_minute(extras[i], takers[i].charge) }
    invariant every i in 0..index {
      every j in 0..i { extras[i] != extras[j] }
    }

    // The map couldn't give two copies of one charge to different bills.
    extra = extras[index]
    if not is_beside(extra, bill.charge) or extras[..index].has(extra) { return }
  }

  for index, bill in takers {
    invariant every i in 0..index { owners.get(extras[i]) == takers[i] }
    invariant every other: Charge {
      extras[..index].has(other) or owners.get(other) == (old owners).get(other)
    }

    owners[extras[index]] = bill
  }

  prove every i in 0..takers.size {
    owners.get(extras[i]) == takers[i] and owns_one(owners, takers[i], extras[0].item)
  }

  prove every bill in bills {
    every item: Text {
      if owns_one(old owners, bill, item) { owns_one(owners, bill, item) }
    }
  }
}
