// When billing brings a room charge down to its rate, it may credit the tax on the difference too.
// This works out whose those credits are.
part of billing

// It's a credit within a minute of the one that settles the stay's room charge, and an extra of
// that item, at least as large, is beside that charge.
pub spec fn is_tax_credit(credit: Charge, pair: Pair, charges: [Charge]) -> Bool {
  opaque
  credit.amount < 0
    and pair.credit is some(settling)
    and is_within_a_minute(credit, settling)
    and any extra in charges {
      not extra.is_for_room()
        and extra.item == credit.item
        and extra.amount.units >= -credit.amount.units
        and is_within_a_minute(extra, pair.charge)
    }
}

fn Matching.has_tax_credit(self, pair: Pair, credit: Charge) -> Bool {
  claim result == is_tax_credit(credit, pair, @charges)

  credit.amount < 0
    and pair.credit is some(settling)
    and is_beside(credit, settling)
    and @charges.any(extra => is_taken_off(credit, extra) and is_beside(extra, pair.charge))
}

fn is_taken_off(credit: Charge, extra: Charge) -> Bool {
  not extra.is_for_room() and extra.item == credit.item and extra.amount + credit.amount >= 0
}

fn Matching.is_a_tax_credit(self, credit: Charge) -> Bool {
  @pairs.any(pair => @has_tax_credit(pair, credit))
}

// Those of the stay's tax credits that are taken off one of these extras.
fn Matching.tax_credits_on(self, extras: [Charge], stay: Stay) -> List<Charge> {
  claim every credit in result {
    not extras.is_empty()
      and any pair in @pairs { pair.stay == stay and is_tax_credit(credit, pair, @charges) }
  }

  @charges.filter(credit => {
    @credited_with(credit) is some(pair)
      and pair.stay == stay
      and extras.any(extra => is_taken_off(credit, extra))
  })
}

// Whose tax credit this is. Stays that were credited together share theirs as they would taxes,
// with each settling credit in place of the room charge.
fn Matching.credited_with(self, credit: Charge) -> Pair? {
  claim if result is some(pair) { @pairs.has(pair) and is_tax_credit(credit, pair, @charges) }

  takers = @pairs.filter(pair => @has_tax_credit(pair, credit))
  if takers.size < 2 { return takers.first() }
  given = @charges.filter(other => other.item == credit.item and @is_a_tax_credit(other))
  settling = @pairs.filter_map(pair => {
    if not given.any(other => @has_tax_credit(pair, other)) { return none }
    Bill { charge: try pair.credit, payer: :stay(pair.stay) }
  })

  owners = dealt_among(given, settling)
  owner = try owners.get(credit)
  takers.first_where(pair => pair.credit == owner.charge)
}

// The credit is one stay's tax credit, and the extra is on another bill.
pub fn Matching.are_on_separate_bills(self, credit: Charge, extra: Charge) -> Bool {
  pair = @credited_with(credit) else return false
  @owners(@bills()).get(extra) is some(owner) and owner.charge != pair.charge
}
