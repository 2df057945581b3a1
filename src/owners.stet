// Works out which stay an extra belongs to.
part of billing

// Whose each extra is, so that it can be moved or voided with that stay's room charge. One that
// goes with several stays is left out, unless they have one each.
// Each rule overrides those before it.
pub fn Pairing.owners(self, charges: [Charge]) -> Map<Charge, Stay> {
  var batch = charges.filter(charge => @goes_with_a_stay(charge) and not @is_settling(charge))
  var owners = Map<Charge, Stay>()

  // Each room charge is followed by its tax, and of those posted together the higher pays more.
  batch.sort_by(extra => (extra.at, extra.amount, extra.id[..]))
  for _, extras in batch.group_by(extra => extra.item[..]) {
    stays = @beside(extras).sorted_by(pair => (pair.charge.at, pair.charge.amount))
    deal_out(extras, stays, edit owners)
  }

  // A higher rate pays a higher tax.
  batch.sort_by(extra => (extra.amount, extra.at, extra.id[..]))
  for _, extras in batch.group_by(extra => extra.item[..]) {
    stays = @beside(extras).sorted_by(pair => (pair.charge.amount, pair.charge.at))
    deal_out(extras, stays, edit owners)
  }

  // Equal extras are posted in the order of their room charges.
  for _, alike in batch.group_by(extra => (extra.item[..], extra.amount)) {
    deal_out(
      alike,
      @beside(alike).sorted_by(pair => (pair.charge.at, pair.charge.id[..])),
      edit owners,
    )
  }

  for extra in batch {
    if @beside([extra]) is [only] { owners[extra] = only.stay }
  }

  owners
}

// Gives each stay the extra in the same position, or gives none unless all of them fit. Half a deal
// could give one stay's only tax to another that has its own.
fn deal_out(extras: [Charge], stays: [Pair], edit owners: Map<Charge, Stay>) {
  if extras.size != stays.size { return }
  for index, pair in stays {
    if not is_beside(extras[index], pair.charge) { return }
  }

  for index, pair in stays { owners[extras[index]] = pair.stay }
}
