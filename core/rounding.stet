// Reads a statement in larger units. The arithmetic is in units.stet.
//
// This has to be a part of the statement's module, which is named in the layout of any program that
// has saved an InUnits.

part of statement

// The shared peak and who held it, with every amount as a whole number of some unit.
pub data InUnits { peak: Amount, shares: List<Share>, parts: List<GroupPart> }

// The shared peak, its parts and its shares, in whole units. The peak is divided among the groups,
// and each part among its owners. Rows keep their order, and any that come to 0 are dropped.
pub fn Statement.in_units(self, unit: Unit) -> InUnits {
  claim result.peak == rounded(@peak.amount, unit) and is_near(result.peak, @peak.amount, unit)
  claim result.shares.sum(share => share.amount) == result.peak
  claim result.parts.sum(row => row.amount) == result.peak
  claim every group: Text { result.owners_total(group) == result.part_of(group) }
  claim every row in result.parts { result.owners_total(row.group) == row.amount }
  claim @has_shares_near(result.shares, unit) and @has_parts_near(result.parts, unit)
  claim if @parts_at_peak().sum(row => rounded(row.amount, unit)) == result.peak {
    @has_nearest_parts(result.parts, unit)
  }

  claim every row in result.parts {
    if @sum_of_nearest_shares(row.group, unit) == row.amount {
      @has_nearest_shares(result.shares.filter(share => share.group == row.group), unit)
    }
  }

  parts = @parts_in_units(unit)
  proof each_row_is_its_whole_part(parts)
  InUnits { peak: units.nearest(@peak.amount, unit), shares: @shares_in_units(parts, unit), parts }
}

// An owner's figure in some unit, with the exact amount that sets its place in the list.
type Charge { group: Str, owner: Str, exact: Amount, figure: Amount }

fn Statement.shares_in_units(self, parts: [GroupPart], unit: Unit) -> List<Share> {
  proved require @has_parts_near(parts, unit)
  claim result.sum(share => share.amount) == parts.sum(row => row.amount)
  claim every group: Text { held_by(result, group) == part_in(parts, group) }
  claim @has_shares_near(result, unit)
  claim every row in parts {
    if @sum_of_nearest_shares(row.group, unit) == row.amount {
      every share in result {
        share.group != row.group
          or share.amount == rounded(@held_at_peak(share.group, share.owner), unit)
      }
    }
  }

  var charges = List<Charge>()
  for at, part in parts {
    invariant charges.sum(charge => charge.figure) == parts[..at].sum(row => row.amount)
    invariant every group: Text { charged_to(charges, group) == part_in(parts[..at], group) }
    invariant charges.all_distinct(charge => (charge.group, charge.owner))
    invariant every charge in charges {
      any row in parts[..at] { @is_fair(charge, row, unit) }
    }

    invariant every row in parts[..at] { @charges_large_owners(charges, row.group, unit) }

    charges.append(@divide(part, unit))
  }

  charges.sort_by(charge => (-charge.exact, charge.group, charge.owner))
  charges.map(charge => Share { group: charge.group, owner: charge.owner, amount: charge.figure })
}

// Divides a part's figure among the group's owners, and leaves out those who come to 0. A snapshot
// has its owners in the exact list's order, which settles ties.
fn Statement.divide(self, part: GroupPart, unit: Unit) -> List<Charge> {
  proved require is_near(part.amount, @part_of(part.group), unit)
  claim result.sum(charge => charge.figure) == part.amount
  claim result.all_distinct(charge => charge.owner)
  claim every charge in result { @is_fair(charge, part, unit) }
  claim @charges_large_owners(result, part.group, unit)

  shares = @shares_by_group.get(part.group) else return []
  var figures = shares.by_owner.values()
  units.apportion(edit figures, part.amount, unit)
  var charges = List.filled_by(figures.size, at => Charge {
    group: part.group,
    owner: shares.by_owner.key_at(at),
    exact: shares.by_owner.value_at(at),
    figure: figures[at],
  })

  charges.retain(charge => charge.figure > 0)
  charges
}

fn Statement.parts_in_units(self, unit: Unit) -> List<GroupPart> {
  claim result.sum(row => row.amount) == rounded(@peak.amount, unit)
  claim @has_parts_near(result, unit)
  claim if @parts_at_peak().sum(row => rounded(row.amount, unit)) == rounded(@peak.amount, unit) {
    @has_nearest_parts(result, unit)
  }

  var rows = @parts_at_peak()
  spec exact = rows
  prove exact.all_distinct(row => row.group)
  var figures = rows.map(row => row.amount)
  units.apportion(edit figures, units.nearest(@peak.amount, unit), unit)
  for at, figure in figures {
    invariant rows.size == exact.size
    invariant every i, row in rows {
      row.group == exact[i].group and (i >= at or row.amount == figures[i])
    }

    rows[at].amount = figure
  }

  prove rows.map(row => row.amount) == figures
  prove every row in exact { row.amount == @part_of(row.group) }
  prove every group: Text {
    @part_of(group) < unit or any row in rows { row.group == group and row.amount > 0 }
  } by {
    amount = @shares_by_group.get(group)?.total else 0
    prove amount == 0 or exact.has(GroupPart { group, amount })
  }

  rows.retain(row => row.amount > 0)
  rows
}

// What a bill by owner charges a group in all.
pub spec fn InUnits.owners_total(self, group: Str) -> Int {
  @shares.sum(share => if share.group == group { share.amount } else { 0 })
}

// What a bill by group charges it, which is 0 if it has no row.
pub spec fn InUnits.part_of(self, group: Str) -> Int {
  @parts.sum(row => if row.group == group { row.amount } else { 0 })
}

// What a group's owners would come to if each had its nearest figure.
pub spec fn Statement.sum_of_nearest_shares(self, group: Str, unit: Unit) -> Int {
  shares = @shares_by_group.get(group) else return 0
  shares.by_owner.values().sum(amount => rounded(amount, unit))
}

// No owner is listed twice, or with 0. Each figure is less than a unit from that owner's exact
// share, and so an owner is only left out if it held less than a unit.
pub spec fn Statement.has_shares_near(self, shares: [Share], unit: Unit) -> Bool {
  shares.all_distinct(share => (share.group, share.owner))
    and (every share in shares {
      share.amount > 0 and is_near(share.amount, @held_at_peak(share.group, share.owner), unit)
    })
    and every group: Text, owner: Text {
      @held_at_peak(group, owner) < unit
        or any share in shares { share.group == group and share.owner == owner }
    }
}

// The same, for the groups' parts.
pub spec fn Statement.has_parts_near(self, rows: [GroupPart], unit: Unit) -> Bool {
  rows.all_distinct(row => row.group)
    and (every row in rows {
      row.amount > 0 and is_near(row.amount, @part_of(row.group), unit)
    })
    and every group: Text {
      @part_of(group) < unit or any row in rows { row.group == group }
    }
}

pub spec fn Statement.has_nearest_shares(self, shares: [Share], unit: Unit) -> Bool {
  every share in shares {
    share.amount == rounded(@held_at_peak(share.group, share.owner), unit)
  }
}

pub spec fn Statement.has_nearest_parts(self, rows: [GroupPart], unit: Unit) -> Bool {
  every row in rows { row.amount == rounded(@part_of(row.group), unit) }
}
