// Reads a statement in larger units. The arithmetic is in units.stet.
//
// This has to be a part of the statement's module, which is named in the layout of any program that
// has saved an InUnits.

part of statement

// The shared peak and who held it, with every amount as a whole number of some unit.
pub data InUnits { peak: Amount, shares: List<Share>, parts: List<GroupPart> }

// The shared peak, its parts and its shares, in whole units. The peak is divided among the groups,
// and each part among its owners. Rows keep their order, and any that come to 0 are dropped.
pub fn Statement.in_units(self, unit: Unit) -> InUnits {
  claim result.peak == rounded(@peak.amount, unit) and is_near(result.peak, @peak.amount, unit)
  claim result.shares.sum(share => share.amount) == result.peak
  claim result.parts.sum(row => row.amount) == result.peak

  // A part is its owners' sum. Only the first form covers a group that has no row. The second
  // follows from it, but by a lemma that an importer can't call.
  claim every group: Text { result.owners_total(group) == result.part_of(group) }
  claim every row in result.parts { result.owners_total(row.group) == row.amount }

  claim @has_shares_near(result.shares, unit) and @has_parts_near(result.parts, unit)
  claim if @parts_at_peak().sum(row => rounded(row.amount, unit)) == result.peak {
    @has_nearest_parts(result.parts, unit)
  }

  claim every row in result.parts {
    if @sum_of_nearest_shares(row.group, unit) == row.amount {
      @has_nearest_shares(result.shares.filter(share => share.group == row.group), unit)
    }
  }

  parts = @parts_in_units(unit)
  proof each_row_is_its_whole_part(parts)
  InUnits { peak: units.nearest(@peak.amount, unit), shares: @shares_in_units(parts, unit), parts }
}

// Divides the peak among the groups. Their exact order settles ties.
fn Statement.parts_in_units(self, unit: Unit) -> List<GroupPart> {
  claim result.sum(part => part.amount) == rounded(@peak.amount, unit)
  claim @has_parts_near(result, unit)
  claim if @parts_at_peak().sum(part => rounded(part.amount, unit)) == rounded(@peak.amount, unit) {
    @has_nearest_parts(result, unit)
  }

  var parts = @parts_at_peak()
  prove every part in parts { part.amount == @part_of(part.group) }
  prove every group: Text {
    @part_of(group) == 0 or any part in parts { part.group == group }
  } by {
    amount = @shares_by_group.get(group)?.total else 0
    prove amount == 0 or parts.has(GroupPart { group, amount })
  }

  units.divide(edit parts, units.nearest(@peak.amount, unit), unit)
  parts
}

// A share that borrows its names, and keeps the exact amount that sets its place in the list.
type ShareRow { group: Str, owner: Str, exact: Amount, amount: Amount }

ShareRow is Row {
  spec fn who(self) -> (Str, Str) { (@group, @owner) }
  fn figure(self) -> Amount { @amount }
  fn set_figure(edit self, figure: Amount) { @amount = figure }
}

// Divides each part among its group's owners, and merges them in the exact list's order.
fn Statement.shares_in_units(self, parts: [GroupPart], unit: Unit) -> List<Share> {
  proved require @has_parts_near(parts, unit)
  claim result.sum(share => share.amount) == parts.sum(part => part.amount)
  claim every group: Text { given_to(result, group) == given_to(parts, group) }
  claim @has_shares_near(result, unit)
  claim every part in parts {
    if @sum_of_nearest_shares(part.group, unit) == part.amount {
      every share in result {
        share.group != part.group
          or share.amount == rounded(@held_at_peak(share.group, share.owner), unit)
      }
    }
  }

  var all = List<ShareRow>()
  for at, part in parts {
    invariant all.sum(row => row.amount) == parts[..at].sum(done => done.amount)
    invariant every group: Text { given_to(all, group) == given_to(parts[..at], group) }
    invariant all.all_distinct(row => (row.group, row.owner))
    invariant every row in all {
      any done in parts[..at] { @is_share_of(done, row, unit) }
    }

    invariant every done in parts[..at] { @has_large_owners(all, done.group, unit) }

    all.append(@shares_of_part(part, unit))
  }

  all.sort_by(row => (-row.exact, row.group, row.owner))
  all.map(row => Share { group: row.group, owner: row.owner, amount: row.amount })
}

// Divides one part. A snapshot has its owners in the exact list's order, which settles ties.
fn Statement.shares_of_part(self, part: GroupPart, unit: Unit) -> List<ShareRow> {
  proved require is_near(part.amount, @part_of(part.group), unit)
  claim result.sum(row => row.amount) == part.amount
  claim result.all_distinct(row => row.owner)
  claim every row in result { @is_share_of(part, row, unit) }
  claim @has_large_owners(result, part.group, unit)

  shares = @shares_by_group.get(part.group) else return []
  var rows = shares.by_owner.map((owner, exact) => ShareRow {
    group: part.group,
    owner,
    exact,
    amount: exact,
  })

  prove rows.sum(row => rounded(row.figure(), unit)) == @sum_of_nearest_shares(part.group, unit)
  units.divide(edit rows, part.amount, unit)
  rows
}

// What a bill by owner charges a group in all.
pub spec fn InUnits.owners_total(self, group: Str) -> Int { given_to(@shares, group) }

// What a bill by group charges it, which is 0 if it has no row.
pub spec fn InUnits.part_of(self, group: Str) -> Int { given_to(@parts, group) }

// What a group's owners would come to if each had its nearest figure.
pub spec fn Statement.sum_of_nearest_shares(self, group: Str, unit: Unit) -> Int {
  shares = @shares_by_group.get(group) else return 0
  shares.by_owner.values().sum(amount => rounded(amount, unit))
}

// No owner is listed twice, or with 0. Each figure is less than a unit from that owner's exact
// share, and so an owner is only left out if it held less than a unit.
pub spec fn Statement.has_shares_near(self, shares: [Share], unit: Unit) -> Bool {
  shares.all_distinct(share => (share.group, share.owner))
    and (every share in shares {
      share.amount > 0 and is_near(share.amount, @held_at_peak(share.group, share.owner), unit)
    })
    and every group: Text, owner: Text {
      @held_at_peak(group, owner) < unit
        or any share in shares { share.group == group and share.owner == owner }
    }
}

// The same, for the groups' parts.
pub spec fn Statement.has_parts_near(self, rows: [GroupPart], unit: Unit) -> Bool {
  rows.all_distinct(row => row.group)
    and (every row in rows {
      row.amount > 0 and is_near(row.amount, @part_of(row.group), unit)
    })
    and every group: Text {
      @part_of(group) < unit or any row in rows { row.group == group }
    }
}

pub spec fn Statement.has_nearest_shares(self, shares: [Share], unit: Unit) -> Bool {
  every share in shares {
    share.amount == rounded(@held_at_peak(share.group, share.owner), unit)
  }
}

pub spec fn Statement.has_nearest_parts(self, rows: [GroupPart], unit: Unit) -> Bool {
  every row in rows { row.amount == rounded(@part_of(row.group), unit) }
}
