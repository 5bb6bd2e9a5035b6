// Why a statement's rounded shares add up to its rounded parts.

part of statement

proof fn each_row_is_its_whole_part(rows: [GroupPart]) {
  require rows.all_distinct(row => row.group)
  claim every row in rows { given_to(rows, row.group) == row.amount }

  if rows.size > 0 { each_row_is_its_whole_part(rows[..rows.size - 1]) }
}

// The row is an owner's in that part. It's near the exact share, and the nearest if those add up.
spec fn Statement.is_share_of(self, part: GroupPart, row: ShareRow, unit: Unit) -> Bool {
  exact = @held_at_peak(row.group, row.owner)
  row.group == part.group
    and row.amount > 0
    and is_near(row.amount, exact, unit)
    and (@sum_of_nearest_shares(part.group, unit) != part.amount
      or row.amount == rounded(exact, unit))
}

// Each of the group's owners who held a whole unit has a row.
spec fn Statement.has_large_owners(self, rows: [ShareRow], group: Str, unit: Unit) -> Bool {
  every owner: Text {
    @held_at_peak(group, owner) < unit
      or any row in rows { row.group == group and row.owner == owner }
  }
}
