// Why a statement's rounded shares add up to its rounded parts.

part of statement

spec fn part_in(rows: [GroupPart], group: Str) -> Int {
  rows.sum(row => if row.group == group { row.amount } else { 0 })
}

proof fn each_row_is_its_whole_part(rows: [GroupPart]) {
  require rows.all_distinct(row => row.group)
  claim every row in rows { part_in(rows, row.group) == row.amount }

  if rows.size > 0 { each_row_is_its_whole_part(rows[..rows.size - 1]) }
}

spec fn charged_to(charges: [Charge], group: Str) -> Int {
  charges.sum(charge => if charge.group == group { charge.figure } else { 0 })
}

// The charge is one of the part's. It's near its exact share, and the nearest if those add up.
spec fn Statement.is_fair(self, charge: Charge, part: GroupPart, unit: Unit) -> Bool {
  exact = @held_at_peak(charge.group, charge.owner)
  charge.group == part.group
    and charge.figure > 0
    and is_near(charge.figure, exact, unit)
    and (@sum_of_nearest_shares(part.group, unit) != part.amount
      or charge.figure == rounded(exact, unit))
}

// Each of the group's owners who held a whole unit has a charge.
spec fn Statement.charges_large_owners(self, charges: [Charge], group: Str, unit: Unit) -> Bool {
  every owner: Text {
    @held_at_peak(group, owner) < unit
      or any charge in charges { charge.group == group and charge.owner == owner }
  }
}
