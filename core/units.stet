// Turns exact amounts into whole numbers of a larger unit.

import ./peak { Amount }

pub type Unit = Int where it >= 1

// The nearest whole number of units. A half goes up.
pub fn nearest(amount: Amount, unit: Unit) -> Amount {
  left_over = amount % unit
  if left_over < unit - left_over { amount / unit } else { amount.ceil_div(unit) }
}

// Rounds each amount down or up, so that they add up to the nearest figure for their total. Those
// with the largest remainders go up, and the earlier of two with the same. If the amounts' own
// nearest figures add up, that gives just those.
pub fn apportion(amounts: [Amount], total: Amount, unit: Unit) -> List<Amount> {
  var figures: List<Amount> = amounts.map(amount => amount / unit)
  var missing = i128(nearest(total, unit))
  for figure in figures { missing -= figure }

  var order = List.filled_by(amounts.size, at => at)
  order.sort_by_int(at => -(amounts[at] % unit))
  for rank, at in order {
    if rank < missing { figures[at] = amounts[at].ceil_div(unit) }
  }

  figures
}
