// Turns exact amounts into whole numbers of a larger unit.

part proofs/units

import ./peak { Amount }

pub type Unit = Int where it >= 1

// The nearest whole number of units. A half goes up.
pub fn nearest(amount: Amount, unit: Unit) -> Amount {
  claim result == rounded(amount, unit) and is_near(result, amount, unit)

  left_over = amount % unit
  if left_over < unit - left_over { amount / unit } else { amount.ceil_div(unit) }
}

// Rounds each amount down or up, so that they add up to a figure for their total, which may be
// rounded either way. If the amounts' own nearest figures add up to it, that gives just those.
//
// This edits a slice, and never goes by a sorted position, so that no index needs a claim to be in
// range. Otherwise code under `must not panic` couldn't call it.
pub fn apportion(edit amounts: [Amount], total: Amount, unit: Unit) {
  spec exact = old amounts
  proved require is_near(total, amounts.sum(), unit)
  claim amounts.sum() == total
  claim every at, figure in amounts { is_near(figure, exact[at], unit) }
  claim if exact.sum(amount => rounded(amount, unit)) == total {
    every at, figure in amounts { figure == rounded(exact[at], unit) }
  }

  var missing = i128(total)
  for amount in amounts { missing -= amount / unit }

  turns = List.filled_by(amounts.size, at => turn_of(amounts[at], at, unit))
  queue = turns.sorted()
  var last_up: Turn? = none
  for rank, turn in queue {
    invariant last_up == queue.get(min(rank, missing) - 1)

    if rank < missing { last_up = turn }
  }

  proof largest_remainders_suffice(exact, total, unit, turns, queue, missing)
  for at, edit amount in amounts {
    invariant every i in 0..at {
      amounts[i] == exact[i] / unit + Int(is_reached(turns[i], last_up))
    }

    goes_up = last_up is some(last) and turns[at] <= last
    amount = if goes_up { amount.ceil_div(unit) } else { amount / unit }
  }

  proof each_adds_one(amounts, exact, unit, turns, last_up)
}

// An amount's place in the queue to be rounded up: by the largest remainder, and then the earliest.
type Turn = (Int, Int)

fn turn_of(amount: Amount, at: Int, unit: Unit) -> Turn { (-(amount % unit), at) }

// What `nearest` returns, in exact arithmetic.
pub spec fn rounded(amount: Int, unit: Unit) -> Int { (2 * amount + unit) / (2 * unit) }

// The figure is less than a whole unit away from the amount.
pub spec fn is_near(figure: Int, amount: Int, unit: Unit) -> Bool {
  amount - unit < figure * unit < amount + unit
}
