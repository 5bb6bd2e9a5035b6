// Turns exact amounts into whole numbers of a larger unit.

part proofs/units

import ./peak { Amount }
import ./rows { Row }

pub type Unit = Int where it >= 1

// The nearest whole number of units. A half goes up.
pub fn nearest(amount: Amount, unit: Unit) -> Amount {
  claim result == rounded(amount, unit) and is_near(result, amount, unit)

  left_over = amount % unit
  if left_over < unit - left_over { amount / unit } else { amount.ceil_div(unit) }
}

// Divides a figure among rows that have their exact amounts, and drops those that come to 0. The
// total may have been rounded either way. If the rows' own nearest figures add up to it, they get
// just those. Of equal remainders, the earlier row's goes up first.
pub fn divide<R: Row + Copy>(edit rows: List<R>, total: Amount, unit: Unit) {
  spec exact = old rows
  proved require is_near(total, rows.sum(row => row.figure()), unit)
  proved require rows.all_distinct(row => row.who())
  claim rows.sum(row => row.figure()) == total and rows.all_distinct(row => row.who())
  claim every row in rows {
    row.figure() > 0 and any was in exact {
      was.who() == row.who() and is_near(row.figure(), was.figure(), unit)
    }
  }

  claim every was in exact {
    was.figure() < unit or any row in rows { row.who() == was.who() }
  }

  claim if exact.sum(was => rounded(was.figure(), unit)) == total {
    every row in rows {
      any was in exact {
        was.who() == row.who() and row.figure() == rounded(was.figure(), unit)
      }
    }
  }

  apportion(edit rows, total, unit)
  rows.retain(row => row.figure() > 0)
}

// Rounds each row down or up, so that they add up to the total.
//
// This edits a slice, and never goes by a sorted position, so that no index needs a claim to be in
// range. Otherwise code under `must not panic` couldn't call it.
fn apportion<R: Row + Copy>(edit rows: [R], total: Amount, unit: Unit) {
  spec given = old rows
  spec exact = given.map(row => row.figure())
  proved require is_near(total, rows.sum(row => row.figure()), unit)
  claim rows.sum(row => row.figure()) == total
  claim every at, row in rows {
    row.who() == given[at].who() and is_near(row.figure(), exact[at], unit)
  }

  claim if given.sum(row => rounded(row.figure(), unit)) == total {
    every at, row in rows { row.figure() == rounded(exact[at], unit) }
  }

  var missing = i128(total)
  for row in rows { missing -= row.figure() / unit }

  turns = List.filled_by(rows.size, at => turn_of(rows[at].figure(), at, unit))
  queue = turns.sorted()
  var last_up: Turn? = none
  for rank, turn in queue {
    invariant last_up == queue.get(min(rank, missing) - 1)

    if rank < missing { last_up = turn }
  }

  prove exact.sum() == given.sum(row => row.figure())
  prove exact.sum(amount => rounded(amount, unit)) == given.sum(row => rounded(row.figure(), unit))
  proof largest_remainders_suffice(exact, total, unit, turns, queue, missing)
  for at, edit row in rows {
    invariant every i in 0..at {
      rows[i].who() == given[i].who()
        and rows[i].figure() == exact[i] / unit + Int(is_reached(turns[i], last_up))
    }

    goes_up = last_up is some(last) and turns[at] <= last
    row.set_figure(if goes_up { row.figure().ceil_div(unit) } else { row.figure() / unit })
  }

  spec figures = rows.map(row => row.figure())
  proof each_adds_one(figures, exact, unit, turns, last_up)
  prove figures.sum() == total
}

// An amount's place in the queue to be rounded up: by the largest remainder, and then the earliest.
type Turn = (Int, Int)

fn turn_of(amount: Amount, at: Int, unit: Unit) -> Turn { (-(amount % unit), at) }

// What `nearest` returns, in exact arithmetic.
pub spec fn rounded(amount: Int, unit: Unit) -> Int { (2 * amount + unit) / (2 * unit) }

// The figure is less than a whole unit away from the amount.
pub spec fn is_near(figure: Int, amount: Int, unit: Unit) -> Bool {
  amount - unit < figure * unit < amount + unit
}
