// Why rounding up the largest remainders makes a list add up, and keeps nearest figures that do.

part of units

spec fn is_queue(queue: [Turn], turns: [Turn], amounts: [Amount], unit: Unit) -> Bool {
  turns.size == amounts.size
    and (every at, turn in turns { turn.0 == -(amounts[at] % unit) and turn.1 == at })
    and is_permutation(queue, turns)
    and queue.sorted((a, b) => a < b)
}

spec fn is_reached(turn: Turn, last_up: Turn?) -> Bool { last_up is some(last) and turn <= last }

proof fn largest_remainders_suffice(
  amounts: [Amount],
  total: Int,
  unit: Unit,
  turns: [Turn],
  queue: [Turn],
  missing: Int,
) {
  spec last_up = queue.get(missing - 1)

  require is_queue(queue, turns, amounts, unit)
  require is_near(total, amounts.sum(), unit)
  require missing == total - amounts.sum(amount => amount / unit)

  claim 0 <= missing <= amounts.size
  claim turns.count(turn => is_reached(turn, last_up)) == missing
  claim every at, turn in turns {
    if is_reached(turn, last_up) { amounts[at] % unit > 0 }
  }

  claim if amounts.sum(amount => rounded(amount, unit)) == total {
    every at, amount in amounts {
      rounded(amount, unit) == amount / unit + Int(is_reached(turns[at], last_up))
    }
  }

  half = unit - unit / 2
  total_is_between(amounts, unit)
  prove 0 <= missing <= amounts.count(amount => amount % unit >= 1)
  prove every rank, turn in queue { is_reached(turn, last_up) == (rank < missing) }
  at_least_come_first(amounts, unit, turns, queue, 1)
  at_least_come_first(amounts, unit, turns, queue, half)
  prove every amount in amounts {
    rounded(amount, unit) == amount / unit + Int(amount % unit >= half)
  }

  prove amounts.sum(amount => rounded(amount, unit))
    == amounts.sum(amount => amount / unit) + amounts.count(amount => amount % unit >= half)
}

proof fn each_adds_one(
  figures: [Amount],
  amounts: [Amount],
  unit: Unit,
  turns: [Turn],
  last_up: Turn?,
) {
  require figures.size == amounts.size and turns.size == amounts.size
  require every at, figure in figures {
    figure == amounts[at] / unit + Int(is_reached(turns[at], last_up))
  }

  claim figures.sum()
    == amounts.sum(amount => amount / unit) + turns.count(turn => is_reached(turn, last_up))

  last = figures.size - 1
  if last >= 0 {
    each_adds_one(figures[..last], amounts[..last], unit, turns[..last], last_up)
  }
}

// The total lies between that of rounding every amount down, and that of rounding every one up.
proof fn total_is_between(amounts: [Amount], unit: Unit) {
  spec down = amounts.sum(amount => amount / unit)
  spec up = down + amounts.count(amount => amount % unit >= 1)
  claim down * unit <= amounts.sum() <= up * unit

  if amounts.size > 0 { total_is_between(amounts[..amounts.size - 1], unit) }
}

// The amounts with a remainder of at least `least` are at the front of the queue.
proof fn at_least_come_first(
  amounts: [Amount],
  unit: Unit,
  turns: [Turn],
  queue: [Turn],
  least: Int,
) {
  require is_queue(queue, turns, amounts, unit)
  claim every rank, turn in queue {
    (-turn.0 >= least) == (rank < amounts.count(amount => amount % unit >= least))
  }

  prove turns.count(turn => -turn.0 >= least) == amounts.count(amount => amount % unit >= least)

  larger_come_first(queue, least)
}

proof fn larger_come_first(queue: [Turn], least: Int) {
  require queue.sorted((a, b) => a < b)
  claim every rank, turn in queue {
    (-turn.0 >= least) == (rank < queue.count(other => -other.0 >= least))
  }

  if queue.size > 0 { larger_come_first(queue[..queue.size - 1], least) }
}
