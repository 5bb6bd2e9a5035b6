// Compares the package with a plain model, which keeps a full copy of every moment and searches
// them.

import random
import whoheld { Change, GroupPart, GroupPeak, Peak, Share, Statement, Tracker, When }

// A negative amount is a release.
data Move { group: Text, owner: Text, amount: Int }
type Snapshot = Map<(Text, Text), Int>

// The period runs from the step `start` to the last one in the history.
type Model { history: List<Snapshot> = [Map()], start: Int = 0 }

// The clock runs backward, to show that it has no say in the order.
fn time_of(step: Int) -> Moment? {
  if step == 0 { none } else { Moment.from_seconds(-step) }
}

fn Model.accept(edit self, moves: [Move]) -> Bool {
  var next = @history[@history.size - 1]
  for move in moves {
    next.get_or_insert((move.group, move.owner), 0) += move.amount
  }

  if next.any((_, amount) => amount < 0) { return false }
  @history.push(next)
  true
}

fn Model.between(self, start: Int, end: Int) -> Model { Model { history: @history[..=end], start } }

// Here and below, a scope is one group, or none for all of them.
fn Model.shares(self, step: Int, scope: Str?) -> List<Share> {
  var shares = List<Share>()
  for (group, owner), amount in @history[step] {
    if amount > 0 and (scope is none or scope == group) {
      shares.push(Share { group, owner, amount })
    }
  }

  shares.sorted_by(share => (-share.amount, share.group[..], share.owner[..]))
}

fn Model.held(self, step: Int, group: Text, owner: Text) -> Int {
  @history[step].get((group, owner)) else 0
}

fn Model.total(self, step: Int, scope: Str?) -> Int {
  @shares(step, scope).sum(share => share.amount)
}

fn Model.peak(self, scope: Str?) -> Peak {
  totals = List.filled_by(@history.size - @start, n => @total(@start + n, scope))
  amount = totals.max() else panic("a period has its start")
  if amount == 0 and scope is not none { return Peak {} }
  step = @start + (totals.find(amount) else panic("the highest total is one of them"))
  Peak { amount, when: When { step, time: time_of(step) } }
}

fn change_for(move: Move) -> Change {
  if move.amount < 0 {
    :release(move.group, move.owner, -move.amount)
  } else {
    :gain(move.group, move.owner, move.amount)
  }
}

fn is_accepted(edit tracker: Tracker, moves: [Move]) -> Bool {
  time = time_of(tracker.step + 1)
  changes = moves.map(change_for)
  {
    match changes {
      [:gain(group, owner, amount)] => tracker.gain(group, owner, amount, time)
      [:release(group, owner, amount)] => tracker.release(group, owner, amount)
      else => tracker.apply(changes, time)
    }
  } catch :not_held(_) {
    return false
  }

  true
}

fn expect_agreement(tracker: Tracker, model: Model) {
  step = model.history.size - 1
  peak = model.peak(none)
  expect tracker.step == step and tracker.total == model.total(step, none)
  expect tracker.peak == peak
  expect tracker.shares_at_peak() == model.shares(peak.when.step, none)

  var groups = Set<Text>()
  for (group, owner), amount in model.history[step] {
    expect tracker.held(group, owner) == amount
    groups.add(group)
  }

  rows = groups.map(group => GroupPeak { group, peak: model.peak(group) })
  for row in rows {
    expect tracker.group_total(row.group) == model.total(step, row.group)
    expect tracker.shares_at_group_peak(row.group) == model.shares(row.peak.when.step, row.group)
  }

  expect tracker.saved_by_sharing() == rows.sum(row => row.peak.amount) - peak.amount
  expect tracker.group_peaks()
    == rows.filter(row => row.peak.amount > 0).sorted_by(row => (-row.peak.amount, row.group[..]))
  expect_statement(tracker.statement_so_far(), model, When { step })
}

fn expect_statement(statement: Statement, model: Model, end: When) {
  peak = model.peak(none)
  expect statement.start == When { step: model.start, time: time_of(model.start) }
  expect statement.end == end and statement.peak == peak
  expect statement.shares_at_peak() == model.shares(peak.when.step, none)

  names = model.history[end.step].keys()
  groups = Set.of(names.map(((group, _)) => group))
  rows = groups.map(group => GroupPeak { group, peak: model.peak(group) })
  for row in rows {
    expect statement.group_peak(row.group) == row.peak
    expect statement.shares_at_group_peak(row.group) == model.shares(row.peak.when.step, row.group)
    for (group, owner) in names.filter(((group, _)) => group == row.group) {
      expect statement.held_at_peak(group, owner) == model.held(peak.when.step, group, owner)
      expect statement.held_at_group_peak(group, owner)
        == model.held(row.peak.when.step, group, owner)
    }
  }

  parts = groups.map(group => GroupPart { group, amount: model.total(peak.when.step, group) })
  expect statement.parts_at_peak()
    == parts.filter(row => row.amount > 0).sorted_by(row => (-row.amount, row.group[..]))
  expect statement.saved_by_sharing() == rows.sum(row => row.peak.amount) - peak.amount
  expect statement.group_peaks()
    == rows.filter(row => row.peak.amount > 0).sorted_by(row => (-row.peak.amount, row.group[..]))
  for unit in 1..=4 { expect_units(statement, unit) }
}

fn nearest(amount: Int, unit: Int) -> Int { Int((2 * i128(amount) + unit) / (2 * i128(unit))) }

// Starts from the nearest figures. While they don't add up, it moves the one that's furthest off in
// that direction: the first such row if it goes up, and the last if it goes down.
fn figures_for(amounts: [Int], unit: Int) -> List<Int> {
  var figures = amounts.map(amount => nearest(amount, unit))
  loop {
    gap = nearest(amounts.sum(), unit) - figures.sum()
    if gap == 0 { return figures }
    errors = List.filled_by(amounts.size, at => (i128(figures[at]) * unit - amounts[at], at))
    (_, furthest) = (if gap > 0 { errors.min() } else { errors.max() }) else panic("there are rows")
    figures[furthest] += gap.sign()
  }
}

// Each part's owners are rounded down. Then, of those who haven't gone up yet, the first with the
// largest remainder goes up, until they add up to the part.
fn figures_within(shares: [Share], parts: [GroupPart], for_parts: [Int], unit: Int) -> List<Int> {
  var figures = shares.map(share => Int(share.amount / unit))
  for n, part in parts {
    owners = List.filled_by(shares.size, at => at).filter(at => shares[at].group == part.group)
    while owners.sum(at => figures[at]) < for_parts[n] {
      left_over = owners.map(at => (i128(figures[at]) * unit - shares[at].amount, at))
      (_, largest) = left_over.min() else panic("a part has owners")
      figures[largest] += 1
    }
  }

  figures
}

fn expect_units(statement: Statement, unit: Int) {
  (shares, parts) = (statement.shares_at_peak(), statement.parts_at_peak())
  for_parts = figures_for(parts.map(row => Int(row.amount)), unit)
  for_shares = figures_within(shares, parts, for_parts, unit)

  report = statement.in_units(unit)
  expect report.peak == nearest(statement.peak.amount, unit)
  expect report.shares
    == List
      .filled_by(shares.size, at => Share { ..shares[at], amount: for_shares[at] })
      .filter(share => share.amount > 0)
  expect report.parts
    == List
      .filled_by(parts.size, at => GroupPart { ..parts[at], amount: for_parts[at] })
      .filter(row => row.amount > 0)
}

fn close_both(edit tracker: Tracker, edit model: Model) -> Statement {
  expect model.accept([])
  step = model.history.size - 1
  statement = tracker.close_period(time_of(step))
  expect_statement(statement, model, When { step, time: time_of(step) })
  model.start = step
  statement
}

// With few names and small amounts, ties and refusals are common.
type Name = a | b | c
type Small = Int where -3 <= it <= 3

test "every report agrees with the model after every update" (
  updates: List<List<(Name, Name, Small)>>,
) {
  var tracker = Tracker(), model = Model {}
  for update in updates {
    moves =
      update.map(((group, owner, amount)) => Move { group: group.name, owner: owner.name, amount })
    expect is_accepted(edit tracker, moves) == model.accept(moves)
    expect_agreement(tracker, model)
  }
}

fn random_moves(edit rng: random.Rng, model: Model, owners: Int) -> List<Move> {
  holders = model.shares(model.history.size - 1, none)
  var moves = List<Move>()
  for _ in 0..=rng.below(3) {
    if rng.below(100) < 48 and rng.choice(holders) is some(Share { group, owner, amount }) {
      moves.push(Move { group, owner, amount: -amount })
    } else {
      moves.push(Move {
        group: "{rng.below(3)}",
        owner: "{rng.below(owners)}",
        amount: rng.below(4),
      })
    }
  }

  moves
}

test "a long run, in which owners come and go, agrees with the model" {
  var rng = random.new(u64(each(0..4))), tracker = Tracker(), model = Model {}
  for round in 1..=300 {
    moves = random_moves(edit rng, model, owners: 60)
    expect is_accepted(edit tracker, moves) == model.accept(moves)
    if round % 30 == 0 { expect_agreement(tracker, model) }
  }
}

// Joins the statements in order, with the brackets in random places.
fn join_all(statements: [Statement], edit rng: random.Rng) -> Statement {
  if statements is [only] { return only }
  middle = 1 + rng.below(statements.size - 1)
  first = join_all(statements[..middle], edit rng)
  first.join(join_all(statements[middle..], edit rng))
}

test "each period, and each run of them joined, agrees with the model" (seed: u64) {
  var rng = random.new(seed), tracker = Tracker(), model = Model {}, statements = List<Statement>()
  owners = 1 + rng.below(4)
  for _ in 0..4 {
    for _ in 0..rng.below(7) {
      moves = random_moves(edit rng, model, owners)
      expect is_accepted(edit tracker, moves) == model.accept(moves)
    }

    statements.push(
      if statements.size < 3 {
        close_both(edit tracker, edit model)
      } else {
        tracker.statement_so_far()
      }
    )
    expect_agreement(tracker, model)
  }

  for to, last in statements {
    for from, first in statements[..to] {
      joined = join_all(statements[from..=to], edit rng)
      expect_statement(joined, model.between(first.start.step, last.end.step), last.end)

      var running = copy first
      for next in statements[from + 1..=to] { running.extend(next) }
      expect running == joined
    }
  }
}

test "larger units agree with the model, for amounts and units of every size" (seed: u64) {
  var rng = random.new(seed), tracker = Tracker()
  (owners, most) = (1 + rng.below(40), Int.max_value() >> rng.below(62))
  for owner in 0..owners {
    tracker.gain("{rng.below(6)}", "{owner}", rng.below(max(most / owners, 2)))
  }

  statement = tracker.statement_so_far()
  for shift in 0..12 {
    expect_units(statement, 1 + rng.below(max(most >> shift, 1)))
  }

  for unit in [1, 2, Int.max_value()] { expect_units(statement, unit) }
}
