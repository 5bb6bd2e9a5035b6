// Compares the package with a plain model, which keeps a full copy of every moment and searches
// them.

import random
import whoheld { Change, GroupPeak, Peak, Share, Tracker, When }

// A negative amount is a release.
data Move { group: Text, owner: Text, amount: Int }
type Snapshot = Map<(Text, Text), Int>
type Model { history: List<Snapshot> = [Map()] }

// The clock runs backward, to show that it has no say in the order.
fn time_of(step: Int) -> Moment? {
  if step == 0 { none } else { Moment.from_seconds(-step) }
}

fn Model.accept(edit self, moves: [Move]) -> Bool {
  var next = @history[@history.size - 1]
  for move in moves {
    next.get_or_insert((move.group, move.owner), 0) += move.amount
  }

  if next.any((_, amount) => amount < 0) { return false }
  @history.push(next)
  true
}

// Here and below, a scope is one group, or none for all of them.
fn Model.shares(self, step: Int, scope: Str?) -> List<Share> {
  var shares = List<Share>()
  for (group, owner), amount in @history[step] {
    if amount > 0 and (scope is none or scope == group) {
      shares.push(Share { group, owner, amount })
    }
  }

  shares.sorted_by(share => (-share.amount, share.group[..], share.owner[..]))
}

fn Model.total(self, step: Int, scope: Str?) -> Int {
  @shares(step, scope).sum(share => share.amount)
}

fn Model.peak(self, scope: Str?) -> Peak {
  totals = List.filled_by(@history.size, step => @total(step, scope))
  amount = totals.max() else panic("the history starts with step 0")
  step = totals.find(amount) else panic("the highest total is one of them")
  Peak { amount, when: When { step, time: time_of(step) } }
}

fn change_for(move: Move) -> Change {
  if move.amount < 0 {
    :release(move.group, move.owner, -move.amount)
  } else {
    :gain(move.group, move.owner, move.amount)
  }
}

fn is_accepted(edit tracker: Tracker, moves: [Move]) -> Bool {
  time = time_of(tracker.step + 1)
  changes = moves.map(change_for)
  {
    match changes {
      [:gain(group, owner, amount)] => tracker.gain(group, owner, amount, time)
      [:release(group, owner, amount)] => tracker.release(group, owner, amount)
      else => tracker.apply(changes, time)
    }
  } catch :not_held(_) {
    return false
  }

  true
}

fn expect_agreement(tracker: Tracker, model: Model) {
  step = model.history.size - 1
  peak = model.peak(none)
  expect tracker.step == step and tracker.total == model.total(step, none)
  expect tracker.peak == peak
  expect tracker.shares_at_peak() == model.shares(peak.when.step, none)

  var groups = Set<Text>()
  for (group, owner), amount in model.history[step] {
    expect tracker.held(group, owner) == amount
    groups.add(group)
  }

  rows = groups.map(group => GroupPeak { group, peak: model.peak(group) })
  for row in rows {
    expect tracker.group_total(row.group) == model.total(step, row.group)
    expect tracker.shares_at_group_peak(row.group) == model.shares(row.peak.when.step, row.group)
  }

  expect tracker.saved_by_sharing() == rows.sum(row => row.peak.amount) - peak.amount
  expect tracker.group_peaks()
    == rows.filter(row => row.peak.amount > 0).sorted_by(row => (-row.peak.amount, row.group[..]))
}

// With few names and small amounts, ties and refusals are common.
type Name = a | b | c
type Small = Int where -3 <= it <= 3

test "every report agrees with the model after every update" (
  updates: List<List<(Name, Name, Small)>>,
) {
  var tracker = Tracker(), model = Model {}
  for update in updates {
    moves =
      update.map(((group, owner, amount)) => Move { group: group.name, owner: owner.name, amount })
    expect is_accepted(edit tracker, moves) == model.accept(moves)
    expect_agreement(tracker, model)
  }
}

test "a long run, in which owners come and go, agrees with the model" {
  var rng = random.new(u64(each(0..4))), tracker = Tracker(), model = Model {}
  for round in 1..=300 {
    holders = model.shares(model.history.size - 1, none)
    var moves = List<Move>()
    for _ in 0..=rng.below(3) {
      if rng.below(100) < 48 and rng.choice(holders) is some(Share { group, owner, amount }) {
        moves.push(Move { group, owner, amount: -amount })
      } else {
        moves.push(Move { group: "{rng.below(3)}", owner: "{rng.below(60)}", amount: rng.below(4) })
      }
    }

    expect is_accepted(edit tracker, moves) == model.accept(moves)
    if round % 30 == 0 { expect_agreement(tracker, model) }
  }
}
