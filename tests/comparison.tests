// Compares the package with the plain version in plain.tests, on long runs with all sorts of names
// and amounts. Every answer has to be the same, down to the details of a refusal.

import random
import whoheld { Change, Refusal, Statement, Tracker }
import ./plain

type Both { fast: Tracker = Tracker(), plain: plain.Tracker = plain.Tracker() }

fn refusal_of(update: fn() fails Refusal) -> Refusal? {
  update() catch refusal { return refusal }
  none
}

fn Both.make(edit self, change: Change, time: Moment) {
  match change {
    :gain(group, owner, amount) => {
      refusal = refusal_of(() => @fast.gain(group, owner, amount, time))
      expect refusal == refusal_of(() => @plain.gain(group, owner, amount, time))
    }
    :release(group, owner, amount) => {
      refusal = refusal_of(() => @fast.release(group, owner, amount))
      expect refusal == refusal_of(() => @plain.release(group, owner, amount))
    }
  }

  @expect_same_for([change])
}

fn Both.apply(edit self, changes: [Change], time: Moment) {
  refusal = refusal_of(() => @fast.apply(changes, time))
  expect refusal == refusal_of(() => @plain.apply(changes, time))
  @expect_same_for(changes)
}

fn Both.expect_same_for(self, changes: [Change]) {
  expect @fast.step == @plain.step and @fast.total == @plain.total and @fast.peak == @plain.peak
  for change in changes {
    match change {
      :gain(group, owner, _) | :release(group, owner, _) => {
        expect @fast.held(group, owner) == @plain.held(group, owner)
        expect @fast.held_at_peak(group, owner) == @plain.held_at_peak(group, owner)
        expect @fast.held_at_group_peak(group, owner) == @plain.held_at_group_peak(group, owner)
        expect @fast.group_total(group) == @plain.group_total(group)
        expect @fast.group_peak(group) == @plain.group_peak(group)
      }
    }
  }
}

fn Both.expect_same_reports(self) {
  shares = @plain.shares_at_peak()
  expect @fast.shares_at_peak() == shares
  expect shares.all(share => @fast.held_at_peak(share.group, share.owner) == share.amount)
  expect @fast.saved_by_sharing() == @plain.saved_by_sharing()
  expect @fast.group_peaks() == @plain.group_peaks()
  for row in @plain.group_peaks() {
    expect @fast.shares_at_group_peak(row.group) == @plain.shares_at_group_peak(row.group)
  }

  @expect_same_in(@fast.statement_so_far())
}

fn Both.expect_same_in(self, statement: Statement) {
  shares = @plain.shares_at_peak()
  expect statement.peak == @plain.peak and statement.shares_at_peak() == shares
  expect shares.all(share => statement.held_at_peak(share.group, share.owner) == share.amount)
  expect statement.saved_by_sharing() == @plain.saved_by_sharing()
  expect statement.group_peaks() == @plain.group_peaks()
  for row in @plain.group_peaks() {
    expect statement.shares_at_group_peak(row.group) == @plain.shares_at_group_peak(row.group)
  }
}

type Naming = usual | mixed
type Sizing = small | usual | near_32_bits | near_63_bits

// A stream of updates. The owners in it are those who have been named and haven't left yet.
type Traffic {
  rng: random.Rng,
  naming: Naming,
  sizing: Sizing,
  groups: Int,
  owners: List<(Text, Text)> = [],
  arrivals: Int = 0,
}

// Mixed names are of every length from 0 to over 20 bytes, and some of them come up again.
fn Traffic.name(self, kind: Str, n: Int) -> Text {
  if @naming is :usual { return "{kind}-{n}" }
  if n % 29 == 0 { return "\0".repeat(n % 19) }
  filler = ["x", "é", "\0"][n % 3].repeat(n % 17)
  if n % 2 == 0 { "{filler}{n % 500}" } else { "{n % 500}{filler}" }
}

fn Traffic.amount(edit self) -> Int {
  match @sizing {
    :small => @rng.below(3)
    :usual => 1 + @rng.below(4096)
    :near_32_bits => @rng.below(3) * (1 << 31) + @rng.below(3) * ((1 << 31) - 1) + @rng.below(2)
    :near_63_bits => Int.max_value() >> @rng.below(12)
  }
}

// Returns the changes of one update, which mostly go to a few owners.
fn Traffic.changes(
  edit self,
  count: Int,
  is_climbing: Bool,
  tracker: plain.Tracker,
) -> List<Change> {
  var changes = List<Change>()
  for _ in 0..count {
    kind = @rng.below(100)
    if @owners.is_empty() or kind < (if is_climbing { 35 } else { 5 }) {
      @arrivals += 1
      group = @name("service", @rng.below(1 + @rng.below(@groups)))
      @owners.push((group, @name("session", @arrivals)))
      changes.push(:gain(group, @name("session", @arrivals), @amount()))
      continue
    }

    is_leaving = kind >= if is_climbing { 90 } else { 70 }
    at = @rng.below(
      if is_leaving or @rng.chance(0.3) { @owners.size } else { min(@owners.size, 4) }
    )
    (group, owner) = if is_leaving { @owners.swap_remove(at) } else { copy @owners[at] }
    held = tracker.held(group, owner)
    changes.push(
      if is_leaving {
        :release(group, owner, held)
      } else if @rng.chance(0.5) {
        :gain(group, owner, @amount())
      } else {
        :release(group, owner, if @rng.chance(0.1) { @amount() } else { held / 3 })
      }
    )
  }

  @rng.shuffle(edit changes)
  changes
}

// The number of owners climbs and falls twice, and the second climb is the longer one.
fn compare(take traffic: Traffic, updates: Int) {
  var both = Both {}
  for n in 0..updates {
    time = Moment.from_seconds(n)
    is_climbing = n * 10 / updates is 0..=1 | 4..=7
    if traffic.rng.chance(0.8) {
      both.make(traffic.changes(1, is_climbing, both.plain)[0], time)
    } else {
      count = traffic.rng.below(if traffic.rng.chance(0.05) { 40 } else { 9 })
      both.apply(traffic.changes(count, is_climbing, both.plain), time)
    }

    if (n + 1) % (updates / 10) == 0 { both.expect_same_reports() }
  }
}

test "a long run gives the plain version's answers" {
  set_time_limit(120s)
  naming = each(Naming.all)
  sizing = each(Sizing.all)
  compare(Traffic { rng: random.new(1), naming, sizing, groups: each(1, 12, 600) }, 3000)
}

test "generated runs give the plain version's answers" (
  seed: u64,
  naming: Naming,
  sizing: Sizing,
  groups: u8,
) {
  compare(Traffic { rng: random.new(seed), naming, sizing, groups: 1 + groups % 8 }, 200)
}

test "any batches give the plain version's answers" (batches: List<List<Change>>) {
  var both = Both {}
  for n, changes in batches {
    both.apply(changes, Moment.from_seconds(n))
    for change in changes { both.make(change, Moment.from_seconds(-n)) }
  }

  both.expect_same_reports()
}

test "periods give the plain version's answers, and joined, those of a tracker that isn't closed" {
  set_time_limit(120s)
  var traffic = Traffic {
    rng: random.new(2),
    naming: each(Naming.all),
    sizing: each(Sizing.all),
    groups: each(1, 12),
  }

  var both = Both {}, unclosed = Tracker(), joined = both.fast.statement_so_far()
  for n in 0..1500 {
    time = Moment.from_seconds(n)
    if traffic.rng.chance(0.02) {
      both.expect_same_reports()
      closed = both.fast.close_period(time)
      both.expect_same_in(closed)
      both.plain.close_period(time)
      unclosed.apply([], time)
      joined = joined.join(closed)
    } else {
      changes = traffic.changes(traffic.rng.below(5), n / 500 != 1, both.plain)
      both.apply(changes, time)
      _ = refusal_of(() => unclosed.apply(changes, time))
    }
  }

  (all, long) = (joined.join(both.fast.statement_so_far()), unclosed.statement_so_far())
  expect all == long and all.shares_at_peak() == unclosed.shares_at_peak()
  expect all.parts_at_peak() == long.parts_at_peak() and all.group_peaks() == unclosed.group_peaks()
  for row in all.group_peaks() {
    expect all.shares_at_group_peak(row.group) == unclosed.shares_at_group_peak(row.group)
  }
}
