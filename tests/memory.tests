// Memory doesn't grow with the length of a run, however owners come and go.

import bytes
import whoheld { Tracker }
import ./names { Naming, names_for }

type Leaving = by_release | by_batch | by_batch_out_of_order

const groups: List<Text> = ["web", "jobs", "a group with a long name"]

// A tracker that kept every visitor would need at least 32 bytes for each.
const visitors = 12_000
const most_bytes = 64_000

fn leave(edit tracker: Tracker, group: Str, owner: Str, how: Leaving) {
  held = tracker.held(group, owner)
  match how {
    :by_release => tracker.release(group, owner, held)
    :by_batch => tracker.apply([:release(group, owner, held)])
    :by_batch_out_of_order =>
      tracker.apply([:release(group, owner, held + 1), :gain(group, owner, 1)])
  }
}

test "owners who have left are forgotten, in every group" {
  names = names_for(each(Naming.all), visitors)
  how = each(Leaving.all)
  least = each(1, 1 << 40)

  // If amounts rise, each visitor has a share when it leaves, and loses it to a later one.
  rise = each(0, 1)
  var tracker = Tracker()
  for n, owner in names {
    tracker.gain(groups[n % 3], owner, least + rise * n)
    if n >= 12 { leave(edit tracker, groups[n % 3], names[n - 12], how) }
    if n % 500 == 499 {
      expect bytes.memory_size(tracker) is some(size) and size <= most_bytes
    }
  }

  expect tracker.shares_at_peak().size == 13
}

test "a refused update leaves no new name behind, and nor does an owner who gets nothing" {
  var tracker = Tracker()
  for owner in ["cache", "uploads"] { tracker.gain("web", owner, 1) }
  size = bytes.memory_size(tracker)
  for name in names_for(each(Naming.all), 100) {
    expect tracker.release(name, name, 1) fails
    expect tracker.gain(name, name, Int.max_value()) fails
    expect tracker.apply([
      :gain(name, name, 1),
      :gain("web", name, 1),
      :release(name, "x", 1),
    ]) fails
    tracker.gain("web", name, 0)
    tracker.apply([:release("web", name, 1), :gain("web", name, 1)])
  }

  expect size is not none and bytes.memory_size(tracker) == size
}

test "an update that gives a new group nothing doesn't keep it" {
  var tracker = Tracker()
  size = bytes.memory_size(tracker)
  way = each(0..5)
  for group in names_for(each(Naming.all), 100) {
    match way {
      0 => tracker.gain(group, "cache", 0)
      1 => tracker.release(group, "cache", tracker.held(group, "cache"))
      2 => tracker.apply([:gain(group, "cache", 0)])
      3 => tracker.apply([:release(group, "cache", 0)])
      else => tracker.apply([:gain(group, "cache", 5), :release(group, "cache", 5)])
    }
  }

  expect tracker.step == 100 and tracker.group_peaks() == []
  expect size is not none and bytes.memory_size(tracker) == size
}

test "closing forgets the owners and groups that hold nothing, and gives back their room" {
  names = names_for(each(Naming.all), 1000)
  amount = each(1, 1 << 40)
  staying = each(0, 1, 30)
  var tracker = Tracker(), fresh = Tracker()
  for group in groups {
    for owner in names { tracker.gain(group, owner, amount) }
    for owner in names[staying..] { tracker.release(group, owner, amount) }
    for owner in names[..staying] { fresh.gain(group, owner, amount) }
  }

  for group in names {
    tracker.gain(group, "visitor", amount)
    tracker.release(group, "visitor", amount)
  }

  _ = tracker.close_period()
  expect bytes.memory_size(fresh) is some(size) and bytes.memory_size(tracker) == size
}

test "after 200 crowds of 10,000, a close leaves at most twice a new tracker's memory" {
  set_time_limit(120s)
  owners = names_for(each(Naming.usual, :long), 10_000)
  var tracker = Tracker(), fresh = Tracker()
  for group in names_for(:usual, 200) {
    for owner in owners { tracker.gain(group, owner, 1) }
    for owner in owners[1..] { tracker.release(group, owner, 1) }
    fresh.gain(group, owners[0], 1)
  }

  statement = tracker.close_period()
  expect statement.peak.amount == 10_199 and statement.peak.when.step == 3_989_801
  expect statement.saved_by_sharing() == 1_989_801
  expect tracker.peak.amount == 200 and tracker.peak.when.step == 3_999_801
  expect bytes.memory_size(tracker) is some(size)
    and bytes.memory_size(fresh) is some(least)
    and size <= 2 * least
}
