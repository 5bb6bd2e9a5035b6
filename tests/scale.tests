// If an update visited every owner or every group, these would take billions of steps, and run out
// of time.

import whoheld { Tracker }
import ./names { Naming, names_for }

const owners = 100_000

test "every one of many owners sets a record, and then they all leave" {
  groups = each(1, owners)
  var tracker = Tracker()
  for n in 0..owners { tracker.gain("{n % groups}", "{n}", 2) }
  for n in 0..owners { tracker.release("{n % groups}", "{n}", 2) }
  shares = tracker.shares_at_peak()
  expect tracker.total == 0 and shares.size == owners and shares.all(share => share.amount == 2)
}

test "every one of many batches sets a record" {
  groups = each(1, owners)
  var tracker = Tracker()
  for n in 0..owners { tracker.apply([:gain("{n % groups}", "{n}", 1)]) }
  expect tracker.peak.amount == owners and tracker.group_peaks().size == groups
}

test "updates stay cheap if the owners' names or the groups' are long, or collide" {
  names = names_for(each(Naming.long, :colliding), owners)
  are_groups = each(false, true)
  pairs = names.map(name => if are_groups { (name[..], "only") } else { ("web", name[..]) })
  var tracker = Tracker()
  for (group, owner) in pairs { tracker.gain(group, owner, 2) }
  for (group, owner) in pairs {
    tracker.apply([:release(group, owner, 1), :gain("jobs", "backup", 1)])
    expect tracker.apply([:release(group, owner, 1), :release(group, owner, 1)]) fails
    tracker.release(group, owner, 1)
  }

  shares = tracker.shares_at_peak()
  expect tracker.total == names.size and tracker.peak.when.step == names.size
  expect shares.size == names.size and shares.all(share => share.amount == 2)
}

// Each visitor is left behind, since its record gives it a share. Only a sweep can forget it.
test "visitors stay cheap beside many owners, though each sets a record" {
  names = names_for(each(Naming.all), 2 * owners)
  (residents, visitors) = (names[..owners], names[owners..])
  var tracker = Tracker()
  for owner in residents { tracker.gain("web", owner, 1) }
  for n, owner in visitors {
    tracker.gain("web", owner, n + 1)
    tracker.release("web", owner, n + 1)
  }

  expect tracker.peak.amount == names.size and tracker.shares_at_peak().size == residents.size + 1
}

test "closing and joining stay cheap with many owners or groups, whatever their names" {
  set_time_limit(120s)
  names = names_for(each(Naming.all), owners)
  are_groups = each(false, true)
  pairs = names.map(name => if are_groups { (name[..], "only") } else { ("web", name[..]) })
  var tracker = Tracker()
  for (group, owner) in pairs { tracker.gain(group, owner, 1) }
  first = tracker.close_period()
  for (group, owner) in pairs { tracker.gain(group, owner, 1) }
  both = first.join(tracker.statement_so_far())
  expect both.shares_at_peak().size == owners
  expect pairs.all(((group, owner)) => both.held_at_peak(group, owner) == 2)
}

// A first period has a crowd that then leaves. Each later one has a single visitor, in a new group
// or in one of the crowd's, who may beat that group's peak and the shared one.
test "adding a period stays cheap, whatever has been joined already" {
  groups = each(1, owners)
  var tracker = Tracker()
  for n in 0..owners { tracker.gain("{n % groups}", "{n}", 1) }
  for n in 0..owners { tracker.release("{n % groups}", "{n}", 1) }
  var running = tracker.close_period()

  (is_new_group, is_record) = (each(false, true), each(false, true))
  periods = 20_000
  for n in 1..=periods {
    (group, amount) =
      (if is_new_group { "new {n}" } else { "0" }, if is_record { owners + n } else { 1 })
    tracker.gain(group, "visitor", amount)
    tracker.release(group, "visitor", amount)
    running.extend(tracker.close_period())
  }

  expect running.end.step == tracker.step
  expect running.peak.amount == owners + if is_record { periods } else { 0 }
  expect running.group_peaks().size == groups + if is_new_group { periods } else { 0 }
}
