// If an update visited every owner or every group, these would take billions of steps, and run out
// of time.

import whoheld { Tracker }

const owners = 100_000

test "every one of many owners sets a record, and then they all leave" {
  groups = each(1, owners)
  var tracker = Tracker()
  for n in 0..owners { tracker.gain("{n % groups}", "{n}", 2) }
  for n in 0..owners { tracker.release("{n % groups}", "{n}", 2) }
  shares = tracker.shares_at_peak()
  expect tracker.total == 0 and shares.size == owners and shares.all(share => share.amount == 2)
}

test "every one of many batches sets a record" {
  groups = each(1, owners)
  var tracker = Tracker()
  for n in 0..owners { tracker.apply([:gain("{n % groups}", "{n}", 1)]) }
  expect tracker.peak.amount == owners and tracker.group_peaks().size == groups
}
