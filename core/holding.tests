test "only the first change after a peak saves the old amount" {
  var holding = Holding {}
  holding = holding.changed_to(7, Steps { now: 1, shared_peak: 0, group_peak: 0 })
  expect holding.at_shared_peak(1) == 7 and holding.saved_for_shared_peak == 0

  holding = holding.changed_to(4, Steps { now: 2, shared_peak: 1, group_peak: 1 })
  holding = holding.changed_to(2, Steps { now: 3, shared_peak: 1, group_peak: 1 })
  expect holding.held == 2 and holding.at_shared_peak(1) == 7 and holding.at_group_peak(1) == 7
}

test "a later record makes a saved amount obsolete, without a visit" {
  var holding = Holding {}
  holding = holding.changed_to(7, Steps { now: 1, shared_peak: 0, group_peak: 0 })
  holding = holding.changed_to(4, Steps { now: 2, shared_peak: 1, group_peak: 1 })
  expect holding.at_shared_peak(3) == 4
}

test "the shared peak and the group's are remembered apart" {
  var holding = Holding {}
  holding = holding.changed_to(7, Steps { now: 1, shared_peak: 0, group_peak: 0 })
  holding = holding.changed_to(4, Steps { now: 2, shared_peak: 1, group_peak: 1 })
  holding = holding.changed_to(0, Steps { now: 4, shared_peak: 1, group_peak: 3 })
  expect holding.at_shared_peak(1) == 7 and holding.at_group_peak(3) == 4
}
