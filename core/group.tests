test "a group remembers who held its peak, and a tie doesn't replace it" {
  var group = Group()
  group.change("ann", 5, When { step: 1 }, shared_peak: 0)
  group.change("ann", -3, When { step: 2 }, shared_peak: 0)
  group.change("bo", 3, When { step: 3 }, shared_peak: 0)
  expect group.total == 5 and group.peak == Peak { amount: 5, when: When { step: 1 } }
  expect group.held_at_own_peak("ann") == 5 and group.held_at_own_peak("bo") == 0

  group.change("bo", 1, When { step: 4 }, shared_peak: 0)
  expect group.peak == Peak { amount: 6, when: When { step: 4 } }
  expect group.held_at_own_peak("ann") == 2 and group.held_at_own_peak("bo") == 4
}
