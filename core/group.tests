fn Group.change(edit self, owner: Str, net: Int, now: When, shared_peak: Step) -> Bool {
  if net < 0 { return @release(owner, -net, now.step, shared_peak) }
  @gain(owner, net, now.step, shared_peak)
  @end_update(now)
  true
}

test "a group remembers who held its peak, and a tie doesn't replace it" {
  var group = Group()
  expect group.change("ann", 5, When { step: 1 }, shared_peak: 0)
  expect group.change("ann", -3, When { step: 2 }, shared_peak: 0)
  expect group.change("bo", 3, When { step: 3 }, shared_peak: 0)
  expect group.total == 5 and group.peak == Peak { amount: 5, when: When { step: 1 } }
  expect group.held_at_own_peak("ann") == 5 and group.held_at_own_peak("bo") == 0

  expect group.change("bo", 1, When { step: 4 }, shared_peak: 0)
  expect group.peak == Peak { amount: 6, when: When { step: 4 } }
  expect group.held_at_own_peak("ann") == 2 and group.held_at_own_peak("bo") == 4
}

test "owners who have left are forgotten, unless they have a share in a peak" {
  var group = Group()
  expect group.change("at own peak", 9, When { step: 1 }, shared_peak: 0)
  expect group.change("at own peak", -9, When { step: 2 }, shared_peak: 1)
  expect group.change("at shared peak", 2, When { step: 3 }, shared_peak: 1)

  // Another group sets a record at step 4.
  expect group.change("at shared peak", -2, When { step: 5 }, shared_peak: 4)
  is_batch = each(false, true)
  visitor = each("visitor", "visitor with a long name")
  for step in 6..2006 {
    (owner, net) = ("{visitor} {step / 2}", if step % 2 == 0 { 1 } else { -1 })
    if is_batch {
      group.change_all(Map.of_pairs([(owner, i128(net))]), When { step }, shared_peak: 4)
    } else {
      expect group.change(owner, net, When { step }, shared_peak: 4)
    }

    expect group.owners.holdings().size <= 22
  }

  expect group.held_at_own_peak("at own peak") == 9
  expect group.held_at_shared_peak("at shared peak", 4) == 2
}
