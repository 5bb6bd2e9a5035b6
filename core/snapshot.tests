import ./peak { When }

test "a snapshot has the amounts of one moment, largest first, and leaves out those of 0" {
  (ann, bo) = each(("ann", "bo"), ("an owner with a long name", "bo, whose name is long too"))
  var group = Group()
  group.gain(ann, 2, now: 1, shared_peak: 0)
  group.gain(bo, 7, now: 1, shared_peak: 0)
  group.end_update(When { step: 1 })
  expect group.release(bo, 7, now: 2, shared_peak: 1)

  at_peak = Snapshot(group, :group_peak(1))
  expect at_peak.total == 9 and at_peak.held(bo) == 7 and at_peak.held("cy") == 0
  expect at_peak.listed("web")
    == [Share { group: "web", owner: bo, amount: 7 }, Share { group: "web", owner: ann, amount: 2 }]

  now = Snapshot(group, :now)
  expect now.total == 2 and now.by_owner.keys() == [ann]
}
