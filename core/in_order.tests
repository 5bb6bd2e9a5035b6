// The proofs would allow `apply` to give up on every batch, which would only be slow.

test "a batch whose releases are covered as they come is made in order" {
  (owner, size) = (each("cache", "an owner with a long name"), each(1, short_batch))
  var groups = Groups()
  groups.gain("web", owner, 50, When { step: 1 }, shared_peak: 0)
  groups.gain("web", "uploads", 50, When { step: 2 }, shared_peak: 1)

  var changes: List<Change> = [:gain("web", "new", 1), :gain("jobs", "new", 1)]
  for _ in 0..size { changes.push(:release("web", owner, 2)) }
  expect apply(edit groups, changes, 100, When { step: 3 }, shared_peak: 2) == 102 - 2 * size
}
