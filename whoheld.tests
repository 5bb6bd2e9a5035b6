test "a new tracker has a peak of nothing, at step 0" {
  tracker = Tracker()
  expect tracker.peak == Peak { amount: 0, when: When { step: 0, time: none } }
  expect tracker.held("web", "cache") == 0 and tracker.group_peak("web") == tracker.peak
}

test "the shares at the peak outlast later changes" {
  var tracker = Tracker()
  tracker.gain("web", "cache", 30)
  tracker.gain("jobs", "backup", 50)
  tracker.release("jobs", "backup", 20)
  tracker.release("jobs", "backup", 30)
  tracker.gain("web", "uploads", 10)
  expect tracker.total == 40 and tracker.peak == Peak { amount: 80, when: When { step: 2 } }
  expect tracker.held_at_peak("web", "cache") == 30
  expect tracker.held_at_peak("jobs", "backup") == 50
  expect tracker.held_at_peak("web", "uploads") == 0
  expect tracker.group_peak("web") == Peak { amount: 40, when: When { step: 5 } }
  expect tracker.held_at_group_peak("web", "uploads") == 10
}

test "a tie keeps the earliest moment, even if the clock went back" {
  var tracker = Tracker()
  tracker.gain("web", "cache", 5, Moment.from_seconds(900))
  tracker.release("web", "cache", 5)
  tracker.gain("web", "uploads", 5, Moment.from_seconds(100))
  expect tracker.peak.when == When { step: 1, time: Moment.from_seconds(900) }
  expect tracker.group_peak("web") == tracker.peak
  expect tracker.held_at_peak("web", "cache") == 5 and tracker.held_at_peak("web", "uploads") == 0
}

test "an owner can't release more than it holds, whatever others hold" {
  var tracker = Tracker()
  tracker.gain("web", "cache", 5)
  tracker.gain("web", "uploads", 90)
  before = copy tracker
  (group, owner, short_by) =
    each(("web", "cache", 1), ("web", "stranger", 6), ("jobs", "uploads", 6))
  tracker.release(group, owner, 6) catch refusal {
    expect refusal == :not_held(Shortfall { group, owner, short_by })
    expect "{refusal}" == "{owner} in {group} can't release {short_by} more than it holds"
    expect tracker == before
    return
  }

  panic("the release was accepted")
}

test "the total can reach the largest Int, and no more" {
  var tracker = Tracker()
  tracker.gain("web", "cache", Int.max_value())
  before = copy tracker
  expect tracker.gain("jobs", "backup", 1) fails :total_too_large
  expect tracker == before
}
