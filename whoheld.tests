import ./tests/text { shares_text }

test "a new tracker has a peak of nothing, at step 0" {
  tracker = Tracker()
  expect tracker.peak == Peak { amount: 0, when: When { step: 0, time: none } }
  expect tracker.held("web", "cache") == 0 and tracker.group_peak("web") == tracker.peak
}

test "the shares at the peak outlast later changes" {
  var tracker = Tracker()
  tracker.gain("web", "cache", 30)
  tracker.gain("jobs", "backup", 50)
  tracker.release("jobs", "backup", 20)
  tracker.release("jobs", "backup", 30)
  tracker.gain("web", "uploads", 10)
  expect tracker.total == 40 and tracker.peak == Peak { amount: 80, when: When { step: 2 } }
  expect tracker.held_at_peak("web", "cache") == 30
  expect tracker.held_at_peak("jobs", "backup") == 50
  expect tracker.held_at_peak("web", "uploads") == 0
  expect tracker.group_peak("web") == Peak { amount: 40, when: When { step: 5 } }
  expect tracker.held_at_group_peak("web", "uploads") == 10
}

test "a tie keeps the earliest moment, even if the clock went back" {
  var tracker = Tracker()
  tracker.gain("web", "cache", 5, Moment.from_seconds(900))
  tracker.release("web", "cache", 5)
  tracker.gain("web", "uploads", 5, Moment.from_seconds(100))
  expect tracker.peak.when == When { step: 1, time: Moment.from_seconds(900) }
  expect tracker.group_peak("web") == tracker.peak
  expect tracker.held_at_peak("web", "cache") == 5 and tracker.held_at_peak("web", "uploads") == 0
}

test "an owner can't release more than it holds, whatever others hold" {
  var tracker = Tracker()
  tracker.gain("web", "cache", 5)
  tracker.gain("web", "uploads", 90)
  before = copy tracker
  (group, owner, short_by) =
    each(("web", "cache", 1), ("web", "stranger", 6), ("jobs", "uploads", 6))
  tracker.release(group, owner, 6) catch refusal {
    expect refusal == :not_held(Shortfall { group, owner, short_by })
    expect "{refusal}" == "{owner} in {group} tried to release {short_by} more than it holds"
    expect tracker == before
    return
  }

  panic("the release was accepted")
}

test "the total can reach the largest Int, and no more" {
  var tracker = Tracker()
  tracker.gain("web", "cache", Int.max_value())
  before = copy tracker
  expect tracker.gain("jobs", "backup", 1) fails :total_too_large
  expect "{Refusal.total_too_large}" == "the total would be more than 9223372036854775807"
  expect tracker == before
}

test "a handover in a batch sets no false record, in the total or in a group" {
  var tracker = Tracker()
  tracker.gain("web", "old", 50)
  tracker.apply([:gain("web", "new", 50), :release("web", "old", 50)])
  expect tracker.step == 2 and tracker.held("web", "new") == 50
  expect tracker.peak == Peak { amount: 50, when: When { step: 1 } }
  expect tracker.group_peak("web") == tracker.peak
  expect tracker.held_at_peak("web", "old") == 50 and tracker.held_at_peak("web", "new") == 0
}

test "a handover between groups keeps the shared peak, and gives the new group its own" {
  var tracker = Tracker()
  tracker.gain("web", "cache", 30)
  tracker.apply([:release("web", "cache", 30), :gain("jobs", "cache", 30)])
  expect tracker.peak == Peak { amount: 30, when: When { step: 1 } }
  expect tracker.shares_at_peak() == [Share { group: "web", owner: "cache", amount: 30 }]
  expect tracker.group_peaks() == [
    GroupPeak { group: "jobs", peak: Peak { amount: 30, when: When { step: 2 } } },
    GroupPeak { group: "web", peak: Peak { amount: 30, when: When { step: 1 } } },
  ]
  expect tracker.saved_by_sharing() == 30
  expect tracker.release("web", "cache", 1) fails :not_held(Shortfall {
    group: "web",
    owner: "cache",
    short_by: 1,
  })
}

test "a batch that sets a record is remembered as it ended" {
  var tracker = Tracker()
  tracker.gain("web", "cache", 50)
  noon = Moment.from_seconds(43_200)
  tracker.apply([:gain("jobs", "backup", 30), :release("web", "cache", 20)], noon)
  expect tracker.peak == Peak { amount: 60, when: When { step: 2, time: noon } }
  expect tracker.held_at_peak("web", "cache") == 30
  expect tracker.held_at_group_peak("web", "cache") == 50
}

test "a batch may list a release before the gain that pays for it" {
  var tracker = Tracker()
  tracker.apply([:release("web", "cache", 4), :gain("web", "cache", 9)])
  expect tracker.held("web", "cache") == 5 and tracker.peak.amount == 5
}

test "one shortfall refuses the whole batch" {
  var tracker = Tracker()
  tracker.gain("web", "cache", 5)
  before = copy tracker
  expect tracker.apply([
    :gain("jobs", "backup", 99),
    :release("web", "cache", 4),
    :release("web", "cache", 4),
  ]) fails :not_held(Shortfall { group: "web", owner: "cache", short_by: 3 })
  expect tracker == before
}

test "only a batch's end result has to fit in an Int" {
  most = Int.max_value()
  gain = Change.gain("web", "cache", most)
  var tracker = Tracker()
  expect tracker.apply([gain, gain]) fails :total_too_large
  expect tracker.apply([gain, :gain("jobs", "backup", 1)]) fails :total_too_large
  expect tracker == Tracker()

  tracker.apply([gain, gain, :release("web", "cache", most)])
  tracker.apply([:gain(each("web", "jobs"), "next", most), :release("web", "cache", most)])
  expect tracker.total == most and tracker.peak == Peak { amount: most, when: When { step: 1 } }
}

test "an empty batch is a step that changes no amount" {
  var tracker = Tracker()
  tracker.apply([])
  expect tracker.step == 1 and tracker.total == 0 and tracker.peak == Peak {}
}

test "a breakdown goes by size and then by name, and leaves out those who held nothing" {
  var tracker = Tracker()
  expect tracker.shares_at_peak() == [] and tracker.shares_at_group_peak("web") == []

  tracker.gain("web", "gone", 12)
  tracker.release("web", "gone", 12)
  tracker.apply([
    :gain("web", "b", 2),
    :gain("web", "a", 2),
    :gain("jobs", "z", 2),
    :gain("web", "c", 7),
  ])
  tracker.release("web", "c", 7)
  expect shares_text(tracker.shares_at_peak()) == "web/c 7, jobs/z 2, web/a 2, web/b 2"
  expect tracker.shares_at_group_peak("web") == [Share { group: "web", owner: "gone", amount: 12 }]
}

test "sharing saves nothing while the groups peak together, and saves once they take turns" {
  var tracker = Tracker()
  expect tracker.saved_by_sharing() == 0
  tracker.apply([:gain("web", "cache", 30), :gain("jobs", "backup", 50), :gain("idle", "x", 0)])
  expect tracker.saved_by_sharing() == 0

  tracker.apply([:release("jobs", "backup", 50), :gain("web", "cache", 40)])
  expect tracker.peak.amount == 80 and tracker.saved_by_sharing() == 40
  expect tracker.group_peaks() == [
    GroupPeak { group: "web", peak: Peak { amount: 70, when: When { step: 2 } } },
    GroupPeak { group: "jobs", peak: Peak { amount: 50, when: When { step: 1 } } },
  ]
}

test "the saving can be more than an Int holds" {
  var tracker = Tracker()
  for group in ["a", "b", "c"] {
    tracker.gain(group, "x", Int.max_value())
    tracker.release(group, "x", Int.max_value())
  }

  expect tracker.saved_by_sharing() == 2 * i128(Int.max_value())
}

test "a batch that's refused at its last change leaves no trace of the others" {
  var tracker = Tracker()
  owners = ["cache", "uploads", "an owner with a long name"]
  for owner in owners { tracker.gain("web", owner, 50) }
  tracker.gain("jobs", "backup", 50)
  before = copy tracker

  var changes: List<Change> = [:gain("new", "new", 1), :gain("web", "cache", 1 << 40)]
  for n in 0..each(3, 20) { changes.push(:release("web", owners[n % 3], 1)) }
  changes.push(:gain("jobs", "backup", 9))
  changes.push(each(Change.release("jobs", "backup", 60), :gain("web", "x", Int.max_value())))
  expect tracker.apply(changes) fails
  expect tracker == before
}

test "equal shares go by bytes, whatever the names' lengths and however they're kept" {
  longest = each("a name of over 16 bytes", "a 16-byte name..")
  owners = ["", "\0", "a", "a\0", longest, "ab", "\u{7f}", "é"]
  amount = each(1, 1 << 40)
  var tracker = Tracker()
  for group in ["web", "a group with a long name"] {
    for owner in reverse owners { tracker.gain(group, owner, amount) }
  }

  expect tracker.shares_at_peak()
    == ["a group with a long name", "web"].flat_map(group => owners.map(owner => Share {
      group,
      owner,
      amount,
    }))
}

test "a refusal names the first listed owner who is short, in the first listed group that has any" {
  var tracker = Tracker()
  for group in ["jobs", "mail", "web"] {
    for owner in ["a", "m", "z"] { tracker.gain(group, owner, 5) }
  }

  // A group and an owner are listed by their first change, even if that's a gain. The one that's
  // named isn't the first or last by name, by age, by its shortfall, or to run short.
  expect tracker.apply([
    :release("spare", "a", 0),
    :gain("mail", "fine", 1),
    :release("web", "z", 6),
    :gain("mail", "m", 1),
    :release("jobs", "a", 50),
    :release("mail", "z", 7),
    :release("mail", "m", 9),
    :release("mail", "a", 9),
  ]) fails :not_held(Shortfall { group: "mail", owner: "m", short_by: 3 })
}

test "an owner who is only short partway through a batch isn't the one that's named" {
  var tracker = Tracker()
  expect tracker.apply([
    :release("web", "a", 4),
    :release("web", "b", 2),
    :gain("web", "a", 4),
  ]) fails :not_held(Shortfall { group: "web", owner: "b", short_by: 2 })
}

test "a shortfall is reported ahead of a total that's too large" {
  var tracker = Tracker()
  tracker.gain("web", "cache", 5)
  var changes: List<Change> = [:gain("jobs", "backup", Int.max_value()), :gain("jobs", "logs", 9)]
  expect tracker.apply(changes) fails :total_too_large

  changes.insert(each(0..=2), :release("web", "cache", 6))
  expect tracker.apply(changes) fails :not_held(Shortfall {
    group: "web",
    owner: "cache",
    short_by: 1,
  })
}

test "each group's peak is listed once, and equal ones go by name" {
  long = "a group with a long name"
  var tracker = Tracker()
  for _ in 0..2 {
    for group in ["web", long, "jobs", "mail"] { tracker.gain(group, "x", 2) }
  }

  tracker.gain("mail", "y", 1)
  expect tracker.group_peaks().map(row => "{row.group}={row.peak.amount}")
    == ["mail=5", "{long}=4", "jobs=4", "web=4"]
}

// The slots count steps in 32 bits. Each of these is the last step before some later updates, which
// then reach that limit one at a time, or are far past it.
fn any_late_step() -> Step { each(each((1 << 32) - 2..(1 << 32) + 4), 1 << 50) }

fn web_at_late_step(step: Step) -> Tracker {
  var tracker = Tracker()
  for owner in ["ann", "bo", "cy", "an owner with a long name"] { tracker.gain("web", owner, 10) }
  tracker.gain("jobs", "backup", 10)
  tracker.release("web", "ann", 4)
  tracker.step = step
  tracker
}

test "a batch is made after more steps than fit in 32 bits" {
  late = any_late_step()
  var tracker = web_at_late_step(late)
  at_first = tracker.shares_at_peak()

  var changes: List<Change> = [:release("web", "bo", 3), :release("jobs", "backup", 1)]
  changes.insert(each(0, 2), :gain("web", each("cy", "dee"), 2))
  tracker.apply(changes)
  expect tracker.step == late + 1 and tracker.total == 44 and tracker.held("web", "bo") == 7
  expect tracker.peak == Peak { amount: 50, when: When { step: 5 } }
  expect tracker.shares_at_peak() == at_first
  expect shares_text(tracker.shares_at_group_peak("web"))
    == "web/an owner with a long name 10, web/ann 10, web/bo 10, web/cy 10"

  // This has only gains, so it's made in order. It sets both records, which the next one leaves.
  tracker.apply([:gain("web", "ann", 20), :gain("web", "eve", 1), :gain("web", "bo", 1)])
  tracker.apply([:release("web", "ann", 26), :release("web", "eve", 1)])
  expect tracker.peak == Peak { amount: 66, when: When { step: late + 2 } }
  expect tracker.group_peak("web") == Peak { amount: 57, when: When { step: late + 2 } }
  expect ["ann", "bo", "eve"].map(owner => tracker.held_at_peak("web", owner)) == [26, 8, 1]
  expect ["ann", "bo", "eve"].map(owner => tracker.held_at_group_peak("web", owner)) == [26, 8, 1]
  expect tracker.total == 39 and tracker.held("web", "ann") == 0
}

test "a batch is refused after more steps than fit in 32 bits, and leaves no trace" {
  var tracker = web_at_late_step(any_late_step())
  if each(false, true) { tracker.gain("web", "cy", 1) }  // This may rebuild the table first.
  before = copy tracker

  changes: List<Change> = [
    :release("jobs", "backup", 1),
    :release("web", "an owner with a long name", 2),
    :gain("web", "bo", 3),
    :gain("web", "dee", 3),
    :release("web", "cy", 1),
  ]
  expect tracker.apply(changes + [:release("web", "ann", 7)]) fails :not_held(Shortfall {
    group: "web",
    owner: "ann",
    short_by: 1,
  })

  expect tracker == before
  expect tracker.apply(changes + [:gain("web", "ann", Int.max_value())]) fails :total_too_large
  expect tracker == before
}

test "a period is closed after more steps than fit in 32 bits" {
  late = any_late_step()
  var tracker = web_at_late_step(late)
  expect tracker.close_period().peak == Peak { amount: 50, when: When { step: 5 } }

  tracker.release("web", "bo", 10)
  expect tracker.total == 36 and tracker.peak == Peak { amount: 46, when: When { step: late + 1 } }
  expect shares_text(tracker.shares_at_group_peak("web"))
    == "web/an owner with a long name 10, web/bo 10, web/cy 10, web/ann 6"
}
