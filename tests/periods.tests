// Statements, closing and joining, as a user sees them.

import whoheld { Peak, Share, Statement, Tracker, When }

fn at(step: Int, seconds: Int? = none) -> When {
  When { step, time: seconds.map(n => Moment.from_seconds(n)) }
}

fn listed(shares: [Share]) -> Text {
  shares.map(share => "{share.owner} {share.amount}").join(", ")
}

fn parts(statement: Statement) -> Text {
  statement.parts_at_peak().map(row => "{row.group} {row.amount}").join(", ")
}

fn group_peaks(statement: Statement) -> List<(Text, Int, When)> {
  statement.group_peaks().map(row => (row.group, Int(row.peak.amount), row.peak.when))
}

fn first_day() -> Tracker {
  var tracker = Tracker()
  tracker.gain("web", "cache", 30)
  tracker.gain("web", "api", 25)
  tracker.gain("jobs", "backup", 50)
  tracker.apply([:gain("web", "cache", 40), :release("jobs", "backup", 50)])
  tracker
}

test "a statement so far ends at the current step, with no time, and later updates leave it" {
  var tracker = first_day()
  tracker.gain("web", "api", 0, Moment.from_seconds(90))
  statement = tracker.statement_so_far()
  expect tracker.step == 5
  tracker.gain("web", "api", 1000)

  expect statement.start == at(0) and statement.end == at(5)
  expect statement.peak == Peak { amount: 105, when: at(3) }
  expect statement.held_at_peak("web", "cache") == 30 and statement.held_at_peak("web", "api") == 25
  expect statement.group_peak("web") == Peak { amount: 95, when: at(4) }
  expect statement.held_at_group_peak("web", "cache") == 70
}

test "a statement reads a name that was never used as 0" {
  statement = first_day().statement_so_far()
  (group, owner) = each(("web", "backup"), ("db", "cache"))
  expect statement.held_at_peak(group, owner) == 0
    and statement.held_at_group_peak(group, owner) == 0
  expect statement.group_peak("db") == Peak {} and statement.shares_at_group_peak("db") == []
}

test "the parts go by size and then by name, and leave out a group that had none" {
  var tracker = Tracker()
  tracker.gain("gone", "x", 9)
  tracker.release("gone", "x", 9)
  for group in ["web", "jobs", "mail"] { tracker.gain(group, "x", 4) }
  tracker.gain("mail", "y", 1)
  statement = tracker.statement_so_far()
  expect parts(statement) == "mail 5, jobs 4, web 4"
  expect group_peaks(statement)
    == [("gone", 9, at(1)), ("mail", 5, at(6)), ("jobs", 4, at(4)), ("web", 4, at(3))]
  expect listed(statement.shares_at_group_peak("gone")) == "x 9"
}
