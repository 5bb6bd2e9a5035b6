// Statements, closing and joining, as a user sees them.

import whoheld { GroupPeak, NotAdjacent, Peak, Share, Shortfall, Statement, Tracker, When }
import ./text { parts_text, shares_text }

fn at(step: Int, seconds: Int? = none) -> When {
  When { step, time: seconds.map(n => Moment.from_seconds(n)) }
}

fn group_peaks(statement: Statement) -> List<(Text, Int, When)> {
  statement.group_peaks().map(row => (row.group, Int(row.peak.amount), row.peak.when))
}

// The total peaks at 105 at step 3. Then jobs leaves, as web reaches its own peak of 95.
fn first_day() -> Tracker {
  var tracker = Tracker()
  tracker.gain("web", "cache", 30)
  tracker.gain("web", "api", 25)
  tracker.gain("jobs", "backup", 50)
  tracker.apply([:gain("web", "cache", 40), :release("jobs", "backup", 50)])
  tracker
}

test "a statement so far ends at the current step, with no time, and later updates leave it" {
  var tracker = first_day()
  tracker.gain("web", "api", 0, Moment.from_seconds(90))
  statement = tracker.statement_so_far()
  expect tracker.step == 5
  tracker.gain("web", "api", 1000)

  expect statement.start == at(0) and statement.end == at(5)
  expect statement.peak == Peak { amount: 105, when: at(3) }
  expect statement.held_at_peak("web", "cache") == 30 and statement.held_at_peak("web", "api") == 25
  expect statement.group_peak("web") == Peak { amount: 95, when: at(4) }
  expect statement.held_at_group_peak("web", "cache") == 70
}

test "a statement reads a name that was never used as 0" {
  statement = first_day().statement_so_far()
  (group, owner) = each(("web", "backup"), ("db", "cache"))
  expect statement.held_at_peak(group, owner) == 0
    and statement.held_at_group_peak(group, owner) == 0
  expect statement.group_peak("db") == Peak {} and statement.shares_at_group_peak("db") == []
}

test "the parts go by size and then by name, and leave out a group that had none" {
  var tracker = Tracker()
  tracker.gain("gone", "x", 9)
  tracker.release("gone", "x", 9)
  for group in ["web", "jobs", "mail"] { tracker.gain(group, "x", 4) }
  tracker.gain("mail", "y", 1)
  statement = tracker.statement_so_far()
  expect parts_text(statement.parts_at_peak()) == "mail 5, jobs 4, web 4"
  expect group_peaks(statement)
    == [("gone", 9, at(1)), ("mail", 5, at(6)), ("jobs", 4, at(4)), ("web", 4, at(3))]
  expect shares_text(statement.shares_at_group_peak("gone")) == "gone/x 9"
}

// Closes that day at step 5 and 100 s, and returns the tracker with its statement.
fn one_day_closed() -> (Tracker, Statement) {
  var tracker = first_day()
  day1 = tracker.close_period(Moment.from_seconds(100))
  (tracker, day1)
}

// On the second day, db arrives and the total ties the first day's peak. It's closed at step 9 and
// 200 s. Returns the tracker with both statements.
fn two_days_closed() -> (Tracker, Statement, Statement) {
  var (tracker, day1) = one_day_closed()
  tracker.release("web", "cache", 60)
  tracker.gain("db", "index", 60)
  expect tracker.peak == Peak { amount: 95, when: at(5, 100) }  // That's a tie.
  tracker.gain("db", "index", 10)
  expect tracker.release("web", "api", 26) fails :not_held(Shortfall {
    group: "web",
    owner: "api",
    short_by: 1,
  })

  day2 = tracker.close_period(Moment.from_seconds(200))
  (tracker, day1, day2)
}

test "closing returns the period's statement, which later periods leave as it was" {
  day1 = each(one_day_closed().1, two_days_closed().1)
  expect day1.start == at(0) and day1.end == at(5, 100)
  expect day1.peak == Peak { amount: 105, when: at(3) }
  expect shares_text(day1.shares_at_peak()) == "jobs/backup 50, web/cache 30, web/api 25"
  expect parts_text(day1.parts_at_peak()) == "web 55, jobs 50"
  expect group_peaks(day1) == [("web", 95, at(4)), ("jobs", 50, at(3))]
  expect shares_text(day1.shares_at_group_peak("web")) == "web/cache 70, web/api 25"
  expect day1.saved_by_sharing() == 40
}

test "the next period starts with what's held, and a group that holds nothing reads as unused" {
  (tracker, _) = one_day_closed()
  peak = Peak { amount: 95, when: at(5, 100) }
  expect tracker.step == 5 and tracker.period_start == at(5, 100) and tracker.total == 95
  expect tracker.peak == peak and tracker.group_peaks() == [GroupPeak { group: "web", peak }]
  expect shares_text(tracker.shares_at_peak()) == "web/cache 70, web/api 25"
  expect shares_text(tracker.shares_at_group_peak("web")) == "web/cache 70, web/api 25"
  expect tracker.group_peak("jobs") == Peak {} and tracker.held_at_peak("jobs", "backup") == 0
  expect tracker.saved_by_sharing() == 0
}

test "a later period's statement counts what was carried in" {
  (_, _, day2) = two_days_closed()
  expect day2.start == at(5, 100) and day2.end == at(9, 200)
  expect day2.peak == Peak { amount: 105, when: at(8) }
  expect shares_text(day2.shares_at_peak()) == "db/index 70, web/api 25, web/cache 10"
  expect parts_text(day2.parts_at_peak()) == "db 70, web 35"
  expect group_peaks(day2) == [("web", 95, at(5, 100)), ("db", 70, at(8))]
  expect day2.saved_by_sharing() == 60
}

test "the largest total is carried into the next period, and still can't be added to" {
  var tracker = Tracker()
  tracker.gain("web", "cache", Int.max_value() - 1)
  tracker.gain(each("web", "jobs"), "next", 1)
  expect tracker.close_period().peak.amount == Int.max_value()
  expect tracker.peak == Peak { amount: Int.max_value(), when: at(3) }
  expect tracker.gain("db", "index", 1) fails :total_too_large
}

test "joined periods whose peaks tie keep the first one's" {
  (_, day1, day2) = two_days_closed()
  both = day1.join(day2)
  expect both.start == at(0) and both.end == at(9, 200)
  expect both.peak == day1.peak and both.shares_at_peak() == day1.shares_at_peak()
  expect both.parts_at_peak() == day1.parts_at_peak()
  expect group_peaks(both) == [("web", 95, at(4)), ("db", 70, at(8)), ("jobs", 50, at(3))]
  expect both.saved_by_sharing() == 110
}

test "a join is refused unless the second starts where the first ends" {
  (_, day1, day2) = two_days_closed()
  expect day2.join(day1) fails NotAdjacent { first_ends: 9, second_starts: 0 }
  expect day1.join(day1) fails NotAdjacent { first_ends: 5, second_starts: 0 }
  expect "{NotAdjacent { first_ends: 9, second_starts: 0 }}"
    == "the first statement ends at step 9, but the second starts at step 0"
}

test "extending a statement gives a join's answer or its refusal, and leaves a kept one alone" {
  (_, day1, day2) = two_days_closed()
  var running = copy day1
  running.extend(day2)
  expect running == day1.join(day2) and day1 == one_day_closed().1

  expect running.extend(day1) fails NotAdjacent { first_ends: 9, second_starts: 0 }
  expect running.extend(running) fails NotAdjacent { first_ends: 9, second_starts: 0 }
  expect running == day1.join(day2)
}

test "a statement so far can't be extended past the close of its period, but the closed one can" {
  var tracker = Tracker()
  tracker.gain("web", "cache", 30)
  var kept = tracker.statement_so_far(), first = tracker.close_period()
  tracker.gain("web", "cache", 10)
  second = tracker.close_period()
  expect kept.extend(second) fails NotAdjacent { first_ends: 1, second_starts: 2 }
  expect kept.end == at(1)

  first.extend(second)
  expect first.start == at(0) and first.end == at(4)
  expect first.peak == Peak { amount: 40, when: at(3) }
}

test "a statement with no steps can be extended by a copy of itself, and stays as it was" {
  var tracker = Tracker()
  tracker.gain("web", "cache", 30)
  _ = tracker.close_period(Moment.from_seconds(100))
  var instant = tracker.statement_so_far()
  same = copy instant
  instant.extend(same)
  expect instant == same and instant.start == at(2, 100) and instant.end == at(2)
  expect instant.peak == Peak { amount: 30, when: at(2, 100) }
}

test "the open period joins the closed ones, bracketed either way" {
  var (tracker, day1, day2) = two_days_closed()
  tracker.release("db", "index", 70)
  tracker.gain("jobs", "backup", 80)
  day3 = tracker.statement_so_far()
  expect tracker.step == 11

  all = each(day1.join(day2).join(day3), day1.join(day2.join(day3)))
  expect all.start == at(0) and all.end == at(11)
  expect all.peak == Peak { amount: 115, when: at(11) }
  expect shares_text(all.shares_at_peak()) == "jobs/backup 80, web/api 25, web/cache 10"
  expect parts_text(all.parts_at_peak()) == "jobs 80, web 35"
  expect group_peaks(all) == [("web", 95, at(4)), ("jobs", 80, at(11)), ("db", 70, at(8))]
  expect all.saved_by_sharing() == 130
  expect day1.join(day3) fails NotAdjacent { first_ends: 5, second_starts: 9 }
}

test "a statement that's taken just after a close has no steps, and joins on either side" {
  (tracker, day1) = one_day_closed()
  (_, _, day2) = two_days_closed()
  instant = tracker.statement_so_far()
  expect instant.start == at(5, 100) and instant.end == at(5)
  expect day1.join(instant).end == at(5) and day1.join(instant).group_peaks() == day1.group_peaks()
  expect instant.join(day2) == day2 and day1.join(instant).join(day2) == day1.join(day2)
}

test "a period in which nothing is held has a peak of 0 at its start" {
  var tracker = Tracker()
  first = tracker.close_period(Moment.from_seconds(100))
  second = tracker.close_period()
  both = first.join(second)
  expect first.peak == Peak { amount: 0, when: at(0) } and both.peak == first.peak
  expect second.start == at(1, 100) and second.end == at(2)
  expect second.peak == Peak { amount: 0, when: at(1, 100) }

  statement = each(first, second, both)
  expect statement.shares_at_peak() == [] and statement.parts_at_peak() == []
  expect statement.group_peaks() == [] and statement.saved_by_sharing() == 0
}

test "a joined saving can be more than an Int holds" {
  most = Int.max_value()
  var tracker = Tracker(), days = List<Statement>()
  for group in ["a", "b", "c"] {
    tracker.gain(group, "x", most)
    tracker.release(group, "x", most)
    days.push(tracker.close_period())
  }

  expect days.all(day => day.saved_by_sharing() == 0)
  all = days[0].join(days[1]).join(days[2])
  expect all.peak == Peak { amount: most, when: at(1) }
  expect all.shares_at_peak() == [Share { group: "a", owner: "x", amount: most }]
  expect group_peaks(all) == [("a", most, at(1)), ("b", most, at(4)), ("c", most, at(7))]
  expect "{all.saved_by_sharing()}" == "18446744073709551614"
}
