// Statements in larger units, as a user sees them.

import whoheld { Peak, Statement, Tracker, Unit, When }
import ./text { parts_text, shares_text, units_text }

fn holding(gains: [(Str, Str, Int)]) -> Statement {
  var tracker = Tracker()
  for (group, owner, amount) in gains { tracker.gain(group, owner, amount) }
  tracker.statement_so_far()
}

fn after_first_day() -> (Tracker, Statement) {
  var tracker = Tracker()
  tracker.gain("web", "cache", 30_200)
  tracker.gain("web", "api", 24_900)
  tracker.gain("jobs", "backup", 50_100)
  tracker.release("jobs", "backup", 50_100)
  day = tracker.close_period()
  (tracker, day)
}

test "a closed statement reads in any unit, and a unit of 1 gives the exact figures" {
  (_, day) = after_first_day()
  expect units_text(day.in_units(1000))
    == "105 [jobs/backup 50, web/cache 30, web/api 25] [web 55, jobs 50]"
  expect units_text(day.in_units(1))
    == "105200 [jobs/backup 50100, web/cache 30200, web/api 24900] [web 55100, jobs 50100]"
  expect units_text(day.in_units(1_000_000)) == "0 [] []"
}

test "a joined statement reads in units, and its exact reports stay as they were" {
  var (tracker, day) = after_first_day()
  tracker.gain("web", "cache", 60_000)
  both = day.join(tracker.statement_so_far())
  expect units_text(both.in_units(1000)) == "115 [web/cache 90, web/api 25] [web 115]"
  expect both.peak == Peak { amount: 115_100, when: When { step: 6 } }
  expect both == day.join(tracker.statement_so_far())
}

test "an extended statement is rounded afresh, from its exact amounts" {
  var tracker = Tracker()
  tracker.gain("web", "a", 1400)
  var running = tracker.close_period()
  tracker.gain("jobs", "b", 1400)
  second = tracker.close_period()
  expect running.in_units(1000).peak == 1

  running.extend(second)
  expect units_text(running.in_units(1000)) == "3 [jobs/b 2, web/a 1] [jobs 2, web 1]"
}

test "a half goes up" {
  statement = holding([("web", "cache", 2500), ("web", "api", 1000)])
  expect units_text(statement.in_units(1000)) == "4 [web/cache 3, web/api 1] [web 4]"
}

test "rows keep their exact order, and those that come to 0 are left out" {
  statement = holding([("web", "api", 1900), ("web", "cache", 2100), ("jobs", "backup", 300)])
  expect units_text(statement.in_units(1000)) == "4 [web/cache 2, web/api 2] [web 4]"
}

test "the largest amount reads in small units and in the largest" {
  most = Int.max_value()
  statement = holding([("web", "cache", most)])
  (unit, figure) = each((1, most), (2, 4611686018427387904), (most, 1))
  expect units_text(statement.in_units(unit)) == "{figure} [web/cache {figure}] [web {figure}]"
}

test "a statement with no updates has a peak of 0, and no rows" {
  expect units_text(holding([]).in_units(1000)) == "0 [] []"
}

test "a unit can't be below 1" { expect Unit.of(each(0, -1, Int.min_value())) is none }

test "rows that would each round down still add up to the peak" {
  statement = holding([("web", "cache", 400), ("jobs", "backup", 400), ("db", "index", 400)])
  expect units_text(statement.in_units(1000)) == "1 [db/index 1] [db 1]"
}

test "rows that would each round up still add up to the peak" {
  statement = holding([("web", "cache", 1500), ("jobs", "backup", 2500)])
  expect units_text(statement.in_units(1000)) == "4 [jobs/backup 3, web/cache 1] [jobs 3, web 1]"
}

test "of equal remainders, the larger share goes up, since it's earlier in the exact list" {
  statement = holding([("web", "a", 400), ("web", "z", 1400)])
  expect units_text(statement.in_units(1000)) == "2 [web/z 2] [web 2]"
}

test "a group whose part comes to 0 has no shares, even if one of its owners held the most" {
  statement = holding([("web", "cache", 450), ("jobs", "a", 300), ("jobs", "b", 300)])
  expect units_text(statement.in_units(1000)) == "1 [jobs/a 1] [jobs 1]"
}

test "groups with many equal owners each pay for their own part" {
  var tracker = Tracker()
  for group in ["web", "jobs"] {
    for n in 0..1000 { tracker.gain(group, n.zero_pad(3), 400_000) }
  }

  report = tracker.statement_so_far().in_units(1_000_000)
  expect report.peak == 800
  expect parts_text(report.parts) == "jobs 400, web 400"
  expect shares_text(report.shares)
    == ["jobs", "web"]
      .flat_map(group => List.filled_by(400, n => "{group}/{n.zero_pad(3)} 1"))
      .join(", ")
}

test "a part is divided among its owners, who keep their order even if a later figure is higher" {
  statement =
    holding([("web", "a", 1400), ("web", "b", 1400), ("jobs", "c", 1600), ("jobs", "d", 1600)])
  expect units_text(statement.in_units(1000))
    == "6 [jobs/c 2, jobs/d 1, web/a 2, web/b 1] [jobs 3, web 3]"
}

test "it's the part that's divided, even if that isn't the nearest figure" {
  statement =
    holding([("web", "a", 800), ("web", "b", 800), ("jobs", "c", 1700), ("db", "d", 1750)])
  expect units_text(statement.in_units(1000))
    == "5 [db/d 2, jobs/c 2, web/a 1] [db 2, jobs 2, web 1]"
}
