// Times a running statement over a year. Each hour has 100 new jobs, each in its own group. The
// answers go to standard output, and the time to the log. With an argument, it also compares the
// year with the same statements joined in pairs.

import whoheld { NotAdjacent, Statement, Tracker }

const hours = 8760

fn close_hour(edit tracker: Tracker, hour: Int) -> Statement {
  groups = List.filled_by(100, n => "job-{hour}-{n}")
  for n, group in groups { tracker.gain(group, "job", n + 1) }
  for n, group in groups { tracker.release(group, "job", n + 1) }
  tracker.close_period()
}

fn joined_in_pairs(edit tracker: Tracker, from: Int, to: Int) -> Statement {
  decreases to - from

  if to - from <= 1 { return close_hour(edit tracker, from) }
  middle = (from + to) / 2
  first = joined_in_pairs(edit tracker, from, middle)
  first.join(joined_in_pairs(edit tracker, middle, to))
}

fn show(title: Str, statement: Statement) {
  (start, end, peak) = (statement.start.step, statement.end.step, statement.peak)
  Console.print("{title}: steps {start} to {end}, peak {peak.amount} at step {peak.when.step}")
  Console.print("  {statement.group_peaks().size} groups, saved {statement.saved_by_sharing()}")
}

fn main() {
  start = Clock.monotonic()
  var tracker = Tracker(), year = close_hour(edit tracker, 0)
  kept = year
  for hour in 1..hours { year.extend(close_hour(edit tracker, hour)) }
  Log.line("the year: {(Clock.monotonic() - start).ms()} ms")

  year.extend(kept) catch NotAdjacent { first_ends, second_starts } {
    Console.print("refused: {first_ends} and {second_starts}")
  }

  show("year", year)
  show("kept", kept)
  if not Env.args().is_empty() {
    var again = Tracker()
    Console.print("equals the pairs: {year == joined_in_pairs(edit again, 0, hours)}")
  }
}
