// Times closing and joining, after 200 groups have each had a crowd of 10,000 owners, of whom one
// stays. The answers go to standard output, and the times to the log.

import whoheld { Tracker }

fn main() -> u8 {
  [prefix] = Env.args() else {
    Log.line("usage: crowds OWNER_PREFIX")
    return 2
  }

  owners = List.filled_by(10_000, n => "{prefix}{n}")
  var tracker = Tracker()
  for group in List.filled_by(200, n => "service-{n}") {
    for owner in owners { tracker.gain(group, owner, 1) }
    for owner in owners[1..] { tracker.release(group, owner, 1) }
  }

  start = Clock.monotonic()
  day = tracker.close_period()
  closed = Clock.monotonic()
  all = day.join(tracker.statement_so_far())
  Log.line("closing: {(closed - start).ms()} ms, joining: {(Clock.monotonic() - closed).ms()} ms")

  Console.print("closed: peak {day.peak.amount} at step {day.peak.when.step}")
  Console.print("closed: saved {day.saved_by_sharing()}")
  Console.print("open: peak {tracker.peak.amount} at step {tracker.peak.when.step}")

  // If a lookup visited a group's owners, this would take billions of steps.
  var shares = 0
  for row in all.group_peaks() {
    shares += owners.sum(owner => all.held_at_group_peak(row.group, owner))
  }

  Console.print("joined: {all.shares_at_peak().size} shares, and {shares} in the groups' peaks")
  0
}
