// Times reading a statement with two million shares in larger units. The answers go to standard
// output, and the times to the log.

import whoheld { Tracker }

fn main() {
  owners = List.filled_by(10_000, n => "owner-{n}")
  var tracker = Tracker()
  for group in List.filled_by(200, n => "service-{n}") {
    for n, owner in owners { tracker.gain(group, owner, 1 + n * 7919 % 10_000) }
  }

  statement = tracker.statement_so_far()
  for unit in [1, 1000, 1 << 20, Int.max_value()] {
    start = Clock.monotonic()
    report = statement.in_units(unit)
    Log.line("units of {unit}: {(Clock.monotonic() - start).ms()} ms")

    shares = "{report.shares.size} shares of {report.shares.sum(share => share.amount)}"
    parts = "{report.parts.size} parts of {report.parts.sum(row => row.amount)}"
    Console.print("peak {report.peak}: {shares}, {parts}")
  }
}
