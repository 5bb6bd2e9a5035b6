// Times updates and the report, for a number of owners that's given on the command line.

import whoheld { Tracker }

const updates = 10_000_000

fn time_updates<E>(label: Str, update: fn(Int) fails E) fails E {
  start = Clock.monotonic()
  for n in 0..updates { update(n) }
  Console.print("{label}: {(Clock.monotonic() - start).micros() * 1000 / updates} ns")
}

fn main() -> u8 {
  if Env.args() is [count] and count.to_int() is some(owners) and owners > 0 {
    run(List.filled_by(owners, n => "owner {n}"))
    return 0
  }

  Log.line("usage: bench OWNERS")
  2
}

fn run(names: [Text]) {
  var tracker = Tracker()
  time_updates("a gain that sets a record", n => tracker.gain("web", names[n % names.size], 2))
  time_updates("a release", n => tracker.release("web", names[n % names.size], 1))
  time_updates("a batch of two", n => {
    owner = names[n % names.size]
    tracker.apply([:gain("jobs", owner, 1), :release("web", owner, 1)])
  })

  time_updates("a new owner's gain and release", n => {
    owner = "visitor {n}"
    tracker.gain("visits", owner, 1)
    tracker.release("visits", owner, 1)
  })

  start = Clock.monotonic()
  shares = tracker.shares_at_peak()
  Console.print("listing {shares.size} shares: {Clock.monotonic() - start}")
}
