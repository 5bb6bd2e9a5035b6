// A day of memory use on one server, in megabytes. By the end nearly all of it has been released,
// and the tracker can still say who held it at the worst moment.

import time
import whoheld { Peak, Share, Tracker }

fn main() {
  var memory = Tracker()
  memory.gain("web", "cache", 200, at("00:00"))
  memory.gain("jobs", "backup", 900, at("02:00"))
  memory.release("jobs", "backup", 900)
  memory.gain("web", "sessions", 500, at("09:00"))
  memory.gain("jobs", "reports", 300, at("11:30"))
  memory.gain("web", "uploads", 250, at("12:10"))

  // One after the other, these two would have set a false record of 1550.
  memory.apply([:gain("web", "uploads", 300), :release("jobs", "reports", 300)], at("12:40"))
  memory.apply([:release("web", "uploads", 550), :release("web", "sessions", 500)])
  memory.release("web", "cache", 250) catch refusal { Console.print("Refused: {refusal}") }

  print_peak("The server", memory.peak, memory.shares_at_peak())
  for row in memory.group_peaks() {
    print_peak(row.group, row.peak, memory.shares_at_group_peak(row.group))
  }

  Console.print("Sharing saved {memory.saved_by_sharing()} MB")
}

fn at(clock: Str) -> Moment {
  time.parse("2027-01-08T{clock}:00Z") else panic("a valid time")
}

fn print_peak(title: Str, peak: Peak, shares: [Share]) {
  when = if peak.when.time is some(moment) { "{moment}" } else { "step {peak.when.step}" }
  Console.print("{title} peaked at {peak.amount} MB ({when})")
  for share in shares {
    Console.print("  {share.amount} MB  {share.group}/{share.owner}")
  }
}
