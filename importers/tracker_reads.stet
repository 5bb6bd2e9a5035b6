// Updates a tracker, and reads single figures from it under `must not panic`.

import whoheld { Tracker }
import ./never_panic/report

fn main() {
  var memory = Tracker()
  memory.gain("web", "cache", 30)
  memory.gain("jobs", "backup", 50)
  memory.release("jobs", "backup", 50)
  memory.gain("web", "cache", 10)
  memory.release("web", "cache", 5)
  for group in ["web", "db"] {
    (held, at_peak, at_group_peak) = report.of_owner(memory, group, "cache")
    (total, peak) = report.of_group(memory, group)
    Console.print("cache holds {held}, and its shares are {at_peak} and {at_group_peak}")
    Console.print("{group} holds {total}, and peaked at {peak.amount} at step {peak.when.step}")
  }
}
