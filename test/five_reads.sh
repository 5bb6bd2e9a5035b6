#!/bin/sh
# Code under `must not panic` can read one owner's or one group's figures from a tracker.
set -eu
. importers/helpers.sh

new_program
cat > src/report.stet <<'END'
must not panic

import local/whoheld { Peak, Tracker }

pub fn of_owner(memory: Tracker, group: Str, owner: Str) -> (Int, Int, Int) {
  (
    memory.held(group, owner),
    memory.held_at_peak(group, owner),
    memory.held_at_group_peak(group, owner),
  )
}

pub fn of_group(memory: Tracker, group: Str) -> (Int, Peak) {
  (memory.group_total(group), memory.group_peak(group))
}
END
cat > "$work/main.stet" <<'END'
import whoheld { Tracker }
import ./report

fn main() {
  var memory = Tracker()
  memory.gain("web", "cache", 30)
  memory.gain("jobs", "backup", 50)
  memory.release("jobs", "backup", 50)
  memory.gain("web", "cache", 10)
  memory.release("web", "cache", 5)
  for group in ["web", "db"] {
    (held, at_peak, at_group_peak) = report.of_owner(memory, group, "cache")
    (total, peak) = report.of_group(memory, group)
    Console.print("cache holds {held}, and its shares are {at_peak} and {at_group_peak}")
    Console.print("{group} holds {total}, and peaked at {peak.amount} at step {peak.when.step}")
  }
}
END
ships "$work/main.stet"
printed <<'END'
cache holds 35, and its shares are 30 and 40
web holds 35, and peaked at 40 at step 4
cache holds 0, and its shares are 0 and 0
db holds 0, and peaked at 0 at step 0
END
