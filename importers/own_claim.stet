// A claim of the program's own, which rests on what's true of every tracker.

import whoheld { Tracker }

fn headroom(tracker: Tracker) -> Int {
  claim result >= 0

  tracker.peak.amount - tracker.total
}

fn main() {
  var memory = Tracker()
  memory.gain("web", "cache", 30)
  memory.release("web", "cache", 10)
  Console.print("{headroom(memory)}")
}
