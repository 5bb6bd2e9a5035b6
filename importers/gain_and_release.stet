// The smallest use: one gain and one release.

import whoheld { Tracker }

fn main() {
  var memory = Tracker()
  memory.gain("web", "cache", 30)
  memory.release("web", "cache", 10)
  Console.print("{memory.peak.amount - memory.total}")
}
