// The smallest package that's built on this one. uses_meter.stet imports it.

import whoheld { Refusal, Tracker }

pub fn peak_of(size: u32) -> Int fails Refusal {
  var memory = Tracker()
  memory.gain("web", "cache", size)
  memory.peak.amount
}
