// The highest that a total has been, and when it first got there.

pub type Amount = Int where it >= 0

// Accepted updates are numbered from 1. Step 0 is the start, when nobody holds anything.
pub type Step = Size

// When an update happened. The time is the caller's label, and only the step decides the order.
pub data When { step: Step = 0, time: Moment? = none }

pub data Peak { amount: Amount = 0, when: When = When {} }

// Takes a new total into account. A tie keeps the earlier moment.
pub inline fn Peak.observe(edit self, total: Amount, now: When) {
  claim @amount == max(old @amount, total)
  claim @when == if total <= old @amount { old @when } else { now }

  if total > @amount { self = Peak { amount: total, when: now } }
}

test "only a higher total is a new peak" {
  var peak = Peak { amount: 5 }
  peak.observe(5, When { step: 1 })
  expect peak == Peak { amount: 5 }
  peak.observe(6, When { step: 2 })
  expect peak == Peak { amount: 6, when: When { step: 2 } }
}
