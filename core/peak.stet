// The highest that a total has been, and when it first got there.

pub type Amount = Int where it >= 0

// Accepted updates are numbered from 1. Step 0 is the start, when nobody holds anything.
pub type Step = Size

// When an update happened. The time is the caller's label, and only the step decides the order.
pub data When { step: Step = 0, time: Moment? = none }

pub data Peak { amount: Amount = 0, when: When = When {} }

// Returns the peak once a new total is taken into account. A tie keeps the earlier moment.
pub fn Peak.after(self, total: Amount, now: When) -> Peak {
  claim result.amount == max(@amount, total)
  claim result.when == if total <= @amount { @when } else { now }

  if total > @amount { Peak { amount: total, when: now } } else { self }
}

expect Peak { amount: 5 }.after(6, When { step: 1 }) == Peak { amount: 6, when: When { step: 1 } }
expect Peak { amount: 5 }.after(5, When { step: 1 }) == Peak { amount: 5 }
