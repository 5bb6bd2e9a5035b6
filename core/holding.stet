// What one owner holds now, and what it held at the shared peak and at its group's peak.
//
// A new record visits no owner. One that hasn't changed since a peak still holds what it held then,
// so its amount only has to be saved when it first changes after that peak.

import ./peak { Amount, Step }

// A saved amount is out of date, and never read, unless `changed` is later than its peak's step.
// The defaults are for an owner who has never held anything.
pub data Holding {
  held: Amount = 0,
  changed: Int = 0,
  saved_for_shared_peak: Amount = 0,
  saved_for_group_peak: Amount = 0,
}

// The step of the update that's being made, and those of the two peaks before it.
pub data Steps { now: Step, shared_peak: Step, group_peak: Step }

pub inline fn Holding.at_shared_peak(self, shared_peak: Step) -> Amount {
  if @changed > shared_peak { @saved_for_shared_peak } else { @held }
}

pub inline fn Holding.at_group_peak(self, group_peak: Step) -> Amount {
  if @changed > group_peak { @saved_for_group_peak } else { @held }
}

// Which of an owner's amounts to read: the current one, or its share of the peak at this step.
pub type Reading = now | shared_peak(Step) | group_peak(Step)

pub inline fn Holding.amount(self, reading: Reading) -> Amount {
  match reading {
    :now => @held
    :shared_peak(step) => @at_shared_peak(step)
    :group_peak(step) => @at_group_peak(step)
  }
}

// Whether no report could tell this owner from one who never held anything.
pub inline fn Holding.is_idle(self, steps: Steps) -> Bool {
  claim result == Holding {}.follows(self, 0, steps)

  (@held | @at_shared_peak(steps.shared_peak) | @at_group_peak(steps.group_peak)) == 0
}

// Returns the holding once the owner's amount has changed.
pub inline fn Holding.changed_to(self, held: Amount, steps: Steps) -> Holding {
  claim result.held == held and result.changed == steps.now
  claim if steps.now > steps.shared_peak {
    result.at_shared_peak(steps.shared_peak) == @at_shared_peak(steps.shared_peak)
  }

  claim if steps.now > steps.group_peak {
    result.at_group_peak(steps.group_peak) == @at_group_peak(steps.group_peak)
  }

  Holding {
    held,
    changed: steps.now,
    saved_for_shared_peak: @at_shared_peak(steps.shared_peak),
    saved_for_group_peak: @at_group_peak(steps.group_peak),
  }
}

// Adds `net`, and returns the holding as it was. If that would leave less than nothing, it changes
// nothing and returns none.
pub inline fn Holding.change(edit self, net: Int, steps: Steps) -> Holding? {
  proved require @held + net <= Int.max_value() and steps.are_in_order()
  claim (result is none) == (old @held + net < 0)
  claim if result is some(before) {
    before == old self and @follows(before, net, steps) and @changed == steps.now
  } else {
    self == old self
  }

  held = try Amount.of(@held + net)
  replace(edit self, @changed_to(held, steps))
}

// Both peaks were before the update.
pub spec fn Steps.are_in_order(self) -> Bool { @shared_peak < @now and @group_peak < @now }

// The amount has changed by `net`, and the shares at both peaks haven't.
pub spec fn Holding.follows(self, before: Holding, net: Int, steps: Steps) -> Bool {
  @held == before.held + net
    and @at_shared_peak(steps.shared_peak) == before.at_shared_peak(steps.shared_peak)
    and @at_group_peak(steps.group_peak) == before.at_group_peak(steps.group_peak)
    and @changed <= max(before.changed, steps.now)
}
