// What one owner holds now, and what it held at the shared peak and at its group's peak.
//
// A new record visits no owner. One that hasn't changed since a peak still holds what it held then,
// so its amount only has to be saved when it first changes after that peak.

import ./peak { Amount, Step }

// A saved amount is out of date, and never read, unless `changed` is later than its peak's step.
pub type Holding {
  pub readonly held: Amount,
  pub readonly changed: Step,
  saved_for_shared_peak: Amount,
  saved_for_group_peak: Amount,
}

// The holding of an owner who has never held anything.
pub fn Holding.new() -> Holding {
  Holding { held: 0, changed: 0, saved_for_shared_peak: 0, saved_for_group_peak: 0 }
}

pub fn Holding.at_shared_peak(self, shared_peak: Step) -> Amount {
  if @changed > shared_peak { @saved_for_shared_peak } else { @held }
}

pub fn Holding.at_group_peak(self, group_peak: Step) -> Amount {
  if @changed > group_peak { @saved_for_group_peak } else { @held }
}

// Whether no report could tell this owner from one who never held anything.
pub fn Holding.is_idle(self, shared_peak: Step, group_peak: Step) -> Bool {
  @held == 0 and @at_shared_peak(shared_peak) == 0 and @at_group_peak(group_peak) == 0
}

pub fn Holding.set(edit self, held: Amount, now: Step, shared_peak: Step, group_peak: Step) {
  proved require now > shared_peak and now > group_peak
  claim @held == held and @changed == now
  claim @at_shared_peak(shared_peak) == (old self).at_shared_peak(shared_peak)
  claim @at_group_peak(group_peak) == (old self).at_group_peak(group_peak)

  if @changed <= shared_peak { @saved_for_shared_peak = @held }
  if @changed <= group_peak { @saved_for_group_peak = @held }
  @held = held
  @changed = now
}
