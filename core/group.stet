// A group of owners, with its own total and its own peak.

import ./batch { Nets }
import ./holding { Holding, Steps }
import ./owners { Owners }
import ./peak { Amount, Peak, Step, When }

pub type Group { pub readonly total: Amount, pub readonly peak: Peak, pub readonly owners: Owners }

pub fn Group.new() -> Group { Group { total: 0, peak: Peak {}, owners: Owners() } }

pub fn Group.held(self, owner: Str) -> Amount { @owners.get(owner).held }

pub fn Group.held_at_own_peak(self, owner: Str) -> Amount {
  @owners.get(owner).at_group_peak(@peak.when.step)
}

pub fn Group.held_at_shared_peak(self, owner: Str, shared_peak: Step) -> Amount {
  @owners.get(owner).at_shared_peak(shared_peak)
}

// Changes what one owner holds. If that would leave less than nothing, it changes nothing and
// returns false. The caller has checked that the total will fit.
pub inline fn Group.change(edit self, owner: Str, net: Int, now: When, shared_peak: Step) -> Bool {
  if not @owners.change(owner, net, @steps(now.step, shared_peak)) { return false }
  @total += net
  if net > 0 { @peak = @peak.after(@total, now) }
  true
}

// Makes part of a batch, as Owners.change_in_place does. The peak is left to `end_batch`.
pub inline fn Group.change_in_place(
  edit self,
  owner: Str,
  net: Int,
  now: Step,
  shared_peak: Step,
) -> Holding? {
  before = try @owners.change_in_place(owner, net, @steps(now, shared_peak))
  @total += net
  before
}

pub fn Group.undo(edit self, owner: Str, net: Int, before: Holding) {
  @owners.undo(owner, before)
  @total -= net
}

// Makes part of a batch, once it's sure to be accepted. The peak is left to `end_batch`.
pub fn Group.gain_in_batch(edit self, owner: Str, amount: Amount, now: Step, shared_peak: Step) {
  _ = @owners.change(owner, amount, @steps(now, shared_peak))
  @total += amount
}

pub fn Group.end_batch(edit self, now: When) { @peak = @peak.after(@total, now) }

// Changes what several owners hold at once, and only then looks for a new peak. The caller has
// checked that the changes can be accepted.
pub fn Group.change_all(edit self, nets: Nets, now: When, shared_peak: Step) {
  var total = i128(@total)
  for owner, net in nets {
    if not @owners.change(owner, Int(net), @steps(now.step, shared_peak)) {
      panic("a batch is checked for shortfalls before it's made")
    }

    total += net
  }

  @total = Amount(total)
  @peak = @peak.after(@total, now)
}

inline fn Group.steps(self, now: Step, shared_peak: Step) -> Steps {
  Steps { now, shared_peak, group_peak: @peak.when.step }
}

pub spec fn Group.is_valid(self) -> Bool {
  @owners.is_valid()
    and @total == @owners.holdings().sum(holding => holding.held)
    and @peak.amount == @owners.holdings().sum(holding => holding.at_group_peak(@peak.when.step))
    and @total <= @peak.amount
}

pub spec fn Group.covers(self, nets: Nets) -> Bool {
  every owner, net in nets { @held(owner) + net >= 0 }
}

pub spec fn Group.is_older_than(self, step: Int) -> Bool {
  @peak.when.step < step and every holding in @owners.holdings() { holding.changed < step }
}

pub spec fn Group.total_at_shared_peak(self, shared_peak: Step) -> Int {
  @owners.holdings().sum(holding => holding.at_shared_peak(shared_peak))
}
