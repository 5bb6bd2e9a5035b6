// A group of owners, with its own total and its own peak.

import ./batch { Nets }
import ./holding { Holding, Steps }
import ./name { Name }
import ./owners { Owners }
import ./peak { Amount, Peak, Step, When }

pub type Group { pub readonly total: Amount, pub readonly peak: Peak, pub readonly owners: Owners }

pub fn Group.new() -> Group { Group { total: 0, peak: Peak {}, owners: Owners() } }

pub fn Group.held(self, owner: Str) -> Amount { @owners.get(owner).held }

pub fn Group.held_at_own_peak(self, owner: Str) -> Amount {
  @owners.get(owner).at_group_peak(@peak.when.step)
}

pub fn Group.held_at_shared_peak(self, owner: Str, shared_peak: Step) -> Amount {
  @owners.get(owner).at_shared_peak(shared_peak)
}

// Here and below, the caller has checked that the total will fit.
pub inline fn Group.gain(edit self, owner: Str, amount: Amount, now: Step, shared_peak: Step) {
  steps = @steps(now, shared_peak)
  if @owners.change_quickly(Name(owner), amount, steps, may_forget: false) is none {
    _ = @owners.change(owner, amount, steps)
  }

  @total += amount
}

// Returns false, and changes nothing, if the owner holds less than this.
pub inline fn Group.release(
  edit self,
  owner: Str,
  amount: Amount,
  now: Step,
  shared_peak: Step,
) -> Bool {
  steps = @steps(now, shared_peak)
  is_done = @owners.change_quickly(Name(owner), -amount, steps, may_forget: true) is not none
    or @owners.change(owner, -amount, steps)
  if is_done { @total -= amount }
  is_done
}

// Makes a change that `undo` can take back, as Owners.change_in_place does.
pub inline fn Group.change_in_place(
  edit self,
  owner: Str,
  net: Int,
  now: Step,
  shared_peak: Step,
) -> Holding? {
  steps = @steps(now, shared_peak)
  before = @owners.change_quickly(Name(owner), net, steps, may_forget: false)
    else try @owners.change_in_place(owner, net, steps)
  @total += net
  before
}

pub fn Group.undo(edit self, owner: Str, net: Int, before: Holding) {
  @owners.undo(owner, before, proof_only(@owners))
  @total -= net
}

// None of the changes above looks for a new peak, since it may be only part of a batch.
pub inline fn Group.end_update(edit self, now: When) { @peak.observe(@total, now) }

// Changes what several owners hold at once, and only then looks for a new peak. The caller has
// checked that the changes can be accepted.
pub fn Group.change_all(edit self, nets: Nets, now: When, shared_peak: Step) {
  var total = i128(@total)
  for owner, net in nets {
    if not @owners.change(owner, Int(net), @steps(now.step, shared_peak)) {
      panic("a batch is checked for shortfalls before it's made")
    }

    total += net
  }

  @total = Amount(total)
  @end_update(now)
}

inline fn Group.steps(self, now: Step, shared_peak: Step) -> Steps {
  Steps { now, shared_peak, group_peak: @peak.when.step }
}

pub spec fn Group.is_valid(self) -> Bool {
  @owners.is_valid()
    and @total == @owners.holdings().sum(holding => holding.held)
    and @peak.amount == @owners.holdings().sum(holding => holding.at_group_peak(@peak.when.step))
    and @total <= @peak.amount
}

pub spec fn Group.covers(self, nets: Nets) -> Bool {
  every owner, net in nets { @held(owner) + net >= 0 }
}

pub spec fn Group.is_older_than(self, step: Int) -> Bool {
  @peak.when.step < step and every holding in @owners.holdings() { holding.changed < step }
}

pub spec fn Group.total_at_shared_peak(self, shared_peak: Step) -> Int {
  @owners.holdings().sum(holding => holding.at_shared_peak(shared_peak))
}
