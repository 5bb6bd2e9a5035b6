// A group of owners, with its own total and its own peak.

part proofs/group

import ./batch { Nets }
import ./holding { Holding, Reading, Steps }
import ./name { Name, is_real, names_spell_their_texts }
import ./owners as owning { Owners }
import ./peak { Amount, Peak, Step, When }

pub type Group { pub readonly total: Amount, pub readonly peak: Peak, pub readonly owners: Owners }
  claim @owners.is_valid()
  claim @total == @owners.sum(:now)
  claim @peak.amount == @owners.sum(:group_peak(@peak.when.step))

pub fn Group.new() -> Group {
  claim result.is_empty()

  Group { total: 0, peak: Peak {}, owners: Owners() }
}

pub fn Group.held(self, owner: Str) -> Amount {
  claim result == @amount(owner, :now)

  @owners.get(owner).held
}

pub fn Group.own_peak(self) -> Reading { :group_peak(@peak.when.step) }

pub fn Group.held_at_own_peak(self, owner: Str) -> Amount {
  claim result == @amount(owner, @own_peak())

  @owners.get(owner).at_group_peak(@peak.when.step)
}

pub fn Group.held_at_shared_peak(self, owner: Str, shared_peak: Step) -> Amount {
  claim result == @amount(owner, :shared_peak(shared_peak))

  @owners.get(owner).at_shared_peak(shared_peak)
}

// Here and below, the caller has checked that the total will fit.
pub inline fn Group.gain(edit self, owner: Str, amount: Amount, now: Step, shared_peak: Step) {
  proved require @is_ready_for(now, shared_peak) and @total + amount <= Int.max_value()
  claim @is_partway(old self, now, shared_peak) and @differs_by(old self, owner, amount)

  proof prepare_to_change(self, owner)
  steps = @steps(now, shared_peak)
  if @owners.change_quickly(Name(owner), amount, steps, may_forget: false) is none {
    _ = @owners.change(owner, amount, steps)
  }

  proof owning.sums_follow(@owners, old @owners, owner, amount, steps)
  @total += amount
}

// Returns false, and changes nothing, if the owner holds less than this.
pub inline fn Group.release(
  edit self,
  owner: Str,
  amount: Amount,
  now: Step,
  shared_peak: Step,
) -> Bool {
  proved require @is_ready_for(now, shared_peak)
  claim result == (amount <= (old self).amount(owner, :now))
  claim if result {
    @is_partway(old self, now, shared_peak) and @differs_by(old self, owner, -amount)
  } else {
    identical(self, old self)
  }

  proof prepare_to_change(self, owner)
  steps = @steps(now, shared_peak)
  is_done = @owners.change_quickly(Name(owner), -amount, steps, may_forget: true) is not none
    or @owners.change(owner, -amount, steps)
  proof if is_done {
    owning.sums_follow(@owners, old @owners, owner, -amount, steps)
  }

  if is_done { @total -= amount }
  is_done
}

// Makes a change that `undo` can take back, as Owners.change_in_place does.
pub inline fn Group.change_in_place(
  edit self,
  owner: Str,
  net: Int,
  now: Step,
  shared_peak: Step,
) -> Holding? {
  proved require @is_ready_for(now, shared_peak) and @total + net <= Int.max_value()
  claim if result is some(before) {
    @is_partway(old self, now, shared_peak)
      and @differs_by(old self, owner, net)
      and @can_undo(owner, net, before, old self)
  } else {
    identical(self, old self)
  }

  proof prepare_to_change(self, owner)
  steps = @steps(now, shared_peak)
  before = @owners.change_quickly(Name(owner), net, steps, may_forget: false)
    else try @owners.change_in_place(owner, net, steps)
  proof owning.sums_follow(@owners, old @owners, owner, net, steps)
  @total += net
  before
}

pub fn Group.undo(edit self, owner: Str, net: Int, before: Holding, earlier: ProofOnly<Group>) {
  proved require @can_undo(owner, net, before, earlier)
  claim identical(self, earlier)

  @owners.undo(owner, before, proof_only(earlier.owners))
  @total -= net
}

// None of the changes above looks for a new peak, since it may be only part of a batch.
pub inline fn Group.end_update(edit self, now: When) {
  proved require @owners.is_older_than(now.step + 1)
  claim @ends(old self, now)

  // A new peak's shares are what's held now, so they add up to it.
  proof owning.sums_at_latest_step(@owners, now.step)
  @peak.observe(@total, now)
}

// Changes what several owners hold at once, and only then looks for a new peak. The caller has
// checked that the changes can be accepted.
pub fn Group.change_all(edit self, nets: Nets, now: When, shared_peak: Step) {
  proved require @is_ready_for(now.step, shared_peak) and @can_accept(nets)
  claim @follows(old self, now, shared_peak) and @total == old @total + nets.values().sum()
  claim every name: Text {
    @amount(name, :now) == (old self).amount(name, :now) + (nets.get(name) else 0)
  }

  proof owners_end_within_total(self, nets)
  steps = @steps(now.step, shared_peak)
  var total = i128(@total)
  for owner, net in nets {
    // Partway through, the owners may hold more in all than an Int can.
    invariant @owners.is_ready_for(steps) and total == @owners.sum(:now)
    invariant have_same_shares(@owners, old @owners, steps)
    invariant every name: Text {
      @owners.holding_of(name).held
        == (old self).amount(name, :now) + if _rest.has(name) { 0 } else { nets.get(name) else 0 }
    }

    spec before = @owners
    if not @owners.change(owner, Int(net), steps) { never }
    proof owning.sums_follow(@owners, before, owner, net, steps)
    total += net
  }

  @total = Amount(total)
  @end_update(now)
}

inline fn Group.steps(self, now: Step, shared_peak: Step) -> Steps {
  Steps { now, shared_peak, group_peak: @peak.when.step }
}

pub spec fn Group.amount(self, owner: Str, reading: Reading) -> Int {
  @owners.holding_of(owner).amount(reading)
}

pub spec fn Group.total_at_shared_peak(self, shared_peak: Step) -> Int {
  @owners.sum(:shared_peak(shared_peak))
}

pub spec fn Group.is_empty(self) -> Bool {
  @total == 0
    and @peak == Peak {}
    and @is_older_than(1)
    and every owner: Text { @owners.holding_of(owner) == Holding {} }
}

pub spec fn Group.is_within_peak(self) -> Bool { @total <= @peak.amount }

pub spec fn Group.is_older_than(self, step: Int) -> Bool {
  @peak.when.step < step and @owners.is_older_than(step)
}

// The owners may have changed in this step already, but neither peak has.
pub spec fn Group.is_ready_for(self, now: Step, shared_peak: Step) -> Bool {
  @owners.is_older_than(now + 1) and @peak.when.step < now and shared_peak < now
}

pub spec fn Group.covers(self, nets: Nets) -> Bool {
  every owner, net in nets { @amount(owner, :now) + net >= 0 }
}

pub spec fn Group.can_accept(self, nets: Nets) -> Bool {
  @covers(nets) and @total + nets.values().sum() <= Int.max_value()
}

// One owner's amount has changed by `net`, and nobody else's has.
pub spec fn Group.differs_by(self, before: Group, owner: Str, net: Int) -> Bool {
  @total == before.total + net and every name: Text {
    @amount(name, :now) == before.amount(name, :now) + if name == owner { net } else { 0 }
  }
}

// In the middle of an update, amounts may have changed, but the peaks and their shares haven't.
pub spec fn Group.is_partway(self, before: Group, now: Step, shared_peak: Step) -> Bool {
  @is_ready_for(now, shared_peak)
    and @peak == before.peak
    and have_same_shares(@owners, before.owners, Steps {
      now,
      shared_peak,
      group_peak: @peak.when.step,
    })
}

spec fn have_same_shares(a: Owners, b: Owners, steps: Steps) -> Bool {
  (shared, own) = (Reading.shared_peak(steps.shared_peak), Reading.group_peak(steps.group_peak))
  a.sum(shared) == b.sum(shared) and a.sum(own) == b.sum(own) and every owner: Text {
    a.holding_of(owner).amount(shared) == b.holding_of(owner).amount(shared)
      and a.holding_of(owner).amount(own) == b.holding_of(owner).amount(own)
  }
}

// The group has looked for a new peak, and done nothing else.
pub spec fn Group.ends(self, before: Group, now: When) -> Bool {
  identical(@owners, before.owners)
    and @total == before.total
    and @peak
      == if @total > before.peak.amount { Peak { amount: @total, when: now } } else { before.peak }
}

// What every update does to a group, whether or not it names that group.
pub spec fn Group.follows(self, before: Group, now: When, shared_peak: Step) -> Bool {
  @is_older_than(now.step + 1)
    and @peak_follows(before, now)
    and @total_at_shared_peak(shared_peak) == before.total_at_shared_peak(shared_peak)
    and every owner: Text {
      @amount(owner, :shared_peak(shared_peak)) == before.amount(owner, :shared_peak(shared_peak))
    }
}

// A higher total is the group's new peak, with what each owner holds now as its shares. Any other
// total, even a tie, leaves the peak and its shares as they were.
pub spec fn Group.peak_follows(self, before: Group, now: When) -> Bool {
  if @total > before.peak.amount {
    @peak == Peak { amount: @total, when: now }
      and every owner: Text { @amount(owner, @own_peak()) == @amount(owner, :now) }
  } else {
    @peak == before.peak and every owner: Text {
      @amount(owner, @own_peak()) == before.amount(owner, @own_peak())
    }
  }
}

// `earlier` became this group by one change in place, and `before` is the holding that it replaced.
pub spec fn Group.can_undo(self, owner: Str, net: Int, before: Holding, earlier: Group) -> Bool {
  opaque
  @owners.is_edit_of(earlier.owners, owner)
    and before == earlier.owners.holding_of(owner)
    and @total == earlier.total + net
    and @peak == earlier.peak
}
