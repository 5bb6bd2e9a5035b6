// A period's groups. One is only added when it holds something, and none is ever removed, so each
// keeps its position.

part proofs/groups

import ./batch { Change, Nets, net_in, net_of_all, net_of_owner, sum_of_nets }
import ./group as grouping { Group }
import ./holding { Holding }
import ./name as naming { Name, names_spell_their_texts }
import ./peak { Amount, Step, When }
import ./proofs/maps { figure_in, is_edit_at, sum_of_named }
import ./shortcuts { Shortcuts }

// An importer's `must not panic` can't use a type's claims. So what keeps `get` in range is a
// `where`, with a short claim of the range on each function that finds a position.
pub type Groups { pub readonly by_name: Map<Text, Group>, shortcuts: Shortcuts }
  where shortcuts.names.size == by_name.size
  claim every at, entry in @by_name.entry_list() { @shortcuts.names[at] == Name(entry.key) }

pub fn Groups.new() -> Groups {
  claim result.by_name.is_empty()

  Groups { by_name: Map(), shortcuts: Shortcuts() }
}

inline fn Groups.find(self, name: Str) -> Int? {
  claim result == @by_name.position(name)

  proof names_spell_their_texts()
  @shortcuts.find_at_once(Name(name)) else @search(name)
}

fn Groups.search(self, name: Str) -> Int? {
  claim result == @by_name.position(name)
  claim if result is some(position) { 0 <= position < @by_name.size }

  proof names_spell_their_texts()
  (if naming.fits(name) { @shortcuts.find(Name(name)) } else { none }) else @by_name.position(name)
}

inline fn Groups.find_or_add(edit self, name: Str) -> Int {
  claim @by_name.position(name) == result and @reads_as(old self) and @only_adds(old self, name)

  @find(name) else @add(name)
}

fn Groups.add(edit self, name: Str) -> Int {
  proved require not @by_name.has(name)
  claim @by_name.position(name) == result and @reads_as(old self) and @only_adds(old self, name)

  proof empty_has_no_shares(Group())
  @shortcuts.push(name)
  @by_name.position_or_insert(name, Group())
}

// Adds a group that already has its owners.
pub fn Groups.add_whole(edit self, name: Str, take members: Group) {
  proved require not @by_name.has(name)
  claim identical(@by_name.get(name), members) and @total() == (old self).total() + members.total
  claim every other: Text {
    other == name or identical(@by_name.get(other), (old self).by_name.get(other))
  }

  @shortcuts.push(name)
  @by_name[name] = members
}

pub fn Groups.get(self, name: Str) -> read Group? {
  claim identical(result, @by_name.get(name))

  @by_name.value_at(try @find(name))
}

// Makes a gain as a whole update. Here and below, the caller has checked that the total will fit.
pub inline fn Groups.gain(
  edit self,
  group: Str,
  owner: Str,
  amount: Amount,
  now: When,
  shared_peak: Step,
) {
  proved require @is_settled(now.step, shared_peak) and @total() + amount <= Int.max_value()
  claim @follows(old self, now, shared_peak) and @differs_by(old self, group, owner, amount)
  claim @only_adds_holders(old self)

  if amount == 0 { return }
  position = @find_or_add(group)
  spec found = self
  edit members = @by_name.value_at(position)
  members.gain(owner, amount, now.step, shared_peak)
  members.end_update(now)
  prove @only_changes(found, group, shared_peak)
  proof follows_if_one_does(self, old self, group, now, shared_peak)
}

// Makes a release as a whole update. Returns false, and changes nothing, if the owner is short.
pub inline fn Groups.release(
  edit self,
  group: Str,
  owner: Str,
  amount: Amount,
  now: Step,
  shared_peak: Step,
) -> Bool {
  proved require @is_settled(now, shared_peak) and amount > 0
  claim result == (amount <= (old self).group(group).amount(owner, :now))
  claim if result {
    @follows(old self, When { step: now }, shared_peak)
      and @differs_by(old self, group, owner, -amount)
      and @has_groups_of(old self)
  } else {
    identical(self, old self)
  }

  position = @find(group) else return false
  is_done = @by_name.value_at(position).release(owner, amount, now, shared_peak)
  proof if is_done {
    follows_if_one_does(self, old self, group, When { step: now }, shared_peak)
  }

  is_done
}

// Makes a change that `undo` can take back, as Group.change_in_place does. Returns the holding as
// it was, and whether the group is now above its peak.
pub inline fn Groups.change_in_place(
  edit self,
  group: Str,
  owner: Str,
  net: Int,
  now: Step,
  shared_peak: Step,
) -> (Holding, Bool)? {
  proved require @is_ready_for(now, shared_peak) and @total() + net <= Int.max_value()
  claim if result is some((before, is_above_peak)) {
    @is_partway(old self, now, shared_peak)
      and @differs_by(old self, group, owner, net)
      and @has_groups_of(old self)
      and @can_undo(group, owner, net, before, old self)
      and is_above_peak == (@group(group).total > @group(group).peak.amount)
  } else {
    identical(self, old self)
  }

  edit members = @by_name.value_at(try @find(group))
  before = try members.change_in_place(owner, net, now, shared_peak)
  (before, members.total > members.peak.amount)
}

pub inline fn Groups.undo(
  edit self,
  group: Str,
  owner: Str,
  net: Int,
  before: Holding,
  earlier: ProofOnly<Groups>,
) {
  proved require @can_undo(group, owner, net, before, earlier)
  claim identical(self, earlier)

  position = @find(group) else never
  @by_name.value_at(position).undo(owner, net, before, proof_only(earlier.group(group)))
}

// Makes a gain that's part of a batch, so it doesn't look for a new peak.
pub inline fn Groups.gain_partway(
  edit self,
  group: Str,
  owner: Str,
  amount: Amount,
  now: Step,
  shared_peak: Step,
) {
  proved require @is_ready_for(now, shared_peak) and @total() + amount <= Int.max_value()
  claim @is_partway(old self, now, shared_peak) and @differs_by(old self, group, owner, amount)
  claim @only_adds_holders(old self)

  if amount == 0 { return }
  position = @find_or_add(group)
  @by_name.value_at(position).gain(owner, amount, now, shared_peak)
}

// Looks for a new peak in one group, once all of a batch's changes have been made.
pub inline fn Groups.end_update(edit self, group: Str, now: When) {
  proved require @group(group).owners.is_older_than(now.step + 1)
  claim @group(group).ends((old self).group(group), now) and @has_sums_of(old self)
  claim @has_groups_of(old self)
  claim every other: Text {
    other == group or identical(@group(other), (old self).group(other))
  }

  if @find(group) is some(position) { @by_name.value_at(position).end_update(now) }
}

// Makes a batch by what each owner gains in all. Each group is visited once, so none sees a partial
// result.
pub fn Groups.change_all(edit self, plan: Map<Text, Nets>, now: When, shared_peak: Step) {
  proved require @is_settled(now.step, shared_peak)
  proved require @covers(plan) and @total() + sum_of_nets(plan) <= Int.max_value()
  claim @follows(old self, now, shared_peak) and @total() == (old self).total() + sum_of_nets(plan)
  claim every group: Text, owner: Text {
    @held(group, owner) == (old self).held(group, owner) + net_in(plan, group, owner)
  }

  claim @only_adds_holders(old self)

  proof groups_end_within_total(self, plan)
  proof settled_groups_follow(self, now, shared_peak)
  for group, nets in plan {
    invariant every name: Text {
      (members, was) = (@group(name), (old self).group(name))
      if plan.has(name) and not _rest.has(name) {
        members.follows(was, now, shared_peak) and every owner: Text {
          members.amount(owner, :now) == was.amount(owner, :now) + net_in(plan, name, owner)
        }
      } else {
        identical(members, was)
      }
    }

    invariant @total() + _rest.entry_list().sum(entry => entry.value.values().sum())
      == (old self).total() + sum_of_nets(plan)
    invariant @total_at_shared_peak(shared_peak) == (old self).total_at_shared_peak(shared_peak)
    invariant @only_adds_holders(old self)

    @change_group(group, nets, now, shared_peak)
  }
}

inline fn Groups.change_group(edit self, group: Str, nets: Nets, now: When, shared_peak: Step) {
  spec was = (old self).group(group)
  proved require was.is_ready_for(now.step, shared_peak) and was.can_accept(nets)
  proved require was.is_within_peak()
  claim @only_changes(old self, group, shared_peak) and @group(group).follows(was, now, shared_peak)
  claim @group(group).total == was.total + nets.values().sum()
  claim every owner: Text {
    @held(group, owner) == was.amount(owner, :now) + (nets.get(owner) else 0)
  }

  claim @only_adds_holders(old self)

  if nets.all((_, net) => net == 0) { return }
  position = @find_or_add(group)
  spec found = self
  @by_name.value_at(position).change_all(nets, now, shared_peak)
  prove @only_changes(found, group, shared_peak)
}

// A group that has never been used is the same as an empty one.
pub spec fn Groups.group(self, name: Str) -> Group { @by_name.get(name) else Group() }

pub spec fn Groups.held(self, group: Str, owner: Str) -> Int { @group(group).amount(owner, :now) }

pub spec fn Groups.total(self) -> Int { @by_name.values().sum(members => members.total) }

pub spec fn Groups.total_at_shared_peak(self, shared_peak: Step) -> Int {
  @by_name.values().sum(members => members.total_at_shared_peak(shared_peak))
}

pub spec fn Groups.has_sums_of(self, before: Groups) -> Bool {
  @total() == before.total() and every step: Step {
    @total_at_shared_peak(step) == before.total_at_shared_peak(step)
  }
}

spec fn Groups.reads_as(self, before: Groups) -> Bool {
  @has_sums_of(before) and every name: Text { identical(@group(name), before.group(name)) }
}

pub spec fn Groups.has_groups_of(self, before: Groups) -> Bool {
  every name: Text { @by_name.has(name) == before.by_name.has(name) }
}

spec fn Groups.only_adds(self, before: Groups, group: Str) -> Bool {
  every name: Text {
    name == group or @by_name.has(name) == before.by_name.has(name)
  }
}

// Each group that's new holds something.
pub spec fn Groups.only_adds_holders(self, before: Groups) -> Bool {
  every name: Text {
    not @by_name.has(name) or before.by_name.has(name) or @group(name).total > 0
  }
}

// No other group has changed, and nor has this one's share in the shared peak.
spec fn Groups.only_changes(self, before: Groups, group: Str, shared_peak: Step) -> Bool {
  @total() - @group(group).total == before.total() - before.group(group).total
    and @total_at_shared_peak(shared_peak) == before.total_at_shared_peak(shared_peak)
    and every other: Text {
      other == group or identical(@group(other), before.group(other))
    }
}

// The last update is over, and the one at step `now` hasn't begun.
pub spec fn Groups.is_settled(self, now: Int, shared_peak: Step) -> Bool {
  shared_peak < now and every name: Text {
    @group(name).is_older_than(now) and @group(name).is_within_peak()
  }
}

pub spec fn Groups.is_ready_for(self, now: Step, shared_peak: Step) -> Bool {
  every name: Text { @group(name).is_ready_for(now, shared_peak) }
}

pub spec fn Groups.covers(self, plan: Map<Text, Nets>) -> Bool {
  every group, nets in plan { @group(group).covers(nets) }
}

// One owner's amount has changed by `net`, and nobody else's has.
pub spec fn Groups.differs_by(self, before: Groups, group: Str, owner: Str, net: Int) -> Bool {
  @total() == before.total() + net and every name: Text {
    @group(name).differs_by(before.group(name), owner, if name == group { net } else { 0 })
  }
}

// Each owner's amount has changed by its gains less its releases.
pub spec fn Groups.differs_by_batch(self, before: Groups, changes: [Change]) -> Bool {
  @total() == before.total() + net_of_all(changes) and every group: Text, owner: Text {
    @held(group, owner) == before.held(group, owner) + net_of_owner(changes, group, owner)
  }
}

pub spec fn Groups.is_partway(self, before: Groups, now: Step, shared_peak: Step) -> Bool {
  @total_at_shared_peak(shared_peak) == before.total_at_shared_peak(shared_peak)
    and every name: Text {
      @group(name).is_partway(before.group(name), now, shared_peak)
    }
}

pub spec fn Groups.follows(self, before: Groups, now: When, shared_peak: Step) -> Bool {
  @total_at_shared_peak(shared_peak) == before.total_at_shared_peak(shared_peak)
    and every name: Text { @group(name).follows(before.group(name), now, shared_peak) }
}

// `earlier` became these groups by one change in place, which replaced the holding `before`.
pub spec fn Groups.can_undo(
  self,
  group: Str,
  owner: Str,
  net: Int,
  before: Holding,
  earlier: Groups,
) -> Bool {
  opaque
  identical(@shortcuts, earlier.shortcuts)
    and earlier.by_name.position(group) is some(at)
    and @by_name.position(group) == at
    and is_edit_at(@by_name, earlier.by_name, at)
    and @group(group).can_undo(owner, net, before, earlier.group(group))
}
