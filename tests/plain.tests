// The package as it was before it was tuned, without its proofs or comments. comparison.tests
// checks that the two give the same answers. They share only the types of those answers. Closing
// came later, and is written here from its rule.

import whoheld { Amount, Change, GroupPeak, Peak, Refusal, Share, Shortfall, Step, When }

const sweep_slack = 16

pub type Tracker {
  groups: Map<Text, Group>,
  pub readonly total: Amount,
  pub readonly peak: Peak,
  pub readonly step: Step,
}

pub fn Tracker.new() -> Tracker { Tracker { groups: Map(), total: 0, peak: Peak {}, step: 0 } }

pub fn Tracker.gain(edit self, group: Str, owner: Str, amount: Amount, time: Moment? = none)
    fails Refusal {
  if amount > Int.max_value() - @total { fail :total_too_large }
  @change(group, owner, amount, time)
}

pub fn Tracker.release(edit self, group: Str, owner: Str, amount: Amount) fails Refusal {
  held = @held(group, owner)
  if amount > held {
    fail :not_held(Shortfall { group, owner, short_by: amount - held })
  }

  @change(group, owner, -amount, none)
}

fn Tracker.change(edit self, group: Str, owner: Str, net: Int, time: Moment?) {
  @step += 1
  now = When { step: @step, time }
  @groups.get_or_insert(group, Group()).change(owner, net, now, @peak.when.step)
  @total += net
  @peak = peak_after(@peak, @total, now)
}

pub fn Tracker.apply(edit self, changes: [Change], time: Moment? = none) fails Refusal {
  plan = nets_by_group(changes)
  if @first_shortfall(plan) is some(shortfall) { fail :not_held(shortfall) }
  total = Amount.of(@total + total_net(changes)) else fail :total_too_large

  @step += 1
  now = When { step: @step, time }
  change_groups(edit @groups, plan, now, @peak.when.step)
  @total = total
  @peak = peak_after(@peak, @total, now)
}

pub fn Tracker.close_period(edit self, time: Moment?) {
  @step += 1
  now = When { step: @step, time }
  @peak = Peak { amount: @total, when: now }
  @groups.retain((_, members) => members.total > 0)
  for _, edit members in @groups { members.peak = Peak { amount: members.total, when: now } }
}

fn change_groups(
  edit groups: Map<Text, Group>,
  plan: Map<Text, Nets>,
  now: When,
  shared_peak: Step,
) {
  for group, nets in plan {
    groups.get_or_insert(group, Group()).change_all(nets, now, shared_peak)
  }
}

fn Tracker.first_shortfall(self, plan: Map<Text, Nets>) -> Shortfall? {
  for group, nets in plan {
    for owner, net in nets {
      left = @held(group, owner) + net
      if left < 0 { return Shortfall { group, owner, short_by: -left } }
    }
  }

  none
}

pub fn Tracker.held(self, group: Str, owner: Str) -> Amount {
  @groups.get(group)?.held(owner) else 0
}

pub fn Tracker.held_at_peak(self, group: Str, owner: Str) -> Amount {
  @groups.get(group)?.held_at_shared_peak(owner, @peak.when.step) else 0
}

pub fn Tracker.held_at_group_peak(self, group: Str, owner: Str) -> Amount {
  @groups.get(group)?.held_at_own_peak(owner) else 0
}

pub fn Tracker.group_total(self, group: Str) -> Amount { @groups.get(group)?.total else 0 }

pub fn Tracker.group_peak(self, group: Str) -> Peak { @groups.get(group)?.peak else Peak {} }

pub fn Tracker.shares_at_peak(self) -> List<Share> {
  var shares = List<Share>()
  for group, members in @groups {
    shares.append(members.shares_at_shared_peak(group, @peak.when.step))
  }

  largest_first(shares)
}

pub fn Tracker.shares_at_group_peak(self, group: Str) -> List<Share> {
  members = @groups.get(group) else return []
  largest_first(members.shares_at_own_peak(group))
}

fn largest_first(take shares: List<Share>) -> List<Share> {
  shares.sort_by(share => (-share.amount, share.group[..], share.owner[..]))
  shares
}

pub fn Tracker.group_peaks(self) -> List<GroupPeak> {
  var rows = @groups.map((group, members) => GroupPeak { group, peak: members.peak })
  rows.retain(row => row.peak.amount > 0)
  rows.sort_by(row => (-row.peak.amount, row.group[..]))
  rows
}

pub fn Tracker.saved_by_sharing(self) -> i128 {
  var separate = i128(0)
  for _, members in @groups { separate += members.peak.amount }
  separate - @peak.amount
}

type Group { owners: Map<Text, Holding>, kept_by_last_sweep: Size = 0, total: Amount, peak: Peak }

fn Group.new() -> Group { Group { owners: Map(), total: 0, peak: Peak {} } }

fn Group.held(self, owner: Str) -> Amount { @owners.get(owner)?.held else 0 }

fn Group.held_at_own_peak(self, owner: Str) -> Amount {
  @owners.get(owner)?.at_group_peak(@peak.when.step) else 0
}

fn Group.held_at_shared_peak(self, owner: Str, shared_peak: Step) -> Amount {
  @owners.get(owner)?.at_shared_peak(shared_peak) else 0
}

fn Group.shares_at_own_peak(self, group: Str) -> List<Share> {
  @shares(group, holding => holding.at_group_peak(@peak.when.step))
}

fn Group.shares_at_shared_peak(self, group: Str, shared_peak: Step) -> List<Share> {
  @shares(group, holding => holding.at_shared_peak(shared_peak))
}

fn Group.shares(self, group: Str, amount_of: pure fn(Holding) -> Amount) -> List<Share> {
  var shares = List<Share>()
  for owner, holding in @owners {
    amount = amount_of(holding)
    if amount > 0 { shares.push(Share { group, owner, amount }) }
  }

  shares
}

fn Group.change(edit self, owner: Str, net: Int, now: When, shared_peak: Step) {
  require net >= 0 or @held(owner) + net >= 0

  @sweep_if_due(shared_peak)
  edit holding = @owners.get_or_insert(owner, Holding())
  holding.set(holding.held + net, now.step, shared_peak, @peak.when.step)
  @total += net
  @peak = peak_after(@peak, @total, now)
}

fn Group.change_all(edit self, nets: Nets, now: When, shared_peak: Step) {
  @sweep_if_due(shared_peak)
  var total = i128(@total)
  for owner, net in nets {
    edit holding = @owners.get_or_insert(owner, Holding())
    holding.set(Amount(holding.held + net), now.step, shared_peak, @peak.when.step)
    total += net
  }

  @total = Amount(total)
  @peak = peak_after(@peak, @total, now)
}

fn Group.sweep_if_due(edit self, shared_peak: Step) {
  if @owners.size < 2 * @kept_by_last_sweep + sweep_slack { return }
  group_peak = @peak.when.step
  @owners.retain((_, holding) => not holding.is_idle(shared_peak, group_peak))
  @owners.shrink_to_fit()
  @kept_by_last_sweep = @owners.size
}

type Holding {
  held: Amount,
  changed: Step,
  saved_for_shared_peak: Amount,
  saved_for_group_peak: Amount,
}

fn Holding.new() -> Holding {
  Holding { held: 0, changed: 0, saved_for_shared_peak: 0, saved_for_group_peak: 0 }
}

fn Holding.at_shared_peak(self, shared_peak: Step) -> Amount {
  if @changed > shared_peak { @saved_for_shared_peak } else { @held }
}

fn Holding.at_group_peak(self, group_peak: Step) -> Amount {
  if @changed > group_peak { @saved_for_group_peak } else { @held }
}

fn Holding.is_idle(self, shared_peak: Step, group_peak: Step) -> Bool {
  @held == 0 and @at_shared_peak(shared_peak) == 0 and @at_group_peak(group_peak) == 0
}

fn Holding.set(edit self, held: Amount, now: Step, shared_peak: Step, group_peak: Step) {
  if @changed <= shared_peak { @saved_for_shared_peak = @held }
  if @changed <= group_peak { @saved_for_group_peak = @held }
  @held = held
  @changed = now
}

type Nets = Map<Text, i128>

fn nets_by_group(changes: [Change]) -> Map<Text, Nets> {
  var groups = Map<Text, Nets>()
  for at, change in changes {
    match change {
      :gain(group, owner, amount) => add(edit groups, group, owner, amount)
      :release(group, owner, amount) => add(edit groups, group, owner, -amount)
    }
  }

  groups
}

fn add(edit groups: Map<Text, Nets>, group: Str, owner: Str, net: Int) {
  edit nets = groups.get_or_insert(group, Map())
  nets.get_or_insert(owner, 0) += net
}

fn total_net(changes: [Change]) -> i128 {
  changes.sum(change => match change {
    :gain(_, _, amount) => i128(amount)
    :release(_, _, amount) => -i128(amount)
  })
}

fn peak_after(peak: Peak, total: Amount, now: When) -> Peak {
  if total > peak.amount { Peak { amount: total, when: now } } else { peak }
}
