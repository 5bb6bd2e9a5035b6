// A group of owners, with its own total and its own peak.

import ./batch { Nets }
import ./holding { Holding }
import ./peak { Amount, Peak, Step, When }

// A few idle owners aren't worth a sweep.
const sweep_slack = 16

pub type Group {
  owners: Map<Text, Holding>,
  kept_by_last_sweep: Size = 0,
  pub readonly total: Amount,
  pub readonly peak: Peak,
}

// What one owner held at a peak.
pub data Share { group: Text, owner: Text, amount: Amount }

pub fn Group.new() -> Group { Group { owners: Map(), total: 0, peak: Peak {} } }

pub fn Group.held(self, owner: Str) -> Amount {
  tested claim if @is_valid() { result <= @total }

  @owners.get(owner)?.held else 0
}

pub fn Group.held_at_own_peak(self, owner: Str) -> Amount {
  @owners.get(owner)?.at_group_peak(@peak.when.step) else 0
}

pub fn Group.held_at_shared_peak(self, owner: Str, shared_peak: Step) -> Amount {
  @owners.get(owner)?.at_shared_peak(shared_peak) else 0
}

// A group doesn't store its own name, so the caller passes the one to put in the shares.
pub fn Group.shares_at_own_peak(self, group: Str) -> List<Share> {
  tested claim if @is_valid() { result.sum(share => share.amount) == @peak.amount }
  tested claim every share: Share {
    result.has(share)
      == (share.group == group
        and share.amount > 0
        and share.amount == @held_at_own_peak(share.owner))
  }

  @shares(group, holding => holding.at_group_peak(@peak.when.step))
}

pub fn Group.shares_at_shared_peak(self, group: Str, shared_peak: Step) -> List<Share> {
  tested claim result.sum(share => share.amount) == @total_at_shared_peak(shared_peak)
  tested claim every share: Share {
    result.has(share)
      == (share.group == group
        and share.amount > 0
        and share.amount == @held_at_shared_peak(share.owner, shared_peak))
  }

  @shares(group, holding => holding.at_shared_peak(shared_peak))
}

fn Group.shares(self, group: Str, amount_of: pure fn(Holding) -> Amount) -> List<Share> {
  tested claim result.sum(share => share.amount)
    == @owners.values().sum(holding => amount_of(holding))
  tested claim every share: Share {
    result.has(share)
      == (share.group == group
        and @owners.get(share.owner) is some(found)
        and share.amount > 0
        and share.amount == amount_of(found))
  }

  var shares = List<Share>()
  for owner, holding in @owners {
    amount = amount_of(holding)
    if amount > 0 { shares.push(Share { group, owner, amount }) }
  }

  shares
}

// Changes what one owner holds. The caller has checked that the change can be accepted.
pub fn Group.change(edit self, owner: Str, net: Int, now: When, shared_peak: Step) {
  require net >= 0 or @held(owner) + net >= 0

  @sweep_if_due(shared_peak)
  edit holding = @owners.get_or_insert(owner, Holding())
  holding.set(holding.held + net, now.step, shared_peak, @peak.when.step)
  @total += net
  @peak = @peak.after(@total, now)
}

// Changes what several owners hold at once, and only then looks for a new peak.
pub fn Group.change_all(edit self, nets: Nets, now: When, shared_peak: Step) {
  @sweep_if_due(shared_peak)
  var total = i128(@total)
  for owner, net in nets {
    edit holding = @owners.get_or_insert(owner, Holding())
    holding.set(Amount(holding.held + net), now.step, shared_peak, @peak.when.step)
    total += net
  }

  @total = Amount(total)
  @peak = @peak.after(@total, now)
}

// Forgets the owners who hold nothing and have no share in either peak, so that short-lived ones
// don't pile up. Waiting until the map has doubled keeps the cost per update constant.
fn Group.sweep_if_due(edit self, shared_peak: Step) {
  tested claim @total == old @total and @peak == old @peak
  tested claim every owner: Text { @held(owner) == (old self).held(owner) }
  tested claim have_same_shares(@owners, old @owners, shared_peak, @peak.when.step)
  tested claim every owner, holding in @owners { (old @owners).get(owner) == holding }

  if @owners.size < 2 * @kept_by_last_sweep + sweep_slack { return }
  group_peak = @peak.when.step
  @owners.retain((_, holding) => not holding.is_idle(shared_peak, group_peak))
  @owners.shrink_to_fit()  // Otherwise each later sweep would pay for the map's largest size.
  @kept_by_last_sweep = @owners.size
}

pub spec fn Group.is_valid(self) -> Bool {
  @total == @owners.values().sum(holding => holding.held)
    and @peak.amount == @owners.values().sum(holding => holding.at_group_peak(@peak.when.step))
    and @total <= @peak.amount
}

pub spec fn Group.covers(self, nets: Nets) -> Bool {
  every owner, net in nets { @held(owner) + net >= 0 }
}

pub spec fn Group.is_older_than(self, step: Int) -> Bool {
  @peak.when.step < step and every _, holding in @owners { holding.changed < step }
}

pub spec fn Group.total_at_shared_peak(self, shared_peak: Step) -> Int {
  @owners.values().sum(holding => holding.at_shared_peak(shared_peak))
}

spec fn holding_in(owners: Map<Text, Holding>, owner: Str) -> Holding {
  owners.get(owner) else Holding()
}

spec fn have_same_shares(
  a: Map<Text, Holding>,
  b: Map<Text, Holding>,
  shared_peak: Step,
  group_peak: Step,
) -> Bool {
  a.values().sum(holding => holding.at_shared_peak(shared_peak))
      == b.values().sum(holding => holding.at_shared_peak(shared_peak))
    and a.values().sum(holding => holding.at_group_peak(group_peak))
      == b.values().sum(holding => holding.at_group_peak(group_peak))
    and every owner: Text {
      holding_in(a, owner).at_shared_peak(shared_peak)
          == holding_in(b, owner).at_shared_peak(shared_peak)
        and holding_in(a, owner).at_group_peak(group_peak)
          == holding_in(b, owner).at_group_peak(group_peak)
    }
}
