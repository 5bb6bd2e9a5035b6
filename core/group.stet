// A group of owners, with its own total and its own peak.

import ../proofs/sums { parts_end_within_whole }
import ./batch { Nets }
import ./holding { Holding }
import ./peak { Amount, Peak, Step, When }

// A few idle owners aren't worth a sweep.
const sweep_slack = 16

pub type Group {
  owners: Map<Text, Holding>,
  kept_by_last_sweep: Size = 0,
  pub readonly total: Amount,
  pub readonly peak: Peak,
}
  claim @total == @owners.values().sum(holding => holding.held)
  claim @peak.amount == @owners.values().sum(holding => holding.at_group_peak(@peak.when.step))
  claim @total <= @peak.amount

// What one owner held at a peak.
pub data Share { group: Text, owner: Text, amount: Amount }

pub fn Group.new() -> Group { Group { owners: Map(), total: 0, peak: Peak {} } }

pub fn Group.held(self, owner: Str) -> Amount {
  claim result <= @total

  @owners.get(owner)?.held else 0
}

pub fn Group.held_at_own_peak(self, owner: Str) -> Amount {
  @owners.get(owner)?.at_group_peak(@peak.when.step) else 0
}

pub fn Group.held_at_shared_peak(self, owner: Str, shared_peak: Step) -> Amount {
  @owners.get(owner)?.at_shared_peak(shared_peak) else 0
}

// A group doesn't store its own name, so the caller passes the one to put in the shares.
pub fn Group.shares_at_own_peak(self, group: Str) -> List<Share> {
  claim result.sum(share => share.amount) == @peak.amount
  claim every share: Share {
    result.has(share)
      == (share.group == group
        and share.amount > 0
        and share.amount == @held_at_own_peak(share.owner))
  }

  @shares(group, holding => holding.at_group_peak(@peak.when.step))
}

pub fn Group.shares_at_shared_peak(self, group: Str, shared_peak: Step) -> List<Share> {
  claim result.sum(share => share.amount) == @total_at_shared_peak(shared_peak)
  claim every share: Share {
    result.has(share)
      == (share.group == group
        and share.amount > 0
        and share.amount == @held_at_shared_peak(share.owner, shared_peak))
  }

  @shares(group, holding => holding.at_shared_peak(shared_peak))
}

fn Group.shares(self, group: Str, amount_of: pure fn(Holding) -> Amount) -> List<Share> {
  claim result.sum(share => share.amount) == @owners.values().sum(holding => amount_of(holding))
  claim every share: Share {
    result.has(share)
      == (share.group == group
        and @owners.get(share.owner) is some(found)
        and share.amount > 0
        and share.amount == amount_of(found))
  }

  var shares = List<Share>()
  for owner, holding in @owners {
    invariant shares.sum(share => share.amount)
        + _rest.entry_list().sum(entry => amount_of(entry.value))
      == @owners.values().sum(each => amount_of(each))
    invariant every share: Share {
      shares.has(share)
        == (share.group == group
          and not _rest.has(share.owner)
          and @owners.get(share.owner) is some(found)
          and share.amount > 0
          and share.amount == amount_of(found))
    }

    amount = amount_of(holding)
    if amount > 0 { shares.push(Share { group, owner, amount }) }
  }

  shares
}

// Changes what one owner holds. The caller has checked that the change can be accepted.
pub fn Group.change(edit self, owner: Str, net: Int, now: When, shared_peak: Step) {
  require net >= 0 or @held(owner) + net >= 0  // Unlike those below, this binds tests too.
  proved require @is_older_than(now.step) and shared_peak < now.step
  proved require @held(owner) + net >= 0 and @total + net <= Int.max_value()
  claim every name: Text {
    @held(name) == (old self).held(name) + if name == owner { net } else { 0 }
  }

  claim @total == old @total + net
  claim @follows(old self, now, shared_peak)

  @sweep_if_due(shared_peak)
  edit holding = @owners.get_or_insert(owner, Holding())
  holding.set(holding.held + net, now.step, shared_peak, @peak.when.step)
  @total += net
  @peak = @peak.after(@total, now)
}

// Changes what several owners hold at once, and only then looks for a new peak.
pub fn Group.change_all(edit self, nets: Nets, now: When, shared_peak: Step) {
  proved require @is_older_than(now.step) and shared_peak < now.step
  proved require @can_accept(nets)
  claim every name: Text {
    @held(name) == (old self).held(name) + (nets.get(name) else 0)
  }

  claim @total == old @total + nets.values().sum()
  claim @follows(old self, now, shared_peak)

  @sweep_if_due(shared_peak)
  proof parts_end_within_whole(@owners, holding => holding.held, nets, net => net)
  prove every owner, net in nets { @held(owner) + net <= Int.max_value() }
  var total = i128(@total)
  for owner, net in nets {
    invariant total == @owners.values().sum(holding => holding.held)
    invariant total + _rest.entry_list().sum(entry => entry.value) == @total + nets.values().sum()
    invariant every name: Text {
      holding_in(@owners, name).held
        == (old self).held(name) + if _rest.has(name) { 0 } else { nets.get(name) else 0 }
    }

    invariant every _, holding in @owners { holding.changed <= now.step }
    invariant have_same_shares(@owners, old @owners, shared_peak, @peak.when.step)

    edit holding = @owners.get_or_insert(owner, Holding())
    holding.set(Amount(holding.held + net), now.step, shared_peak, @peak.when.step)
    total += net
  }

  @total = Amount(total)
  @peak = @peak.after(@total, now)
}

// Forgets the owners who hold nothing and have no share in either peak, so that short-lived ones
// don't pile up. Waiting until the map has doubled keeps the cost per update constant.
fn Group.sweep_if_due(edit self, shared_peak: Step) {
  claim @total == old @total and @peak == old @peak
  claim every owner: Text { @held(owner) == (old self).held(owner) }
  claim have_same_shares(@owners, old @owners, shared_peak, @peak.when.step)
  claim every owner, holding in @owners { (old @owners).get(owner) == holding }

  if @owners.size < 2 * @kept_by_last_sweep + sweep_slack { return }
  group_peak = @peak.when.step
  @owners.retain((_, holding) => not holding.is_idle(shared_peak, group_peak))
  @owners.shrink_to_fit()  // Otherwise each later sweep would pay for the map's largest size.
  @kept_by_last_sweep = @owners.size
}

pub spec fn Group.covers(self, nets: Nets) -> Bool {
  every owner, net in nets { @held(owner) + net >= 0 }
}

pub spec fn Group.can_accept(self, nets: Nets) -> Bool {
  @covers(nets) and @total + nets.values().sum() <= Int.max_value()
}

pub spec fn Group.is_older_than(self, step: Int) -> Bool {
  @peak.when.step < step and every _, holding in @owners { holding.changed < step }
}

pub spec fn Group.total_at_shared_peak(self, shared_peak: Step) -> Int {
  @owners.values().sum(holding => holding.at_shared_peak(shared_peak))
}

// What every update does to a group, whether or not it names that group.
pub spec fn Group.follows(self, before: Group, now: When, shared_peak: Step) -> Bool {
  @peak_follows(before, now)
    and @keeps_shared_peak(before, shared_peak)
    and @is_older_than(now.step + 1)
}

// A higher total is the group's new peak, with what each owner holds now as its
// shares. Any other total, even a tie, leaves the peak and its shares as they were.
pub spec fn Group.peak_follows(self, before: Group, now: When) -> Bool {
  if @total > before.peak.amount {
    @peak.amount == @total
      and @peak.when == now
      and every owner: Text { @held_at_own_peak(owner) == @held(owner) }
  } else {
    @peak == before.peak
      and every owner: Text { @held_at_own_peak(owner) == before.held_at_own_peak(owner) }
  }
}

pub spec fn Group.keeps_shared_peak(self, before: Group, shared_peak: Step) -> Bool {
  @total_at_shared_peak(shared_peak) == before.total_at_shared_peak(shared_peak)
    and every owner: Text {
      @held_at_shared_peak(owner, shared_peak) == before.held_at_shared_peak(owner, shared_peak)
    }
}

spec fn holding_in(owners: Map<Text, Holding>, owner: Str) -> Holding {
  owners.get(owner) else Holding()
}

spec fn have_same_shares(
  a: Map<Text, Holding>,
  b: Map<Text, Holding>,
  shared_peak: Step,
  group_peak: Step,
) -> Bool {
  a.values().sum(holding => holding.at_shared_peak(shared_peak))
      == b.values().sum(holding => holding.at_shared_peak(shared_peak))
    and a.values().sum(holding => holding.at_group_peak(group_peak))
      == b.values().sum(holding => holding.at_group_peak(group_peak))
    and every owner: Text {
      holding_in(a, owner).at_shared_peak(shared_peak)
          == holding_in(b, owner).at_shared_peak(shared_peak)
        and holding_in(a, owner).at_group_peak(group_peak)
          == holding_in(b, owner).at_group_peak(group_peak)
    }
}

// Why a new record needn't visit anyone: the shares at the latest step are what's held now.
pub proof fn shares_at_latest_step(members: Group, step: Step) {
  require members.is_older_than(step + 1)
  claim members.total_at_shared_peak(step) == members.total
  claim every owner: Text {
    members.held_at_shared_peak(owner, step) == members.held(owner)
  }
}

pub proof fn ends_at_least_empty(members: Group, nets: Nets) {
  require members.covers(nets)
  claim members.total + nets.values().sum() >= 0

  parts_end_within_whole(members.owners, holding => holding.held, nets, net => net)
}
