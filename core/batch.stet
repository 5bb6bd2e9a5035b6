// Reduces a batch of simultaneous changes to its end result.

import ./peak { Amount }

// Each case holds a group's name, an owner's name and an amount.
pub type Change = gain(Text, Text, Amount) | release(Text, Text, Amount)

// Returns the group, the owner, and what the owner gains, which is negative for a release.
pub inline fn Change.parts(self) -> (Str, Str, Int) {
  match self {
    :gain(group, owner, amount) => (group, owner, amount)
    :release(group, owner, amount) => (group, owner, -amount)
  }
}

// What each of a group's owners gains, less what it releases. Part of a batch may add up to more
// than an Int holds, even if the whole of it doesn't.
pub type Nets = Map<Text, i128>

// Returns the nets of each group that the batch names.
pub fn nets_by_group(changes: [Change]) -> Map<Text, Nets> {
  claim every group: Text, owner: Text {
    net_in(result, group, owner) == net_of_owner(changes, group, owner)
  }

  claim sum_of_nets(result) == net_of_all(changes)

  var groups = Map<Text, Nets>()
  for at, change in changes {
    invariant every group: Text, owner: Text {
      net_in(groups, group, owner) == net_of_owner(changes[..at], group, owner)
    }

    (group, owner, net) = change.parts()
    add(edit groups, group, owner, net)
  }

  groups
}

fn add(edit groups: Map<Text, Nets>, group: Str, owner: Str, net: Int) {
  proved require i128.min_value() <= net_in(groups, group, owner) + net <= i128.max_value()
  claim every any_group: Text, any_owner: Text {
    net_in(groups, any_group, any_owner) - net_in(old groups, any_group, any_owner)
      == if any_group == group and any_owner == owner { net } else { 0 }
  }

  claim sum_of_nets(groups) == sum_of_nets(old groups) + net

  edit nets = groups.get_or_insert(group, Map())
  spec before = nets
  nets.get_or_insert(owner, 0) += net
  prove nets.values().sum() == before.values().sum() + net
}

// Returns how much the batch adds to the shared total.
pub fn total_net(changes: [Change]) -> i128 {
  claim result == net_of_all(changes)

  changes.sum(change => match change {
    :gain(_, _, amount) => i128(amount)
    :release(_, _, amount) => -i128(amount)
  })
}

pub spec fn net_in(groups: Map<Text, Nets>, group: Str, owner: Str) -> Int {
  groups.get(group)?.get(owner) else 0
}

pub spec fn sum_of_nets(groups: Map<Text, Nets>) -> Int {
  groups.values().sum(nets => nets.values().sum())
}

pub spec fn net_of_owner(changes: [Change], group: Str, owner: Str) -> Int {
  claim -changes.size * Int.max_value() <= result <= changes.size * Int.max_value() by {
    sum_bounds(
      changes,
      change => effect_on(change, group, owner),
      -Int.max_value(),
      Int.max_value(),
    )
  }

  changes.sum(change => effect_on(change, group, owner))
}

spec fn effect_on(change: Change, group: Str, owner: Str) -> Int {
  match change {
    :gain(its_group, its_owner, amount) if its_group == group and its_owner == owner => amount
    :release(its_group, its_owner, amount) if its_group == group and its_owner == owner => -amount
    else => 0
  }
}

pub spec fn Change.net(self) -> Int {
  match self {
    :gain(_, _, amount) => amount
    :release(_, _, amount) => -amount
  }
}

pub spec fn net_of_all(changes: [Change]) -> Int { changes.sum(change => change.net()) }
