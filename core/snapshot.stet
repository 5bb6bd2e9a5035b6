// What each of a group's owners held at one moment, copied out so that nothing later changes it.

import ./breakdown
import ./group { Group }
import ./holding { Reading }
import ./listing { Share }
import ./peak { Amount }

// The owners are in a breakdown's order, and those who held nothing are left out.
pub type Snapshot { pub readonly total: Amount, pub readonly by_owner: Map<Text, Amount> }
  claim @total == @by_owner.values().sum()
  claim every _, amount in @by_owner { amount > 0 }

pub Snapshot is Equal

pub fn Snapshot.new(members: Group, reading: Reading) -> Snapshot {
  proved require members.owners.sum(reading) <= Int.max_value()
  claim result.total == members.owners.sum(reading)
  claim every owner: Text { result.held(owner) == members.amount(owner, reading) }

  // Only the owners' names are kept, so there's no need to copy the group's into each share.
  shares = breakdown.of_group("", members, reading)
  var by_owner = Map<Text, Amount>()
  by_owner.reserve(shares.size)
  for share in shares { by_owner[share.owner] = share.amount }
  Snapshot { total: shares.sum(share => share.amount), by_owner }
}

pub fn Snapshot.held(self, owner: Str) -> Amount { @by_owner.get(owner) else 0 }

pub fn Snapshot.listed(self, group: Str) -> List<Share> {
  claim result.sum(share => share.amount) == @total
  claim every share: Share {
    result.count_of(share)
      == Int(share.group == group and share.amount > 0 and share.amount == @held(share.owner))
  }

  @by_owner.map((owner, amount) => Share { group, owner, amount })
}
