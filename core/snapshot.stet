// What each of a group's owners held at one moment, copied out so that nothing later changes it.

part proofs/snapshot

import ./breakdown
import ./group { Group }
import ./holding { Reading }
import ./listing { Share }
import ./peak { Amount }
import ./proofs/lists { each_is_listed_once }

// The owners are in a breakdown's order, and those who held nothing are left out.
pub type Snapshot { pub readonly total: Amount, pub readonly by_owner: Map<Text, Amount> }
  claim @total == @by_owner.values().sum()
  claim every _, amount in @by_owner { amount > 0 }

pub Snapshot is Equal

pub fn Snapshot.new(members: Group, reading: Reading) -> Snapshot {
  proved require members.owners.sum(reading) <= Int.max_value()
  claim result.total == members.owners.sum(reading)
  claim every owner: Text { result.held(owner) == members.amount(owner, reading) }

  // Only the owners' names are kept, so there's no need to copy the group's into each share.
  shares = breakdown.of_group("", members, reading)
  proof each_owner_is_listed_once(shares, members, reading)
  var by_owner = Map<Text, Amount>(), total: Amount = 0
  by_owner.reserve(shares.size)
  for at, share in shares {
    invariant total == by_owner.values().sum() and total == shares[..at].sum(done => done.amount)
    invariant every owner: Text {
      by_owner.has(owner) == shares[..at].any(done => done.owner == owner)
    }

    invariant every owner, amount in by_owner {
      amount > 0 and amount == members.amount(owner, reading)
    }

    by_owner[share.owner] = share.amount
    total += share.amount
  }

  Snapshot { total, by_owner }
}

pub fn Snapshot.held(self, owner: Str) -> Amount { @by_owner.get(owner) else 0 }

pub fn Snapshot.listed(self, group: Str) -> List<Share> {
  claim result.sum(share => share.amount) == @total
  claim every share: Share {
    result.count_of(share)
      == Int(share.group == group and share.amount > 0 and share.amount == @held(share.owner))
  }

  shares = @by_owner.map((owner, amount) => Share { group, owner, amount })
  proof each_is_listed_once(shares)
  shares
}
