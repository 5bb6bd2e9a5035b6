// Why a group's breakdown can be kept by its owners' names.

part of snapshot

proof fn each_owner_is_listed_once(shares: [Share], members: Group, reading: Reading) {
  require breakdown.lists_group(shares, "", members, reading)
  claim shares.all_distinct(share => share.owner)
  claim every share in shares {
    share.amount > 0 and share.amount == members.amount(share.owner, reading)
  }

  claim every owner: Text {
    members.amount(owner, reading) == 0 or shares.any(share => share.owner == owner)
  } by {
    amount = members.owners.holding_of(owner).amount(reading)
    prove amount == 0 or shares.has(Share { group: "", owner, amount })
  }

  breakdown.no_share_is_repeated(shares)
}
