// Why a list that has each share once adds up to its peak.

part of breakdown

proof fn one_group_adds_up(shares: [Share], name: Str, members: Group, reading: Reading) {
  require is_real(name) and lists_group(shares, name, members, reading)
  claim shares.sum(share => share.amount) == members.owners.sum(reading)

  names = shares.map(share => share.owner)
  prove every share in shares { share.group == name and has_share(members, share, reading) }
  no_share_is_repeated(shares)
  prove every owner: Text { names.has(owner) or members.amount(owner, reading) == 0 } by {
    amount = members.owners.holding_of(owner).amount(reading)
    prove amount == 0 or shares.has(Share { group: name, owner, amount })
  }

  owning.some_are_within_sum(members.owners, names, reading)
  sum_same(shares, share => share.amount, share => members.owners.amount_of(share.owner, reading))
}

pub proof fn no_share_is_repeated(shares: [Share]) {
  require every share: Share { shares.count_of(share) <= 1 }
  claim shares.all_distinct(share => share)

  if shares.size > 0 { no_share_is_repeated(shares[..shares.size - 1]) }
}

proof fn all_add_up(shares: [Share], groups: Groups, shared_peak: Step) {
  require lists_all(shares, groups, :shared_peak(shared_peak))
  claim shares.sum(share => share.amount) == groups.total_at_shared_peak(shared_peak)

  prove every name, members in groups.by_name {
    given_to(shares, name) == members.total_at_shared_peak(shared_peak)
  } by {
    one_group_adds_up(
      shares.filter(share => share.group == name),
      name,
      members,
      :shared_peak(shared_peak),
    )
  }

  add_up_by_group(shares, groups.by_name)
}

proof fn add_up_by_group(shares: [Share], groups: Map<Text, Group>) {
  require every share in shares { groups.has(share.group) }
  claim shares.sum(share => share.amount)
    == groups.entry_list().sum(entry => given_to(shares, entry.key))

  if shares.last() is some(last) and groups.position(last.group) is some(at) {
    others = shares[..shares.size - 1]
    add_up_by_group(others, groups)

    // The last share only adds to its own group.
    sum_differs_at(
      groups.entry_list(),
      at,
      entry => given_to(shares, entry.key),
      entry => given_to(others, entry.key),
    )
  }
}
