// Lists who held a peak.

part proofs/breakdown

import ./group { Group }
import ./groups { Groups }
import ./holding { Reading }
import ./listing { Listing, Share }
import ./name { is_real }
import ./owners as owning
import ./peak { Step }
import ./rows { given_to }

pub fn of_all(groups: Groups, shared_peak: Step) -> List<Share> {
  spec reading = Reading.shared_peak(shared_peak)
  claim lists_all(result, groups, reading)
  claim result.sum(share => share.amount) == groups.total_at_shared_peak(shared_peak)

  sorted_groups = sorted_by_name(groups)
  names = sorted_groups.map(((name, _)) => name)
  var listing = Listing(names)
  for at, (_, members) in sorted_groups {
    invariant listing.group_names() == names
    invariant every share: Share {
      is_done = names[..at].has(share.group)
      listing.times(share) == Int(is_done and has_share(groups.group(share.group), share, reading))
    }

    members.owners.list(edit listing, at, :shared_peak(shared_peak))
  }

  shares = listing.largest_first()
  proof all_add_up(shares, groups, shared_peak)
  shares
}

fn sorted_by_name(groups: Groups) -> List<(Str, read Group)> {
  claim result.all_distinct(((name, _)) => name)
  claim every (name, members) in result { identical(groups.by_name.get(name), members) }
  claim every name, _ in groups.by_name { result.any(((listed, _)) => listed == name) }

  var pairs = List<(Str, read Group)>()
  for name, members in groups.by_name {
    invariant pairs.all_distinct(((listed, _)) => listed)

    pairs.push((name, members))
  }

  pairs.sort_by(((name, _)) => name)
  pairs
}

pub fn of_group(name: Str, members: Group, reading: Reading) -> List<Share> {
  claim lists_group(result, name, members, reading)
  claim result.sum(share => share.amount) == members.owners.sum(reading)

  names = [name]
  var listing = Listing(names)
  members.owners.list(edit listing, 0, reading)
  shares = listing.largest_first()
  proof one_group_adds_up(shares, name, members, reading)
  shares
}

spec fn has_share(members: Group, share: Share, reading: Reading) -> Bool {
  share.amount > 0 and share.amount == members.amount(share.owner, reading)
}

// Each share is listed once, and nothing else is.
spec fn lists_all(shares: [Share], groups: Groups, reading: Reading) -> Bool {
  every share: Share {
    shares.count_of(share) == Int(has_share(groups.group(share.group), share, reading))
  }
}

pub spec fn lists_group(shares: [Share], name: Str, members: Group, reading: Reading) -> Bool {
  every share: Share {
    shares.count_of(share) == Int(share.group == name and has_share(members, share, reading))
  }
}
