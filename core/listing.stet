// Lists shares with the largest first. Equal ones go by name, so that a report doesn't depend on
// the order within a batch.
//
// The shares are sorted as plain rows, and their Texts are only made afterward, in the order that
// the caller will read them.

part proofs/listing

import ./name { Name, Spellings, is_real }
import ./peak { Amount }
import ./rows { Row }

// What one owner held at a peak.
pub data Share { group: Text, owner: Text, amount: Amount }

pub Share is Row {
  spec fn who(self) -> (Str, Str) { (@group, @owner) }
  fn figure(self) -> Amount { @amount }
  fn set_figure(edit self, figure: Amount) { @amount = figure }
}

// `group` is a position among the listing's groups.
type PackedRow { amount: Amount, group: Int, owner: Name }

pub type Listing { groups: [Str], rows: List<PackedRow>, spellings: Spellings }
  claim can_spell(@rows, @groups, @spellings)

// The groups have to be in order of name, and their shares have to be added in that order.
pub inline fn Listing.new(groups: [Str]) -> Listing {
  claim result.group_names() == groups and every share: Share { result.times(share) == 0 }

  Listing { groups, rows: [], spellings: Spellings() }
}

// Here and below, an owner whose amount is 0 is left out.
pub inline fn Listing.add_packed(edit self, group: Int, owner: Name, amount: Amount) {
  proved require @has_group(group) and owner.is_valid()
  claim @adds(old self, group, owner.spelling(), amount)

  if amount > 0 { @rows.push(PackedRow { amount, group, owner }) }
}

pub inline fn Listing.add(edit self, group: Int, owner: Str, amount: Amount) {
  proved require @has_group(group)
  claim @adds(old self, group, owner, amount)

  if amount == 0 { return }
  name = @spellings.add(owner)
  prove shares_of(@rows, @groups, @spellings) == shares_of(@rows, @groups, old @spellings)
  @rows.push(PackedRow { amount, group, owner: name })
}

pub fn Listing.largest_first(take self) -> List<Share> {
  claim every share: Share { result.count_of(share) == @times(share) }

  groups = @groups
  var rows = take @rows, spellings = take @spellings
  spec listed = rows
  rows.sort_by_int(row => -row.amount)  // This is stable, so it keeps the groups in order.

  // That leaves the ties within a group. Packed names can be compared as they are.
  are_all_packed = spellings.is_empty()
  ties = ties_in(rows)
  if are_all_packed {
    for (start, end) in ties { rows[start..end].sort_by(row => row.owner.sort_key()) }
  }

  proof order_is_ignored(rows, listed, groups, spellings)
  var shares = spell_out(rows, groups, spellings)
  spec spelled = shares
  if not are_all_packed {
    for (start, end) in ties {
      invariant shares.size == spelled.size and is_permutation(shares, spelled)

      shares[start..end].sort_by(share => share.owner[..])
    }
  }

  shares
}

inline fn spell_out(rows: [PackedRow], groups: [Str], take spellings: Spellings) -> List<Share> {
  proved require can_spell(rows, groups, spellings)
  claim result == shares_of(rows, groups, spellings)

  spec whole = spellings
  var shares = List<Share>()
  shares.reserve(rows.size)
  for at, row in rows {
    invariant shares.size == at
      and every i in 0..at { shares[i] == share_of(rows[i], groups, whole) }
    invariant every i in at..rows.size {
      spellings.knows(rows[i].owner)
        and spellings.text_of(rows[i].owner) == whole.text_of(rows[i].owner)
    }

    owner = spellings.take_text(row.owner)
    shares.push(Share { group: groups[row.group], owner, amount: row.amount })
  }

  shares
}

// Returns where each run of rows with the same amount and group starts and ends, if it has several.
fn ties_in(rows: [PackedRow]) -> List<(Int, Int)> {
  claim every (start, end) in result { 0 <= start <= end <= rows.size }

  var ties = List<(Int, Int)>(), start = 0
  for at, row in rows {
    if row.amount == rows[start].amount and row.group == rows[start].group { continue }
    if at - start > 1 { ties.push((start, at)) }
    start = at
  }

  if rows.size - start > 1 { ties.push((start, rows.size)) }
  ties
}

// How many times a share has been added.
pub spec fn Listing.times(self, share: Share) -> Int {
  shares_of(@rows, @groups, @spellings).count_of(share)
}

pub spec fn Listing.group_names(self) -> [Str] { @groups }
pub spec fn Listing.has_group(self, group: Int) -> Bool { 0 <= group < @groups.size }
pub spec fn Listing.has_groups_of(self, before: Listing) -> Bool { @groups == before.groups }

// Whether this is the share of an owner in that group, who has that amount.
pub spec fn Listing.is_for(self, share: Share, group: Int, amount: Int) -> Bool {
  @has_group(group) and share.group == @groups[group] and share.amount == amount and amount > 0
}

pub spec fn Listing.adds(self, before: Listing, group: Int, owner: Str, amount: Int) -> Bool {
  @has_groups_of(before) and every share: Share {
    @times(share)
      == before.times(share) + Int(share.owner == owner and @is_for(share, group, amount))
  }
}
