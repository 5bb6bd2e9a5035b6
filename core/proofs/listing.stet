// What a listing's rows stand for, and why sorting them loses and repeats none.

part of listing

spec fn are_real(groups: [Str]) -> Bool {
  every group in groups { is_real(group) }
}

spec fn share_of(row: PackedRow, groups: [Str], spellings: Spellings) -> Share {
  require are_real(groups)

  group = groups.get(row.group) else ""
  Share { group, owner: spellings.text_of(row.owner), amount: row.amount }
}

spec fn shares_of(rows: [PackedRow], groups: [Str], spellings: Spellings) -> [Share] {
  require are_real(groups)

  rows.map(row => share_of(row, groups, spellings))
}

// A text that isn't packed can only be taken once, so no two rows may stand for the same one.
spec fn can_spell(rows: [PackedRow], groups: [Str], spellings: Spellings) -> Bool {
  (every row in rows { 0 <= row.group < groups.size and spellings.knows(row.owner) })
    and every name: Name { name.is_valid() or rows.count(row => row.owner == name) <= 1 }
}

proof fn order_is_ignored(
  rows: [PackedRow],
  listed: [PackedRow],
  groups: [Str],
  spellings: Spellings,
) {
  require are_real(groups) and is_permutation(rows, listed) and can_spell(listed, groups, spellings)
  claim can_spell(rows, groups, spellings)
  claim is_permutation(shares_of(rows, groups, spellings), shares_of(listed, groups, spellings))
}
