// Lists shares with the largest first. Equal ones go by name, so that a report doesn't depend on
// the order within a batch.
//
// The shares are sorted as plain rows, and their Texts are only made afterward, in the order that
// the caller will read them.

import ./group { Group }
import ./holding { Holding }
import ./name { Name, Spellings }
import ./peak { Amount }

// What one owner held at a peak.
pub data Share { group: Text, owner: Text, amount: Amount }

type Row { amount: Amount, group: Int, owner: Name }

// The groups have to be in order of name. Owners whose amount is 0 are left out.
pub fn of(groups: [(Str, read Group)], amount_of: pure fn(Holding) -> Amount) -> List<Share> {
  var rows = List<Row>(), spellings = Spellings()
  for group, (_, members) in groups {
    members.owners.each_share(edit spellings, amount_of, (owner, amount) => {
      rows.push(Row { amount, group, owner })
    })
  }

  rows.sort_by_int(row => -row.amount)  // This is stable, so it keeps the groups in order.
  var shares = rows.map(row => Share {
    group: groups[row.group].0,
    owner: spellings.text(row.owner),
    amount: row.amount,
  })

  // That leaves the ties within a group.
  var start = 0
  for end in 1..=rows.size {
    if end < rows.size
        and rows[end].amount == rows[start].amount
        and rows[end].group == rows[start].group {
      continue
    }

    if end - start > 1 { shares[start..end].sort_by(share => share.owner[..]) }
    start = end
  }

  shares
}
