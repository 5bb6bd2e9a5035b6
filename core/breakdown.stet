// Lists shares with the largest first. Equal ones go by name, so that a report doesn't depend on
// the order within a batch.
//
// The shares are sorted as plain rows, and their Texts are only made afterward, in the order that
// the caller will read them.

import ./group { Group }
import ./holding { Holding }
import ./name { Name, Spellings }
import ./peak { Amount }

// What one owner held at a peak.
pub data Share { group: Text, owner: Text, amount: Amount }

type Row { amount: Amount, group: Int, owner: Name }

// The groups have to be in order of name. Owners whose amount is 0 are left out.
pub fn of(groups: [(Str, read Group)], amount_of: pure fn(Holding) -> Amount) -> List<Share> {
  var rows = List<Row>(), spellings = Spellings()
  for group, (_, members) in groups {
    members.owners.each_share(edit spellings, amount_of, (owner, amount) => {
      rows.push(Row { amount, group, owner })
    })
  }

  rows.sort_by_int(row => -row.amount)  // This is stable, so it keeps the groups in order.

  // That leaves the ties within a group. Packed names can be compared as they are.
  are_all_packed = spellings.is_empty()
  ties = ties_in(rows)
  if are_all_packed {
    for (start, end) in ties { rows[start..end].sort_by(row => row.owner.sort_key()) }
  }

  var shares = rows.map(row => Share {
    group: groups[row.group].0,
    owner: spellings.take_text(row.owner),
    amount: row.amount,
  })

  if not are_all_packed {
    for (start, end) in ties { shares[start..end].sort_by(share => share.owner[..]) }
  }

  shares
}

// Returns where each run of rows with the same amount and group starts and ends, if it has several.
fn ties_in(rows: [Row]) -> List<(Int, Int)> {
  var ties = List<(Int, Int)>(), start = 0
  for at, row in rows {
    if row.amount == rows[start].amount and row.group == rows[start].group { continue }
    if at - start > 1 { ties.push((start, at)) }
    start = at
  }

  if rows.size - start > 1 { ties.push((start, rows.size)) }
  ties
}
