// A claim of a package's own, which rests on one of a statement's. The scripts add it to a meter
// that makes every call.

import whoheld { Statement }

pub fn peak_in_shares(statement: Statement) -> List<whoheld.Share> {
  claim result.sum(share => share.amount) == statement.peak.amount

  statement.shares_at_peak()
}
