// Rests on what the package claims of larger units, and reads them under `must not panic` too.

import whoheld { InUnits, Statement, Tracker }
import ./never_panic/bill

fn in_thousands(statement: Statement) -> InUnits {
  claim result.peak == (statement.peak.amount + 500) / 1000
  claim result.shares.sum(share => share.amount) == result.peak
  claim result.parts.sum(row => row.amount) == result.peak
  claim every group: Text { result.owners_total(group) == result.part_of(group) }
  claim every row in result.parts {
    result.shares.filter(share => share.group == row.group).sum(share => share.amount) == row.amount
  }

  claim every share in result.shares {
    -1000 < share.amount * 1000 - statement.held_at_peak(share.group, share.owner) < 1000
  }

  claim every row in result.parts {
    -1000 < row.amount * 1000 - statement.part_of(row.group) < 1000
  }

  claim statement.has_shares_near(result.shares, 1000)
    and statement.has_parts_near(result.parts, 1000)
  claim if statement.parts_at_peak().sum(row => (row.amount + 500) / 1000) == result.peak {
    statement.has_nearest_parts(result.parts, 1000)
  }

  claim every row in result.parts {
    if statement.sum_of_nearest_shares(row.group, 1000) == row.amount {
      statement.has_nearest_shares(result.shares.filter(share => share.group == row.group), 1000)
    }
  }

  statement.in_units(1000)
}

fn main() {
  var memory = Tracker()
  memory.gain("web", "cache", 2500)
  day = memory.close_period()
  memory.gain("jobs", "backup", 1500)
  for report in [in_thousands(day), bill.for_both(day, memory.statement_so_far(), 1000)] {
    Console.print("peak {report.peak}")
    for share in report.shares { Console.print("  {share.owner} held {share.amount}") }
    for row in report.parts { Console.print("  {row.group}'s part was {row.amount}") }
  }
}
