#!/bin/sh
# A package that makes every call can be published and added even if it has a claim of its own, which
# gives publishing far more to prove.
set -eu
. importers/helpers.sh

calls > "$work/all"
{
  echo "must only panic explicitly"
  module_calling < "$work/all"
  cat <<'END'

pub fn peak_in_shares(statement: Statement) -> List<whoheld.Share> {
  claim result.sum(share => share.amount) == statement.peak.amount

  statement.shares_at_peak()
}
END
} > "$work/every_call.stet"
cat > "$work/main.stet" <<'END'
import local/meter
import whoheld { Tracker }

fn main() {
  var tracker = Tracker()
  var statement = tracker.statement_so_far()
  meter.run(edit tracker, edit statement, tracker.statement_so_far())
  Console.print("{meter.peak_in_shares(tracker.statement_so_far())[0].amount}")
}
END

new_package
publishes "$work/every_call.stet"

# This program uses both packages itself.
new_program
passes stet add "$work/meter" local/meter
ships "$work/main.stet"
echo 30 | printed
