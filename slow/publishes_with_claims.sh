#!/bin/sh
# A package that makes every call can be published and added even if it has a claim of its own, which
# gives publishing far more to prove.
set -eu
. importers/helpers.sh

publishes_every_call "$package/importers/meter_claim.stet"
ships_with_meter 'calling.peak_in_shares(tracker.statement_so_far())[0].amount'
echo 50 | printed
