#!/bin/sh
# The package's claims are proved for an importer from nothing. A user has neither this machine's
# cache, which keeps a proof through edits, nor proofs/found, which `stet add` doesn't copy.
set -eu
. importers/helpers.sh

new_program
passes stet prove deps --fresh
ships "$package/importers/every_claim.stet" --fresh
ships "$package/importers/every_period_claim.stet" --fresh
{ echo "must not panic"; as_imported "$package/importers/bill.stet"; } > src/bill.stet
ships "$package/importers/in_units.stet" --fresh
