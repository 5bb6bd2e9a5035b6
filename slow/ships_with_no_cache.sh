#!/bin/sh
# The package's claims are proved for an importer from nothing. A user has neither this machine's
# cache, which keeps a proof through edits, nor proofs/found, which `stet add` doesn't copy.
set -eu
. importers/helpers.sh

new_program
passes stet prove deps --fresh
ships_importer tracker_claims --fresh
ships_importer period_claims --fresh
ships_importer unit_claims --fresh
