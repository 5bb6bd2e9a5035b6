#!/bin/sh
# A program's own claims can rest on anything that the package claims.
set -eu
. importers/helpers.sh

new_program
ships_importer own_claim
ships_importer tracker_claims
ships_importer period_claims
ships_importer unit_claims
