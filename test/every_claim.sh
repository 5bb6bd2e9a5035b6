#!/bin/sh
# A program can rest on anything that the package claims.
set -eu
. importers/helpers.sh

new_program
ships "$package/importers/every_claim.stet"
printed <<'END'
cache held 30
backup held 5
2 groups saved 5
END
