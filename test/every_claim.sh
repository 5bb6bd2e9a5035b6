#!/bin/sh
# A program can rest on anything that the package claims. It's proved afresh, since a user has
# neither this machine's cache nor proofs/found, which `stet add` doesn't copy.
set -eu
. importers/helpers.sh

new_program
ships "$package/importers/every_claim.stet" --fresh
printed <<'END'
cache held 30
backup held 5
2 groups saved 5
END
