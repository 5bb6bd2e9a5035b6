#!/bin/sh
# A program can rest on the claims of larger units, and can read them under `must not panic`.
set -eu
. importers/helpers.sh

new_program
{ echo "must not panic"; as_imported "$package/importers/bill.stet"; } > src/bill.stet
ships "$package/importers/in_units.stet"
printed <<'END'
peak 3
  cache held 3
  web's part was 3
peak 4
  cache held 3
  backup held 1
  web's part was 3
  jobs's part was 1
END
