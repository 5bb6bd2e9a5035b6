#!/bin/sh
# Ships each call that's outside the accepted limits alone, under `must not panic`.
set -eu
. importers/helpers.sh

calls_that_never_panic > "$work/allowed"
new_program
while read -r call; do
  { echo "must not panic"; echo "$call" | module_calling; } > "$work/reads.stet"
  as_imported "$work/reads.stet" > src/reads.stet
  program_running ./reads > "$work/${call%%(*}.stet"
  ships "$work/${call%%(*}.stet"
done < "$work/allowed"
