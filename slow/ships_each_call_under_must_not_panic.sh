#!/bin/sh
# Ships each call that's outside the accepted limits alone, under `must not panic`.
set -eu
. importers/helpers.sh

calls_that_never_panic > "$work/allowed"
new_program
while read -r call; do
  echo "$call" | module_calling > "$work/calls.stet"
  never_panicking "$work/calls.stet" > src/calls.stet
  program_running ./calls > "$work/${call%%(*}.stet"
  ships "$work/${call%%(*}.stet"
done < "$work/allowed"
