#!/bin/sh
# Every call that's outside the accepted limits can be shipped under `must not panic`, in a program
# and in a package.
set -eu
. importers/helpers.sh

calls_that_never_panic > "$work/allowed"
module_calling < "$work/allowed" > "$work/calls.stet"
program_running ./calls > "$work/in_a_program.stet"
program_running local/meter > "$work/in_a_package.stet"

new_program
ships_importer tracker_reads
rm -r src/never_panic

never_panicking "$work/calls.stet" > src/calls.stet
ships "$work/in_a_program.stet"
mv src/calls.stet "$work/never_panics.stet"

new_package
publishes "$work/never_panics.stet"
cd "$work/program"
passes stet add "$work/meter" local/meter
ships "$work/in_a_package.stet"
