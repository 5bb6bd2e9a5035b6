#!/bin/sh
# Every call that's outside the accepted limits can be shipped under `must not panic`, in a program
# and in a package.
set -eu
. importers/helpers.sh

calls_that_never_panic > "$work/allowed"
module_calling < "$work/allowed" > "$work/calls.stet"
never_panicking "$work/calls.stet" > "$work/never_panics.stet"
program_running ./never_panics > "$work/in_a_program.stet"

new_program
cp "$work/never_panics.stet" src/
ships "$work/in_a_program.stet"

new_program
ships_importer tracker_reads

new_package
publishes "$work/never_panics.stet"
ships_with_meter
