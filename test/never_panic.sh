#!/bin/sh
# Every call that's outside the accepted limits can be shipped under `must not panic`, in a program
# and in a package.
set -eu
. importers/helpers.sh

calls_that_never_panic > "$work/allowed"
{ echo "must not panic"; module_calling < "$work/allowed"; } > "$work/reads.stet"
program_running ./reads > "$work/in_a_program.stet"
program_running local/meter > "$work/in_a_package.stet"

new_program
as_imported "$work/reads.stet" > src/reads.stet
ships "$work/in_a_program.stet"
rm src/reads.stet

new_package
publishes "$work/reads.stet"
cd "$work/program"
passes stet add "$work/meter" local/meter
ships "$work/in_a_package.stet"
