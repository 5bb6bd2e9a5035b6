#!/bin/sh
# A package can be published and added whichever calls it uses, even if it has a `must` line.
set -eu
. importers/helpers.sh

calls > "$work/all"
{ echo "must only panic explicitly"; module_calling < "$work/all"; } > "$work/every_call.stet"
program_running local/meter > "$work/main.stet"

new_package
publishes "$work/every_call.stet"

# This program uses both packages itself.
new_program
passes stet add "$work/meter" local/meter
ships "$work/main.stet"
