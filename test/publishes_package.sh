#!/bin/sh
# A package that's built on this one can be published, and a program can add that and be released.
set -eu
. importers/helpers.sh

new_package
publishes "$package/importers/meter.stet"

new_program "$work/meter" local/meter
ships_importer uses_meter
