#!/bin/sh
# A package can be published and added whichever calls it uses, even if it has a `must` line.
set -eu
. importers/helpers.sh

publishes_every_call
ships_with_meter
echo 100 | printed
