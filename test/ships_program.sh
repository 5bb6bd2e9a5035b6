#!/bin/sh
# A program that imports the package can be proved and released, and gives the right answers.
set -eu
. importers/helpers.sh

new_program
ships_importer gain_and_release
ships_importer tracker_calls
