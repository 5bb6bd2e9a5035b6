#!/bin/sh
# A program that saved the package's answers, with an earlier version, can still be released.
set -eu
. importers/helpers.sh

new_program
ships_importer saved_reports
ships_importer saved_statements
