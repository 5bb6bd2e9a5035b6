#!/bin/sh
# A program that saved the package's answers before it had periods can still be released.
set -eu
. importers/helpers.sh

new_program
cp -r "$package/importers/saved_reports" saved
ships "$package/importers/saved_reports.stet"
echo true | printed
