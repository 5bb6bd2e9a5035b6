#!/bin/sh
# A program that saved the package's answers, with an earlier version, can still be released.
set -eu
. importers/helpers.sh

new_program
for program in saved_reports saved_statements; do
  rm -rf saved
  cp -r "$package/importers/$program" saved
  ships "$package/importers/$program.stet"
  echo true | printed
done
