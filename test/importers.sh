#!/bin/sh
# A program that imports the package can be proved and released, and gives the right answers.
set -eu
. importers/helpers.sh

# Prints the lines of README.md's block in this language.
readme_block() {
  sed -n "/^\`\`\`$1\$/,/^\`\`\`\$/p" "$package/README.md" | sed '1d;$d'
}

new_program

readme_block stet > "$work/readme.stet"
ships "$work/readme.stet"
readme_block text | printed

ships "$package/importers/gain_and_release.stet"
echo 10 | printed

ships "$package/importers/own_claim.stet"
echo 10 | printed

ships "$package/importers/every_call.stet"
printed <<'END'
refused: backup in jobs tried to release 1 more than it holds
total 60
jobs holds 60
backup holds 60
peak 80 at step 2
  backup held 50
  cache held 30
cache's share 30
jobs peaked at 60 at step 3
  backup held 60
backup's share 60
jobs alone needs 60
web alone needs 30
sharing saved 10
END
