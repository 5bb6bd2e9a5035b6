#!/bin/sh
# A program that imports the package can be proved and released, and gives the right answers.
set -eu
. importers/helpers.sh

# Prints the lines of one of README.md's blocks, given its language and its number among those.
readme_block() {
  awk -v language="$1" -v wanted="$2" '
    $0 == "```" { is_inside = 0 }
    is_inside { print }
    $0 == "```" language { is_inside = (++seen == wanted) }
  ' "$package/README.md"
}

new_program

for example in $(seq "$(grep -c '^```stet$' "$package/README.md")"); do
  readme_block stet $example > "$work/readme.stet"
  ships "$work/readme.stet"
  readme_block text $example | printed
done

ships "$package/importers/gain_and_release.stet"
echo 10 | printed

ships "$package/importers/own_claim.stet"
echo 10 | printed

ships "$package/importers/every_call.stet"
printed <<'END'
refused: backup in jobs tried to release 1 more than it holds
total 60
jobs holds 60
backup holds 60
peak 80 at step 2
  backup held 50
  cache held 30
cache's share 30
jobs peaked at 60 at step 3
  backup held 60
backup's share 60
jobs alone needs 60
web alone needs 30
sharing saved 10
END
