#!/bin/sh
# Each example in README.md can be proved and released, and prints what's shown below it.
set -eu
. importers/helpers.sh

# Prints the lines of one of README.md's blocks, given its language and its number among those.
readme_block() {
  awk -v language="$1" -v wanted="$2" '
    $0 == "```" { is_inside = 0 }
    is_inside { print }
    $0 == "```" language { is_inside = (++seen == wanted) }
  ' "$package/README.md"
}

new_program
for example in $(seq "$(grep -c '^```stet$' "$package/README.md")"); do
  readme_block stet $example > "$work/readme.stet"
  ships "$work/readme.stet"
  readme_block text $example | printed
done
