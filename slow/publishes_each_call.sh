#!/bin/sh
# What a package has to prove depends on which calls it uses, so this publishes each call alone.
set -eu
. importers/helpers.sh

calls > "$work/all"
new_package
while read -r call; do
  echo "$call" | module_calling > "$work/${call%%(*}.stet"
  publishes "$work/${call%%(*}.stet"
done < "$work/all"
