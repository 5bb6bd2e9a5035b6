#!/bin/sh
# What a program has to prove depends on which calls it uses, so this ships one for each call alone.
set -eu
. importers/helpers.sh

calls > "$work/all"
new_program

# The first program only makes a tracker and reads a field.
{ echo tracker.peak; cat "$work/all"; } | while read -r call; do
  program="$work/${call%%(*}.stet"
  cat > "$program" <<END
import whoheld { Tracker }

fn main() {
  var tracker = Tracker()
$(case $call in statement.*) echo "  var statement = tracker.statement_so_far()" ;; esac)
  _ = $(echo "$call" | sed 's/(next)/(tracker.statement_so_far())/')
}
END
  ships "$program" --fresh
done
