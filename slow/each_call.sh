#!/bin/sh
# What a program has to prove depends on which calls it uses, so this ships one for each call alone.
# The calls come from the signatures, so one that's added later is either covered or fails here.
set -eu
. importers/helpers.sh

sed -nE 's/^pub (simd |inline )*fn Tracker\.([a-z0-9_]+)\(([^)]*).*/\2(\3)/p' whoheld.stet | sed -E '
  /^new\(/d
  s/\((edit )?self(, )?/(/
  s/group: Str/"web"/
  s/owner: Str/"cache"/
  s/amount: Amount/0/
  s/changes: \[Change\]/[:gain("web", "cache", 30)]/
  s/, time: Moment\? = none//' > "$work/calls"
test -s "$work/calls"

new_program

# The first program only makes a tracker and reads a field.
{ echo peak; cat "$work/calls"; } | while read -r call; do
  program="$work/${call%%(*}.stet"
  cat > "$program" <<END
import whoheld { Tracker }

fn main() {
  var tracker = Tracker()
  _ = tracker.$call
}
END
  ships "$program" --fresh
done
