#!/bin/sh
# What a program has to prove depends on which calls it uses, so this ships one for each call alone.
# The calls come from the signatures, so one that's added later is either covered or fails here.
set -eu
. importers/helpers.sh

# Prints the name and parameters of each of a type's public methods in a file, after a prefix.
methods() {
  sed -nE "s/^pub (simd |inline )*fn $1\.([a-z0-9_]+)\(([^)]*).*/$3\2(\3)/p" "$2"
}

{
  methods Tracker whoheld.stet ""
  methods Statement core/statement.stet "statement_so_far()."
} | sed -E '
  /^new\(/d
  s/\((edit )?self(, )?/(/
  s/group: Str/"web"/
  s/owner: Str/"cache"/
  s/amount: Amount/0/
  s/unit: Unit/1000/
  s/changes: \[Change\]/[:gain("web", "cache", 30)]/
  s/next: Statement/tracker.statement_so_far()/
  s/(, )?time: Moment\? = none//' > "$work/calls"
grep -q '^gain(' "$work/calls"
grep -q '\.join(' "$work/calls"

new_program

# The first program only makes a tracker and reads a field.
{ echo peak; cat "$work/calls"; } | while read -r call; do
  program="$work/$(echo "$call" | sed 's/()\./_/; s/(.*//').stet"
  cat > "$program" <<END
import whoheld { Tracker }

fn main() {
  var tracker = Tracker()
  _ = tracker.$call
}
END
  ships "$program" --fresh
done
