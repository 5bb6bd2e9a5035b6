#!/bin/sh
# Closes a period that had two million owners, with short names and long, in the optimized package.
set -eu
stet build bench/crowds.stet -o tmp/test-crowds
for prefix in owner- an-owner-with-a-long-name-; do
  tmp/test-crowds "$prefix" > tmp/test-crowds.out
  diff - tmp/test-crowds.out <<'END'
closed: peak 10199 at step 3989801
closed: saved 1989801
open: peak 200 at step 3999801
joined: 10199 shares, and 2000000 in the groups' peaks
END
done
