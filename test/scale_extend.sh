#!/bin/sh
# Keeps a running statement for a year of hours, in the optimized package. That has to take under
# 10 s. The limit is on processor time, since other scripts run beside this one.
set -eu
stet build bench/year.stet -o tmp/test-year
(ulimit -t 10; tmp/test-year > tmp/test-year.out)
diff - tmp/test-year.out <<'END'
refused: 1760760 and 0
year: steps 0 to 1760760, peak 5050 at step 100
  876000 groups, saved 44232950
kept: steps 0 to 201, peak 5050 at step 100
  100 groups, saved 0
END

tmp/test-year compare > tmp/test-year.out
grep -qx 'equals the pairs: true' tmp/test-year.out
