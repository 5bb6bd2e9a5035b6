#!/bin/sh
# Runs a shorter day, which still reaches about 100,000 owners, through the optimized package. The
# expected lines are what the plain version printed. Every share of every report goes into a digest.
set -eu
stet build bench/day.stet -o tmp/test-day
tmp/test-day 10000000 > tmp/test-day.out
diff - tmp/test-day.out <<'END'
sessions: peak 296637627, 10134 refused, digest 17355511325962280137
long-lived: peak 3262135, 10134 refused, digest 5077754615189527294
END
