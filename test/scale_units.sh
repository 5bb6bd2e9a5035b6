#!/bin/sh
# Reads a statement with two million shares in larger units, in the optimized package.
set -eu
stet build bench/units.stet -o tmp/test-units
tmp/test-units > tmp/test-units.out
diff - tmp/test-units.out <<'END'
peak 10001000000: 2000000 shares of 10001000000, 200 parts of 10001000000
peak 10001000: 1900000 shares of 10001000, 200 parts of 10001000
peak 9538: 9538 shares of 9538, 200 parts of 9538
peak 0: 0 shares of 0, 0 parts of 0
END
