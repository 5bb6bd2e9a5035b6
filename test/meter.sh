#!/bin/sh
# A package that's built on this one can be published, and a program can add that and be released.
set -eu
. importers/helpers.sh

cat > "$work/meter.stet" <<'END'
import whoheld { Refusal, Tracker }

pub fn peak_of(size: u32) -> Int fails Refusal {
  var memory = Tracker()
  memory.gain("web", "cache", size)
  memory.peak.amount
}
END
cat > "$work/main.stet" <<'END'
import local/meter

fn main() { Console.print("{meter.peak_of(30)}") }
END

new_package
publishes "$work/meter.stet"

new_program "$work/meter" local/meter
ships "$work/main.stet"
echo 30 | printed
