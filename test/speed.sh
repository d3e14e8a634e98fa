#!/bin/sh
# Checks that a packet's cost doesn't depend on how long its output stays busy, if its coils add up
# to only a few delays. Each run needs only a small part of its limit.
set -eu
. "$(dirname "$0")/helpers.sh"

# Takes a trace, and tries it on no coils, on short ones and on some that are far apart.
try_sets() {
  for set in none 1..8 1000..8000:1000 333333 1,333333; do
    expect_quick 5 replay "$1" $set
  done
}

# Packets of this length keep an output busy, and a short one comes for it at every tick.
busy_trace() {
  awk -v size="$1" 'BEGIN {
    for (tick = 0; tick < 2000000; tick++) {
      if (tick % size == 0) print tick, size, "east", "long"
      print tick, 1, "east", tick % 500000
    }
  }'
}

busy_trace 1000000 > longest
try_sets longest
"$PROGRAM" replay longest none > out
[ "$(awk 'NR == 3 { print $4 }' out)" = 2000000 ] || { echo "wrong loss: $(cat out)"; exit 1; }

busy_trace 1000 > back_to_back
try_sets back_to_back

# One flow is held up at the start, so it books far ahead, and leaves gaps that are too small.
awk 'BEGIN {
  print 0, 300000, "east", "held"
  for (tick = 0; tick < 2000000; tick += 10) {
    print tick, 5, "east", "held"
    print tick + 5, 6, "east", tick
  }
}' > small_gaps
try_sets small_gaps

exit $code
