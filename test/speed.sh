#!/bin/sh
# Checks that a packet's cost doesn't depend on how long its output stays busy, if its coils add up
# to only a few delays. The limit is on CPU time, so a busy machine doesn't matter, and each run
# needs only a small part of it.
set -eu

code=0

# Takes a trace, and tries it on no coils, on short ones and on some that are far apart.
expect_quick() {
  for set in none 1..8 1000..8000:1000 333333 1,333333; do
    (ulimit -t 5; "$PROGRAM" replay "$1" $set > out) || {
      echo "$1, $set: failed, or took over 5 s"
      code=1
    }
  done
}

# Packets of this length keep an output busy, and a short one comes for it at every tick.
busy_trace() {
  awk -v size="$1" 'BEGIN {
    for (tick = 0; tick < 2000000; tick++) {
      if (tick % size == 0) print tick, size, "east", "long"
      print tick, 1, "east", tick % 500000
    }
  }'
}

busy_trace 1000000 > longest
expect_quick longest
"$PROGRAM" replay longest none > out
[ "$(awk 'NR == 3 { print $4 }' out)" = 2000000 ] || { echo "wrong loss: $(cat out)"; exit 1; }

busy_trace 1000 > back_to_back
expect_quick back_to_back

# One flow is held up at the start, so it books far ahead, and leaves gaps that are too small.
awk 'BEGIN {
  print 0, 300000, "east", "held"
  for (tick = 0; tick < 2000000; tick += 10) {
    print tick, 5, "east", "held"
    print tick + 5, 6, "east", tick
  }
}' > small_gaps
expect_quick small_gaps

exit $code
