#!/bin/sh
# Checks that a packet's cost doesn't depend on how long its output stays busy. The limit is on CPU
# time, so a busy machine doesn't matter, and each run needs only a small part of it.
set -eu

expect_quick() {
  (ulimit -t 5; "$PROGRAM" "$@" > out) || { echo "$*: failed, or took over 5 s"; exit 1; }
}

# Two of the longest packets keep an output busy, and a short one comes for it at every tick.
awk 'BEGIN {
  for (tick = 0; tick < 2000000; tick++) {
    if (tick % 1000000 == 0) print tick, 1000000, "east", "long"
    print tick, 1, "east", "short"
  }
}' > trace
expect_quick replay trace none
[ "$(awk 'NR == 3 { print $4 }' out)" = 2000000 ] || { echo "wrong loss: $(cat out)"; exit 1; }
