#!/bin/sh
# Runs the built program on millions of packets, and at the largest size of each kind.
set -eu

expect_report() {
  first_line=$1
  shift
  "$PROGRAM" "$@" > out
  [ "$(head -n 1 out)" = "$first_line" ] || { echo "$*: $(cat out)"; exit 1; }
}

expect_report '10,000,000 packets, at most 3 laps each' random 1..16 1,2,4,8 --packets 10000000

# A long trace gives the same report as the pattern that it came from.
"$PROGRAM" random 1..16 1,2,4,8 --packets 2000000 > expected
"$PROGRAM" random none --packets 2000000 --schedule | "$PROGRAM" replay - 1..16 1,2,4,8 > replayed
diff expected replayed

expect_report '100,000 packets, at most 100 laps each' \
  random 1..1024 --laps 100 --ports 1024 --packets 100000
expect_report '10,000 packets, at most 1 lap each' \
  random 1000..1000000:1000 --laps 1 --ports 1024 --lengths 1..1000000 --load 1 --packets 10000
expect_report '10,000 packets, at most 3 laps each' \
  random 333333 --ports 1 --lengths 1000000 --load 0.001 --burst 1000000 --packets 10000
