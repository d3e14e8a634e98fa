#!/bin/sh
# Runs the built program on millions of packets, and at the largest size of each kind.
set -eu

expect_report() {
  first_line=$1
  shift
  "$PROGRAM" "$@" > out
  [ "$(head -n 1 out)" = "$first_line" ] || { echo "$*: $(cat out)"; exit 1; }
}

expect_report '10,000,000 packets, at most 3 laps each' random 1..16 1,2,4,8 --packets 10000000

# A long trace gives the same report as the pattern that it came from.
"$PROGRAM" random 1..16 1,2,4,8 --packets 2000000 > expected
"$PROGRAM" random none --packets 2000000 --schedule | "$PROGRAM" replay - 1..16 1,2,4,8 > replayed
diff expected replayed

# Sets that share one stream of packets do as they would alone. More than eight don't share it.
mix='--load 0.7 --lengths 40x7,576x4,1500 --packets 500000'
sets='500..16000:500 64,128,256,512,1024,2048,4096,8192'
"$PROGRAM" random $sets none none none none none none none $mix | head -n 4 > expected
"$PROGRAM" random $sets $mix > shared
diff -w expected shared

# So does a file, even if its last packet is too short for the switches that its start called for.
"$PROGRAM" random none $mix --schedule > trace
"$PROGRAM" replay trace $sets > replayed
diff shared replayed
echo '999999999 1 0 0' >> trace
expect_report '500,001 packets, at most 3 laps each' replay trace $sets
cat trace | "$PROGRAM" replay - $sets > piped
diff out piped

# A switch that grows, or is given up, part way through a busy trace does as one that was built for
# all of it. From half way, some packets go to new outputs, or are a tick shorter than any before.
for change in '$3 = "late" NR % 40' 'if ($2 == 40) $2 = 39'; do
  head -n 200000 trace | awk "NR > 100000 && NR % 7 == 0 { $change } { print }" > changed
  "$PROGRAM" replay changed $sets none none none none none none none | head -n 4 > expected
  "$PROGRAM" replay changed $sets > grown
  diff -w expected grown
done

expect_report '100,000 packets, at most 100 laps each' \
  random 1..1024 --laps 100 --ports 1024 --packets 100000
expect_report '10,000 packets, at most 1 lap each' \
  random 1000..1000000:1000 --laps 1 --ports 1024 --lengths 1..1000000 --load 1 --packets 10000
expect_report '10,000 packets, at most 3 laps each' \
  random 333333 --ports 1 --lengths 1000000 --load 0.001 --burst 1000000 --packets 10000
