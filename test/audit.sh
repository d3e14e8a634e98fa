#!/bin/sh
# Reads long schedules from the built program, and checks that none shows anything that light can't
# do. It follows each packet from place to place, and knows nothing of bitmaps or of how routes are
# chosen.
set -eu

packets=100000

# Takes the limit on laps, and then the set of coils and the other options.
audit() {
  laps=$1
  shift
  max_delay=$(echo "$*" | sed -n 's/.*--max-delay \([0-9]*\).*/\1/p')
  "$PROGRAM" random "$@" --laps "$laps" --packets $packets --schedule > schedule
  awk -v limit="$laps" -v max_delay="$max_delay" -v packets=$packets '
    function refuse(why) { print "line " NR ": " why ": " $0; failed = 1; exit 1 }
    function occupy(place, start) { printf "%s %.0f %.0f\n", place, start, start + $2 > "stays" }
    NR == 1 { next }
    $6 == "lost" { lost++; next }
    {
      if (NF - 6 > limit) refuse("too many laps")
      if (NF - 6 == limit) at_limit++
      at = $1
      for (lap = 7; lap <= NF; lap++) {
        occupy("coil:" $lap, at)
        split($lap, name, "/")
        at += name[1]
      }
      if (at != $6) refuse("the coils do not add up to the delay")
      if (max_delay != "" && at - $1 > max_delay) refuse("too long a delay")
      if (at - $1 == max_delay) at_max_delay++
      occupy("output:" $3, at)
      if (at < flow_end[$4]) refuse("out of order")
      flow_end[$4] = at + $2
    }
    END {
      if (failed) exit 1
      if (NR - 1 != packets) refuse("the wrong number of packets")
      if (!lost || !at_limit) refuse("the traffic is too light to show anything")
      if (max_delay != "" && !at_max_delay) refuse("no packet had the longest delay")
      print lost
    }
  ' schedule > lost || { echo "$*: $(cat lost)"; exit 1; }

  LC_ALL=C sort -k1,1 -k2,2n stays | awk '
    $1 == place && $2 < end { print "an overlap at " place ", at tick " $2; exit 1 }
    { place = $1; end = $3 }
  ' > overlap || { echo "$*: $(cat overlap)"; exit 1; }

  reported=$("$PROGRAM" random "$@" --laps "$laps" --packets $packets | awk 'NR == 3 { print $4 }')
  [ "$reported" = "$(cat lost)" ] || { echo "$*: $reported reported lost, not $(cat lost)"; exit 1; }
}

audit 3 1..8
audit 4 1..70 --ports 8 --burst 30 --hotspot 0.1
audit 5 2x3,3,7,20 --ports 4 --lengths 1..9
audit 2 6..96:6 --ports 6 --lengths 1x20,70 --load 0.9
audit 3 25..400:25 --ports 6 --lengths 4x7,29x4,75 --load 0.95
audit 3 4,8,16,32,64,128,256 --ports 4 --lengths 3x7,36x4,90 --load 0.7
audit 3 500..8000:500 --ports 8 --lengths 40x7,576x4,1500 --load 0.7
audit 3 100..3200:100 --lengths 40x7,576x4,1500
audit 3 100..3300:100 --lengths 40x7,576x4,1500
audit 3 1..8 --max-delay 9
audit 3 1..40 --ports 8 --burst 30 --max-delay 100
audit 3 500..8000:500 --ports 8 --lengths 40x7,576x4,1500 --load 0.7 --max-delay 6000
audit 3 100..3300:100 --lengths 40x7,576x4,1500 --max-delay 4000
