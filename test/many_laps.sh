#!/bin/sh
# Checks that sets whose laps add up to very many delays are quick. Each run needs about a fifth of
# its limit.
set -eu
. "$(dirname "$0")/helpers.sh"

mix=40x7,576x4,1500

# Every route has to be the same as the breadth-first search alone gives.
expect_schedule() {
  sum=$1
  shift
  expect_quick 40 random "$@" --schedule
  [ "$(md5sum < out)" = "$sum  -" ] || { echo "$*: a wrong schedule"; code=1; }
}

measured=495,1009,1493,1999,2494,3006,3505,4006,4503,4997,5494,6006,6491,7003,7504,7991,8505,8999
measured=$measured,9498,10009,10494,11001,11491,11991,12491,13008,13491,14003,14497,15004,15491,16007
doubling=1,2,4,8,16,32,64,128,256,512,1024,2048,4096

expect_schedule e16308badb0e9296fb89d58ba98e72e4 \
  $measured --laps 8 --lengths $mix --ports 4 --burst 30 --load 0.5
expect_schedule 08ef1d00637b8fb0f3f6a2850b627ad5 $doubling --laps 8 --ports 4 --burst 100
expect_schedule 509a1c362dcaac4200e1d8ce7ff60bc3 \
  $doubling,8192,16384,32768 --laps 8 --ports 2 --lengths $mix --packets 100000

# Takes the figures in a set's row, and then the set and options.
expect_figures() {
  figures=$1
  shift
  expect_quick 10 random "$@"
  [ "$(awk 'NR == 3 { $1 = ""; print }' out)" = " $figures" ] || { echo "$*: $(cat out)"; code=1; }
}

expect_figures '32 263976 0 0.0000% 8686.19 58946 89939 2.15 13.0% 49.1%' \
  $measured --laps 8 --lengths $mix --ports 4 --burst 30 --load 0.5 --packets 100000
expect_figures '13 8191 43108 28.7387% 3465.80 4232 4352 5.52 88.4% 52.1%' \
  $doubling --laps 8 --ports 4 --burst 100 --packets 150000

# Draws eight sets of a kind from a seed. It has its own generator, since awks differ in theirs.
draw_sets() {
  awk -v kind="$1" -v state="$2" '
    function between(low, high) {
      state = state * 16807 % 2147483647
      return low + state % (high - low + 1)
    }
    BEGIN {
      for (set = 0; set < 8; set++) {
        if (kind == "measured") {
          count = between(20, 36); step = between(400, 800); error = between(4, 15)
          for (coil = 1; coil <= count; coil++) {
            printf "%d%s", coil * step + between(-error, error), coil < count ? "," : "\n"
          }
        } else {
          longest = between(4000, 40000)
          for (delay = between(1, 5); delay <= longest; delay *= 2) {
            printf "%d%s", delay, 2 * delay <= longest ? "," : "\n"
          }
        }
      }
    }'
}

expect_quick 25 random $(draw_sets measured 1) --packets 40000 \
  --laps 8 --lengths $mix --ports 2 --burst 30 --load 0.6
expect_quick 10 random $(draw_sets measured 2) --packets 40000 \
  --laps 6 --lengths $mix --ports 4 --burst 100 --load 0.5
expect_quick 25 random $(draw_sets doubling 3) --packets 60000 --laps 12 --ports 4 --burst 100
expect_quick 10 random $(draw_sets doubling 4) --packets 20000 \
  --laps 12 --lengths $mix --ports 2 --burst 10

# The probe would make this over ten times slower.
expect_quick 20 random 1..1024 --laps 100 --ports 64 --lengths 1..1000000 --load 1 --packets 60

exit $code
