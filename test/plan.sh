#!/bin/sh
# Has the built program choose coils for many packets, and from the largest stocks.
set -eu

expect_answer() {
  answer=$1
  shift
  "$PROGRAM" "$@" > out
  [ "$(awk 'NR == 3 { print $1 }' out)" = "$answer" ] || { echo "$*: $(cat out)"; exit 1; }
}

cat > expected <<'END'
50,000 packets, at most 3 laps each
set                    coils  fiber  lost     loss  delay  p99  max  laps  coil use  output use
1x4,2x3,3x2,4,5,6,7,8     14     46    47  0.0940%   2.00   10   17  0.76     69.8%       79.9%
END
"$PROGRAM" random 1..16x4 --packets 50000 --target 0.1% > planned
diff expected planned

cat > expected <<'END'
50,000 packets, at most 3 laps each
set                          coils  fiber  lost     loss  delay  p99  max  laps  coil use  output use
1x3,2x2,3x2,4x3,5x2,6,7,8,9     16     65    49  0.0980%   2.98   13   21  0.86     72.7%       84.8%
END
design=1x3,2x2,3x2,4x2,5x2,6x2,7
"$PROGRAM" random 1..16x8 --packets 50000 --load 0.85 --target 0.1% --start $design > planned
diff expected planned

# Every stock gets all of a pipe's packets, which take many reads.
"$PROGRAM" random 1..16x4 2..12:2x4 --packets 50000 --target 2% > expected
"$PROGRAM" random none --packets 50000 --schedule |
  "$PROGRAM" replay - 1..16x4 2..12:2x4 --target 2% > piped
diff expected piped

# A million packets take about 15 s of CPU time, on all cores together.
(ulimit -t 120; expect_answer $design random 1..16x4 --target 0.1%)

# Going on from that design, heavier traffic needs just two coils more.
expect_answer $design,8,9 random 1..16x4 --load 0.85 --target 0.1% --start $design

# No one coil helps here, so the whole stock is trimmed.
printf '0 9 east a\n0 5 east b\n' > trace
expect_answer 1x9 replay trace 1x1024 --laps 9 --target 0%
expect_answer 1x9 replay trace 1x1024 --laps 9 --target 0% --start 1x1024

printf '0 1000000 east a\n1 1 east b\n' > trace
expect_answer 999999 replay trace 998977..1000000 --laps 1 --max-delay 1000000 --target 0%
