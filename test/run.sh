#!/bin/sh
# Tests the output and exit codes of the built program, $PROGRAM. It runs in an empty folder.
set -eu

# Runs a command, saves what it prints in the files out and err, and checks its exit code.
expect_exit() {
  expected_code=$1
  shift
  code=0
  "$@" > out 2> err || code=$?
  if [ "$code" != "$expected_code" ]; then
    echo "$*: expected exit code $expected_code, but got $code: $(cat err)"
    exit 1
  fi
}

expect_text() {
  grep -qF -- "$2" "$1" || { echo "expected '$2' in $1, but got: $(cat "$1")"; exit 1; }
}

printf '0 2 east a\n0 2 east b\n0 2 east c\n' > in
expect_exit 0 "$PROGRAM" replay in 2
expect_text out '33.3333%'

echo '0 0 east a' > wrong
expect_exit 1 "$PROGRAM" replay wrong 2
expect_text err 'line 1: the length must be'

expect_exit 2 "$PROGRAM" replay missing 2
expect_text err 'no such file or folder'

# The last packet doesn't suit the first switch, so this is read again, from where it started.
{ echo 'a heading'; "$PROGRAM" random none --packets 10000 --schedule; echo '9999 2 0 0'; } > headed
{ read -r _heading; expect_exit 0 "$PROGRAM" replay - 1..4; } < headed
expect_text out '10,001 packets'

expect_exit 4 "$PROGRAM" replay in 2 --target 0%
expect_text err 'the stock `2` misses'

# A short run is warned of, after its output.
short='--ports 1024 --burst 10000'
warning='fiberloop: this run offered a load of 0.3592, not 0.8: try more --packets'
cat > expected <<END
1,000,000 packets, at most 3 laps each
set   coils  fiber    lost      loss  delay  p99  max  laps  coil use  output use
none      0      0  165460  16.5460%   0.00    0    0  0.00         -       30.0%
$warning
END
"$PROGRAM" random none $short > both 2>&1
diff expected both

if [ -c /dev/full ]; then
  for option in --each-coil --schedule; do
    expect_exit 3 sh -c '"$PROGRAM" replay in 2 "$1" > /dev/full' sh $option
    expect_text err 'the output is incomplete'

    # Lost output outranks a miss, which is still reported.
    expect_exit 3 sh -c '"$PROGRAM" replay in 2 --target 0% "$1" > /dev/full' sh $option
    expect_text err 'the output is incomplete'
    expect_text err 'the stock `2` misses'

    # So is the load of the whole run.
    expect_exit 3 sh -c '"$PROGRAM" random none $1 > /dev/full' sh "$short $option"
    expect_text err "$warning"
  done
fi

# A reader that has seen enough ends the program quietly.
for traffic in '' "$short"; do
  rm -f code
  { "$PROGRAM" random 1 $traffic --schedule 2> err || echo $? > code; } | head -n 1 > out
  [ "$(cat code err)" = 141 ] || { echo "after a closed pipe: $(cat code err)"; exit 1; }
done

expect_exit 0 "$PROGRAM" --help
expect_text out usage
