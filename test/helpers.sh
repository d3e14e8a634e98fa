# What the scripts that check speed share. Each tries all its runs, and ends with `exit $code`.
code=0

# Takes a limit in seconds, and then the program's arguments, and saves what it prints in the file
# out. The limit is on CPU time, so a busy machine doesn't matter.
expect_quick() {
  seconds=$1
  shift
  (ulimit -t "$seconds"; "$PROGRAM" "$@" > out) || {
    echo "$*: failed, or took over $seconds s"
    code=1
  }
}
