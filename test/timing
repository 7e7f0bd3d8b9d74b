# Helpers for the bash scripts that compare how long runs take.

# Runs the built program with its output in the file out, and prints its milliseconds of processor
# time, which depend less on what else the machine is doing than the clock's would.
cost() {
  local TIMEFORMAT=%3U seconds
  seconds=$({ time "$PROGRAM" "$@" > out; } 2>&1) || return
  echo $((10#${seconds//[.,]/}))
}

# Fails unless the first cost is at most this many times the second.
expect_within() {
  [ "$1" -le $(($2 * $3)) ] || { echo "$1 ms is more than $2 times $3 ms"; exit 1; }
}
