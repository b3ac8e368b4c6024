# What the scripts share. Each runs in a folder of its own, and keeps the output of the built
# program, $PROGRAM, in the files out and err. This file has no #! line, so it isn't run as a test.
set -eu

: > out
: > err

# The processes to kill when the script ends.
started=""
trap stop_all EXIT

# Notes the process that was last put in the background.
track() { started="$started $!"; }

# This uses SIGKILL, since some of them may be stopped.
stop_all() {
  kill -KILL $started 2> /dev/null || true
  started=""
}

fail() { echo "$1"; tail -n 50 out err; exit 1; }

# Prints how many lines of the output match.
count() { grep -c -- "$1" out || true; }

expect_text() { grep -q -- "$2" "$1" || fail "expected '$2' in $1"; }

# Runs a command, and checks that it exits with the code that comes first.
expect_exit() {
  wanted=$1
  shift
  code=0
  "$@" > out 2> err || code=$?
  [ "$code" = "$wanted" ] || fail "$*: exit code $code, not $wanted"
}

# Runs a command in the background, and sets $tool to its process ID.
start_tool() {
  : > out  # Otherwise `await` could match the last run's output.
  "$@" > out 2> err &
  tool=$!
  track
}

# Waits until this many lines of the tool's output match, and fails if it ends first.
await() {
  while [ "$(count "$2")" -lt "$1" ] && kill -0 $tool 2> /dev/null; do sleep 0.05; done
  [ "$(count "$2")" -ge "$1" ] || fail "never saw $1 of '$2'"
}

# Waits for the tool to end, and checks its exit code.
await_exit() {
  code=0
  wait $tool || code=$?
  [ "$code" = "$1" ] || fail "exit code $code, not $1"
}
