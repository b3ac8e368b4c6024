#!/bin/sh
# Ends a split that has lasted for 3,000 windows, and then signals the program, $PROGRAM.
# This takes over a minute, so the gate doesn't run it.
set -eu

# The gate gives each of its scripts an empty folder, but this one has to make its own.
PROGRAM=$(realpath "$PROGRAM")
helpers=$(realpath "$(dirname "$0")/../test/helpers.sh")
folder=$(mktemp -d)
cd "$folder"
. "$helpers"
trap 'stop_all; rm -r "$folder"' EXIT

# Holds this many MiB until SIGUSR1.
sleeper='
import signal, sys, time
held = [b"x" * (int(sys.argv[1]) << 20)]
signal.signal(signal.SIGUSR1, lambda *_: held.clear())
time.sleep(900)
'

try() {
  signal=$1 delay=$2
  for nth in $(seq 64); do python3 -c "$sleeper" $((nth % 2 * 40)) & track; done
  workers=$started
  sleep 3

  start_tool env --default-signal=HUP,INT "$PROGRAM" --looks 0 --window 10ms --persist 3000 \
    --warm-up 0s --windows 9000 $workers
  await 1 'has split by memory'

  kill -USR1 $workers
  sleep "$delay"
  sent=$(date +%s%3N)
  kill -"$signal" $tool
  await_exit 1
  took=$(($(date +%s%3N) - sent))
  stop_all
  wait

  echo "SIG$signal after $delay s: ended in $took ms"
  [ "$took" -le 2000 ] || fail "it should have ended within 2 s"
  expect_text out 'the split by memory is over$'
  expect_text out '^the group was split by memory in'
}

for signal in HUP INT; do
  for delay in 20 2; do try $signal $delay; done
done
