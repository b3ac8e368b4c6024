#!/bin/sh
# Ends a split that has lasted for 3,000 windows, and then signals the program, $PROGRAM.
# This takes over a minute, so the gate doesn't run it.
set -eu

folder=$(mktemp -d)
started=""
trap 'kill -KILL $started 2> /dev/null || true; rm -r "$folder"' EXIT

fail() { echo "$1"; cat "$out"; exit 1; }

# Holds this many MiB until SIGUSR1.
sleeper='
import signal, sys, time
held = [b"x" * (int(sys.argv[1]) << 20)]
signal.signal(signal.SIGUSR1, lambda *_: held.clear())
time.sleep(900)
'

try() {
  signal=$1 delay=$2 out=$folder/$1-$2
  workers=""
  for nth in $(seq 64); do
    python3 -c "$sleeper" $((nth % 2 * 40)) &
    workers="$workers $!"
  done
  started=$workers
  sleep 3

  : > "$out"
  env --default-signal=HUP,INT "$PROGRAM" --looks 0 --window 10ms --persist 3000 --warm-up 0s \
    --windows 9000 $workers > "$out" 2>&1 &
  tool=$!
  started="$workers $tool"
  until grep -q 'has split by memory' "$out"; do
    kill -0 $tool 2> /dev/null || fail "no split was announced"
    sleep 0.2
  done

  kill -USR1 $workers
  sleep "$delay"
  sent=$(date +%s%3N)
  kill -"$signal" $tool
  code=0
  wait $tool || code=$?
  took=$(($(date +%s%3N) - sent))
  kill $workers
  wait
  started=""

  echo "SIG$signal after $delay s: exit code $code in $took ms"
  [ "$code" = 1 ] && [ "$took" -le 2000 ] || fail "expected exit code 1 within 2 s"
  grep -q 'the split by memory is over$' "$out" || fail "the split should have ended"
  grep -q '^the group was split by memory in' "$out" || fail "the summary should have the split"
}

for signal in HUP INT; do
  for delay in 20 2; do try $signal $delay; done
done
