#!/bin/sh
# Runs the built program, $PROGRAM, on real processes that wait in different places.
. "$(dirname "$0")/helpers.sh"

# Eleven loaders read from a pipe that stays empty, and one sleeps.
mkfifo batches
exec 3<> batches
for _ in $(seq 11); do cat batches 3>&- & track; done
reader=$!
sleep 120 3>&- & track
sleeper=$!
sleep 1

pipe=$(cat /proc/$reader/wchan)
timer=$(cat /proc/$sleeper/wchan)
{
  echo "After 8 windows: the workers weren't all alike."
  echo "worker $sleeper (sleep) was flagged in 4 windows:"
  LC_ALL=C sort << END
  time waiting in $pipe 0.0%, below the median of 100.0%
  time waiting in $timer 100.0%, above the median of 0.0%
END
} > expected

expect_exit 1 "$PROGRAM" --warm-up 0s --window 500ms --windows 8 $started
sed '1,/^$/d' out | cmp -s - expected || fail "expected the summary: $(cat expected)"

expect_exit 0 "$PROGRAM" --warm-up 0s --window 100ms --windows 8 --looks 0 $started
expect_text out 'nothing stood out among 12 workers'

# Eight healthy workers each work for 20 ms in every 100, and each begins 12.5 ms after the last.
# Looks that were 100 ms apart would always find the same ones at work.
rhythm='
import sys, time
phase = int(sys.argv[1]) * 0.0125
end = time.monotonic() + 60
while time.monotonic() < end:
    into_period = (time.monotonic() - phase) % 0.1
    if into_period >= 0.02:
        time.sleep(0.1 - into_period)
'
workers=""
for nth in 0 1 2 3 4 5 6 7; do
  python3 -c "$rhythm" $nth 3>&- & track
  workers="$workers $!"
done
sleep 2

# On a busy machine their counters may differ, so this doesn't ask for an all-clear.
"$PROGRAM" --warm-up 0s --windows 8 $workers > out || true
expect_text out 'watching 8 workers$'
expect_text out '^After 8 windows'
[ "$(count 'time waiting in')" = 0 ] || fail "a rhythm was blamed"
