#!/bin/sh
# Runs the built program, $PROGRAM, on real processes. It starts in an empty folder.
. "$(dirname "$0")/helpers.sh"

quick="--window 300ms --warm-up 0s --persist 3 --windows 5"

for _ in 1 2 3 4 5 6; do sleep 120 & track; done
sleepers=$started

expect_exit 0 "$PROGRAM" $quick $sleepers
expect_text out 'nothing stood out among 6 workers'

# The program is a child of this script too, and mustn't count itself.
expect_exit 0 "$PROGRAM" $quick --parent $$
expect_text out 'nothing stood out among 6 workers'

# They're all younger than this warm-up.
expect_exit 3 "$PROGRAM" $quick --warm-up 10m $sleepers
expect_text out '6 still warming up'

# A reader that never rests. Its limit on processor time ends it even if this script is killed.
(ulimit -t 60; exec cat /dev/zero > /dev/null) & track
reader=$!
expect_exit 1 "$PROGRAM" $quick --parent $$
expect_text out "^worker $reader (cat) was flagged"
expect_text out '  reads .*/s, above the median of 0 B/s'
[ "$(count 'was flagged')" = 1 ] || fail "only the reader should be flagged"

# Starts the program through the given command, and hangs up on it once the reader is flagged.
hang_up() {
  start_tool "$@" --window 300ms --warm-up 0s --persist 3 $sleepers $reader
  await 1 'is odd'
  kill -HUP $tool
  await_exit 1
  expect_text out "^worker $reader (cat) was flagged"
}

# This script may itself have been started with SIGHUP ignored.
hang_up env --default-signal=HUP "$PROGRAM" --windows 100
expect_text out '^After [0-9]\{1,2\} windows'

hang_up nohup "$PROGRAM" --windows 12
expect_text out '^After 12 windows'

expect_exit 2 "$PROGRAM" $quick 99999999
expect_text err 'no process 99999999 is running'

# Nine workers in three camps of memory. Each fills one buffer, and waits on a pipe that's full.
for size in 30 30 30 60 60 60 90 90 90; do
  dd if=/dev/zero bs=${size}M count=1 2> /dev/null | sleep 120 & track
done
sleep 2
expect_exit 3 "$PROGRAM" $quick --parent $$ --name dd
expect_text out 'no verdict, since the workers were too uneven in'
expect_text out '^  memory from 3[0-9.]* MiB to 9[0-9.]* MiB, with a median of 6[0-9.]* MiB$'
