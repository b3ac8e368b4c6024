#!/bin/sh
# Runs the built program, $PROGRAM, with --hold on real processes that stall in turn and recover.
. "$(dirname "$0")/helpers.sh"

# Unlike a sleeper, a reader goes back to the same place once it's continued.
mkfifo batches
exec 3<> batches
for _ in $(seq 300); do cat batches 3>&- & track; done
readers=$started
sleep 1

start_tool "$PROGRAM" --window 500ms --warm-up 0s --persist 2 --windows 100 --hold 1000 $readers

# Four lots of 50 are stopped in turn, each until it's flagged. There's room for 149 flags.
for stopped in 50 100 150 200; do
  lot=$(echo $readers | cut -d ' ' -f $((stopped - 49))-$stopped)
  kill -STOP $lot
  await $stopped 'is odd:$'
  kill -CONT $lot
  [ $stopped -gt 149 ] || [ "$(count 'no longer flagged$')" = 0 ] || fail "a flag wasn't held"
done

last=${lot##* }
kill $last
await 1 "worker $last (cat) has gone$"

kill -TERM $tool
await_exit 1
[ "$(count 'was flagged in')" = 200 ] || fail "the summary should name 200 workers"
[ "$(count 'no longer flagged$')" = 51 ] || fail "just 51 workers should have given way"
