#!/bin/sh
# Runs the built program, $PROGRAM, on real processes that outlive their parent.
. "$(dirname "$0")/helpers.sh"

: > children
sh -c 'for _ in 1 2 3 4 5 6 7 8; do sleep 120 & echo $! >> children; done; wait' & track
parent=$!
while [ "$(wc -l < children)" -lt 8 ]; do sleep 0.05; done
started="$started $(cat children)"
sleep 1
stopped=$(head -1 children)
kill -STOP $stopped

start_tool "$PROGRAM" --parent $parent --window 500ms --warm-up 0s --persist 2 --windows 100
await 1 "worker $stopped (sleep) is odd"

kill $parent
await_exit 1
expect_text out "worker $stopped (sleep) has left the group, but is still running$"
