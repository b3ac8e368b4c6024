#!/bin/sh
# Runs the built program, $PROGRAM, on real processes that outlive their parent.
set -eu

: > children
parent=""
trap 'kill -KILL $parent $(cat children) 2> /dev/null || true' EXIT

fail() { echo "$1"; cat out; exit 1; }

sh -c 'for _ in 1 2 3 4 5 6 7 8; do sleep 120 & echo $! >> children; done; wait' &
parent=$!
while [ "$(wc -l < children)" -lt 8 ]; do sleep 0.05; done
sleep 1
stopped=$(head -1 children)
kill -STOP $stopped

: > out
"$PROGRAM" --parent $parent --window 500ms --warm-up 0s --persist 2 --windows 100 > out &
tool=$!
until grep -q "worker $stopped (sleep) is odd" out; do
  kill -0 $tool 2> /dev/null || fail "the stopped worker wasn't flagged"
  sleep 0.05
done

kill $parent
code=0
wait $tool || code=$?
[ "$code" = 1 ] || fail "exit code $code"
grep -q "worker $stopped (sleep) has left the group, but is still running$" out \
  || fail "a stopped worker still exists"
