#!/bin/sh
# Runs the built program, $PROGRAM, on far more workers than a trainer has, and on workers that end
# while they're being read.
set -eu

started=""
trap 'kill $started 2> /dev/null || true' EXIT

for _ in $(seq 500); do
  sleep 120 &
  started="$started $!"
done

"$PROGRAM" --window 200ms --warm-up 0s --persist 3 --windows 8 $started > out || { cat out; exit 1; }
grep -q 'nothing stood out among 500 workers' out || { cat out; exit 1; }

# A signal cuts a window short, even while its looks are far behind and leave no time to rest.
code=0
timeout --preserve-status --kill-after 2 1 "$PROGRAM" --window 10ms --looks 1000 $started > out \
  || code=$?
[ "$code" = 3 ] && grep -q '^After 0 windows' out || { echo "exit code $code"; cat out; exit 1; }

kill $started
wait

timeout 60 sh -c 'while :; do for _ in 1 2 3 4 5 6 7 8; do sleep 0.01 & done; wait; done' &
started=$!

# None of them lives to warm up, so there's no verdict, and there must be no error either.
code=0
"$PROGRAM" --name sleep --window 10ms --windows 300 --warm-up 1000000h > out 2> err || code=$?
[ "$code" = 3 ] && grep -q 'After 300 windows' out || { echo "exit code $code"; cat err; exit 1; }
