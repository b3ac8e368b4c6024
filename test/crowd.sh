#!/bin/sh
# Runs the built program, $PROGRAM, on far more workers than a trainer has, and on workers that end
# while they're being read.
. "$(dirname "$0")/helpers.sh"

for _ in $(seq 500); do sleep 120 & track; done

expect_exit 0 "$PROGRAM" --window 200ms --warm-up 0s --persist 3 --windows 8 $started
expect_text out 'nothing stood out among 500 workers'

# A signal cuts a window short, even while its looks are far behind and leave no time to rest.
expect_exit 3 timeout --preserve-status --kill-after 2 1 \
  "$PROGRAM" --window 10ms --looks 1000 $started
expect_text out '^After 0 windows'

stop_all
wait

# `timeout` puts these in a process group, which a negative ID kills as a whole.
timeout 60 sh -c 'while :; do for _ in 1 2 3 4 5 6 7 8; do sleep 0.01 & done; wait; done' &
started=-$!

# None of them lives to warm up, so there's no verdict, and there must be no error either.
expect_exit 3 "$PROGRAM" --name sleep --window 10ms --windows 300 --warm-up 1000000h
expect_text out 'After 300 windows'
