# Reviews

## 2027-01-07, of 97f5d91
I ran the built program on real processes, as root, with `--warm-up 0s` unless it says otherwise.
Below, workers are called A, B and C, and a healthy one uses 30% of a core.

These were fine: options at and past their limits, IDs listed twice, names with `)`, new lines,
escapes or a cut character, threads that come and go or call exec, a main thread that has ended, 200
runs ended by a signal at a random moment, a watcher stopped for 70 s, a full or closed output, 2,000
workers, 64 workers of 200 threads each, a run of 3,655 windows, and the stalling loader of the ticket
for `--hold`. I didn't try workers that Linux hides, which takes a second user.

### Bugs, worst first
**1. Two dead workers get an all-clear if a third rests for one window.**
- Input: eight workers, `--windows 8`. A and B are at 0% for the whole run. C is at 0% in window 4
  alone.
- Right answer: exit code 1, naming A and B, as outliers or in a camp. They differ for eight windows
  in a row (rule 2 in NOTES.md). If C doesn't rest, both are flagged in 4 windows.
- Got: "After 8 windows: nothing stood out among 8 workers.", and exit code 0, in three runs of
  three. No flag or split was ever announced.
- It isn't only at the start of a run, or only processor use. These got an all-clear too:
  - 14 windows, with A and B idle in 3 to 9 and C in 5, with or without `--hold 6`.
  - 30 windows with `--looks 0`, with A and B idle in the first 7 of every 10, and C in the third.
  - 32 workers and `--window 1s --windows 12`. Seven take 200 MiB more in windows 2 to 9, and an
    eighth does in 2 to 5. Without the eighth, all seven are flagged.
- NOTES.md and the proofs do make an exception for a camp that has kept to its side. But rule 6 has
  such a camp reported as a split, and here nothing is. A sicker group gets the better verdict.

**2. A flagged worker that's still running is said to have gone.**
- Input: `--parent P --window 500ms`, where P has six sleeping children and one that spins. P exits
  after 5 s, and its children live on, as when a trainer is killed.
- Right answer: the run may end, but shouldn't say that the spinning worker has gone. The ticket
  gives those words to "a worker that ends", and this is the one that the user still has to kill.
- Got: "worker 2499 (python3) has gone". After the run, 2499 was still in state R.

**3. `--name` never finds a process whose name in /proc is over 15 bytes.** This is minor, since only
kernel threads have such names.
- Input: `--name pool_workqueue_release`, or `--name pool_workqueue_`, while that thread is running.
- Right answer: "watching 1 worker", since NOTES.md says that the first 15 bytes are matched.
- Got: "watching 0 workers".

### For the owner to decide
Each of these follows the rules in NOTES.md, but could hurt a user. I saw each one.
1. **Should `--hold` work in a group that has split?** With camps at 15% and 50%, A is idle for 14 s
   in every 18. Over 26 windows, `--hold 100` printed just what no hold did: A was announced three
   times, and was "no longer flagged" three times. That's the flapping that the ticket complains of.
   This and the next two belong to the open question in NOTES.md.
2. **Should a worker that's still dead be "no longer flagged"?** A and B are idle throughout, and C
   in window 8 alone. Both are "no longer flagged" in 8, the split "is over" in 9, and nothing is up
   until 13, even with `--hold 100`. It reads as a full recovery.
3. **Should a held flag come down because of other workers?** With five workers and `--hold 100`, one
   that was still spinning was "no longer flagged" as soon as a healthy one ended. With eight, of
   which four stalled in turn, the fourth's flag took down the first's.
4. **Should a short window give an all-clear that it can't back?** With `--window 100ms`, a worker at
   0% among seven at 30% got "nothing stood out" after 50 windows. At 250ms or less, no place can
   ever flag anybody: a sleeper among seven readers of a pipe passed at 250ms, and was flagged at
   300ms. Nothing warns of either. With `--window 1s`, a worker at 0% among seven at 4% passed too.
5. **Should an all-clear mention workers that died, or were never judged?** Two of eight were killed
   in mid-run, and the summary was "nothing stood out among 6 workers", with exit code 0. A loader
   that spun and was restarted every 2 s never outlived `--warm-up 3s`, and the summary was "nothing
   stood out among 7 workers". Only the head counts along the way showed anything.
6. **Should a worker that's odd on alternate sides be flagged?** One that swung between 0% and 90%
   every two windows, among seven steady ones, got an all-clear after 16 windows.
