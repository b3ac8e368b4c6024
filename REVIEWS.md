# Reviews

## 2027-01-07, of 97f5d91
I ran the built program on real processes, as root, with `--warm-up 0s` unless it says otherwise.
Below, workers are called A, B and C, and a healthy one uses 30% of a core.

These were fine: options at and past their limits, IDs listed twice, names with `)`, new lines,
escapes or a cut character, threads that come and go or call exec, a main thread that has ended, 200
runs ended by a signal at a random moment, a watcher stopped for 70 s, a full or closed output, 2,000
workers, 64 workers of 200 threads each, a run of 3,655 windows, and the stalling loader of the ticket
for `--hold`. I didn't try workers that Linux hides, which takes a second user.

### Bugs, worst first
**1. Two dead workers get an all-clear if a third rests for one window.**
- Input: eight workers, `--windows 8`. A and B are at 0% for the whole run. C is at 0% in window 4
  alone.
- Right answer: exit code 1, naming A and B, as outliers or in a camp. They differ for eight windows
  in a row (rule 2 in NOTES.md). If C doesn't rest, both are flagged in 4 windows.
- Got: "After 8 windows: nothing stood out among 8 workers.", and exit code 0, in three runs of
  three. No flag or split was ever announced.
- It isn't only at the start of a run, or only processor use. These got an all-clear too:
  - 14 windows, with A and B idle in 3 to 9 and C in 5, with or without `--hold 6`.
  - 30 windows with `--looks 0`, with A and B idle in the first 7 of every 10, and C in the third.
  - 32 workers and `--window 1s --windows 12`. Seven take 200 MiB more in windows 2 to 9, and an
    eighth does in 2 to 5. Without the eighth, all seven are flagged.
- NOTES.md and the proofs do make an exception for a camp that has kept to its side. But rule 6 has
  such a camp reported as a split, and here nothing is. A sicker group gets the better verdict.

**2. A flagged worker that's still running is said to have gone.**
- Input: `--parent P --window 500ms`, where P has six sleeping children and one that spins. P exits
  after 5 s, and its children live on, as when a trainer is killed.
- Right answer: the run may end, but shouldn't say that the spinning worker has gone. The ticket
  gives those words to "a worker that ends", and this is the one that the user still has to kill.
- Got: "worker 2499 (python3) has gone". After the run, 2499 was still in state R.

**3. `--name` never finds a process whose name in /proc is over 15 bytes.** This is minor, since only
kernel threads have such names.
- Input: `--name pool_workqueue_release`, or `--name pool_workqueue_`, while that thread is running.
- Right answer: "watching 1 worker", since NOTES.md says that the first 15 bytes are matched.
- Got: "watching 0 workers".

### For the owner to decide
Each of these follows the rules in NOTES.md, but could hurt a user. I saw each one.
1. **Should `--hold` work in a group that has split?** With camps at 15% and 50%, A is idle for 14 s
   in every 18. Over 26 windows, `--hold 100` printed just what no hold did: A was announced three
   times, and was "no longer flagged" three times. That's the flapping that the ticket complains of.
   This and the next two belong to the open question in NOTES.md.
2. **Should a worker that's still dead be "no longer flagged"?** A and B are idle throughout, and C
   in window 8 alone. Both are "no longer flagged" in 8, the split "is over" in 9, and nothing is up
   until 13, even with `--hold 100`. It reads as a full recovery.
3. **Should a held flag come down because of other workers?** With five workers and `--hold 100`, one
   that was still spinning was "no longer flagged" as soon as a healthy one ended. With eight, of
   which four stalled in turn, the fourth's flag took down the first's.
4. **Should a short window give an all-clear that it can't back?** With `--window 100ms`, a worker at
   0% among seven at 30% got "nothing stood out" after 50 windows. At 250ms or less, no place can
   ever flag anybody: a sleeper among seven readers of a pipe passed at 250ms, and was flagged at
   300ms. Nothing warns of either. With `--window 1s`, a worker at 0% among seven at 4% passed too.
5. **Should an all-clear mention workers that died, or were never judged?** Two of eight were killed
   in mid-run, and the summary was "nothing stood out among 6 workers", with exit code 0. A loader
   that spun and was restarted every 2 s never outlived `--warm-up 3s`, and the summary was "nothing
   stood out among 7 workers". Only the head counts along the way showed anything.
6. **Should a worker that's odd on alternate sides be flagged?** One that swung between 0% and 90%
   every two windows, among seven steady ones, got an all-clear after 16 windows.

## 2027-01-07, a second review, of 4de9435
The code is as above, so those bugs stand. I looked where that review didn't, again on real processes
and with `--warm-up 0s`. The machine has four cores.

These were fine: closing the terminal of a foreground or background run (80 runs), `timeout` with
each of the three signals (120 runs), two hang-ups in quick succession, a hang-up while the output
pipe is blocked for 8 s, and 5,500 windows among processes and threads that last a few milliseconds.
So were workers that Linux hides: all, some, or every other window. That takes no second user. Run
the watcher under `setpriv --bounding-set -sys_ptrace`.

### Bugs, worst first
**1. With many looks, the watcher disturbs a healthy worker and then blames it.**
- Input: eight identical workers, which each compute for 30 ms in every 100. Nothing is pinned to a
  core. `--looks 1000 --windows 12`.
- Right answer: nothing stood out, and exit code 0, as with `--looks 0`. Rule 7 in NOTES.md says that
  watching never disturbs the workers, and README.md warns only that looks may lengthen a window.
- Got: exit code 1, and "worker 3180 (w) was flagged in 8 windows: forced switches 320/s, above the
  median of 11/s". I ran `--looks 0` and `--looks 1000` in turn on that group, four times each. By
  its own /proc status, that worker had 5 to 7 forced switches a second with 0, and 289 to 303 with
  1000. It was flagged in all four runs with 1000 and none with 0, so a rerun seems to confirm it.
- Two more groups had a false flag at 1000, and one was also tried at 400, with a flag in both runs.
  I saw none at the default of 20, with 4 to 64 workers.

**2. With a large `--persist`, the end of a split stalls the watcher, and a signal loses the summary.**
- Input: 64 sleeping workers, of which 32 hold 40 MiB more than the rest. `--looks 0 --window 100ms
  --persist 3000`, which asks for differences that last five minutes. The split is announced. At
  345 s the 32 free that memory, and 1.5 s later the watcher gets SIGHUP.
- Right answer: a summary with the split, and exit code 1 (rule 10).
- Got: no summary. After 5 s it printed "stopped: the grace period after a signal ran out", and died
  of the signal. SIGINT did the same.
- Without a signal, it's minutes of work where seconds would do. With `--window 10ms --persist 1800
  --windows 3000`, the run takes 52 s if the split lasts. If the memory is freed at 35 s, each window
  then takes about 3 s of a whole core. I ended that run after 450 s, at window 2,356.
- With `--persist 300`, the same run took 43 s, so it takes a `--persist` far above the default.

The first review's bug 2 has a second way in. With `--name ldr`, a flagged worker that renamed itself
and kept running was said to have gone.

### For the owner to decide
Each of these follows the rules in NOTES.md, but could hurt a user. I saw each one.
1. **Should a group that's mostly idle get an all-clear?** Three of eight workers were dead throughout,
   and the other five each worked at 20% in three windows of every five, in turn. After 15 windows,
   nothing stood out. With all eight working like that, there was no verdict. So the sick group got
   the better answer.
2. **Should half of a group be able to thrash unreported?** Among eight workers, three with 5,000,
   10,000 and 15,000 minor faults a second were all flagged, against a median of 0. With a fourth at
   20,000, nothing stood out: no flag, no split, and no word that they were uneven.
3. **Should five good windows vouch for the rest of a run?** In each of these, a worker died in window
   7, stayed at 0%, and the exit code was 0. In one, two of six workers ended then, which left too few
   to compare for 14 windows. The summary was "nothing stood out among 6 workers". In the other, the
   eight peers ranged from 10% to 40% in four windows of every five, for 24 windows.
4. **Should a pause that all share clear a dead worker?** One of eight was at 0% for all 20 windows,
   and the rest paused together in every fifth, as for a checkpoint. Nothing stood out.
5. **Should the summary name everyone who was in the odd camp?** Of 12 workers, three were dead in
   windows 1 to 12, and three others in 15 to 20. The summary has "split in 10 windows", with the
   second three as the idle camp. The first three, which account for 8 of those, are listed as busy.
   And a worker that joined a dead camp for ten windows and then left it was never shown as idle.
6. **Should the warning about hidden reads mention places?** A stopped worker among seven sleepers is
   flagged by its place. For root without CAP_SYS_PTRACE, as is usual in a container, nothing stood
   out. The warning says only that reads aren't compared, and tells root to run it as root.
7. **Should the watcher's own pipeline count as workers?** With six sleeping children,
   `odd-worker --parent $$ | tee log` flagged `tee`. README.md's first example uses `--parent $$`.
