# The Odd Worker Out

`odd-worker` watches Linux processes that should be identical, such as a trainer's data loaders, and
names those that behave differently. In each window it compares eight counters with the group's
median: processor use, reads, disk reads, minor and major faults, memory, and voluntary and forced
context switches. It compares what the workers are waiting for in the same way. The group's own
spread decides what counts as far, so there are no thresholds to set.

A worker's children aren't part of it, so a loader whose helper process burns a core isn't flagged.

## Running it
Build it with `stet build -o tmp/odd-worker`. Run it as the workers' user or as root, since Linux
hides a process's reads, and where it waits, from anyone else. To try it on six idle workers and a
busy one:

    for i in 1 2 3 4 5 6; do sleep 15 & done
    cat /dev/zero > /dev/null & busy=$!
    tmp/odd-worker --parent $$ --warm-up 0s --window 1s --windows 8
    kill $busy

Choose the workers by process ID, with `--parent PID` or with `--name NAME`. It prints each change
as it happens, and a summary at Ctrl-C or when the workers have ended:

    After 23 windows: the workers weren't all alike.
    worker 3740 (python3) was flagged in 16 windows:
      processor use 2.4%, below the median of 15.9%
      reads 1.2 MiB/s, below the median of 6.4 MiB/s
    worker 3741 (python3) was flagged in 15 windows:
      memory 109.4 MiB, above the median of 12.3 MiB

A flagged worker "has gone" once its process has ended, even if a zombie remains. If its parent
exits under `--parent`, or it renames itself under `--name`, it "has left the group, but is still
running", which includes being stopped. Either way, its flags come down.

If the group splits into two camps, it lists both camps. For as long as it reports that split, that
measurement only flags workers that fit neither.

A group can be spread so widely in processor use, reads or memory that even a worker at zero
wouldn't be odd. If nothing was found, and that lasted for `--persist` windows or broke into every
stretch that could have been judged, there's no all-clear:

    After 8 windows: no verdict, since the workers were too uneven in 8 windows:
      processor use from 0.0% to 60.0%, with a median of 30.0%
    If they work in bursts, try a longer --window.

This blames no worker, and it can't tell a sick group from a healthy one that works in bursts. A
longer window evens bursts out, so if the verdict stays, look at the workers yourself.

An all-clear only covers the windows that lie in a stretch of `--persist` in a row, in which some
worker had enough peers by a counter and no window was too uneven. If that leaves any out, as a
warm-up does, it says so. The exit code is still 0.

    After 20 windows: nothing stood out among 6 workers.
    Only 6 of those windows could be judged.

| Option | Default | |
|-|-|-|
| `--window TIME` | 2s | Make it long enough for every worker to handle a few batches. |
| `--windows N` | | Stop after this many. |
| `--persist N` | 5 | How many windows in a row a worker has to differ. |
| `--hold N` | 0 | How many more windows a flag stays up, after the last that called for it. |
| `--min-peers N` | 4 | How many other workers it has to be compared with. |
| `--warm-up TIME` | 30s | Younger workers aren't judged, and aren't peers. Lower it for short epochs. |
| `--looks N` | 20 | How often in a window to see where each worker waits: 10 to 1000, or 0 for never. |

It exits with 0 if nothing stood out, 1 if a worker or a split was found, 2 for an error, and 3 if
there's no verdict, because the workers were too uneven or none had enough peers for long enough.
NOTES.md has the exact rules.

A hang-up ends a run as Ctrl-C does, unless it's under `nohup`. Send the output to a file if the
terminal may go away. If reading /proc fails after at least one whole window, it prints the summary
so far and then the error, and exits with 2.

## A worker that keeps stalling
A loader that stalls, gets a batch through and stalls again is announced as odd each time, and as
"no longer flagged" in between. `--hold N` keeps each flag up for N more windows. Since a new flag
takes `--persist` windows, N has to be at least the gap between stalls plus `--persist`, less one. So
by default, `--hold 6` spans a gap of two windows.

A held flag counts in "was flagged in", and its line has the last reading that was odd. Splits
aren't held, and the verdict and the exit code are the same as without the option.

A held flag comes down early if its worker ends, has too few peers, is listed in a camp by that
measurement, or can't be seen and the flag is by a place. Nor does holding ever let a measurement
flag half of the group: the oldest flags give way. So in those cases, "no longer flagged" doesn't
mean that the worker has recovered.

## Where the workers are waiting
A trainer takes batches from its loaders in turn. When one stalls, the rest go idle too, and their
counters all look alike. But the rest are waiting to be given work, and the stalled one isn't:

    After 8 windows: the workers weren't all alike.
    worker 3740 (python3) was flagged in 4 windows:
      time waiting in anon_pipe_read 0.0%, below the median of 100.0%
      time waiting in hrtimer_nanosleep 100.0%, above the median of 0.0%

A worker's *place* is where in the kernel it's waiting, by the name in /proc/PID/wchan. Every worker
is looked at `--looks` times in each window, at irregular moments, and its time in a place is the
share of those looks that found it there. A worker that's running is in no place.

| A place such as | Means that it's |
|-|-|
| `hrtimer_nanosleep` | Asleep for a set time, as between retries. |
| `anon_pipe_read`, `pipe_read` | Waiting for something to arrive on a pipe, such as its next job. |
| `anon_pipe_write`, `pipe_write` | Waiting for room in a pipe, whose reader is behind. |
| `do_sys_poll`, `do_select`, `ep_poll` | Waiting for any of several pipes or sockets. |
| `__futex_wait`, `futex_wait_queue` | Waiting for a lock, or for another thread. |
| `locks_lock_inode_wait` | Waiting for a lock on a file. |
| `folio_wait_bit_common`, `io_schedule` | Waiting for storage. |
| `do_wait` | Waiting for a child process to end. |
| `do_signal_stop` | Stopped, as by Ctrl-Z or SIGSTOP. |

The limits:
- The names vary between kernels. Any name is compared, whether or not it's listed here. On a kernel
  that gives none, only the counters are.
- Only a worker's main thread is seen, and not what its other threads are waiting for.
- Two workers that wait on different pipes look alike, and so do two that wait on different locks.
- A worker whose reads are hidden from you is left out of every place.
- Looks take time: about 10 microseconds for each worker, on one machine. If they don't fit in a
  window, the window grows.
- Looks can disturb the workers. Each wakes the watcher, which has cost a worker on the same core up
  to about four forced switches. So the least difference in forced switches that counts is raised by
  5 × `--looks` ÷ `--window` in seconds, rounded down. It takes over 100/s by default, over 2,550/s
  with `--looks 1000`, and over 50/s with `--looks 0`. A real difference below that is missed too.

## Other limits
**An all-clear isn't proof that every worker is healthy.** It can miss these:
- The noise floors, apart from memory's, grow in windows of under a second. At 100ms, a dead worker
  passes among peers at 30% of a core, as it always does among peers at 4%. At 250ms or less, no
  place can flag anybody.
- A worker isn't flagged for ending, for never getting past `--warm-up`, or for swinging from one
  side to the other within every `--persist` windows. An all-clear doesn't mention it.
- Dead workers pass if most of the group is idle in each window, or if the rest pause together at
  least once in every `--persist` windows.
- Half of a group can fault heavily, each at its own rate, with no flag, split or word of unevenness.

And in any run:
- A worker is "no longer flagged" while it's in a camp of a reported split, even if it's still dead,
  and whatever `--hold` is.
- The summary has only a split's last camps, and not who was in them before.
- The warning about hidden reads doesn't say that those workers' places are hidden too. Root also
  gets it without CAP_SYS_PTRACE, as is usual in a container.
- `--parent $$` takes in the rest of the watcher's own pipeline, such as `tee`.
- `--name` doesn't find kernel threads whose names are over 15 bytes.
- If /proc is mounted with `hidepid=2`, a worker that becomes invisible to you seems to have gone.

## What's proved, and what's tested
The proofs start at each window's *readings*, which are the workers' ages, rates, sizes and shares
of the looks. They end at the findings and the verdict. A *measurement* is one of the eight counters,
or the time spent in one place. Its *noise floor* is a difference so small that it's ignored, such as
5% of a core. A *stretch* is `--persist` windows in a row.

For every measurement, and before any flag is held, it's proved that:
- Listing the workers in another order, in any window, gives the same findings and verdict.
- Adding the same amount to every worker's value, even another amount in each window, flags the
  same workers on the same sides, and reports the same camps.
- A worker is flagged only if it was odd on the same side for the whole of the latest stretch,
  against the camps or against the whole group's median.
- In each of those windows it had warmed up, had at least `--min-peers` warmed-up peers, and
  differed from one of them by more than the noise floor. Younger workers aren't compared at all.
- A worker with enough peers is always flagged if it stays far above all of them for a stretch, or
  far below. *Far* is by more than the noise floor, and more than 5 times their range (12 for memory).
- So is one that stays odd on one side of the whole group's median, or that far from over half of
  the group, unless a split by that measurement is reported in the stretch's last window.
- A split is reported just when the group is in two camps now, and most of the smaller camp has kept
  to its side for the latest stretch.
- No measurement flags half of the workers that it compares, or a member of a camp that it reports.
- A worker is left out of every place in a window if its reads were hidden at either end, if it came
  during the window, or if a look at it was counted as unanswered. It's then nobody's peer in any
  place, and no place flags it until `--persist` windows later.
- For any given options, what the looks see doesn't alter which outliers and splits the counters
  find, how many workers were judged, or which windows are too uneven.
- The workers are judged by the `--warm-up`, `--min-peers` and `--persist` that were asked for, and
  by the noise floors for `--window` and `--looks`. Every window's findings reach the summary.

For the verdict, it's proved that:
- It's that the workers weren't all alike just when some window had a flag or a split.
- Failing that, it's an all-clear just when some worker had enough peers by a counter for a stretch
  with no window too uneven, and no stretch was too uneven throughout.
- Failing both, it's that they were too uneven, as long as some worker had enough peers for a stretch.
- An all-clear counts just the windows that lie in such a judged and even stretch, each once. If
  they're fewer than all, it ends with the line that says so.
- In a stretch that an all-clear rests on, a worker at zero would have been odd against the whole
  group by processor use, reads and memory. That leaves out any of the three that had too few
  workers to compare, or a median within the noise floor.
- A window is too uneven only if one of those three is spread so widely that zero isn't odd.

For `--hold N`, it's proved that:
- Every window's findings are held for the N that was asked for, both in what's announced and in the
  summary. With `--hold 0` they're unchanged.
- Holding takes no flag away, changes nothing but the flags, and leaves the verdict as it was.
- Each flag has the last reading that the rules above flagged for that worker and measurement, in
  the same window or one of the N before.
- A worker with a held flag is still in the group, is warmed up, has at least `--min-peers` peers,
  and isn't in a camp that's reported by that measurement. If the flag is by a place, the worker
  isn't left out of places in that window.
- Holding never makes a measurement flag half of the workers that it compares.
- A flag stays up for all N windows, unless it's replaced or one of the last two rules forbids it.
  So while a split is reported, a flag by that measurement comes down as soon as its worker is back
  in a camp, whatever N is.
- Listing the workers in another order holds the same flags.

The compiler also checks that the program changes no file and starts or signals no process.

Only tested:
- Exactly where odd begins, whether a window has one camp or two, and, beyond the cases above,
  whether the camps or the median count. The proofs take the noise floors and the numbers of spreads
  from the code. Tests try each at its edge, and compare whole findings with a slow model that has
  its own copy of the rules and numbers in NOTES.md.
- That the oldest held flags are the ones to give way, the order in which held flags are listed, and
  that neither a shared change nor, for a counter's, the places alter which are held.
- That a widely spread window is too uneven even if its median is within the noise floor.
- All that comes before the readings: parsing the options and their defaults, choosing the workers,
  waiting out each window, the moments of the looks, reading /proc, telling an answer from none,
  telling a worker that has gone from one that has left, and working out rates, ages and shares.
- All else that comes after the findings and the verdict: what's printed, its counts and ranges, and
  the exit code. It's proved that no error after a whole window skips making the summary, but writing
  it out and catching signals are only tested.
- That the end of a split causes no stall with a long `--persist`.

The tests run the whole program on a simulated /proc, and the scripts in test/ run it on real
processes. So does `PROGRAM=tmp/odd-worker slow/split.sh`, which takes four minutes. What Linux hides
is only tested in simulation, and so are the forced switches that looks cause. Arithmetic and indexes
that the compiler doesn't prove safe are checked at run time.
