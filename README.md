# The Odd Worker Out

A training job often runs dozens of identical processes that load its data, and one sick loader can
slow the whole job. `odd-worker` watches such a group of Linux processes, and names the workers that
behave differently from the rest. It only reads /proc, so the job needs no changes.

It works in *windows* of two seconds. In each, it compares every worker with the group's median by
eight *counters*: processor use, reads, disk reads, minor and major faults, memory, and voluntary
and forced context switches. It also compares what the workers are waiting for. A worker that's far
from the median by one of these *measurements* for five windows in a row is *flagged*. The group's
own spread decides what counts as far, so there are no thresholds to set. Differences up to a *noise
floor*, such as 5% of a core, are ignored.

## Trying it
Build it with `stet build -o tmp/odd-worker`. Then start six idle workers and a busy one, and watch
them for eight seconds:

    workers=""
    for i in 1 2 3 4 5 6; do sleep 15 & workers="$workers $!"; done
    sh -c 'while :; do :; done' & busy=$!
    tmp/odd-worker --warm-up 0s --window 1s --windows 8 $workers $busy
    kill $busy

It prints each change as it happens, and then a summary. This is that run's output, though your
times, process IDs and exact figures will differ:

    2027-01-08T02:01:29Z watching 7 workers
    2027-01-08T02:01:33Z worker 18572 (sh) is odd:
      processor use 99.9%, above the median of 0.0%
      time waiting in hrtimer_nanosleep 0.0%, below the median of 100.0%

    After 8 windows: the workers weren't all alike.
    worker 18572 (sh) was flagged in 4 windows:
      processor use 99.9%, above the median of 0.0%
      time waiting in hrtimer_nanosleep 0.0%, below the median of 100.0%

## Watching a trainer's loaders
Loaders are usually the trainer's children, so pass the trainer's process ID to `--parent`. If you
started it as `python3 train.py`, it's the oldest process with that command line:

    tmp/odd-worker --parent "$(pgrep --oldest --full 'python3 train.py')"

This follows the loaders as they come and go, and prints the summary at Ctrl-C or when the trainer
ends. It takes at least five loaders that are 30 seconds old. Run it as the workers' user or as
root, since Linux hides a process's reads, and where it waits, from anyone else.

Only direct children count, and `ps --ppid PID` lists them. If a launcher starts several trainers,
give `--parent` once for each. If some children aren't loaders, add `--name` with the name that `ps`
shows for the loaders. You can also use `--name` alone, or list the workers' IDs.

## Options and exit codes
| Option | Default | Meaning |
|-|-|-|
| `PID...` | | The workers to watch, by process ID. |
| `--parent PID` | | A process whose children are workers. It can be repeated. |
| `--name NAME` | | Only processes with this name are workers. |
| `--window TIME` | 2s | The length of a window. Let every worker handle a few batches in it. |
| `--windows N` | | How many windows to stop after. |
| `--persist N` | 5 | How many windows in a row a worker has to differ. |
| `--hold N` | 0 | How many more windows a flag stays up, after the last that called for it. |
| `--min-peers N` | 4 | How many other workers it has to be compared with. |
| `--warm-up TIME` | 30s | Younger workers aren't judged, and aren't peers. Lower it for short epochs. |
| `--looks N` | 20 | How often in a window to see where each worker waits: 10 to 1000, or 0 for never. |

It exits with 0 if nothing stood out, 1 if a worker or a split was found, 2 for an error, and 3 if
there's no verdict, because the workers were too uneven or none had enough peers for long enough.
NOTES.md has the finer rules.

A hang-up ends a run as Ctrl-C does, unless it's under `nohup`. Send the output to a file if the
terminal may go away. If reading /proc fails after at least one whole window, it prints the summary
so far and then the error, and exits with 2.

## Reading the results
A flagged worker "has gone" once its process has ended, even if a zombie remains. If its parent
exits under `--parent`, or it renames itself under `--name`, it "has left the group, but is still
running", which includes being stopped. Either way, its flags come down.

If the group splits into two camps by some measurement, both camps are listed when the split begins.
For as long as it's reported, that measurement only flags workers that fit neither.

A group can be spread so widely in processor use, reads or memory that even a worker at zero
wouldn't be odd. If nothing was found, and that lasted for `--persist` windows in a row or broke
into every such stretch that could have been judged, the summary gives no verdict:

    After 8 windows: no verdict, since the workers were too uneven in 8 windows:
      processor use from 0.0% to 60.0%, with a median of 30.0%
    If they work in bursts, try a longer --window.

This blames no worker, and it can't tell a sick group from a healthy one that works in bursts. A
longer window evens bursts out, so if the verdict stays, look at the workers yourself.

An *all-clear*, which says that nothing stood out, only covers the windows that lie in a stretch of
`--persist` in a row, in which some worker had enough peers by a counter and no window was too
uneven. If that leaves any out, as a warm-up does, it says so. The exit code is still 0.

    After 20 windows: nothing stood out among 6 workers.
    Only 6 of those windows could be judged.

## A worker that keeps stalling
A loader that stalls, gets a batch through and stalls again is announced as odd each time, and as
"no longer flagged" in between. `--hold N` keeps each flag up for N more windows. Since a new flag
takes `--persist` windows, N has to be at least the gap between stalls plus `--persist`, less one.
So by default, `--hold 6` spans a gap of two windows.

A held flag counts in "was flagged in", and its line has the last reading that was odd. Splits
aren't held, and the verdict and the exit code are the same as without the option.

A held flag comes down early if its worker ends, leaves the group, has too few peers, is listed in a
camp by that measurement, or can't be seen and the flag is by a place (see below). Nor does holding
ever let a measurement flag half of the group: the oldest flags give way. So in those cases, "no
longer flagged" doesn't mean that the worker has recovered.

## Where the workers are waiting
A trainer takes batches from its loaders in turn. When one stalls, the rest go idle too, and their
counters all look alike. But the rest are waiting to be given work, and the stalled one isn't:

    After 8 windows: the workers weren't all alike.
    worker 3740 (python3) was flagged in 4 windows:
      time waiting in anon_pipe_read 0.0%, below the median of 100.0%
      time waiting in hrtimer_nanosleep 100.0%, above the median of 0.0%

A worker's *place* is where in the kernel it's waiting, by the name in /proc/PID/wchan. Every worker
is looked at `--looks` times in each window, at irregular moments, and its time in a place is the
share of those looks that found it there. A worker that's running is in no place.

| A place such as | Means that it's |
|-|-|
| `hrtimer_nanosleep` | Asleep for a set time, as between retries. |
| `anon_pipe_read`, `pipe_read` | Waiting for something to arrive on a pipe, such as its next job. |
| `anon_pipe_write`, `pipe_write` | Waiting for room in a pipe, whose reader is behind. |
| `do_sys_poll`, `do_select`, `ep_poll` | Waiting for any of several pipes or sockets. |
| `__futex_wait`, `futex_wait_queue` | Waiting for a lock, or for another thread. |
| `locks_lock_inode_wait` | Waiting for a lock on a file. |
| `folio_wait_bit_common`, `io_schedule` | Waiting for storage. |
| `do_wait` | Waiting for a child process to end. |
| `do_signal_stop` | Stopped, as by Ctrl-Z or SIGSTOP. |

The limits:
- The names vary between kernels. Any name is compared, whether or not it's listed here. On a kernel
  that gives none, only the counters are.
- Only a worker's main thread is seen, and not what its other threads are waiting for.
- Two workers that wait on different pipes look alike, and so do two that wait on different locks.
- A worker whose reads are hidden from you is left out of every place.
- Looks take time: about 10 microseconds for each worker, on one machine. If they don't fit in a
  window, the window grows.
- Looks can disturb the workers. Each wakes the watcher, which has cost a worker on the same core up
  to about four forced switches. So the least difference in forced switches that counts is raised by
  5 × `--looks` ÷ `--window` in seconds, rounded down. It takes over 100/s by default, over 2,550/s
  with `--looks 1000`, and over 50/s with `--looks 0`. A real difference below that is missed too.

## Other limits
**An all-clear isn't proof that every worker is healthy.** It can miss these:
- The noise floors, apart from memory's, grow in windows of under a second. At 100ms, a dead worker
  passes among peers at 30% of a core, as it always does among peers at 4%. At 250ms or less, no
  place can flag anybody.
- A worker isn't flagged for ending, for never getting past `--warm-up`, or for swinging from one
  side to the other within every `--persist` windows. An all-clear doesn't mention it.
- Dead workers pass if most of the group is idle in each window, or if the rest pause together at
  least once in every `--persist` windows.
- Half of a group can fault heavily, each at its own rate, with no flag, split or word of
  unevenness.

These limits apply to any run:
- A worker's children aren't part of it, so a loader whose helper process burns a core isn't
  flagged.
- A worker is "no longer flagged" while it's in a camp of a reported split, even if it's still dead,
  and whatever `--hold` is.
- The summary has only a split's last camps, and not who was in them before.
- The warning about hidden reads doesn't say that those workers' places are hidden too. Root also
  gets it without CAP_SYS_PTRACE, as is usual in a container.
- `--parent $$` takes in the rest of the watcher's own pipeline, such as `tee`.
- `--name` doesn't find kernel threads whose names are over 15 bytes.
- It only reads /proc, so a worker that vanishes from there is said to have gone. If /proc is
  mounted with `hidepid=2`, that includes one that's still running but has become invisible to you.

## What's proved, and what's only tested
The proofs cover the step from each window's measured values to the flags, the splits and the
verdict. They hold for any values and any options:
- **Flags are fair.** A worker is flagged only after it has been odd on the same side for
  `--persist` windows in a row. In each it had warmed up, had at least `--min-peers` warmed-up
  peers, and differed from one of them by more than the noise floor. One that couldn't be seen isn't
  compared by its place.
- **A clear outlier is found.** A warmed-up worker with enough peers is flagged if it stays far
  above all of them, or far below, for that long. Far means by more than the noise floor, and more
  than 5 times their range (12 for memory). So is one that stays odd on one side of the whole
  group's median, unless a split by that measurement is reported.
- **A group isn't blamed.** No measurement flags half of the workers that it compares, or a member
  of a camp that it reports.
- **Order and shared changes don't matter.** Listing the workers in another order gives the same
  findings. Adding the same amount to every worker's value raises the same flags and splits.
- **The verdict follows the findings.** It's that the workers weren't all alike just when some
  window had a flag or a split. An all-clear takes a stretch that could be judged, and says so if it
  doesn't cover every window.
- **Places don't sway the counters.** What the looks see alters no flag or split that a counter
  raises.
- **`--hold N` only prolongs flags.** It keeps each up for N more windows, unless it's replaced or
  comes down early as described above, and never changes the verdict.

The compiler also checks that the program changes no file, and starts or signals no process.

The rest is only tested:
- Tests check the noise floors, exactly where odd begins, and when a group counts as two camps or as
  too uneven. They compare the findings with a slow model that has its own copy of the rules and
  numbers. They also check which held flags give way, and that the rules above on shared changes and
  on places hold for held flags too.
- Tests cover all that comes before the values: reading the options, choosing the workers, timing
  the windows and looks, reading /proc, and working out rates and ages.
- Tests cover what's printed, whether a worker has gone or left, the exit codes, signals and speed.

`stet prove --thorough` checks the proofs. `stet test --thorough --scripts` runs the program on a
simulated /proc and on real processes. What Linux hides, and the forced switches that looks cause,
are only simulated. `PROGRAM=tmp/odd-worker slow/split.sh` is one more test, which takes four
minutes. Arithmetic and indexes that the compiler doesn't prove safe are checked at run time.
