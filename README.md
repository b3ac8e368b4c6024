# The Odd Worker Out

`odd-worker` watches Linux processes that should be identical, such as a trainer's data loaders, and
names those that behave differently. In each window it compares their processor use, reads, disk
reads, minor and major faults, memory, and voluntary and forced context switches with the group's
median. The group's own spread decides what counts as far, so there are no thresholds to set.

## Running it
Build it with `stet build -o tmp/odd-worker`. Run it as the workers' user or as root, since Linux
hides a process's reads from anyone else. To try it on six idle workers and a busy one:

    for i in 1 2 3 4 5 6; do sleep 15 & done
    cat /dev/zero > /dev/null & busy=$!
    tmp/odd-worker --parent $$ --warm-up 0s --window 1s --windows 8
    kill $busy

Choose the workers by process ID, with `--parent PID` or with `--name NAME`. It prints each change
as it happens, and a summary at Ctrl-C or when the workers have ended:

    After 23 windows: the workers weren't all alike.
    worker 3740 (python3) was flagged in 16 windows:
      processor use 2.4%, below the median of 15.9%
      reads 1.2 MiB/s, below the median of 6.4 MiB/s
    worker 3741 (python3) was flagged in 15 windows:
      memory 109.4 MiB, above the median of 12.3 MiB

If the group splits into two camps, it lists both camps, and only flags workers that fit neither.

| Option | Default | |
|-|-|-|
| `--window TIME` | 2s | Make it long enough for every worker to handle a few batches. |
| `--windows N` | | Stop after this many. |
| `--persist N` | 5 | How many windows in a row a worker has to differ. |
| `--min-peers N` | 4 | How many other workers it has to be compared with. |
| `--warm-up TIME` | 30s | Younger workers aren't judged, and aren't peers. Lower it for short epochs. |

It exits with 0 if nothing stood out, 1 if a worker or a split was found, 2 for an error, and 3 if
no worker had enough peers for long enough to tell. NOTES.md has the exact rules.

## What's proved, and what's tested
Proved, for each measurement:
- Adding the same amount to every worker's value in a window leaves each one as normal or odd as it
  was, and in the same camp.
- The order of the workers doesn't alter a window's medians, or how far from them counts as odd.
- In any window, fewer than half of the workers are odd.
- A worker is flagged just when it was odd on the same side in each of the last `--persist` windows,
  and it had at least `--min-peers` peers in every one of them.
- A worker that is younger than `--warm-up` is left out of that window's comparison.

It's also proved that the program changes no file and starts or signals no process.

Only tested: which values are far enough to be odd, when a split is reported, gathering the
measurements into findings that don't depend on order, reading /proc and working out rates and ages,
choosing the workers, and all that's printed. The tests use a slow model, a simulated /proc and
real processes. Arithmetic and indexes that the compiler doesn't prove safe are checked at run time.
