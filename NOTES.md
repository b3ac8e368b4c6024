# Notes
A *measurement* is one of the eight counters, or the time spent waiting in one place. A flag is
*given* in a window if the latest `--persist` windows call for it, and *held* if it's only up because
of `--hold`.

## Rules that always hold
These cover every measurement and both kinds of flag. A held flag that would break one comes down.

1. A change that all workers share equally, which means by the same amount, flags nobody.
2. A worker is flagged only after differing for `--persist` windows in a row, and then it is flagged.
   If it had enough peers and was odd on one side of the whole group's median in all of them, only a
   split that's reported by that measurement in the last of them can take the flag's place.
3. Nobody is flagged against too few peers.
4. Listing the workers in another order gives the same findings and the same verdict.
5. A worker that's still warming up isn't flagged, and is nobody's peer. In every place, the same
   goes for a worker whose place is hidden.
6. A measurement never has half of the group flagged at once. When the group splits into two camps,
   that's reported as a split and not as many odd workers.
7. The program only reads /proc. It changes no file, and starts or signals no process.
8. A run says that nothing stood out only if some worker had enough peers for `--persist` windows in
   a row, none of them too uneven. If that all-clear doesn't cover every window, it says so.
9. Unevenness never flags a worker or hides a finding.
10. What was found before a hang-up or a read error is in the summary.
11. For any given options, the findings by the eight counters don't depend on what the looks see.
12. Every flag that's given is up, and any other that's up was given in one of the `--hold` windows
    before. The verdict and the exit code go by the given flags alone.
13. A worker is said to have gone only if /proc shows that it has ended, or no longer shows it.

## Other rules
These are the ones that SPEC.md and README.md don't give.

### Choosing the workers
- Listed processes and the direct children of every `--parent` make one group, which `--name`
  narrows. By itself `--name` searches all processes. It matches the first 15 bytes of the name.
- A listed ID has to be a running process at the start, and stays tied to that process. The run ends
  when all listed workers and parents have. With only `--name`, it waits for workers to appear.
- A stopped process is still a worker. A zombie isn't, and nor is odd-worker itself.
- Only a flagged worker is said to have gone or left. If its ID is still in /proc, but its files are
  all denied to the user, it's taken to have left the group and to be still running.

### Measuring them
- A worker's age is its process's age at the start of the window.
- A counter that is hidden or runs backward is left out for that worker, and isn't taken as zero.
- Reads are the bytes that read calls returned. Reading a mapped file shows as faults and disk reads.
  Memory is the resident size, with shared pages counted in full.
- Switches are summed over a worker's threads, less those that ended during the window. Linux adds
  the reads of a worker's children to its own when it reaps them.
- A window is cut into `--looks` equal parts, and every worker is looked at once in each, at a
  moment that's drawn anew each time. A look that runs past its part puts the rest back, so no look
  is skipped or rushed.
- A worker's share of the looks in a place is rounded down to a tenth of a percent. It's 0.0% if none
  found it there, even for a place that nobody had been seen in yet.
- A worker is left out of every place in a window if its reads can't be seen at the start or the
  end, if it came during the window, or if any look at it got no answer. A wait channel that's
  empty, or can't be read for whatever reason, is no answer, and never an error. `0` means running.

### Flags and splits
- The median of an even number of workers is the lower of the middle two. The *spread* is the least
  distance from the median that takes in more than half of the workers.
- A worker is odd if it's further from the median than the *tolerance*: 5 spreads (12 for memory),
  or the noise floor if that's more.
- The noise floors are 5% of a core, 64 KiB/s of reads, 256 KiB/s of disk reads, 500 minor and 5
  major faults a second, 16 MiB of memory, 20 voluntary and 50 forced switches a second, and 25% of
  the looks for a place. In a window of under a second, all but memory's grow in proportion. What
  the looks add for forced switches comes on top of that, in a window of any length.
- A change by the same factor can carry a difference across a noise floor. So a worker at 13% of a
  core among peers at 10% is flagged once they all work three times as hard.
- A camp has at least three workers and at least a quarter of the group. The camps' medians are more
  than the wider camp's tolerance apart, with over half a tolerance of empty space between the camps.
- In a group of six, each camp needs all of its three. If the space between them is over 5 times (12
  for memory) as far as any worker is from its camp's median, the tolerance widens to take all in.
- In a split group a worker is compared with both camps, so both count as its peers.
- A split is reported when over half of the smaller camp (the lower, in a tie) has been on its side,
  in the camp or beyond it, for `--persist` windows.
- Where no split is reported, a worker is flagged for a run of odd windows against either the camps
  or the whole group's median. If the two ways together find half of the group odd in the latest
  window, only the median counts.
- A flag needs the same measurement and the same side in each window, either always of the camps
  (where there are any) or always of the median. It's no longer given from the first window that
  breaks the run, including one in which the worker isn't compared.

### Held flags
- If a held flag is given again, on either side, that replaces it and the count starts afresh. One
  that has come down stays down until then.
- A flag by a counter is held even while that counter can't be read.
- For rule 6, the group is the warmed-up workers that have a value, and as few held flags come down
  as it takes. Of those that are equally old, the highest process ID goes first.

### Uneven groups
- A window is *too uneven* by processor use, reads or memory if that measurement has enough workers
  to compare, and their tolerance as one group, without camps, is both more than the noise floor and
  at least their median. That isn't a flag, so a change that all workers share may alter it.
- A run is only called too uneven if somebody was judged in it. Its summary counts all of the too
  uneven windows. It gives each measurement that was ever too uneven, with the lowest, highest and
  median level of the last window in which it was.

### Output and errors
- Places are listed after the counters, in byte order of their names. The number of workers in an
  all-clear is the most that the counters judged at once.
- The summary calls a worker by the name that it had when it was first flagged.
- Sizes are rounded to one decimal place. Two in one finding or range that would then read the same,
  though they're more than the noise floor apart, are given in whole MiB, or KiB/s.
- SIGTERM ends a run as Ctrl-C does. A window that's cut short, by a signal or an error, doesn't
  count.
- A summary that can't be written, as to a terminal that has hung up, is an error with exit code 2.
  If another error ended the run, only that one is given.
- `--persist` and `--min-peers` are at least 2, and `--window` is at least 10ms. A number in an option
  is refused if it's over 2^63 - 1. Times are in UTC.
