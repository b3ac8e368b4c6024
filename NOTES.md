# Notes

## Open question
Should rule 18 outrank rule 7? If /proc is mounted with `hidepid=2`, a worker that changes to another
user vanishes from it, just as one that ends does. Telling them apart takes more than reading /proc.
For now rule 7 wins, and that worker is said to have gone.

## Rules that always hold
1. A change that all workers share equally, which means by the same amount, flags nobody.
2. A worker is flagged only after differing for several windows in a row, and then it is flagged.
3. Nobody is flagged against too few peers.
4. Listing the workers in another order gives the same findings and the same verdict.
5. A worker that is still warming up isn't flagged, and doesn't count as a peer.
6. A measurement never has half of the group flagged at once. When the group splits into two camps,
   that's reported as a split and not as many odd workers.
7. The program only reads /proc. It changes no file, and starts or signals no process.
8. A run says that nothing stood out only if some worker had enough peers for `--persist` windows in
   a row, none of them too uneven.
9. Unevenness never flags a worker or hides a finding.
10. What was found before a hang-up or a read error is in the summary.
11. A worker whose place is hidden is never flagged by a place, and is nobody's peer in one.
12. For any given options, what the looks see never alters a finding by the eight counters.
13. With `--hold 0`, the flags are just those that are given.
14. Holding never takes away a flag that's given, and never changes the verdict or the exit code.
15. A worker is never flagged by a measurement unless that flag was given in the same window, or in
    one of the `--hold` windows before.
16. If a worker with enough peers is odd on one side of the whole group's median for `--persist`
    windows in a row, then in the last of them it's flagged, or a split by that measurement is
    reported.
17. An all-clear that doesn't cover every window says so.
18. A process that's still running is never said to have gone.

A *measurement* is one of the eight counters, or the time spent waiting in one place. So each of
these rules holds for every place too. A flag is *given* in a window if the latest `--persist`
windows call for it, and *held* if it's only up because of `--hold`. The rules cover both kinds,
and win over a held flag, which then comes down early.

## Other rules
- The median of an even number of workers is the lower of the middle two. The *spread* is the least
  distance from the median that takes in more than half of the workers.
- A worker is odd if it's further from the median than the *tolerance*: 5 spreads (12 for memory),
  or the noise floor if that's more.
- The noise floors are 5% of a core, 64 KiB/s of reads, 256 KiB/s of disk reads, 500 minor and 5
  major faults a second, 16 MiB of memory, 20 voluntary and 50 forced switches a second, and 25% of
  the looks for a place. In a window of under a second, all but memory's grow in proportion. On top
  of that, in any window, forced switches get 5 × `--looks` ÷ `--window` in seconds, rounded down.
- A change by the same factor can carry a difference across a noise floor. So a worker at 13% of a
  core among peers at 10% is flagged once they all work three times as hard.
- A camp has at least three workers and at least a quarter of the group. The camps' medians are more
  than the wider camp's tolerance apart, with over half a tolerance of empty space between the camps.
- In a group of six, each camp needs all of its three. If the space between them is over 5 times (12
  for memory) as far as any worker is from its camp's median, the tolerance widens to take all in.
- In a split group a worker is compared with both camps, so both count as its peers.
- A split is reported when over half of the smaller camp (the lower, in a tie) has been on its side,
  in the camp or beyond it, for `--persist` windows. The camps are printed when the split begins,
  and as last seen in the summary.
- While a split is reported, only its camps count for that measurement. In any other window, a worker
  is flagged for a run of odd windows against either the camps or the whole group's median. If the
  two ways together find half of the group odd in the latest window, only the median counts.
- A flag needs the same measurement and the same side in each window, either always of the camps
  (where there are any) or always of the median. It's no longer given from the first window that
  breaks the run, including one in which the worker isn't compared.
- A flag is then held for `--hold` windows, with the last reading that it was given for. If it's
  given again, on either side, that replaces it and the count starts afresh. Splits aren't held.
- A held flag comes down early in a window in which its worker has ended, isn't warmed up (rule 5),
  has fewer than `--min-peers` peers by that measurement (rule 3), or is in a camp of a split that's
  reported by it (rule 6). One by a place also does if the worker is left out of every place (rule
  11). One by a counter stays up while that counter can't be read.
- Held flags also come down, as few as it takes, if a measurement would have half as many flags as
  it has warmed-up workers with a value (rule 6). Those that were given longest ago go first, and in
  a tie the highest process ID. A flag that has come down stays down until it's given again.
- A window is *too uneven* by processor use, reads or memory if that measurement has enough workers
  to compare, and their tolerance as one group, without camps, is both more than the noise floor and
  at least their median. The other five counters don't count, and nor do places.
- A run in which somebody was judged and nothing was found is too uneven for a verdict if
  `--persist` windows in a row were each too uneven, by any of the three, or if every stretch of
  `--persist` windows in which some worker could have been flagged had such a window. That isn't a
  flag, so a change that all workers share may alter it.
- That summary counts all of the run's too uneven windows. It gives each measurement that was ever
  too uneven, with the lowest, highest and median level of the last window in which it was.
- Sizes are rounded to one decimal place. Two in one finding or range that would then read the same,
  though they're more than the noise floor apart, are given in whole MiB, or KiB/s.
- A worker's age is its process's age at the start of the window.
- A counter that is hidden or runs backward is left out for that worker, and isn't taken as zero.
- Reads are the bytes that read calls returned. Reading a mapped file shows as faults and disk reads.
  Memory is the resident size, with shared pages counted in full.
- Switches are summed over a worker's threads, less those that ended during the window. A worker's
  own children aren't measured, except that Linux adds their reads to its own when it reaps them.
- A worker's *place* is its main thread's wait channel, by whatever name Linux gives. `0` means that
  it's running, which isn't a place. Its level in a place is the share of the window's looks that
  found it there, rounded down to a tenth of a percent. That's 0.0% if none did, even for a place
  that nobody had been seen in yet.
- A window is cut into `--looks` equal parts, and every worker is looked at once in each, at a
  moment that's drawn anew each time. A look that runs past its part puts the rest back, so the
  window grows and no look is skipped or rushed. `--looks` is 0, for none, or from 10 to 1000.
- A worker is left out of every place in a window if its reads can't be seen at the start or the
  end, if it came during the window, or if any look at it got no answer. A wait channel that's
  empty, or can't be read for whatever reason, is no answer, and never an error.
- Places are listed after the counters, in byte order of their names. The count of workers in an
  all-clear, and whether anybody was judged, go by the counters alone.
- Listed processes and the direct children of every `--parent` make one group, which `--name`
  narrows. By itself `--name` searches all processes. It matches the first 15 bytes of the name.
- A listed ID has to be a running process at the start, and stays tied to that process. The run ends
  when all listed workers and parents have. With only `--name`, it waits for workers to appear.
- A flagged worker whose ID is still in /proc, but whose files are all denied to the user, is taken
  to have left the group and to be still running (rule 18).
- SIGHUP and SIGTERM end a run as Ctrl-C does. A window that's cut short, by a signal or an error,
  doesn't count.
- A summary that can't be written, as to a terminal that has hung up, is an error with exit code 2.
  If another error ended the run, only that one is given.
- A stopped process is still a worker. A zombie isn't, and nor is odd-worker itself.
- Like every number in an option, `--hold` is refused if it's over 2^63 - 1.
- `--persist` and `--min-peers` are at least 2, and `--window` is at least 10ms. Times are in UTC.
