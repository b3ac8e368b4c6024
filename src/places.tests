// Scenes about where the loaders wait, in which they move between looks.
import server/scenarios
import ./expected {
  all_clear, hidden_reads_warning, not_alike, odd, split_begins, too_uneven, was_flagged, was_split,
  watching,
}
import ./fake_proc { Process }
import ./scene { Ending, Output, Run }

const pipe = "anon_pipe_read"
const sleep = "hrtimer_nanosleep"

const out_of_pipe = "  time waiting in anon_pipe_read 0.0%, below the median of 100.0%\n"
const asleep = "  time waiting in hrtimer_nanosleep 100.0%, above the median of 0.0%\n"

fn found_in(place: Str, pid: Int) -> Process { Process { pid, wait_channel: place } }

fn one_stalled(pid: Int) -> Process {
  found_in(if pid == 103 { sleep } else { pipe }, pid)
}

// How eight windows of `one_stalled` end.
fn stall_is_found() -> Ending { not_alike(8, was_flagged(103, 4, out_of_pipe + asleep)) }

// Linux says that such a worker is running, wherever it is.
fn hidden(pid: Int) -> Process { Process { ..found_in("0", pid), denied: ["io"] } }

with scenarios

test "a stalled loader is named by where it waits, during the run and in the summary" {
  expect Run { workers: 12 }.play_looks((pid, _, _) => one_stalled(pid))
    == Output { news: watching(12) + odd(103, 5, out_of_pipe + asleep), ending: stall_is_found() }
}

test "--looks 0 compares no places" {
  expect Run { workers: 12, looks: 0 }.play((pid, _) => one_stalled(pid)).ending
    == all_clear(8, workers: 12)
}

test "a counter's line comes before the places" {
  output = Run { workers: 12 }.play_looks((pid, _, _) => {
    Process { ..one_stalled(pid), memory_kib: if pid == 103 { 900 << 10 } else { 100 << 10 } }
  })

  bloated = "  memory 900.0 MiB, above the median of 100.0 MiB\n"
  expect output.ending == not_alike(8, was_flagged(103, 4, bloated + out_of_pipe + asleep))
}

fn play_beside_five_readers(sixth: Process) -> Output {
  Run {}.play_looks((pid, _, _) => if pid == 106 { sixth } else { found_in(pipe, pid) })
}

test "a worker whose reads are hidden isn't taken to be running" {
  expect play_beside_five_readers(hidden(106)) == Output {
    news: watching(6),
    ending: Ending { ..all_clear(8, workers: 6), stderr: hidden_reads_warning },
  }

  expect play_beside_five_readers(found_in("0", 106)).ending
    == not_alike(8, was_flagged(106, 4, out_of_pipe))
}

test "a hidden worker isn't a peer in any place" {
  (options, ending) = each(("", all_clear(8, workers: 5)), ("--min-peers 3", stall_is_found()))
  output = Run { workers: 5, options }.play_looks((pid, _, _) => {
    if pid == 105 { hidden(pid) } else { one_stalled(pid) }
  })

  expect output.ending == Ending { ..ending, stderr: hidden_reads_warning }
}

test "a place flags a worker from just over its floor, which grows in a short window" {
  (run, found, share) = each(
    (Run {}, 5, ""),
    (Run {}, 6, "30.0%"),
    (Run { looks: 30 }, 8, "26.6%"),
    (Run { looks: 10 }, 3, "30.0%"),
    (Run { window: 500ms }, 10, ""),
    (Run { window: 500ms }, 11, "55.0%"),
  )
  output = run.play_looks((pid, _, look) => {
    found_in(if pid == 106 and look < found { "do_wait" } else { "0" }, pid)
  })

  flag = was_flagged(106, 4, "  time waiting in do_wait {share}, above the median of 0.0%\n")
  expect output.ending == if share == "" { all_clear(8, workers: 6) } else { not_alike(8, flag) }
}

test "a worker that keeps changing places is only flagged for the one that it's never in" {
  (others, ending) =
    each(("0", all_clear(8, workers: 7)), (pipe, not_alike(8, was_flagged(107, 4, out_of_pipe))))
  output = Run { workers: 7 }.play_looks((pid, window, _) => {
    found_in(if pid < 107 { others } else if window % 2 == 1 { "do_wait" } else { sleep }, pid)
  })

  expect output.ending == ending
}

test "a place that's first seen partway through a run takes five windows too" {
  output = Run { workers: 7 }.play_looks((pid, window, _) => {
    found_in(if pid == 107 and window > 3 { "do_wait" } else { "0" }, pid)
  })

  reason = "  time waiting in do_wait 100.0%, above the median of 0.0%\n"
  expect output.ending == not_alike(8, was_flagged(107, 1, reason))
}

test "workers that all move to another place together are alike" {
  output = Run { workers: 8 }.play_looks((pid, window, _) => {
    found_in(if window <= 3 { pipe } else { "__futex_wait" }, pid)
  })

  expect output.ending == all_clear(8, workers: 8)
}

test "two halves in two places are a split by each, and nobody is blamed" {
  output = Run { workers: 8 }.play_looks((pid, _, _) => {
    found_in(if pid <= 104 { pipe } else { "__futex_wait" }, pid)
  })

  (in_lock, in_pipe) = ("time waiting in __futex_wait", "time waiting in anon_pipe_read")
  by_lock = "  4 workers around 0.0%: 101 102 103 104\n  4 workers around 100.0%: 105 106 107 108\n"
  by_pipe = "  4 workers around 0.0%: 105 106 107 108\n  4 workers around 100.0%: 101 102 103 104\n"
  expect output == Output {
    news: watching(8) + split_begins(5, by_lock, in_lock) + split_begins(5, by_pipe, in_pipe),
    ending: not_alike(8, was_split(4, by_lock, in_lock) + was_split(4, by_pipe, in_pipe)),
  }
}

test "one look without an answer starts a worker's count again" {
  output = Run { workers: 12, windows: 11 }.play_looks((pid, window, look) => {
    if pid == 103 and window == 6 and look == 7 { found_in("", pid) } else { one_stalled(pid) }
  })

  expect output.ending == not_alike(11, was_flagged(103, 2, out_of_pipe + asleep))
}

test "a kernel that gives no wait channels is no error" {
  output = Run { workers: 12 }.play_looks((pid, _, _) => {
    Process { ..one_stalled(pid), denied: ["wchan"] }
  })

  expect output.ending == all_clear(8, workers: 12)
}

test "a worker that's warming up isn't judged by its place" {
  output = Run { workers: 12 }.play_looks((pid, _, _) => {
    Process { ..one_stalled(pid), start_tick: if pid == 103 { 6000 } else { 0 } }
  })

  expect output.ending == all_clear(8, workers: 11)
}

test "a place never makes a window too uneven" {
  output = Run { workers: 9 }.play_looks((pid, _, look) => {
    found_in(if look < (pid - 101) / 3 * 6 { pipe } else { "0" }, pid)
  })

  expect output.ending == all_clear(8, workers: 9)
}

test "a place doesn't clear an uneven group, but can find the odd worker in one" {
  (third, ending) = each(
    (pipe, too_uneven(8, 8, "processor use from 0.0% to 60.0%, with a median of 30.0%")),
    (sleep, stall_is_found()),
  )
  output = Run { workers: 9 }.play_looks((pid, window, _) => {
    Process {
      ..found_in(if pid == 103 { third } else { pipe }, pid),
      ticks: (pid - 101) / 3 * 60 * window,
    }
  })

  expect output.ending == ending
}
