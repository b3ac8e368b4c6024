// These tests run the real main on a simulated machine, and move its workers between looks.
import server/scenarios { CommandResult }
import ./fake_proc { Process }
import ./scene { Run, found_in }

const pipe = "anon_pipe_read"
const sleep = "hrtimer_nanosleep"

fn all_clear(workers: Int, windows: Int = 8) -> (Int, Text) {
  (0, "After {windows} windows: nothing stood out among {workers} workers.\n")
}

fn flagged(pid: Int, how_long: Str, reasons: [Str], windows: Int = 8) -> (Int, Text) {
  lines = reasons.map(reason => "  {reason}\n").join("")
  heading = "After {windows} windows: the workers weren't all alike.\n"
  (1, "{heading}worker {pid} (python3) was flagged in {how_long}:\n{lines}")
}

const out_of_pipe = "time waiting in anon_pipe_read 0.0%, below the median of 100.0%"
const asleep = "time waiting in hrtimer_nanosleep 100.0%, above the median of 0.0%"

fn one_stalled(pid: Int) -> Process {
  found_in(if pid == 3 { sleep } else { pipe }, pid)
}

with scenarios

test "a stalled loader is named by where it waits, during the run and in the summary" {
  stdout = """
    watching 12 workers
    worker 3 (python3) is odd:
      time waiting in anon_pipe_read 0.0%, below the median of 100.0%
      time waiting in hrtimer_nanosleep 100.0%, above the median of 0.0%

    After 8 windows: the workers weren't all alike.
    worker 3 (python3) was flagged in 4 windows:
      time waiting in anon_pipe_read 0.0%, below the median of 100.0%
      time waiting in hrtimer_nanosleep 100.0%, above the median of 0.0%

    """
  expect Run { workers: 12 }.play((pid, _, _) => one_stalled(pid))
    == CommandResult { exit_code: 1, stdout }
}

test "--looks 0 compares no places" {
  expect Run { workers: 12, options: "--looks 0" }.outcome((pid, _, _) => one_stalled(pid))
    == all_clear(12)
}

test "a counter's line comes before the places" {
  expect Run { workers: 12 }.outcome((pid, _, _) => {
    Process { ..one_stalled(pid), memory_kib: if pid == 3 { 900 << 10 } else { 100 << 10 } }
  })
    == flagged(3, "4 windows", [
      "memory 900.0 MiB, above the median of 100.0 MiB",
      out_of_pipe,
      asleep,
    ])
}

fn sixth_running(pid: Int) -> Process {
  found_in(if pid == 6 { "0" } else { pipe }, pid)
}

test "a worker whose reads are hidden isn't taken to be running" {
  expect Run { workers: 6, denied: ["/proc/6/io"] }.play((pid, _, _) => sixth_running(pid))
    == CommandResult {
      stdout: "watching 6 workers\n\n{all_clear(6).1}",
      stderr: "odd-worker: can't see the reads of some workers, so those aren't compared. "
        + "Run it as the workers' user, or as root.\n",
    }

  expect Run { workers: 6 }.outcome((pid, _, _) => sixth_running(pid))
    == flagged(6, "4 windows", [out_of_pipe])
}

test "a hidden worker isn't a peer in any place" {
  (options, (exit_code, summary)) =
    each(("", all_clear(5)), ("--min-peers 3", flagged(3, "4 windows", [out_of_pipe, asleep])))
  result = Run { workers: 5, options, denied: ["/proc/5/io"] }.play((pid, _, _) => if pid == 5 {
    found_in("0", pid)
  } else {
    one_stalled(pid)
  })

  expect result.exit_code == exit_code and result.stdout.ends_with("\n\n{summary}")
}

test "a place flags a worker from just over its floor, which grows in a short window" {
  usual = Run { workers: 6 }
  short = Run { ..usual, options: "--window 500ms", window: 500ms }
  (run, found, share) = each(
    (usual, 5, ""),
    (usual, 6, "30.0%"),
    (Run { ..usual, options: "--looks 30", looks: 30 }, 8, "26.6%"),
    (Run { ..usual, options: "--looks 10", looks: 10 }, 3, "30.0%"),
    (short, 10, ""),
    (short, 11, "55.0%"),
  )
  reason = "time waiting in do_wait {share}, above the median of 0.0%"
  expect run.outcome(
    (pid, _, look) => found_in(if pid == 6 and look < found { "do_wait" } else { "0" }, pid)
  ) == if share == "" { all_clear(6) } else { flagged(6, "4 windows", [reason]) }
}

test "a worker that keeps changing places is only flagged for the one that it's never in" {
  (others, expected) = each(("0", all_clear(7)), (pipe, flagged(7, "4 windows", [out_of_pipe])))
  expect Run { workers: 7 }.outcome((pid, window, _) => {
    found_in(if pid < 7 { others } else if window % 2 == 1 { "do_wait" } else { sleep }, pid)
  }) == expected
}

test "a place that's first seen partway through a run takes five windows too" {
  expect Run { workers: 7 }.outcome((pid, window, _) => {
    found_in(if pid == 7 and window > 3 { "do_wait" } else { "0" }, pid)
  }) == flagged(7, "1 window", ["time waiting in do_wait 100.0%, above the median of 0.0%"])
}

test "workers that all move to another place together are alike" {
  expect Run { workers: 8 }.outcome((pid, window, _) => {
    found_in(if window <= 3 { pipe } else { "__futex_wait" }, pid)
  }) == all_clear(8)
}

test "two halves in two places are a split by each, and nobody is blamed" {
  stdout = """
    watching 8 workers
    the group has split by time waiting in __futex_wait:
      4 workers around 0.0%: 1 2 3 4
      4 workers around 100.0%: 5 6 7 8
    the group has split by time waiting in anon_pipe_read:
      4 workers around 0.0%: 5 6 7 8
      4 workers around 100.0%: 1 2 3 4

    After 8 windows: the workers weren't all alike.
    the group was split by time waiting in __futex_wait in 4 windows:
      4 workers around 0.0%: 1 2 3 4
      4 workers around 100.0%: 5 6 7 8
    the group was split by time waiting in anon_pipe_read in 4 windows:
      4 workers around 0.0%: 5 6 7 8
      4 workers around 100.0%: 1 2 3 4

    """
  expect Run { workers: 8 }.play(
    (pid, _, _) => found_in(if pid <= 4 { pipe } else { "__futex_wait" }, pid)
  ) == CommandResult { exit_code: 1, stdout }
}

test "one look without an answer starts a worker's count again" {
  expect Run { workers: 12, windows: 11 }.outcome((pid, window, look) => {
    if pid == 3 and window == 6 and look == 7 { found_in("", pid) } else { one_stalled(pid) }
  }) == flagged(3, "2 windows", [out_of_pipe, asleep], windows: 11)
}

test "a kernel that gives no wait channels is no error" {
  denied = List.filled_by(12, index => "/proc/{index + 1}/wchan")
  expect Run { workers: 12, denied }.outcome((pid, _, _) => one_stalled(pid)) == all_clear(12)
}

test "a worker that's warming up isn't judged by its place" {
  expect Run { workers: 12 }.outcome((pid, _, _) => {
    Process { ..one_stalled(pid), start_tick: if pid == 3 { 6000 } else { 0 } }
  }) == all_clear(11)
}

test "a place never makes a window too uneven" {
  expect Run { workers: 9 }.outcome((pid, _, look) => {
    found_in(if look < (pid - 1) / 3 * 6 { pipe } else { "0" }, pid)
  }) == all_clear(9)
}

test "a place doesn't clear an uneven group, but can find the odd worker in one" {
  too_uneven = """
    After 8 windows: no verdict, since the workers were too uneven in 8 windows:
      processor use from 0.0% to 60.0%, with a median of 30.0%
    If they work in bursts, try a longer --window.

    """
  (third, expected) =
    each((pipe, (3, too_uneven)), (sleep, flagged(3, "4 windows", [out_of_pipe, asleep])))
  expect Run { workers: 9 }.outcome((pid, window, _) => {
    Process {
      ..found_in(if pid == 3 { third } else { pipe }, pid),
      ticks: (pid - 1) / 3 * 60 * window,
    }
  }) == expected
}
