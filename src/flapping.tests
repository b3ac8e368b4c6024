// These tests run the real main on simulated workers whose habits come and go.
import server/scenarios { CommandResult }
import ./fake_proc { Process }
import ./scene { Run, found_in }

// The percent of a core that a worker uses in a window.
table percent(mark: u8) -> Int {
  '_'  => 0
  'l'  => 10
  'h'  => 60
  '^'  => 90
  else => 30
}

// `habits` has a mark for each window, for workers 1, 2 and so on. The rest stay at 30%.
fn working(habits: [Str], pid: Int, window: Int) -> Process {
  ticks = if habits.get(pid - 1) is some(marks) {
    marks.bytes[..window].sum(mark => 2 * percent(mark))
  } else {
    60 * window
  }

  Process { ..found_in("0", pid), ticks }
}

fn eight(options: Str, windows: Int) -> Run {
  Run { workers: 8, options, windows, is_numbered: true }
}

fn play(options: Str, habits: [Str]) -> CommandResult {
  eight(options, habits[0].size).play((pid, window, _) => working(habits, pid, window))
}

const idle = "  processor use 0.0%, below the median of 30.0%\n"
const busy = "  processor use 90.0%, above the median of 30.0%\n"

fn odd(window: Int, reasons: Str = idle, pid: Int = 1) -> Text {
  "{window}: worker {pid} (python3) is odd:\n{reasons}"
}

fn cleared(window: Int, pid: Int = 1) -> Text {
  "{window}: worker {pid} (python3) is no longer flagged\n"
}

fn flagged(windows: Int, reasons: Str = idle, pid: Int = 1) -> Text {
  "worker {pid} (python3) was flagged in {windows} windows:\n{reasons}"
}

fn found(news: Str, windows: Int, summary: Str) -> CommandResult {
  heading = "After {windows} windows: the workers weren't all alike."
  CommandResult { exit_code: 1, stdout: "1: watching 8 workers\n{news}\n{heading}\n{summary}" }
}

with scenarios

test "a loader that stalls again is announced once, if the hold spans the gap" {
  (options, news, windows) = each(
    ("", odd(5) + cleared(8) + odd(14), 6),
    ("--hold 0", odd(5) + cleared(8) + odd(14), 6),
    ("--hold 5", odd(5) + cleared(13) + odd(14), 11),
    ("--hold 6", odd(5), 12),
  )
  expect play(options, ["_______.._______"]) == found(news, 16, flagged(windows))
}

test "a held flag counts in the summary, with the last reading that was odd" {
  (hold, news, windows) =
    each((3, odd(5) + cleared(9), 4), (100, odd(5), 8), (Int.max_value(), odd(5), 8))
  expect play("--hold {hold}", ["_____......."]) == found(news, 12, flagged(windows))
}

test "holding doesn't join stalls that are too short to flag" {
  stdout = "1: watching 8 workers\n\nAfter 12 windows: nothing stood out among 8 workers.\n"
  expect play("--hold 6", ["____.____..."]) == CommandResult { stdout }
}

test "a worker is cleared when the last of its flags is down" {
  waiting = "  time waiting in do_wait 100.0%, above the median of 0.0%\n"
  expect eight("--hold 2", 12).play((pid, window, _) => Process {
    ..working(["_____......."], pid, window),
    wait_channel: if pid == 1 and window <= 7 { "do_wait" } else { "0" },
  }) == found(odd(5, idle + waiting) + cleared(10), 12, flagged(5, idle + waiting))
}

test "a flag on the other side replaces a held one, and is announced" {
  (hold, news, windows) =
    each((6, odd(5) + odd(10, busy), 10), (2, odd(5) + cleared(8) + odd(10, busy) + cleared(13), 6))
  expect play("--hold {hold}", ["_____^^^^^...."]) == found(news, 14, flagged(windows, busy))
}

test "a worker that ends loses its flag at once" {
  news = odd(5) + "7: watching 7 workers\n7: worker 1 (python3) has gone\n"
  expect eight("--hold 6", 10).play((pid, window, look) => Process {
    ..working(["______...."], pid, window),
    state: if pid == 1 and (window, look) >= (7, 10) { "Z" } else { "S" },
  }) == found(news, 10, flagged(2))
}

test "a split is over as soon as it would be without --hold" {
  camps = "  4 workers around 10.0%: 1 2 3 4\n  4 workers around 60.0%: 5 6 7 8\n"
  news = "5: the group has split by processor use:\n{camps}7: the split by processor use is over\n"
  expect play("--hold 6", List.filled(4, "llllll....") + List.filled(4, "hhhhhh...."))
    == found(news, 10, "the group was split by processor use in 2 windows:\n{camps}")
}

test "workers that stall in turn never add up to half of the group" {
  habits = ["__........", "..__......", "....__....", "......__.."]
  news = odd(2) + odd(4, pid: 2) + odd(6, pid: 3) + cleared(8) + odd(8, pid: 4)
  summary = flagged(7, pid: 2) + flagged(6) + flagged(5, pid: 3) + flagged(3, pid: 4)
  expect play("--hold 100 --persist 2", habits) == found(news, 10, summary)
}

test "a worker isn't held as odd once it's reported in a camp" {
  camps = "  4 workers around 0.0%: 1 2 3 4\n  4 workers around 30.0%: 5 6 7 8\n"
  news = odd(5) + cleared(10) + "10: the group has split by processor use:\n{camps}"
  summary = flagged(5) + "the group was split by processor use in 3 windows:\n{camps}"
  expect play("--hold 100", ["____________", "....._______", "....._______", "....._______"])
    == found(news, 12, summary)
}

test "two dead workers are flagged, though a third rests for one window" {
  expect play("", ["________", "________", "..._...."])
    == found(odd(5) + odd(5, pid: 2), 8, flagged(4) + flagged(4, pid: 2))

  news = odd(7) + odd(7, pid: 2) + cleared(10) + cleared(10, pid: 2)
  expect play("", [".._______.....", ".._______.....", "...._........."])
    == found(news, 14, flagged(3) + flagged(3, pid: 2))
}

const three_idle = "  3 workers around 0.0%: 1 2 3\n  5 workers around 30.0%: 4 5 6 7 8\n"

test "three dead workers are a split, and none is flagged" {
  news = "5: the group has split by processor use:\n{three_idle}"
  expect play("", List.filled(3, "________"))
    == found(news, 8, "the group was split by processor use in 4 windows:\n{three_idle}")
}

test "two dead workers are flagged again in the first window after a split" {
  news = odd(5)
    + odd(5, pid: 2)
    + cleared(8)
    + cleared(8, pid: 2)
    + "8: the group has split by processor use:\n{three_idle}"
    + odd(9)
    + odd(9, pid: 2)
    + "9: the split by processor use is over\n"
  split = "the group was split by processor use in 1 window:\n{three_idle}"
  expect play("", ["______________", "______________", "......._......"])
    == found(news, 14, flagged(9) + flagged(9, pid: 2) + split)
}

test "seven bloated workers of 32 are flagged, though an eighth was bloated for a while" {
  bloated = "  memory 300.0 MiB, above the median of 100.0 MiB\n"
  seven = List.filled_by(7, at => flagged(4, bloated, pid: at + 1)).join("")
  expect Run { workers: 32, windows: 12 }.outcome((pid, window, _) => {
    is_bloated = (pid <= 7 and 2 <= window <= 9) or (pid == 8 and 2 <= window <= 5)
    Process {
      ..working([], pid, window),
      memory_kib: if is_bloated { 300 << 10 } else { 100 << 10 },
    }
  }) == (1, "After 12 windows: the workers weren't all alike.\n{seven}")
}

fn partly_clear(windows: Int, workers: Int, judged: Int) -> (Int, Text) {
  all_clear = "After {windows} windows: nothing stood out among {workers} workers.\n"
  (0, "{all_clear}Only {judged} of those windows could be judged.\n")
}

test "an all-clear doesn't vouch for windows with too few workers" {
  expect Run { workers: 6, windows: 20 }.outcome((pid, window, look) => Process {
    ..working(["......._____________"], pid, window),
    state: if pid > 4 and (window, look) >= (7, 10) { "Z" } else { "S" },
  }) == partly_clear(20, 6, judged: 6)
}

test "an all-clear doesn't vouch for the warm-up" {
  (age, expected) = each(
    (24s, partly_clear(10, 8, judged: 7)),
    (30s, (0, "After 10 windows: nothing stood out among 8 workers.\n")),
  )
  expect Run { workers: 8, windows: 10 }.outcome((pid, window, _) => {
    Process { ..working([], pid, window), start_tick: (60s - age) / 10ms }
  }) == expected
}

test "an all-clear doesn't vouch for uneven windows, or for the short gaps between them" {
  habits = List.filled(3, "......_..._....._...") + List.filled(3, "......h...h.....h...")
  expect Run { workers: 9, windows: 20 }.outcome((pid, window, _) => working(habits, pid, window))
    == partly_clear(20, 9, judged: 11)
}

test "a worker that renames itself hasn't gone, and the run goes on" {
  news = odd(5)
    + "7: watching 7 workers\n7: worker 1 (python3) has left the group, but is still running\n"
  expect eight("", 10).play((pid, window, look) => Process {
    ..working(["__________"], pid, window),
    name: if pid == 1 and (window, look) >= (7, 10) { "other" } else { "python3" },
  }) == found(news, 10, flagged(2))
}
