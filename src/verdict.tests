// Scenes about the verdict: whole and partial all-clears, and groups that are too uneven for one.
import server/scenarios
import ./expected { all_clear, cleared, not_alike, odd, too_few, too_uneven, was_flagged, watching }
import ./fake_proc { Process }
import ./habits { healthy, play_habits, steady, working }
import ./scene { Ending, Output, Run, quick }

const three_camps = [0, 0, 0, 30, 30, 30, 60, 60, 60]
const fanned = [30, 40, 50, 60, 70]
const fanned_levels = "processor use from 30.0% to 70.0%, with a median of 50.0%"

// How eight windows end, if each loader keeps to its own percent of a core.
fn ending_at(percents: [Int], options: Str = "") -> Ending {
  Run { workers: percents.size, options }.play(
    (pid, window) => steady(percents, pid, window)
  ).ending
}

with scenarios

test "loaders that all stall together are alike" {
  expect Run { ..quick, windows: 8 }.play((pid, second) => healthy(pid, min(second, 3)))
    == Output { news: watching(6), ending: all_clear(8, workers: 6) }
}

test "an all-clear doesn't vouch for windows with too few workers" {
  output = Run { windows: 20 }.play((pid, window) => {
    working(["......._____________"], pid, window).ended_if(pid > 104 and window >= 7)
  })

  expect output.ending == all_clear(20, workers: 6, judged: 6)
}

test "an all-clear doesn't vouch for the warm-up" {
  (age, ending) =
    each((24s, all_clear(10, workers: 8, judged: 7)), (30s, all_clear(10, workers: 8)))
  output = Run { workers: 8, windows: 10 }.play((pid, window) => {
    Process { ..working([], pid, window), start_tick: (60s - age) / 10ms }
  })

  expect output.ending == ending
}

test "an all-clear doesn't vouch for uneven windows, or for the short gaps between them" {
  habits = List.filled(3, "......_..._....._...") + List.filled(3, "......h...h.....h...")
  expect play_habits(9, habits).ending == all_clear(20, workers: 9, judged: 11)
}

// This is one of the limits in README.md.
test "a dead worker passes if the rest pause together once in every --persist windows" {
  habits = List.filled(1, "____________________") + List.filled(7, "...._...._...._...._")
  expect play_habits(8, habits) == Output { news: watching(8), ending: all_clear(20, workers: 8) }

  flags = [4, 9, 14, 19].map(window => odd(101, window) + cleared(101, window + 1)).join("")
  expect play_habits(8, habits, "--persist 4")
    == Output { news: watching(8) + flags, ending: not_alike(20, was_flagged(101, 4)) }
}

test "three camps are too uneven for a verdict" {
  expect ending_at(three_camps)
    == too_uneven(8, 8, "processor use from 0.0% to 60.0%, with a median of 30.0%")
}

test "an idle loader among very uneven peers isn't given the all-clear" {
  expect ending_at([0, 20, 25, 30, 35, 40, 45, 50])
    == too_uneven(8, 8, "processor use from 0.0% to 50.0%, with a median of 30.0%")
}

test "major faults may be as uneven as they like" {
  output = Run { workers: 9 }.play((pid, window) => {
    Process { pid, major_faults: 2 * three_camps[pid - 101] * window }
  })

  expect output.ending == all_clear(8, workers: 9)
}

test "unevenness doesn't hide a finding" {
  output = Run { workers: 9 }.play((pid, window) => {
    memory_kib = if pid == 105 { 900 << 10 } else { 100 << 10 }
    Process { ..steady(three_camps, pid, window), memory_kib }
  })

  expect output.ending
    == not_alike(8, was_flagged(105, 4, "  memory 900.0 MiB, above the median of 100.0 MiB\n"))
}

test "too uneven takes a tolerance that reaches the median, and is over the floor" {
  expect ending_at(fanned) == too_uneven(8, 8, fanned_levels)
  expect ending_at([31, 41, 51, 61, 71]) == all_clear(8, workers: 5)
  expect ending_at([1, 2, 3, 4, 5]) == all_clear(8, workers: 5)
}

test "uneven windows spoil a run if they last, or break into every stretch" {
  (kinds, ending) = each(
    ("eeeeeUUUU", all_clear(9, workers: 5, judged: 5)),
    ("eeeeeUUUUU", too_uneven(10, 5, fanned_levels)),
    ("UUUUUeeeee", too_uneven(10, 5, fanned_levels)),
    ("eeeeUeeeeU", too_uneven(10, 2, fanned_levels)),
    ("UUUU", too_few(4)),
  )
  output = Run { workers: 5, windows: kinds.size }.play((pid, window) => {
    ticks = kinds.bytes[..window].sum(kind => if kind == 'U' { 2 * fanned[pid - 101] } else { 100 })
    Process { pid, ticks }
  })

  expect output.ending == ending
}

test "two pairs are too uneven only if they're enough to compare" {
  expect ending_at([0, 0, 50, 50], "--min-peers 3")
    == too_uneven(8, 8, "processor use from 0.0% to 50.0%, with a median of 0.0%")
  expect ending_at([0, 0, 50, 50]) == too_few(8)
}

test "memory can be too uneven, and a young loader isn't in its range" {
  output = Run { workers: each(9, 10) }.play((pid, _) => {
    if pid == 110 {
      return Process { pid, start_tick: 6000, memory_kib: 10 << 10 }
    }

    Process { pid, memory_kib: (1 + pid % 3) << 20 }
  })

  expect output.ending
    == too_uneven(8, 8, "memory from 1.0 GiB to 3.0 GiB, with a median of 2.0 GiB")
}
