// Scenes about --hold, in which loaders stall and recover.
import server/scenarios
import ./expected {
  all_clear, cleared, idle, not_alike, odd, split_begins, split_ends, was_flagged, was_split,
  watching,
}
import ./fake_proc { Process }
import ./habits { play_habits, working }
import ./scene { Output, Run }

const busy = "  processor use 90.0%, above the median of 30.0%\n"

fn found(news: Str, windows: Int, findings: Str) -> Output {
  Output { news: watching(8) + news, ending: not_alike(windows, findings) }
}

with scenarios

test "a loader that stalls again is announced once, if the hold spans the gap" {
  (options, news, windows) = each(
    ("", odd(101, 5) + cleared(101, 8) + odd(101, 14), 6),
    ("--hold 0", odd(101, 5) + cleared(101, 8) + odd(101, 14), 6),
    ("--hold 5", odd(101, 5) + cleared(101, 13) + odd(101, 14), 11),
    ("--hold 6", odd(101, 5), 12),
  )
  expect play_habits(8, ["_______.._______"], options) == found(news, 16, was_flagged(101, windows))
}

test "a held flag counts in the summary, with the last reading that was odd" {
  (hold, news, windows) = each(
    (3, odd(101, 5) + cleared(101, 9), 4),
    (100, odd(101, 5), 8),
    (Int.max_value(), odd(101, 5), 8),
  )
  expect play_habits(8, ["_____......."], "--hold {hold}")
    == found(news, 12, was_flagged(101, windows))
}

test "holding doesn't join stalls that are too short to flag" {
  expect play_habits(8, ["____.____..."], "--hold 6")
    == Output { news: watching(8), ending: all_clear(12, workers: 8) }
}

test "a worker is cleared when the last of its flags is down" {
  reasons = idle + "  time waiting in do_wait 100.0%, above the median of 0.0%\n"
  output = Run { workers: 8, windows: 12, options: "--hold 2" }.play_looks((pid, window, _) => {
    wait_channel = if pid == 101 and window <= 7 { "do_wait" } else { "0" }
    Process { ..working(["_____......."], pid, window), wait_channel }
  })

  expect output == found(odd(101, 5, reasons) + cleared(101, 10), 12, was_flagged(101, 5, reasons))
}

test "a flag on the other side replaces a held one, and is announced" {
  (hold, news, windows) = each(
    (6, odd(101, 5) + odd(101, 10, busy), 10),
    (2, odd(101, 5) + cleared(101, 8) + odd(101, 10, busy) + cleared(101, 13), 6),
  )
  expect play_habits(8, ["_____^^^^^...."], "--hold {hold}")
    == found(news, 14, was_flagged(101, windows, busy))
}

test "a split is over as soon as it would be without --hold" {
  camps = "  4 workers around 10.0%: 101 102 103 104\n  4 workers around 60.0%: 105 106 107 108\n"
  expect play_habits(8, List.filled(4, "llllll....") + List.filled(4, "hhhhhh...."), "--hold 6")
    == found(split_begins(5, camps) + split_ends(7), 10, was_split(2, camps))
}

test "workers that stall in turn never add up to half of the group" {
  habits = ["__........", "..__......", "....__....", "......__.."]
  news = odd(101, 2) + odd(102, 4) + odd(103, 6) + cleared(101, 8) + odd(104, 8)
  findings = was_flagged(102, 7) + was_flagged(101, 6) + was_flagged(103, 5) + was_flagged(104, 3)
  expect play_habits(8, habits, "--hold 100 --persist 2") == found(news, 10, findings)
}

test "a worker isn't held as odd once it's reported in a camp" {
  camps = "  4 workers around 0.0%: 101 102 103 104\n  4 workers around 30.0%: 105 106 107 108\n"
  news = odd(101, 5) + cleared(101, 10) + split_begins(10, camps)
  expect play_habits(
    8,
    ["____________", "....._______", "....._______", "....._______"],
    "--hold 100",
  ) == found(news, 12, was_flagged(101, 5) + was_split(3, camps))
}
