// Scenes in which the group splits into two camps, or nearly does.
import server/scenarios
import ./expected {
  cleared, not_alike, odd, split_begins, split_ends, was_flagged, was_split, watching,
}
import ./fake_proc { Process }
import ./habits { healthy, play_habits, steady, working }
import ./scene { Output, Run, quick }

with scenarios

test "loaders in two camps are reported as a split, and none is blamed" {
  output = quick.play((pid, second) => {
    if pid % 2 == 0 { Process { pid } } else { healthy(pid, second) }
  })

  camps = "  3 workers around 0.0%: 102 104 106\n  3 workers around 50.0%: 101 103 105\n"
  expect output.news == watching(6) + split_begins(3, camps)
  expect output.ending == not_alike(4, was_split(2, camps))
}

test "two dead workers are flagged, though a third rests for one window" {
  expect play_habits(8, ["________", "________", "..._...."]) == Output {
    news: watching(8) + odd(101, 5) + odd(102, 5),
    ending: not_alike(8, was_flagged(101, 4) + was_flagged(102, 4)),
  }

  habits = [".._______.....", ".._______.....", "...._........."]
  expect play_habits(8, habits) == Output {
    news: watching(8) + odd(101, 7) + odd(102, 7) + cleared(101, 10) + cleared(102, 10),
    ending: not_alike(14, was_flagged(101, 3) + was_flagged(102, 3)),
  }
}

const three_idle =
  "  3 workers around 0.0%: 101 102 103\n  5 workers around 30.0%: 104 105 106 107 108\n"

test "three dead workers are a split, and none is flagged" {
  expect play_habits(8, ["________", "________", "________"]) == Output {
    news: watching(8) + split_begins(5, three_idle),
    ending: not_alike(8, was_split(4, three_idle)),
  }
}

test "two dead workers are flagged again in the first window after a split" {
  habits = ["______________", "______________", "......._......"]
  output = play_habits(8, habits)
  before = watching(8) + odd(101, 5) + odd(102, 5)
  during = cleared(101, 8) + cleared(102, 8) + split_begins(8, three_idle)
  expect output.news == before + during + odd(101, 9) + odd(102, 9) + split_ends(9)
  expect output.ending
    == not_alike(14, was_flagged(101, 9) + was_flagged(102, 9) + was_split(1, three_idle))
}

test "seven bloated workers of 32 are flagged, though an eighth was bloated for a while" {
  output = Run { workers: 32, windows: 12 }.play((pid, window) => {
    is_bloated = (pid <= 107 and 2 <= window <= 9) or (pid == 108 and 2 <= window <= 5)
    Process {
      ..working([], pid, window),
      memory_kib: if is_bloated { 300 << 10 } else { 100 << 10 },
    }
  })

  bloated = "  memory 300.0 MiB, above the median of 100.0 MiB\n"
  seven = List.filled_by(7, at => was_flagged(101 + at, 4, bloated)).join("")
  expect output.ending == not_alike(12, seven)
}

test "a worker between the camps is flagged, and is listed in neither" {
  percents = [10, 10, 10, 10, 50, 90, 90, 90, 90]
  output = Run { workers: 9, windows: 6 }.play((pid, window) => steady(percents, pid, window))
  between = "  processor use 50.0%, between the camps at 10.0% and 90.0%\n"
  camps = "  4 workers around 10.0%: 101 102 103 104\n  4 workers around 90.0%: 106 107 108 109\n"
  expect output.news == watching(9) + odd(105, 5, between) + split_begins(5, camps)
  expect output.ending == not_alike(6, was_flagged(105, 2, between) + was_split(2, camps))
}

test "a split that comes back is announced again, and the summary has one, with its last camps" {
  habits = List.filled(3, "____________........") + List.filled(3, "..............______")
  output = play_habits(12, habits)
  first = "  3 workers around 0.0%: 101 102 103\n"
    + "  9 workers around 30.0%: 104 105 106 107 108 109 110 111 112\n"
  second = "  3 workers around 0.0%: 104 105 106\n"
    + "  9 workers around 30.0%: 101 102 103 107 108 109 110 111 112\n"
  expect output.news
    == watching(12) + split_begins(5, first) + split_ends(13) + split_begins(19, second)
  expect output.ending == not_alike(20, was_split(10, second))
}
