// Scenes about the command line: each option and each counter has its effect on a whole run.
import server/scenarios { CommandResult }
import ./expected {
  all_clear, hidden_reads_warning, not_alike, odd, too_few, too_few_to_compare, was_flagged,
  watching,
}
import ./fake_proc { Process }
import ./habits { healthy, one_stuck }
import ./measure { Counter }
import ./scene { Ending, Output, Run, quick, answer_to }

const stuck = "  processor use 0.0%, below the median of 50.0%\n"

with scenarios

test "a stuck loader is named, in whatever way the workers are listed" {
  chosen_by =
    each("--parent 100", "--name loader", "101 102 103 104 105 106", "106 103 101 105 104 102")
  expect Run { ..quick, chosen_by }.play(one_stuck) == Output {
    news: watching(6) + odd(103, 3, stuck),
    ending: not_alike(4, was_flagged(103, 2, stuck)),
  }
}

// A loader that has one counter run away, and what should be said of it.
fn runaway(counter: Counter, pid: Int, second: Int) -> (Process, Text) {
  match counter {
    :processor => (Process { pid, ticks: 6 * second }, "processor use 6.0%")
    :reads => (Process { pid, read_bytes: 65 * 1024 * second }, "reads 65.0 KiB/s")
    :disk_reads => (Process { pid, disk_bytes: 257 * 1024 * second }, "disk reads 257.0 KiB/s")
    :minor_faults => (Process { pid, minor_faults: 501 * second }, "minor faults 501/s")
    :major_faults => (Process { pid, major_faults: 6 * second }, "major faults 6/s")
    :memory => (Process { pid, memory_kib: 217 * 1024 }, "memory 217.0 MiB")
    :voluntary_switches =>
      (Process { pid, voluntary_switches: 21 * second }, "voluntary switches 21/s")
    :forced_switches => (Process { pid, forced_switches: 151 * second }, "forced switches 151/s")
  }
}

test "any one counter in /proc can set a loader apart, from just over its floor" {
  counter = each(Counter.all)
  output = Run { ..quick, windows: 3 }.play((pid, second) => {
    if pid == 103 { runaway(counter, pid, second).0 } else { Process { pid } }
  })

  expect output.ending.exit_code == 1
  said = "  {runaway(counter, 103, 3).1}"
  for text in [output.news, output.ending.summary] {
    reasons = text.lines().filter(line => line.starts_with("  "))
    expect reasons.map(line => "{line.cut_text(", above the median of ").0}") == [said]
  }
}

test "a loader whose reads are hidden gets one warning, and isn't taken to read nothing" {
  output = quick.play((pid, second) => {
    loader = Process { pid, read_bytes: 1_000_000 * second }
    if pid == 103 and second > 0 { Process { ..loader, denied: ["io"] } } else { loader }
  })

  expect output.ending == Ending { ..all_clear(4, workers: 6), stderr: hidden_reads_warning }
}

test "a loader whose threads are hidden isn't taken never to switch" {
  output = quick.play((pid, second) => {
    loader = Process { pid, voluntary_switches: 1000 * second }
    if pid == 103 and second > 0 {
      Process { ..loader, denied: ["task/103/status"] }
    } else {
      loader
    }
  })

  expect output.ending == all_clear(4, workers: 6)
}

test "a young loader's windows only count once it has warmed up" {
  run = Run { ..quick, windows: 6, options: "--persist 3 --warm-up 5s" }
  output = run.play((pid, second) => {
    if pid == 103 { Process { pid, start_tick: 5800 } } else { healthy(pid, second) }
  })

  expect output.news
    == watching(6, remark: ", 1 still warming up") + watching(6, window: 4) + odd(103, 6, stuck)
  expect output.ending == not_alike(6, was_flagged(103, 1, stuck))
}

test "too few peers give no verdict" {
  Output { news, ending } = Run { ..quick, chosen_by: "101 102 103 104" }.play(one_stuck)
  expect news == watching(4, remark: too_few_to_compare)
  expect ending.exit_code == 3 and not ending.summary.contains("103")
}

test "--persist sets how many windows it takes to flag a loader, or to clear them all" {
  persist = each(2, 4)
  windows = each(persist - 1, persist)
  run = Run { ..quick, windows, options: "--persist {persist}" }
  expect run.play(one_stuck).ending.exit_code == if windows < persist { 3 } else { 1 }
  expect run.play(healthy).ending.exit_code == if windows < persist { 3 } else { 0 }
}

test "of an option that's given twice, the last counts" {
  run = Run { ..quick, windows: 2, options: "--persist 3 --persist 2" }
  expect run.play(one_stuck).ending == not_alike(2, was_flagged(103, 1, stuck))
}

test "--min-peers sets how many peers it takes" {
  min_peers = each(2, 3, 5)
  peers = each(min_peers - 1, min_peers)
  chosen_by = ["103", "101", "102", "104", "105", "106"].first_items(1 + peers).join(" ")
  run = Run { ..quick, chosen_by, windows: 3, options: "--persist 3 --min-peers {min_peers}" }
  expect run.play(one_stuck).ending.exit_code == if peers < min_peers { 3 } else { 1 }
}

test "a short --window raises the noise floor, to five ticks a window" {
  window = each(10ms, 100ms, 500ms, 1s)
  ticks = each(5, 6)
  output = Run { ..quick, window, windows: 3 }.play((pid, nth) => {
    Process { pid, ticks: if pid == 103 { ticks * nth } else { 0 } }
  })

  expect output.ending.exit_code == if ticks > 5 { 1 } else { 0 }
}

test "the looks raise the noise floor for forced switches" {
  // In half a second, one more switch is two more a second.
  (run, floor, over) = each(
    (Run {}, 100, 101),
    (Run { looks: 0 }, 50, 51),
    (Run { looks: 1000 }, 2550, 2551),
    (Run { window: 3s }, 83, 84),
    (Run { window: 500ms }, 300, 302),
  )
  rate = each(floor, over)
  output = Run { ..run, workers: 8 }.play((pid, window) => {
    Process { pid, forced_switches: if pid == 103 { run.window * rate * window / 1s } else { 0 } }
  })

  flag = was_flagged(103, 4, "  forced switches {over.with_commas()}/s, above the median of 0/s\n")
  expect output.ending == if rate == over { not_alike(8, flag) } else { all_clear(8, workers: 8) }
}

// The harm: a worker that shares the watcher's core is blamed for what the watcher did to it.
test "four forced switches a look never get a loader flagged, whatever the options" {
  window = each(10ms, 130ms, 1s, 7s, 1m)
  count = each(10, 20, 77, 400)

  // Without the looks, it's just at the floor.
  switches = 50 * max(window, 1s).seconds() + 4 * count
  output = Run { window, looks: count, windows: 2, options: "--persist 2" }.play((pid, nth) => {
    Process { pid, forced_switches: if pid == 103 { switches * nth } else { 0 } }
  })

  expect output.ending.exit_code == 0
}

test "by default it takes five windows of 2s, and four peers that are 30s old" {
  (windows, peer_age, ending) = each(
    (5, 30s, not_alike(5, was_flagged(103, 1, stuck))),
    (4, 30s, too_few(4)),
    (5, 29.99s, too_few(5)),
  )
  start_tick = (60s - peer_age).ms() / 10
  output = Run { chosen_by: "101 102 103 104 105", windows }.play((pid, window) => {
    Process { ..one_stuck(pid, 2 * window), start_tick: if pid == 105 { start_tick } else { 0 } }
  })

  expect output.ending == ending and output.news.contains(stuck) == (ending.exit_code == 1)
}

test "--help gives the usage" {
  help = answer_to("--help")
  expect help.exit_code == 0 and help.stdout.starts_with("usage: odd-worker [options] [PID...]\n")
}

test "a refusal says what's wrong" {
  (arguments, message) = each(
    ("", "say which workers to watch, by their process IDs, --parent or --name (see --help)"),
    ("101 --looks 5", "--looks: has to be 0, or from 10 to 1000 (see --help)"),
    ("101 999", "no process 999 is running"),
  )
  expect answer_to(arguments) == CommandResult { exit_code: 2, stderr: "odd-worker: {message}\n" }
}

test "a wrong command line is refused" {
  for arguments in [
    "",
    "0",
    "101 --persist 1",
    "101 --min-peers 1",
    "101 --window 0s",
    "101 --windows 0",
    "101 --warm-up=-1s",
    "101 --window 9ms --windows 1",
    "101 --looks 1 --windows 1",
    "101 --looks 9 --windows 1",
    "101 --looks 1001 --windows 1",
    "101 --looks=-1 --windows 1",
    "101 --hold -1 --windows 1",
    "101 --hold=-1 --windows 1",
    "101 --hold 2s --windows 1",
    "101 --hold 1.5 --windows 1",
  ] {
    refused = answer_to(arguments)
    expect refused.exit_code == 2 and refused.stdout == "" and refused.stderr != ""
  }
}
