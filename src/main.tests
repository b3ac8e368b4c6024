// These tests run the real main on a simulated machine, whose /proc they keep up to date.
import sim
import tasks
import server/scenarios {
  CommandResult, HostProcess, main_host, run_command, start_command, write_file,
}
import ./fake_proc { Process, uptime }
import ./measure { Counter }

const quick = "--window 1s --persist 3"

fn put(process: Process) {
  for (path, text) in process.files() { write_file(path, text) }
}

// A trainer, 100, and its loaders, 101 to 106, on a machine that has been up for a minute.
fn with_loaders(scene: fn()) {
  // The counters jump once a second, so the rates are only round if reading them takes no time.
  sim.set_max_delay(0ms)
  scenarios.run(main, autostart: false, files: [("/proc/uptime", "60.00 0.00\n")], () => {
    put(Process { pid: 100, name: "train", parent: 1 })
    for pid in 101..=106 { put(Process { pid }) }
    scene()
  })
}

// Starts the tool, and halfway through each step sets every loader to `at(pid, step)`.
fn play_steps(
  arguments: Str,
  length: Duration,
  steps: Int,
  at: fn(Int, Int) -> Process,
  loaders: Int = 6,
) -> HostProcess {
  tool = start_command(arguments)
  _ = tasks.sleep(length / 2)
  for step in 1..=steps {
    write_file("/proc/uptime", uptime(60s + length * step))
    for pid in 101..101 + loaders { put(at(pid, step)) }
    _ = tasks.sleep(length)
  }

  tool
}

fn play(arguments: Str, seconds: Int, at: fn(Int, Int) -> Process) -> HostProcess {
  play_steps("{quick} {arguments}", 1s, seconds, at)
}

// The output, without the date that begins some lines.
fn undated(tool: HostProcess) -> Text {
  tool.stdout().lines().map(line => "{line.cut_text("Z ").1 else line}\n").join("")
}

fn healthy(pid: Int, second: Int) -> Process { Process { pid, ticks: 50 * second } }

fn one_stuck(pid: Int, second: Int) -> Process {
  if pid == 103 { Process { pid } } else { healthy(pid, second) }
}

test "a stuck loader is named, in whatever way the workers are listed" with scenarios {
  workers =
    each("--parent 100", "--name loader", "101 102 103 104 105 106", "106 103 101 105 104 102")
  with_loaders(() => {
    tool = play("--windows 4 {workers}", 4, one_stuck)
    expect tool.wait_for_exit(1s) == 1
    expect tool.stdout().cut(' ').0.size == "2027-01-07T15:04:05Z".size
    expect undated(tool) == """
      watching 6 workers
      worker 103 (loader) is odd:
        processor use 0.0%, below the median of 50.0%

      After 4 windows: the workers weren't all alike.
      worker 103 (loader) was flagged in 2 windows:
        processor use 0.0%, below the median of 50.0%

      """
  })
}

// A loader that has one counter run away, and what should be said of it.
fn runaway(counter: Counter, pid: Int, second: Int) -> (Process, Text) {
  match counter {
    :processor => (Process { pid, ticks: 6 * second }, "processor use 6.0%")
    :reads => (Process { pid, read_bytes: 65 * 1024 * second }, "reads 65.0 KiB/s")
    :disk_reads => (Process { pid, disk_bytes: 257 * 1024 * second }, "disk reads 257.0 KiB/s")
    :minor_faults => (Process { pid, minor_faults: 501 * second }, "minor faults 501/s")
    :major_faults => (Process { pid, major_faults: 6 * second }, "major faults 6/s")
    :memory => (Process { pid, memory_kib: 217 * 1024 }, "memory 217.0 MiB")
    :waits => (Process { pid, waits: 21 * second }, "voluntary switches 21/s")
    :preemptions => (Process { pid, preemptions: 151 * second }, "forced switches 151/s")
  }
}

test "any one counter in /proc can set a loader apart, from just over its floor" with scenarios {
  counter = each(Counter.all)
  with_loaders(() => {
    tool = play("--parent 100 --windows 3", 3, (pid, second) => {
      if pid == 103 { runaway(counter, pid, second).0 } else { Process { pid } }
    })

    expect tool.wait_for_exit(1s) == 1
    reasons = tool.stdout().lines().filter(line => line.starts_with("  "))
    said = "  {runaway(counter, 103, 3).1}"
    expect reasons.map(line => "{line.cut_text(", above the median of ").0}") == [said, said]
  })
}

test "loaders in two camps are reported as a split, and none is blamed" with scenarios {
  with_loaders(() => {
    tool = play("--parent 100 --windows 4", 4, (pid, second) => {
      if pid % 2 == 0 { Process { pid } } else { healthy(pid, second) }
    })

    expect tool.wait_for_exit(1s) == 1
    expect undated(tool) == """
      watching 6 workers
      the group has split by processor use:
        3 workers around 0.0%: 102 104 106
        3 workers around 50.0%: 101 103 105

      After 4 windows: the workers weren't all alike.
      the group was split by processor use in 2 windows:
        3 workers around 0.0%: 102 104 106
        3 workers around 50.0%: 101 103 105

      """
  })
}

// A loader that has used its own share of a core in each window of 2s.
fn working(percents: [Int], pid: Int, window: Int) -> Process {
  Process { pid, ticks: 2 * percents[pid - 101] * window }
}

fn all_clear(windows: Int, loaders: Int) -> (Int?, Text) {
  (0, "After {windows} windows: nothing stood out among {loaders} workers.\n")
}

test "a young loader's windows only count once it has warmed up" with scenarios {
  with_loaders(() => {
    young = Process { pid: 103, start_tick: 5800 }
    put(young)
    tool = play("--parent 100 --windows 6 --warm-up 5s", 6, (pid, second) => {
      if pid == 103 { young } else { healthy(pid, second) }
    })

    expect undated(tool).starts_with("watching 6 workers, 1 still warming up\nwatching 6 workers\n")
    expect tool.stdout().contains("worker 103 (loader) was flagged in 1 window:")
  })
}

test "too few peers give no verdict" with scenarios {
  with_loaders(() => {
    tool = play("--windows 4 101 102 103 104", 4, one_stuck)
    expect tool.wait_for_exit(1s) == 3
    expect tool.stdout().contains("too few to compare") and not tool.stdout().contains("103")
  })
}

test "--persist sets how many windows it takes to flag a loader, or to clear them all"
    with scenarios {
  persist = each(2, 4)
  windows = each(persist - 1, persist)
  is_stuck = each(false, true)
  with_loaders(() => {
    tool = play("--parent 100 --persist {persist} --windows {windows}", windows, (pid, second) => {
      if is_stuck { one_stuck(pid, second) } else { healthy(pid, second) }
    })

    expect tool.wait_for_exit(1s) == if windows < persist { 3 } else if is_stuck { 1 } else { 0 }
  })
}

test "--min-peers sets how many peers it takes" with scenarios {
  min_peers = each(2, 3, 5)
  peers = each(min_peers - 1, min_peers)
  listed = ["101", "102", "104", "105", "106"].first_items(peers).join(" ")
  with_loaders(() => {
    tool = play("--windows 3 --min-peers {min_peers} 103 {listed}", 3, one_stuck)
    expect tool.wait_for_exit(1s) == if peers < min_peers { 3 } else { 1 }
  })
}

test "a short --window raises the noise floor, to five ticks a window" with scenarios {
  window = each(10ms, 100ms, 500ms, 1s)
  ticks = each(5, 6)
  with_loaders(() => {
    arguments = "--parent 100 --window {window} --persist 3 --windows 3"
    tool = play_steps(arguments, window, 3, (pid, step) => {
      Process { pid, ticks: if pid == 103 { ticks * step } else { 0 } }
    })

    expect tool.wait_for_exit(0ms) == if ticks > 5 { 1 } else { 0 }
  })
}

test "the looks raise the noise floor for forced switches" with scenarios {
  // In half a second, one more switch is two more a second.
  (options, window, floor, over) = each(
    ("", 2s, 100, 101),
    ("--looks 0", 2s, 50, 51),
    ("--looks 1000", 2s, 2550, 2551),
    ("--window 3s", 3s, 83, 84),
    ("--window 500ms", 500ms, 300, 302),
  )
  rate = each(floor, over)
  flagged = """
    After 8 windows: the workers weren't all alike.
    worker 103 (loader) was flagged in 4 windows:
      forced switches {over.with_commas()}/s, above the median of 0/s

    """
  with_loaders(() => {
    for pid in [107, 108] { put(Process { pid }) }
    tool = play_steps("--parent 100 --windows 8 {options}", window, 8, (pid, step) => {
      Process { pid, preemptions: if pid == 103 { window * rate * step / 1s } else { 0 } }
    }, loaders: 8)

    expect tool.wait_for_exit(0ms) == if rate == over { 1 } else { 0 }
    expect tool.stdout().ends_with(if rate == over { flagged } else { all_clear(8, 8).1 })
  })
}

// The harm: a worker that shares the watcher's core is blamed for what the watcher did to it.
test "four forced switches a look never get a loader flagged, whatever the options" with scenarios {
  window = each(10ms, 130ms, 1s, 7s, 1m)
  count = each(10, 20, 77, 400)
  with_loaders(() => {
    // Without the looks, it's just at the floor.
    switches = 50 * max(window, 1s).seconds() + 4 * count
    arguments = "--parent 100 --window {window} --looks {count} --persist 2 --windows 2"
    tool = play_steps(arguments, window, 2, (pid, step) => {
      Process { pid, preemptions: if pid == 103 { switches * step } else { 0 } }
    })

    expect tool.wait_for_exit(0ms) == 0
  })
}

test "by default it takes five windows of 2s, and four peers that are 30s old" with scenarios {
  (windows, peer_age, exit_code) = each((5, 30s, 1), (4, 30s, 3), (5, 29.99s, 3))
  start_tick = (60s - peer_age).ms() / 10
  with_loaders(() => {
    put(Process { pid: 105, start_tick })
    tool = play_steps("--windows {windows} 101 102 103 104 105", 2s, windows, (pid, step) => {
      Process { ..one_stuck(pid, 2 * step), start_tick: if pid == 105 { start_tick } else { 0 } }
    })

    expect tool.wait_for_exit(0ms) == exit_code
    expect tool.stdout().contains("below the median of 50.0%") == (exit_code == 1)
  })
}

test "a loader whose reads are hidden gets one warning, and isn't taken to read nothing"
    with scenarios {
  with_loaders(() => {
    tool = play("--parent 100 --windows 4", 4, (pid, second) => {
      main_host().edit_disk(disk => {
        disk.denied = if pid == 106 { ["/proc/103/io"] } else { [] }
      })

      Process { pid, read_bytes: 1_000_000 * second }
    })

    expect tool.wait_for_exit(1s) == 0
    expect tool.stderr() == hidden_reads + "\n"
  })
}

test "a loader whose threads are hidden isn't taken never to switch" with scenarios {
  with_loaders(() => {
    tool = play("--parent 100 --windows 4", 4, (pid, second) => {
      main_host().edit_disk(disk => {
        disk.denied = if pid == 106 { ["/proc/103/task/103/status"] } else { [] }
      })

      Process { pid, waits: 1000 * second }
    })

    expect undated(tool).ends_with("nothing stood out among 6 workers.\n")
  })
}

test "a wrong command line is refused" with scenarios {
  with_loaders(() => {
    expect run_command("101 999")
      == CommandResult { exit_code: 2, stderr: "odd-worker: no process 999 is running\n" }
    for arguments in [
      "",
      "0",
      "101 --persist 1",
      "101 --min-peers 1",
      "101 --window 0s",
      "101 --windows 0",
      "101 --warm-up=-1s",
      "101 --window 9ms --windows 1",
      "101 --looks 1 --windows 1",
      "101 --looks 9 --windows 1",
      "101 --looks 1001 --windows 1",
      "101 --looks=-1 --windows 1",
      "101 --hold -1 --windows 1",
      "101 --hold=-1 --windows 1",
      "101 --hold 2s --windows 1",
      "101 --hold 1.5 --windows 1",
    ] {
      refused = run_command(arguments)
      expect refused.exit_code == 2 and refused.stdout == "" and refused.stderr != ""
    }
  })
}
