// These tests run the real main on a simulated machine, whose /proc they keep up to date.
import sim
import tasks
import unix
import server/scenarios {
  CommandResult, HostProcess, main_host, run_command, start_command, write_file,
}
import ./fake_proc { Process, uptime }
import ./measure { Counter }

const quick = "--window 1s --persist 3"

fn put(process: Process) {
  for (path, text) in process.files() { write_file(path, text) }
}

// A trainer, 100, and its loaders, 101 to 106, on a machine that has been up for a minute.
fn with_loaders(scene: fn()) {
  // The counters jump once a second, so the rates are only round if reading them takes no time.
  sim.set_max_delay(0ms)
  scenarios.run(main, autostart: false, files: [("/proc/uptime", "60.00 0.00\n")], () => {
    put(Process { pid: 100, name: "train", parent: 1 })
    for pid in 101..=106 { put(Process { pid }) }
    scene()
  })
}

// Starts the tool, and halfway through each step sets every loader to `at(pid, step)`.
fn play_steps(
  arguments: Str,
  length: Duration,
  steps: Int,
  at: fn(Int, Int) -> Process,
  loaders: Int = 6,
) -> HostProcess {
  tool = start_command(arguments)
  _ = tasks.sleep(length / 2)
  for step in 1..=steps {
    write_file("/proc/uptime", uptime(60s + length * step))
    for pid in 101..101 + loaders { put(at(pid, step)) }
    _ = tasks.sleep(length)
  }

  tool
}

fn play(arguments: Str, seconds: Int, at: fn(Int, Int) -> Process) -> HostProcess {
  play_steps("{quick} {arguments}", 1s, seconds, at)
}

// The output, without the date that begins some lines.
fn undated(tool: HostProcess) -> Text {
  tool.stdout().lines().map(line => "{line.cut_text("Z ").1 else line}\n").join("")
}

fn healthy(pid: Int, second: Int) -> Process { Process { pid, ticks: 50 * second } }

fn one_stuck(pid: Int, second: Int) -> Process {
  if pid == 103 { Process { pid } } else { healthy(pid, second) }
}

test "a stuck loader is named, in whatever way the workers are listed" with scenarios {
  workers =
    each("--parent 100", "--name loader", "101 102 103 104 105 106", "106 103 101 105 104 102")
  with_loaders(() => {
    tool = play("--windows 4 {workers}", 4, one_stuck)
    expect tool.wait_for_exit(1s) == 1
    expect tool.stdout().cut(' ').0.size == "2027-01-07T15:04:05Z".size
    expect undated(tool) == """
      watching 6 workers
      worker 103 (loader) is odd:
        processor use 0.0%, below the median of 50.0%

      After 4 windows: the workers weren't all alike.
      worker 103 (loader) was flagged in 2 windows:
        processor use 0.0%, below the median of 50.0%

      """
  })
}

// A loader that has one counter run away, and what should be said of it.
fn runaway(counter: Counter, pid: Int, second: Int) -> (Process, Text) {
  match counter {
    :processor => (Process { pid, ticks: 6 * second }, "processor use 6.0%")
    :reads => (Process { pid, read_bytes: 65 * 1024 * second }, "reads 65.0 KiB/s")
    :disk_reads => (Process { pid, disk_bytes: 257 * 1024 * second }, "disk reads 257.0 KiB/s")
    :minor_faults => (Process { pid, minor_faults: 501 * second }, "minor faults 501/s")
    :major_faults => (Process { pid, major_faults: 6 * second }, "major faults 6/s")
    :memory => (Process { pid, memory_kib: 217 * 1024 }, "memory 217.0 MiB")
    :waits => (Process { pid, waits: 21 * second }, "voluntary switches 21/s")
    :preemptions => (Process { pid, preemptions: 151 * second }, "forced switches 151/s")
  }
}

test "any one counter in /proc can set a loader apart, from just over its floor" with scenarios {
  counter = each(Counter.all)
  with_loaders(() => {
    tool = play("--parent 100 --windows 3", 3, (pid, second) => {
      if pid == 103 { runaway(counter, pid, second).0 } else { Process { pid } }
    })

    expect tool.wait_for_exit(1s) == 1
    reasons = tool.stdout().lines().filter(line => line.starts_with("  "))
    said = "  {runaway(counter, 103, 3).1}"
    expect reasons.map(line => "{line.cut_text(", above the median of ").0}") == [said, said]
  })
}

test "loaders in two camps are reported as a split, and none is blamed" with scenarios {
  with_loaders(() => {
    tool = play("--parent 100 --windows 4", 4, (pid, second) => {
      if pid % 2 == 0 { Process { pid } } else { healthy(pid, second) }
    })

    expect tool.wait_for_exit(1s) == 1
    expect undated(tool) == """
      watching 6 workers
      the group has split by processor use:
        3 workers around 0.0%: 102 104 106
        3 workers around 50.0%: 101 103 105

      After 4 windows: the workers weren't all alike.
      the group was split by processor use in 2 windows:
        3 workers around 0.0%: 102 104 106
        3 workers around 50.0%: 101 103 105

      """
  })
}

// A loader that has used its own share of a core in each window of 2s.
fn working(percents: [Int], pid: Int, window: Int) -> Process {
  Process { pid, ticks: 2 * percents[pid - 101] * window }
}

fn all_clear(windows: Int, loaders: Int) -> (Int?, Text) {
  (0, "After {windows} windows: nothing stood out among {loaders} workers.\n")
}

test "a young loader's windows only count once it has warmed up" with scenarios {
  with_loaders(() => {
    young = Process { pid: 103, start_tick: 5800 }
    put(young)
    tool = play("--parent 100 --windows 6 --warm-up 5s", 6, (pid, second) => {
      if pid == 103 { young } else { healthy(pid, second) }
    })

    expect undated(tool).starts_with("watching 6 workers, 1 still warming up\nwatching 6 workers\n")
    expect tool.stdout().contains("worker 103 (loader) was flagged in 1 window:")
  })
}

test "too few peers give no verdict" with scenarios {
  with_loaders(() => {
    tool = play("--windows 4 101 102 103 104", 4, one_stuck)
    expect tool.wait_for_exit(1s) == 3
    expect tool.stdout().contains("too few to compare") and not tool.stdout().contains("103")
  })
}

test "--persist sets how many windows it takes to flag a loader, or to clear them all"
    with scenarios {
  persist = each(2, 4)
  windows = each(persist - 1, persist)
  is_stuck = each(false, true)
  with_loaders(() => {
    tool = play("--parent 100 --persist {persist} --windows {windows}", windows, (pid, second) => {
      if is_stuck { one_stuck(pid, second) } else { healthy(pid, second) }
    })

    expect tool.wait_for_exit(1s) == if windows < persist { 3 } else if is_stuck { 1 } else { 0 }
  })
}

test "--min-peers sets how many peers it takes" with scenarios {
  min_peers = each(2, 3, 5)
  peers = each(min_peers - 1, min_peers)
  listed = ["101", "102", "104", "105", "106"].first_items(peers).join(" ")
  with_loaders(() => {
    tool = play("--windows 3 --min-peers {min_peers} 103 {listed}", 3, one_stuck)
    expect tool.wait_for_exit(1s) == if peers < min_peers { 3 } else { 1 }
  })
}

test "a short --window raises the noise floor, to five ticks a window" with scenarios {
  window = each(10ms, 100ms, 500ms, 1s)
  ticks = each(5, 6)
  with_loaders(() => {
    arguments = "--parent 100 --window {window} --persist 3 --windows 3"
    tool = play_steps(arguments, window, 3, (pid, step) => {
      Process { pid, ticks: if pid == 103 { ticks * step } else { 0 } }
    })

    expect tool.wait_for_exit(0ms) == if ticks > 5 { 1 } else { 0 }
  })
}

test "the looks raise the noise floor for forced switches" with scenarios {
  // In half a second, one more switch is two more a second.
  (options, window, floor, over) = each(
    ("", 2s, 100, 101),
    ("--looks 0", 2s, 50, 51),
    ("--looks 1000", 2s, 2550, 2551),
    ("--window 3s", 3s, 83, 84),
    ("--window 500ms", 500ms, 300, 302),
  )
  rate = each(floor, over)
  flagged = """
    After 8 windows: the workers weren't all alike.
    worker 103 (loader) was flagged in 4 windows:
      forced switches {over.with_commas()}/s, above the median of 0/s

    """
  with_loaders(() => {
    for pid in [107, 108] { put(Process { pid }) }
    tool = play_steps("--parent 100 --windows 8 {options}", window, 8, (pid, step) => {
      Process { pid, preemptions: if pid == 103 { window * rate * step / 1s } else { 0 } }
    }, loaders: 8)

    expect tool.wait_for_exit(0ms) == if rate == over { 1 } else { 0 }
    expect tool.stdout().ends_with(if rate == over { flagged } else { all_clear(8, 8).1 })
  })
}

// The harm: a worker that shares the watcher's core is blamed for what the watcher did to it.
test "four forced switches a look never get a loader flagged, whatever the options" with scenarios {
  window = each(10ms, 130ms, 1s, 7s, 1m)
  count = each(10, 20, 77, 400)
  with_loaders(() => {
    // Without the looks, it's just at the floor.
    switches = 50 * max(window, 1s).seconds() + 4 * count
    arguments = "--parent 100 --window {window} --looks {count} --persist 2 --windows 2"
    tool = play_steps(arguments, window, 2, (pid, step) => {
      Process { pid, preemptions: if pid == 103 { switches * step } else { 0 } }
    })

    expect tool.wait_for_exit(0ms) == 0
  })
}

test "by default it takes five windows of 2s, and four peers that are 30s old" with scenarios {
  (windows, peer_age, exit_code) = each((5, 30s, 1), (4, 30s, 3), (5, 29.99s, 3))
  start_tick = (60s - peer_age).ms() / 10
  with_loaders(() => {
    put(Process { pid: 105, start_tick })
    tool = play_steps("--windows {windows} 101 102 103 104 105", 2s, windows, (pid, step) => {
      Process { ..one_stuck(pid, 2 * step), start_tick: if pid == 105 { start_tick } else { 0 } }
    })

    expect tool.wait_for_exit(0ms) == exit_code
    expect tool.stdout().contains("below the median of 50.0%") == (exit_code == 1)
  })
}

test "a loader whose reads are hidden gets one warning, and isn't taken to read nothing"
    with scenarios {
  with_loaders(() => {
    tool = play("--parent 100 --windows 4", 4, (pid, second) => {
      main_host().edit_disk(disk => {
        disk.denied = if pid == 106 { ["/proc/103/io"] } else { [] }
      })

      Process { pid, read_bytes: 1_000_000 * second }
    })

    expect tool.wait_for_exit(1s) == 0
    expect tool.stderr() == hidden_reads + "\n"
  })
}

test "a loader whose threads are hidden isn't taken never to switch" with scenarios {
  with_loaders(() => {
    tool = play("--parent 100 --windows 4", 4, (pid, second) => {
      main_host().edit_disk(disk => {
        disk.denied = if pid == 106 { ["/proc/103/task/103/status"] } else { [] }
      })

      Process { pid, waits: 1000 * second }
    })

    expect undated(tool).ends_with("nothing stood out among 6 workers.\n")
  })
}

test "a signal ends the run with its summary" with scenarios {
  with_loaders(() => {
    tool = play("--parent 100", 3, one_stuck)
    tool.signal(each(:int, :term))
    expect tool.wait_for_exit(100ms) == 1
    expect tool.stdout().contains("After 3 windows")
  })
}

// One idle loader among five at 30%, in windows of 2s.
fn one_idle(pid: Int, window: Int) -> Process { working([30, 30, 0, 30, 30, 30], pid, window) }

fn idle_summary(windows: Int, flagged: Int) -> Text {
  """

    After {windows} windows: the workers weren't all alike.
    worker 103 (loader) was flagged in {flagged} windows:
      processor use 0.0%, below the median of 30.0%

    """
}

test "a hang-up keeps what was found" with scenarios {
  with_loaders(() => {
    tool = play_steps("--parent 100", 2s, 7, one_idle)
    tool.signal(:hup)
    expect tool.wait_for_exit(100ms) == 1
    expect tool.stdout().ends_with(idle_summary(7, 3))
  })
}

const garbled_io = "odd-worker: /proc/105/io isn't in the form that Linux gives it\n"

test "a garbled file keeps what was found" with scenarios {
  with_loaders(() => {
    tool = play_steps("--parent 100", 2s, 6, one_idle)
    write_file("/proc/105/io", "?\n")
    expect tool.wait_for_exit(2s) == 2 and tool.stderr() == garbled_io
    expect tool.stdout().ends_with(idle_summary(6, 2))
  })
}

type Mishap = signal(unix.SignalKind) | garbled(Text) | unreadable(Text)

// The harm: hours of watching are lost to the way in which the run ended.
test "however a run is cut short, its summary is that of its whole windows" with scenarios {
  mishap: Mishap = each(
    :signal(each(:int, :term, :hup)),
    :garbled(each("uptime", "100/stat", "101/stat", "103/io", "106/task/106/status")),
    :unreadable("uptime"),
  )
  windows = each(1, 3, 4)
  is_stuck = each(false, true)
  with_loaders(() => {
    undisturbed = start_command("{quick} --parent 100 --windows {windows}")
    tool = play("--parent 100", windows, (pid, second) => {
      if is_stuck { one_stuck(pid, second) } else { healthy(pid, second) }
    })

    match mishap {
      :signal(kind) => tool.signal(kind)
      :garbled(path) => write_file("/proc/{path}", "?\n")
      :unreadable(path) => main_host().edit_disk(disk => { disk.denied = ["/proc/{path}"] })
    }

    exit_code = tool.wait_for_exit(1s)
    expect tool.stdout().contains("After {windows} window")
      and undated(tool) == undated(undisturbed)
    match mishap {
      :signal(_) => expect exit_code == undisturbed.exit_code() and tool.stderr() == ""
      :garbled(path) | :unreadable(path) =>
        expect exit_code == 2 and tool.stderr().contains("/proc/{path}")
    }
  })
}

test "an error in the first window has no summary" with scenarios {
  with_loaders(() => {
    tool = play_steps("--parent 100", 2s, 0, one_idle)
    write_file("/proc/105/io", "?\n")
    expect tool.wait_for_exit(2s) == 2 and tool.stderr() == garbled_io and tool.stdout() == ""
  })
}

test "the run ends when the parent does" with scenarios {
  with_loaders(() => {
    tool = play("--parent 100", 3, one_stuck)
    put(Process { pid: 100, state: "Z" })
    expect tool.wait_for_exit(1s) == 1
    expect tool.stdout().contains("worker 103 (loader) was flagged in 1 window")
  })
}

test "a loader that outlives its parent hasn't gone" with scenarios {
  with_loaders(() => {
    for pid in [107, 108] { put(Process { pid }) }
    percents = [30, 30, 0, 30, 30, 30, 30, 30]
    tool = play_steps("--parent 100", 2s, 6, (pid, window) => working(percents, pid, window), 8)
    put(Process { pid: 100, state: "Z" })
    for pid in 101..=108 { put(Process { ..working(percents, pid, 7), parent: 1 }) }
    expect tool.wait_for_exit(2s) == 1
    expect undated(tool).ends_with(
      "worker 103 (loader) has left the group, but is still running\n{idle_summary(7, 2)}"
    )
  })
}

table Fate  | has_gone: Bool {
  running   | false
  asleep    | false
  in_disk   | false
  stopped   | false
  traced    | false
  hidden    | false
  zombie    | true
  dead      | true
  reaped    | true
  succeeded | true
}

fn meet(fate: Fate, process: Process) {
  put(match fate {
    :running => Process { ..process, state: "R" }
    :in_disk => Process { ..process, state: "D" }
    :stopped => Process { ..process, state: "T" }
    :traced => Process { ..process, state: "t" }
    :zombie => Process { ..process, state: "Z" }
    :dead => Process { ..process, state: "X" }
    :succeeded => Process { ..process, start_tick: 6300 }
    :asleep | :hidden | :reaped => process
  })

  paths = process.files().map(file => file.0)
  main_host().edit_disk(disk => {
    if fate is :hidden { disk.denied = paths }
    if fate is :reaped { disk.files.retain((path, _) => not paths.has(path)) }
  })
}

// The harm: the user leaves a sick worker running, or goes to kill an ID that's now a stranger's.
test "however a flagged loader drops out, it's said to have gone just if it has" with scenarios {
  (workers, departed) = each(
    ("--parent 100", Process { pid: 103, parent: 1 }),
    (
      "--name loader {each("", "--parent 100", "101 102 103 104 105 106")}",
      Process { pid: 103, name: "other" },
    ),
  )
  hold = each(0, 9)
  fate = each(Fate.all)
  words = if fate.has_gone { "has gone" } else { "has left the group, but is still running" }
  with_loaders(() => {
    tool = play("--windows 5 --hold {hold} {workers}", 3, one_stuck)
    meet(fate, departed)
    expect tool.wait_for_exit(2s) == 1
    expect undated(tool)
      .contains("watching 5 workers\nworker 103 (loader) {words}\n\nAfter 5 windows")
    expect tool.stdout().contains("worker 103 (loader) was flagged in 1 window:")
  })
}

test "a wrong command line is refused" with scenarios {
  with_loaders(() => {
    expect run_command("101 999")
      == CommandResult { exit_code: 2, stderr: "odd-worker: no process 999 is running\n" }
    for arguments in [
      "",
      "0",
      "101 --persist 1",
      "101 --min-peers 1",
      "101 --window 0s",
      "101 --windows 0",
      "101 --warm-up=-1s",
      "101 --window 9ms --windows 1",
      "101 --looks 1 --windows 1",
      "101 --looks 9 --windows 1",
      "101 --looks 1001 --windows 1",
      "101 --looks=-1 --windows 1",
      "101 --hold -1 --windows 1",
      "101 --hold=-1 --windows 1",
      "101 --hold 2s --windows 1",
      "101 --hold 1.5 --windows 1",
    ] {
      refused = run_command(arguments)
      expect refused.exit_code == 2 and refused.stdout == "" and refused.stderr != ""
    }
  })
}
