// Scenes in which workers or their parents end, or workers leave or join the group alive.
import server/scenarios { main_host }
import ./expected { all_clear, cleared, not_alike, odd, too_few_to_compare, was_flagged, watching }
import ./fake_proc { Process }
import ./habits { one_stuck, working }
import ./scene { Run, put, quick }

const gone = "has gone"
const left = "has left the group, but is still running"

// The news of eight loaders, of which 101 is idle until it drops out during window 7.
fn dropping_out(words: Str) -> Text {
  watching(8) + odd(101, 5) + watching(7, window: 7) + "7: worker 101 (loader) {words}\n"
}

with scenarios

test "a worker that ends loses its flag at once" {
  output = Run { workers: 8, windows: 10, options: "--hold 6" }.play((pid, window) => {
    working(["______...."], pid, window).ended_if(pid == 101 and window >= 7)
  })

  expect output.news == dropping_out(gone)
  expect output.ending == not_alike(10, was_flagged(101, 2))
}

test "a worker that renames itself hasn't gone, and the run goes on" {
  output = Run { workers: 8, chosen_by: "--name loader", windows: 10 }.play((pid, window) => {
    name = if pid == 101 and window >= 7 { "other" } else { "loader" }
    Process { ..working(["__________"], pid, window), name }
  })

  expect output.news == dropping_out(left)
  expect output.ending == not_alike(10, was_flagged(101, 2))
}

test "a child that renames itself stays in the group, and has its old name in the summary" {
  output = Run { windows: 10 }.play((pid, window) => {
    name = if pid == 101 and window >= 7 { "other" } else { "loader" }
    Process { ..working(["________.."], pid, window), name }
  })

  expect output.news == watching(6) + odd(101, 5) + "9: worker 101 (other) is no longer flagged\n"
  expect output.ending == not_alike(10, was_flagged(101, 4))
}

test "a name alone waits for workers, and old processes that take it count from the next window" {
  output = Run { chosen_by: "--name loader", windows: 10 }.play((pid, window) => {
    Process { ..working([], pid, window), name: if window >= 3 { "loader" } else { "other" } }
  })

  expect output.news
    == watching(0, remark: too_few_to_compare)
      + watching(6, window: 3, remark: ", 6 still warming up{too_few_to_compare}")
      + watching(6, window: 4)
  expect output.ending == all_clear(10, workers: 6, judged: 7)
}

test "the run ends with its listed workers, and none that wasn't flagged is said to have gone" {
  run = Run { chosen_by: "101 102 103 104 105 106", windows: 20 }
  output = run.play((pid, window) => working([], pid, window).ended_if(window >= 7))
  expect output.news == watching(6) + watching(0, window: 7, remark: too_few_to_compare)
  expect output.ending == all_clear(7, workers: 6, judged: 6)
}

test "with two parents, the run goes on until both have ended" {
  run = Run { chosen_by: "--parent 100 --parent 200", windows: 20, others: [100, 200] }
  output = run.play((pid, window) => match pid {
    100 => Process { pid, parent: 1 }.ended_if(window >= 9)
    101 => Process { pid }.ended_if(window >= 9)
    102 | 103 => working([], pid, window).ended_if(window >= 9)
    200 => Process { pid, parent: 1 }.ended_if(window >= 7)
    else => Process { ..working([], pid, window), parent: 200 }.ended_if(window >= 7)
  })

  expect output.news
    == watching(6)
      + odd(101, 5)
      + watching(3, window: 7, remark: too_few_to_compare)
      + cleared(101, 7)
      + watching(0, window: 9, remark: too_few_to_compare)
  expect output.ending == not_alike(9, was_flagged(101, 2))
}

test "the run ends when the parent does" {
  output =
    Run { ..quick, windows: 3 }.play_then(one_stuck, _ => put(Process { pid: 100, state: "Z" }))
  expect output.ending.exit_code == 1
  expect output.ending.summary.contains("worker 103 (loader) was flagged in 1 window")
}

test "a loader that outlives its parent hasn't gone" {
  habits = ["_______"]
  run = Run { workers: 8, windows: 6 }
  output = run.play_then(
    (pid, window) => working(habits, pid, window),
    _ => {
      put(Process { pid: 100, state: "Z" })
      for pid in 101..=108 { put(Process { ..working(habits, pid, 7), parent: 1 }) }
    },
  )

  expect output.news.ends_with("7: worker 101 (loader) {left}\n")
  expect output.ending == not_alike(7, was_flagged(101, 2))
}

table Fate  | has_gone: Bool {
  running   | false
  asleep    | false
  in_disk   | false
  stopped   | false
  traced    | false
  hidden    | false
  zombie    | true
  dead      | true
  reaped    | true
  succeeded | true
}

fn meet(fate: Fate, process: Process) {
  put(match fate {
    :running => Process { ..process, state: "R" }
    :in_disk => Process { ..process, state: "D" }
    :stopped => Process { ..process, state: "T" }
    :traced => Process { ..process, state: "t" }
    :zombie => Process { ..process, state: "Z" }
    :dead => Process { ..process, state: "X" }
    :succeeded => Process { ..process, start_tick: 6300 }
    :asleep | :hidden | :reaped => process
  })

  paths = process.files().map(file => file.0)
  main_host().edit_disk(disk => {
    if fate is :hidden { disk.denied = paths }
    if fate is :reaped { disk.files.retain((path, _) => not paths.has(path)) }
  })
}

// The harm: the user leaves a sick worker running, or goes to kill an ID that's now a stranger's.
test "however a flagged loader drops out, it's said to have gone just if it has" {
  (chosen_by, departed) = each(
    ("--parent 100", Process { pid: 103, parent: 1 }),
    (
      "--name loader {each("", "--parent 100", "101 102 103 104 105 106")}",
      Process { pid: 103, name: "other" },
    ),
  )
  options = "--persist 3 --windows 5 --hold {each(0, 9)}"
  fate = each(Fate.all)
  output = Run { ..quick, chosen_by, windows: 3, options }.play_then(one_stuck, tool => {
    meet(fate, departed)
    expect tool.wait_for_exit(2s) == 1
  })

  words = if fate.has_gone { gone } else { left }
  expect output.news.ends_with(watching(5, window: 4) + "4: worker 103 (loader) {words}\n")
  expect output.ending
    == not_alike(5, was_flagged(103, 1, "  processor use 0.0%, below the median of 50.0%\n"))
}
