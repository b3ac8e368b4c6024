// Runs the real main on a simulated machine, and changes its workers between looks.
import sim
import tasks
import time
import server/scenarios { CommandResult, main_host, start_command, write_file }
import ./fake_proc { Process, uptime }
import ./main

// Puts each look in the middle of its part of the window, well clear of the scene's changes.
type Midway {}

Midway is Random {
  fn below(self, n: Int) -> Int { max(n / 2, 0) }

  forward bytes
}

fn midway_main() -> u8 {
  with Random = Midway {} { main.main() }
}

pub data Run {
  workers: Int,
  options: Text = "",
  windows: Int = 8,
  looks: Int = 20,  // this and `window` are what the scene expects, and have to match the options
  window: Duration = 2s,
  denied: List<Text> = [],
  is_numbered: Bool = false,  // true if news should begin with its window's number
}

// Each look finds workers 1, 2, 3 and so on as `at(pid, window, look)`. Windows count from 1.
pub fn Run.play(self, at: fn(Int, Int, Int) -> Process) -> CommandResult {
  var result = CommandResult {}
  sim.set_max_delay(0ms)
  scenarios.run(midway_main, autostart: false, files: [("/proc/uptime", "60.00 0.00\n")], () => {
    var shown = Map<Text, Text>()
    for pid in 1..=@workers { show(at(pid, 0, 0), edit shown) }
    main_host().edit_disk(disk => { disk.denied = @denied })
    tool = start_command("--name python3 --windows {@windows} {@options}")
    start = Clock.monotonic()
    began = Clock.now()
    for window in 1..=@windows {
      for look in 0..@looks {
        due = start + @window * (window - 1) + @window * (4 * look + 1) / (4 * @looks)
        _ = tasks.sleep(due - Clock.monotonic())
        if look == 0 { write_file("/proc/uptime", uptime(60s + @window * window)) }
        main_host().edit_disk(disk => { disk.denied = [] })
        for pid in 1..=@workers { show(at(pid, window, look), edit shown) }
        main_host().edit_disk(disk => { disk.denied = @denied })
      }
    }

    exit_code = tool.wait_for_exit(@window) else panic("the run should have ended")
    stdout = tool.stdout().lines().map(line => "{@undated(line, began)}\n").join("")
    result = CommandResult { exit_code, stdout, stderr: tool.stderr() }
  })

  result
}

fn Run.undated(self, line: Str, began: Moment) -> Text {
  (date, some(news)) = line.cut_text("Z ") else return line
  if not @is_numbered { return news }

  // The date is rounded down to the second.
  moment = time.parse("{date}Z") else panic("news begins with a date")
  "{(moment - began).ms().ceil_div(@window.ms())}: {news}"
}

// Writes the process's files that have changed.
fn show(process: Process, edit shown: Map<Text, Text>) {
  for (path, text) in process.files() {
    if shown.put(path, text) != text { write_file(path, text) }
  }
}

// The exit code and the summary of a run that has no warning or error.
pub fn Run.outcome(self, at: fn(Int, Int, Int) -> Process) -> (Int, Text) {
  result = @play(at)
  expect result.stderr == ""
  (result.exit_code, result.stdout.cut_text("\n\n").1 else "")
}

pub fn found_in(place: Str, pid: Int) -> Process {
  Process { pid, name: "python3", memory_kib: 100 << 10, wait_channel: place }
}
