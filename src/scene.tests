// Runs the real main on a simulated machine, and keeps its /proc up to date meanwhile. The machine
// has been up for a minute. It has a trainer, 100, whose loaders are 101, 102 and so on.
import sim
import tasks
import time
import server/scenarios {
  CommandResult, HostProcess, main_host, run_command, start_command, write_file,
}
import ./fake_proc { Process, uptime }
import ./main

// These are never passed as options, so a run that has them tests the program's own defaults.
const default_window = 2s
const default_looks = 20

// The command line is made from these fields.
pub data Run {
  workers: Int = 6,
  chosen_by: Text = "--parent 100",
  windows: Int = 8,
  window: Duration = default_window,
  looks: Int = default_looks,
  options: Text = "",      // any that have no field
  others: List<Int> = [],  // processes that the test changes besides the loaders, such as a parent
}

// A run in which a flag takes only three seconds.
pub const quick = Run { windows: 4, window: 1s, options: "--persist 3" }

pub data Ending { exit_code: Int, summary: Text, stderr: Text = "" }

// Each item of news begins with its window's number in place of its date, as in "5: ". Dates are in
// whole seconds, so don't rely on the numbers if the windows are shorter.
pub data Output { news: Text, ending: Ending }

// Each process starts as `at(pid, 0)`, and becomes `at(pid, window)` halfway through each window.
pub fn Run.play(self, at: fn(Int, Int) -> Process) -> Output {
  @perform(:each_window, "--windows {@windows}", (pid, window, _) => at(pid, window), _ => {})
}

// The same, for tests of places. Each look finds `at(pid, window, look)`, where looks count from 0.
pub fn Run.play_looks(self, at: fn(Int, Int, Int) -> Process) -> Output {
  @perform(:each_look, "--windows {@windows}", at, _ => {})
}

// Like `play`, but the program isn't told to stop after the windows. Halfway through the next one
// this calls `last_act`, and the program then has one window in which to exit.
pub fn Run.play_then(self, at: fn(Int, Int) -> Process, last_act: fn(HostProcess)) -> Output {
  @perform(
    :each_window,
    "",
    (pid, window, _) => at(pid, window),
    tool => {
      last_act(tool)
      _ = tool.wait_for_exit(@window)
    },
  )
}

// For a command line that's answered at once, with no window.
pub fn answer_to(arguments: Str) -> CommandResult {
  var answer = CommandResult {}
  on_machine(:each_window, () => {
    Run {}.show(0, pid => Process { pid })
    answer = run_command(arguments)
  })

  answer
}

// Adds a process to the running scene, or changes one.
pub fn put(process: Process) { main_host().edit_disk(disk => process.write_to(edit disk)) }

// How often the processes change.
type Pace = each_window | each_look

fn on_machine(pace: Pace, scene: fn()) {
  // The counters move in jumps, so the rates are only round if reading them takes no time.
  sim.set_max_delay(0ms)
  scenarios.run(() => program(pace), autostart: false, () => {
    put(Process { pid: 100, name: "train", parent: 1 })
    scene()
  })
}

fn Run.perform(
  self,
  pace: Pace,
  limit: Str,
  at: fn(Int, Int, Int) -> Process,
  last_act: fn(HostProcess),
) -> Output {
  var output: Output? = none
  on_machine(pace, () => {
    @show(0, pid => at(pid, 0, 0))

    tool = start_command("{@arguments()} {limit}")
    began = Clock.now()
    for window in 1..=@windows {
      for look, offset in @moments_of_change(pace) {
        _ = tasks.sleep(began + @window * (window - 1) + offset - Clock.now())
        @show(window, pid => at(pid, window, look))
      }
    }

    _ = tasks.sleep(began + @window * @windows + @window / 2 - Clock.now())
    last_act(tool)
    output = @output_of(tool, began)
  })

  output else panic("the scene has run")
}

fn Run.arguments(self) -> Text {
  var arguments = "{@chosen_by} {@options}"
  if @window != default_window { arguments += " --window {@window}" }
  if @looks != default_looks { arguments += " --looks {@looks}" }
  arguments
}

// These count from the start of a window.
fn Run.moments_of_change(self, pace: Pace) -> List<Duration> {
  match pace {
    :each_window => [@window / 2]
    :each_look => List.filled_by(@looks, look => @window * (4 * look + 1) / (4 * @looks))
  }
}

fn Run.show(self, window: Int, process: fn(Int) -> Process) {
  write_file("/proc/uptime", uptime(60s + @window * window))
  for pid in 101..101 + @workers { put(process(pid)) }
  for pid in @others { put(process(pid)) }
}

// Puts each look in the middle of its part of the window, well clear of the scene's changes.
type Midway {}

Midway is Random {
  fn below(self, n: Int) -> Int { max(n / 2, 0) }

  forward bytes
}

fn program(pace: Pace) -> u8 {
  match pace {
    :each_window => main.main()
    :each_look => with Random = Midway {} { main.main() }
  }
}

fn Run.output_of(self, tool: HostProcess, began: Moment) -> Output {
  exit_code = tool.wait_for_exit(0ms) else panic("the run should have ended")
  stdout = tool.stdout()
  (news, summary) = stdout.cut_text("\n\n")
  Output {
    news: news.lines().map(line => "{@numbered(line, began)}\n").join(""),
    ending: Ending { exit_code, summary: summary else "", stderr: tool.stderr() },
  }
}

fn Run.numbered(self, line: Str, began: Moment) -> Text {
  (date, some(news)) = line.cut_text("Z ") else return line

  // The date is rounded down to the second.
  expect date.size == "2027-01-07T15:04:05".size
  moment = time.parse("{date}Z") else panic("news begins with a date")
  "{(moment - began).ms().ceil_div(@window.ms())}: {news}"
}
