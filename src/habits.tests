// How the loaders in a scene use the processor.
import ./fake_proc { Process }
import ./scene { Output, Run }

// The percent of a core that a loader uses in a window.
table percent(mark: u8) -> Int {
  '_'  => 0
  'l'  => 10
  'h'  => 60
  '^'  => 90
  else => 30
}

// A loader at the end of a window of 2s. `habits` has a mark for each window, for loaders 101, 102
// and so on. The rest stay at 30%.
pub fn working(habits: [Str], pid: Int, window: Int) -> Process {
  marks = habits.get(pid - 101) else return Process { pid, ticks: 60 * window }
  Process { pid, ticks: marks.bytes[..window].sum(mark => 2 * percent(mark)) }
}

// Runs for as many windows as the habits have marks.
pub fn play_habits(workers: Int, habits: [Str], options: Str = "") -> Output {
  run = Run { workers, windows: habits[0].size, options }
  run.play((pid, window) => working(habits, pid, window))
}

// A loader that has used its own share of a core in each window of 2s.
pub fn steady(percents: [Int], pid: Int, window: Int) -> Process {
  Process { pid, ticks: 2 * percents[pid - 101] * window }
}

// These two are for windows of a second, in which a healthy loader uses 50%.
pub fn healthy(pid: Int, second: Int) -> Process { Process { pid, ticks: 50 * second } }

pub fn one_stuck(pid: Int, second: Int) -> Process {
  if pid == 103 { Process { pid } } else { healthy(pid, second) }
}
