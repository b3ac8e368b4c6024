// Reads /proc. Any process may end between two reads, which is never an error.
import io
import ./proc_text { Stat, Status, tick }
import ./sample { Sample }
import ./tally { Look }

// A file in /proc that isn't in the form that Linux gives it.
pub data Garbled { path: Text }

pub Garbled is Shown {
  fn text(self) -> LogLine { "/proc/{@path} isn't in the form that Linux gives it" }
}

// The look itself gives ESRCH if the process ends during it. That can only happen once.
fn is_gone(folder: Path) -> Bool {
  is_there = io.exists(folder) catch io.Error { reason: :other, .. } { io.exists(folder) }
  not is_there
}

// A process that ends while its file is open gives ESRCH, which has no case of its own.
fn shows_gone(error: io.Error, folder: Path) -> Bool {
  error.reason is :missing or (error.reason is :other and is_gone(folder))
}

// Returns none if the process or thread in `folder` is gone, or is hidden from this user.
fn unless_gone<T: Owned>(folder: Path, read: fn() -> T fails io.Error) -> T? {
  read() catch e {
    if e.reason is :denied or shows_gone(e, folder) { return none }
    fail e
  }
}

fn numbers(names: [Text]) -> List<Int> { names.filter_map(name => name.parse_digits(10)) }

pub fn pids() -> List<Int> { numbers(io.list_names("/proc")) }

pub fn uptime() -> Duration {
  proc_text.parse_uptime(io.read("/proc/uptime")) else fail Garbled { path: "uptime" }
}

// Returns none unless the process is running.
pub fn stat(pid: Int) -> Stat? {
  running_stat(pid, try unless_gone("/proc/{pid}", () => io.read("/proc/{pid}/stat")))
}

fn running_stat(pid: Int, text: [u8]) -> Stat? {
  found = proc_text.parse_stat(text) else fail Garbled { path: "{pid}/stat" }
  if found.has_exited { none } else { found }
}

// True if the process that started at `start_tick` is known to have ended. One that's hidden from
// this user may well be running.
pub fn has_gone(pid: Int, start_tick: Int) -> Bool {
  text = io.read("/proc/{pid}/stat") catch e {
    if e.reason is :denied { return false }
    if shows_gone(e, "/proc/{pid}") { return true }
    fail e
  }

  running_stat(pid, text)?.start_tick != start_tick
}

pub fn thread_status(pid: Int, thread: Int) -> Status? {
  folder: Path = "/proc/{pid}/task/{thread}"
  text = try unless_gone(folder, () => io.read("{folder}/status"))
  proc_text.parse_status(text) else fail Garbled { path: "{pid}/task/{thread}/status" }
}

// Looks at the process's main thread. This only fails if the task is canceled.
pub fn look(pid: Int) -> Look {
  text = io.read("/proc/{pid}/wchan") catch e {
    if e.reason is :canceled { fail e }
    return :unanswered
  }

  proc_text.parse_wait_channel(text)
}

// Returns none unless the process that started at `start_tick` is still running.
pub fn sample(pid: Int, start_tick: Int, since_boot: Duration) -> Sample? {
  folder: Path = "/proc/{pid}"
  var counts: proc_text.Io? = none
  if unless_gone(folder, () => io.read("{folder}/io")) is some(text) {
    counts = proc_text.parse_io(text) else fail Garbled { path: "{pid}/io" }
  }

  var threads = Map<Int, Status>()
  for thread in numbers(try unless_gone(folder, () => io.list_names("{folder}/task"))) {
    if thread_status(pid, thread) is some(status) { threads[thread] = status }
  }

  // This is read last, since it shows that all of the above came from the one process.
  latest = try stat(pid)
  if latest.start_tick != start_tick { return none }

  age = since_boot - tick * start_tick
  Sample { taken: Clock.monotonic(), age, stat: latest, io: counts, threads }
}
