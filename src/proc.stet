// Reads /proc. Any process may end between two reads, which is never an error.
import io
import ./proc_text { Stat, Status, tick }
import ./sample { Sample }
import ./tally { Look }
import ./worker_id { WorkerId }

// A file in /proc that isn't in the form that Linux gives it.
pub data Garbled { path: Text }

pub Garbled is Shown {
  fn text(self) -> LogLine { "/proc/{@path} isn't in the form that Linux gives it" }
}

// What /proc shows of a process or a thread.
pub type State =
  | running  // which includes being asleep or stopped
  | ended    // it's a zombie, it has vanished from /proc, or another process has its ID
  | hidden   // its files are denied to this user, so it may well be running

// This check itself gives ESRCH if the process ends during it. That can only happen once.
fn has_vanished(folder: Path) -> Bool {
  is_there = io.exists(folder) catch io.Error { reason: :other, .. } { io.exists(folder) }
  not is_there
}

// What a failed read shows of the process or thread in `folder`. Returns none for a real error.
fn state_shown_by(error: io.Error, folder: Path) -> State? {
  match error.reason {
    :denied => :hidden
    :missing => :ended
    // A process that ends while its file is open gives ESRCH, which has no case of its own.
    :other if has_vanished(folder) => :ended
    else => none
  }
}

fn unless_ended_or_hidden<T: Owned>(folder: Path, read: fn() -> T fails io.Error) -> T? {
  read() catch e {
    if state_shown_by(e, folder) is some(:ended | :hidden) { return none }
    fail e
  }
}

fn numbers(names: [Text]) -> List<Int> { names.filter_map(name => name.parse_digits(10)) }

pub fn pids() -> List<Int> { numbers(io.list_names("/proc")) }

pub fn uptime() -> Duration {
  proc_text.parse_uptime(io.read("/proc/uptime")) else fail Garbled { path: "uptime" }
}

// Returns none if the process has ended or is hidden.
pub fn stat(pid: Int) -> Stat? {
  running_stat(pid, try unless_ended_or_hidden("/proc/{pid}", () => io.read("/proc/{pid}/stat")))
}

fn running_stat(pid: Int, text: [u8]) -> Stat? {
  found = proc_text.parse_stat(text) else fail Garbled { path: "{pid}/stat" }
  if found.has_exited { none } else { found }
}

pub fn state(id: WorkerId) -> State {
  text = io.read("/proc/{id.pid}/stat") catch e {
    return state_shown_by(e, "/proc/{id.pid}") else fail e
  }

  if running_stat(id.pid, text)?.start_tick == id.start_tick { :running } else { :ended }
}

pub fn thread_status(pid: Int, thread: Int) -> Status? {
  folder: Path = "/proc/{pid}/task/{thread}"
  text = try unless_ended_or_hidden(folder, () => io.read("{folder}/status"))
  proc_text.parse_status(text) else fail Garbled { path: "{pid}/task/{thread}/status" }
}

// Looks at the process's main thread. This only fails if the task is canceled.
pub fn look(pid: Int) -> Look {
  text = io.read("/proc/{pid}/wchan") catch e {
    if e.reason is :canceled { fail e }
    return :unanswered
  }

  proc_text.parse_wait_channel(text)
}

// Returns none if the process that started at `start_tick` has ended or is hidden.
pub fn sample(pid: Int, start_tick: Int, since_boot: Duration) -> Sample? {
  folder: Path = "/proc/{pid}"
  var counts: proc_text.Io? = none
  if unless_ended_or_hidden(folder, () => io.read("{folder}/io")) is some(text) {
    counts = proc_text.parse_io(text) else fail Garbled { path: "{pid}/io" }
  }

  var threads = Map<Int, Status>()
  for thread in numbers(try unless_ended_or_hidden(folder, () => io.list_names("{folder}/task"))) {
    if thread_status(pid, thread) is some(status) { threads[thread] = status }
  }

  // This is read last, since it shows that all of the above came from the one process.
  latest = try stat(pid)
  if latest.start_tick != start_tick { return none }

  age = since_boot - tick * start_tick
  Sample { taken: Clock.monotonic(), age, stat: latest, io: counts, threads }
}
