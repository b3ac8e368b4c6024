// Finds the processes that are to be compared. Loaders come and go, so it's asked in every window.
import ./proc
import ./sample { Sample, Samples }
import ./worker_id { WorkerId }

// The listed workers and the children of the listed parents, or every process if neither is listed.
// A name narrows that down.
pub type Group { workers: Set<WorkerId>, parents: Set<WorkerId>, name: Text? }

pub type BadPid = not_running(Int) | thread(id: Int, process: Int)

pub BadPid is Shown {
  fn text(self) -> LogLine {
    match self {
      :not_running(pid) => "no process {pid} is running"
      :thread(id, process) => "{id} isn't a process, but a thread of process {process}"
    }
  }
}

// Linux keeps only this much of a process's name.
const name_bytes = 15

fn identify(pid: Int) -> WorkerId {
  stat = proc.stat(pid) else fail BadPid.not_running(pid)
  status = proc.thread_status(pid, pid) else fail BadPid.not_running(pid)
  if status.process != pid { fail BadPid.thread(pid, status.process) }
  WorkerId { pid, start_tick: stat.start_tick }
}

// Pins each process ID to the process that has it now.
pub fn Group.find(workers: [Int], parents: [Int], name: Str?) -> Group {
  Group {
    workers: Set.of(workers.map(pid => identify(pid))),
    parents: Set.of(parents.map(pid => identify(pid))),
    name: name.map(whole => whole.bytes.first_items(name_bytes).utf8_lossy()),
  }
}

fn Group.is_open(self) -> Bool { @workers.is_empty() and @parents.is_empty() }

// True if each listed worker and parent has ended or is hidden, which leaves nobody to watch.
pub fn Group.is_over(self) -> Bool {
  not @is_open()
    and not @workers.any(id => proc.state(id) is :running)
    and not @parents.any(id => proc.state(id) is :running)
}

// This program is never one of the workers, though it may be a child of their parent.
pub fn Group.sample(self, own_pid: Int) -> Samples {
  since_boot = proc.uptime()
  parents = @parents.keys().filter(id => proc.state(id) is :running).map(id => id.pid)
  needs_search = @is_open() or not parents.is_empty()
  candidates = if needs_search { proc.pids() } else { @workers.map(id => id.pid) }

  var samples = Map<WorkerId, Sample>()
  for pid in candidates {
    stat = proc.stat(pid) else continue
    id = WorkerId { pid, start_tick: stat.start_tick }
    is_chosen = @is_open() or @workers.has(id) or parents.has(stat.parent)
    has_name = @name is none or @name == stat.name
    if not is_chosen or not has_name or pid == own_pid { continue }

    samples[id] = proc.sample(pid, id.start_tick, since_boot) else continue
  }

  samples
}

// The workers that left the group during a window, and are still running or are hidden.
pub fn leavers_between(starts: Samples, ends: Samples) -> List<WorkerId> {
  starts.keys().filter(id => not ends.has(id) and proc.state(id) is not :ended)
}
