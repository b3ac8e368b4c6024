import system { At, FakeDisk, FsError }
import ./fake_proc { Process }

fn machine() -> FakeDisk {
  var disk = FakeDisk.new()
  loader = Process { pid: 7, start_tick: 500, ticks: 42, read_bytes: 9000, voluntary_switches: 3 }
  loader.write_to(edit disk)
  disk.write_file("/proc/7/task/8/status", Process { ..loader, voluntary_switches: 4 }.status())
  disk.write_file("/proc/uptime", "60.25 1.00\n")
  disk
}

with Fs, Disk, FileInfo, FileControl = machine()

test "a sample has the process's age, its counters and each of its threads" {
  expect pids() == [7]
  found = sample(7, 500, uptime()) else panic("it's running")
  expect found.age == 55.25s and found.stat.processor_ticks == 42 and found.io?.read_bytes == 9000
  expect found.threads.map((id, thread) => (id, Int(thread.voluntary_switches))) == [(7, 3), (8, 4)]
}

test "a process that has vanished, a zombie or a successor has no sample" {
  expect sample(9, 500, 1m) is none
  expect sample(7, 499, 1m) is none
  Fs.write_file("/proc/7/stat", Process { pid: 7, start_tick: 500, state: "Z" }.stat())
  expect sample(7, 500, 1m) is none
}

test "another user's process has a sample without its reads" {
  Fs.denied = ["/proc/7/io"]
  found = sample(7, 500, 1m) else panic("it's running")
  expect found.io is none and found.memory() == 204_800 * 1024
}

test "a process whose files are denied is neither running nor ended, and has no sample" {
  id = WorkerId { pid: 7, start_tick: 500 }
  expect state(id) == :running and state(WorkerId { ..id, start_tick: 499 }) == :ended
  Fs.denied = ["/proc/7/stat"]
  expect state(id) == :hidden and sample(7, 500, 1m) is none
}

test "a read that breaks is an error only if the process is still there" {
  Fs.read.answer_next(:failed(:other))
  expect stat(9) is none
  Fs.read.answer_next(:failed(:other))
  expect stat(7) fails io.Error { reason: :other, .. }
}

test "a read that breaks only shows that a process has ended if its folder has vanished" {
  Fs.read.answer_next(:failed(:other))
  expect state(WorkerId { pid: 9, start_tick: 500 }) == :ended
  Fs.read.answer_next(each(:failed(:other), :canceled))
  expect state(WorkerId { pid: 7, start_tick: 500 }) fails io.Error { .. }
}

test "a process may end during the check of whether its thread has" {
  Fs.read.answer_next(:failed(:other))
  Fs.stat_path.answer_next(:failed(:other))
  expect thread_status(9, 10) is none
}

test "a check of its folder that breaks doesn't pass for a process that has ended" {
  Fs.read.answer_next(:failed(:other))
  for _ in 0..each(1, 2) { Fs.stat_path.answer_next(:failed(:other)) }
  expect thread_status(7, 8) fails io.Error { reason: :other, .. }
}

test "a file that can't be understood is an error" {
  Fs.write_file("/proc/7/io", "rchar: many\n")
  expect sample(7, 500, 1m) fails Garbled { path: "7/io" }
}

test "a garbled file doesn't pass for a process that has ended" {
  path = each("7/stat", "7/task/8/status")
  Fs.write_file("/proc/{path}", "?\n")
  expect sample(7, 500, 1m) fails Garbled { path }
}

test "a garbled uptime doesn't make every worker young" {
  Fs.write_file("/proc/uptime", "?\n")
  expect uptime() fails Garbled { path: "uptime" }
}

test "a look is at the main thread" {
  Fs.write_file("/proc/7/wchan", "do_wait")
  Fs.write_file("/proc/7/task/8/wchan", "pipe_read")
  expect look(7) == :waiting("do_wait")
}

test "a wait channel that can't be read is no answer, and no error" {
  expect look(7) == :running and look(9) == :unanswered
  Fs.read.answer_next(each(:failed(:denied), :failed(:other), :timed_out))
  expect look(7) == :unanswered
}

test "a look that's canceled doesn't pass for one without an answer" {
  Fs.read.answer_next(:canceled)
  expect look(7) fails io.Error { reason: :canceled, .. }
}

// A /proc in which thread 8, and then all of process 7, ends after so many calls. On Linux a call
// that is under way then may break with ESRCH, and later ones find nothing.
type Ending { thread_calls: Int, process_calls: Int, breaks: Bool, calls: Int = 0 }

fn Ending.next_error(edit self, at: At) -> FsError? {
  :path(path) = at else panic("/proc is read by path")
  is_thread = "{path}".starts_with("/proc/7/task/8")
  lifetime = if is_thread { @thread_calls } else { @process_calls }
  call = @calls
  @calls += 1
  if call < lifetime { return none }
  if @breaks and (call == lifetime or call == @process_calls) { :other } else { :missing }
}

Ending is Fs {
  fn read(edit self, at: At, max_bytes: Int) -> Fs.read {
    if @next_error(at) is some(error) { :failed(error) } else { Fs.read(at, max_bytes) }
  }

  fn list(edit self, at: At) -> Fs.list {
    if @next_error(at) is some(error) { :failed(error) } else { Fs.list(at) }
  }

  fn stat_path(edit self, at: At) -> Fs.stat_path {
    if @next_error(at) is some(error) { :failed(error) } else { Fs.stat_path(at) }
  }

  forward begin, write, list_with_stat, prefetch, mkdir, mkdir_above, rename, remove
}

test "a thread and its process may each end at any moment, and only what has ended is left out" {
  process_calls = each(0..10)
  thread_calls = each(0..=process_calls)
  var ending = Ending { thread_calls, process_calls, breaks: each(true, false) }
  found = with Fs = edit ending { sample(7, 500, 1m) }

  // Thread 8's status is the fourth call.
  threads: List<Int> = if thread_calls >= 4 { [7, 8] } else { [7] }
  if ending.calls > process_calls {
    expect found is none
  } else {
    expect found?.threads.keys() == threads
  }
}
