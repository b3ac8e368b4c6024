import system { FakeDisk }
import ./fake_proc { Process }

fn machine() -> FakeDisk {
  var disk = FakeDisk.new()
  loader = Process { pid: 7, start_tick: 500, ticks: 42, read_bytes: 9000, waits: 3 }
  for (path, text) in loader.files() { disk.write_file(path, text) }
  disk.write_file("/proc/7/task/8/status", Process { ..loader, waits: 4 }.status())
  disk.write_file("/proc/uptime", "60.25 1.00\n")
  disk
}

with Fs, Disk, FileInfo, FileControl = machine()

test "a sample has the process's age, its counters and each of its threads" {
  expect pids() == [7]
  found = sample(7, 500, uptime()) else panic("it's running")
  expect found.age == 55.25s and found.stat.processor_ticks == 42 and found.io?.read_bytes == 9000
  expect found.threads.map((id, thread) => (id, Int(thread.waits))) == [(7, 3), (8, 4)]
}

test "a process that is gone, a zombie or a successor has no sample" {
  expect sample(9, 500, 1m) is none
  expect sample(7, 499, 1m) is none
  Fs.write_file("/proc/7/stat", Process { pid: 7, start_tick: 500, state: "Z" }.stat())
  expect sample(7, 500, 1m) is none
}

test "another user's process has a sample without its reads" {
  Fs.denied = ["/proc/7/io"]
  found = sample(7, 500, 1m) else panic("it's running")
  expect found.io is none and found.memory() == 204_800 * 1024
}

test "a read that breaks is an error only if the process is still there" {
  Fs.read.answer_next(:failed(:other))
  expect stat(9) is none
  Fs.read.answer_next(:failed(:other))
  expect stat(7) fails io.Error { reason: :other, .. }
}

test "a process may end during the look at whether its thread has" {
  Fs.read.answer_next(:failed(:other))
  Fs.stat_path.answer_next(:failed(:other))
  expect thread_status(9, 10) is none
}

test "a file that can't be understood is an error" {
  Fs.write_file("/proc/7/io", "rchar: many\n")
  expect sample(7, 500, 1m) fails Garbled { path: "7/io" }
}

test "a garbled file doesn't pass for a process that has gone" {
  path = each("7/stat", "7/task/8/status")
  Fs.write_file("/proc/{path}", "?\n")
  expect sample(7, 500, 1m) fails Garbled { path }
}

test "a garbled uptime doesn't make every worker young" {
  Fs.write_file("/proc/uptime", "?\n")
  expect uptime() fails Garbled { path: "uptime" }
}
