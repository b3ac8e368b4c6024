import io
import system { FakeDisk }
import ./fake_proc { Process }

const own_pid = 900

fn machine() -> FakeDisk {
  var disk = FakeDisk.new()
  disk.write_file("/proc/uptime", "60.00 1.00\n")
  for process in [
    Process { pid: 100, name: "train", parent: 1 },
    Process { pid: 101 },
    Process { pid: 102 },
    Process { pid: 103, name: "resource_tracke" },
    Process { pid: 104, state: "Z" },
    Process { pid: 201, parent: 200 },
  ] {
    process.write_to(edit disk)
  }

  disk
}

with Fs, Disk, FileInfo, FileControl = machine()

fn add(process: Process) {
  for (path, text) in process.files() { Fs.write_file(path, text) }
}

fn Group.pids(self) -> List<Int> { @sample(own_pid).map((id, _) => id.pid).sorted() }

test "workers are chosen by ID, by parent or by name" {
  expect Group.find([201, 101, 101], [], none).pids() == [101, 201]
  expect Group.find([], [100], none).pids() == [101, 102, 103]
  expect Group.find([], [], "loader").pids() == [101, 102, 201]
  expect Group.find([201, 101], [100], "loader").pids() == [101, 102, 201]
}

test "a long name matches the part that Linux keeps" {
  expect Group.find([], [], "resource_tracker").pids() == [103]
  expect Group.find([], [], "resource").pids() == []
}

test "a parent's new children join, but this program never does" {
  group = Group.find([], [100], "loader")
  add(Process { pid: 105 })
  add(Process { pid: own_pid })
  expect group.pids() == [101, 102, 105]
}

test "a reused ID doesn't bring in a stranger, or a stranger's children" {
  group = Group.find([201], [100], none)
  add(Process { pid: 201, parent: 1, start_tick: 5000 })
  expect not group.is_over()
  add(Process { pid: 100, parent: 1, start_tick: 5000 })
  expect group.pids() == [] and group.is_over()
}

test "a hidden worker has left and not gone, but doesn't keep the run going" {
  group = Group.find([101], [], none)
  starts = group.sample(own_pid)
  Fs.denied = ["/proc/101/stat"]
  expect leavers_between(starts, group.sample(own_pid)).map(id => id.pid) == [101]
  expect group.is_over()
}

test "a group that's only a name never ends" { expect not Group.find([], [], "nobody").is_over() }

test "an ID has to be a running process's" {
  expect Group.find([999], [], none) fails BadPid.not_running(999)
  expect Group.find([], [104], none) fails BadPid.not_running(104)

  add(Process { pid: 110 })
  Fs.write_file("/proc/110/task/110/status", io.read("/proc/101/task/101/status"))
  expect Group.find([110], [], none) fails BadPid.thread(110, 101)
}
