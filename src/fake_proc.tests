// The files that Linux would have in /proc for a made-up process.
import system { FakeDisk }

pub data Process {
  pid: Int,
  name: Text = "loader",
  state: Text = "S",
  parent: Int = 100,
  start_tick: Int = 0,
  ticks: Int = 0,
  read_bytes: Int = 0,
  disk_bytes: Int = 0,
  minor_faults: Int = 0,
  major_faults: Int = 0,
  memory_kib: Int = 204_800,
  voluntary_switches: Int = 0,
  forced_switches: Int = 0,
  wait_channel: Text = "0",
  denied: List<Text> = [],  // the files in its folder that this user may not read
}

// A process that has ended stays in /proc as a zombie.
pub fn Process.ended_if(self, has_ended: Bool) -> Process {
  if has_ended { Process { ..self, state: "Z" } } else { self }
}

pub fn Process.stat(self) -> Text {
  "{@pid} ({@name}) {@state} {@parent} 1 1 0 -1 0 {@minor_faults} 0 {@major_faults} 0 "
    + "{@ticks} 0 0 0 20 0 1 0 {@start_tick} 0\n"
}

pub fn Process.status(self) -> Text {
  "Tgid:\t{@pid}\nVmRSS:\t{@memory_kib} kB\nvoluntary_ctxt_switches:\t{@voluntary_switches}\n"
    + "nonvoluntary_ctxt_switches:\t{@forced_switches}\n"
}

pub fn Process.files(self) -> List<(Text, Text)> {
  [
    ("/proc/{@pid}/stat", @stat()),
    ("/proc/{@pid}/io", "rchar: {@read_bytes}\nread_bytes: {@disk_bytes}\n"),
    ("/proc/{@pid}/task/{@pid}/status", @status()),
    ("/proc/{@pid}/wchan", @wait_channel),
  ]
}

pub fn Process.write_to(self, edit disk: FakeDisk) {
  folder = "/proc/{@pid}/"
  for (path, text) in @files() { disk.write_file(path, text) }
  disk.denied.retain(path => not path.starts_with(folder))
  for name in @denied { disk.denied.push(folder + name) }
}

pub fn uptime(since_boot: Duration) -> Text {
  "{since_boot.seconds()}.{(since_boot / 10ms % 100).zero_pad(2)} 0.00\n"
}
