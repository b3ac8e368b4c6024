// Parses the files that Linux has in /proc. See proc(5). They're bytes and not text, since a
// process can give itself any name.
import ./norm { Level }
import ./tally { Look }

pub type Count = Int where it >= 0

// /proc counts time in hundredths of a second (USER_HZ), whatever the kernel's own tick is.
pub const tick = 10ms

// From /proc/PID/stat. The counts cover every thread that the process has ever had.
pub data Stat {
  name: Text,
  has_exited: Bool,
  parent: Count,
  minor_faults: Count,
  major_faults: Count,
  processor_ticks: Count,
  start_tick: Count,
}

// From /proc/PID/io.
pub data Io { read_bytes: Count, disk_bytes: Count }

// From /proc/PID/task/TID/status. The switches are that thread's alone.
pub data Status {
  process: Count,
  memory: Level?,
  voluntary_switches: Count,
  forced_switches: Count,
}

fn count(digits: [u8]) -> Count? { Count.of(try digits.parse_digits(10)) }

pub fn parse_stat(text: [u8]) -> Stat? {
  // The name may have spaces and parentheses of its own, but nothing after it does.
  (head, some(tail)) = text.cut_last(')') else return none
  (_, some(name)) = head.cut('(') else return none
  words = tail.words().list()
  if words.size < 20 { return none }

  // A process whose first thread has ended looks like a zombie, though its others are running.
  is_zombie = words[0] == "Z".bytes or words[0] == "X".bytes
  threads = try count(words[17])
  user_ticks = try count(words[11])
  system_ticks = try count(words[12])
  Stat {
    name: name.utf8_lossy(),
    has_exited: is_zombie and threads <= 1,
    parent: try count(words[1]),
    minor_faults: try count(words[7]),
    major_faults: try count(words[9]),
    processor_ticks: try user_ticks.checked_add(system_ticks),
    start_tick: try count(words[19]),
  }
}

// Returns the number on the line that starts with this label.
fn labeled(text: [u8], label: Str) -> Count? {
  for line in text.split('\n') {
    if line.strip_prefix(label) is some(rest) { return count(try rest.words().first()) }
  }

  none
}

pub fn parse_io(text: [u8]) -> Io? {
  Io { read_bytes: try labeled(text, "rchar:"), disk_bytes: try labeled(text, "read_bytes:") }
}

pub fn parse_status(text: [u8]) -> Status? {
  // A kernel thread, or one that is ending, has no line for memory.
  var memory: Level? = none
  if labeled(text, "VmRSS:") is some(kib) { memory = try Level.of(try kib.checked_mul(1024)) }
  Status {
    process: try labeled(text, "Tgid:"),
    memory,
    voluntary_switches: try labeled(text, "voluntary_ctxt_switches:"),
    forced_switches: try labeled(text, "nonvoluntary_ctxt_switches:"),
  }
}

// From /proc/PID/wchan.
pub fn parse_wait_channel(text: [u8]) -> Look {
  name = text.trim().utf8_lossy()
  if name == "" { :unanswered } else if name == "0" { :running } else { :waiting(name) }
}

// Returns the time since boot, from /proc/uptime.
pub fn parse_uptime(text: [u8]) -> Duration? {
  (seconds, some(hundredths)) = (try text.words().first()).cut('.') else return none
  if hundredths.size != 2 { return none }
  1s * (try count(seconds)) + 10ms * (try count(hundredths))
}
