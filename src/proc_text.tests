fn stat_line(name: [u8], state: Str = "S", threads: Int = 1) -> List<u8> {
  concat([
    "2128 (",
    name,
    ") {state} 2124 2124 1421 0 -1 4194304 100 7 3 9 40 2 5 6 20 0 {threads} 0 8076 3133440 389 ",
    "18446744073709551615 94877757698048 0 0 17 2\n",
  ])
}

test "stat gives the process's own counts, and not its children's" {
  expect parse_stat(stat_line("loader")) == Stat {
    name: "loader",
    has_exited: false,
    parent: 2124,
    minor_faults: 100,
    major_faults: 3,
    processor_ticks: 42,
    start_tick: 8076,
  }
}

test "no name can pass for the other fields" (name: List<u8>) {
  plain = parse_stat(stat_line("loader")) else panic("it's well formed")
  expect parse_stat(stat_line(name)) == Stat { ..plain, name: name.utf8_lossy() }
  expect parse_stat(stat_line("a) Z 1 (\n")) == Stat { ..plain, name: "a) Z 1 (\n" }
}

test "a zombie has exited, unless it still has other threads" {
  expect parse_stat(stat_line("loader", "Z"))?.has_exited == true
  expect parse_stat(stat_line("loader", "X"))?.has_exited == true
  expect parse_stat(stat_line("loader", "Z", threads: 2))?.has_exited == false
  expect parse_stat(stat_line("loader", "Z", threads: 3))?.has_exited == false
  expect parse_stat(stat_line("loader", "T"))?.has_exited == false
}

test "io gives all that was read, and the part that came from a disk" {
  text = "rchar: 7272\nwchar: 296\nsyscr: 12\nsyscw: 1\nread_bytes: 4096\nwrite_bytes: 0\n"
  expect parse_io(text) == Io { read_bytes: 7272, disk_bytes: 4096 }
}

test "status gives both kinds of switch, and memory if there is any" {
  text = "Name:\tVmRSS: 9\nTgid:\t7\nvoluntary_ctxt_switches:\t5\nnonvoluntary_ctxt_switches:\t2\n"
  status = Status { process: 7, memory: none, voluntary_switches: 5, forced_switches: 2 }
  expect parse_status(text) == status
  expect parse_status(text + "VmRSS:\t    1672 kB\n") == Status { ..status, memory: 1672 * 1024 }
}

expect parse_uptime("407.67 1497.87\n") == 407.67s
expect parse_uptime("407.6 1497.8\n") is none
expect parse_uptime("407 1497\n") is none
expect parse_stat("2128 (loader) S 2124") is none
expect parse_io("rchar: -1\nread_bytes: 0\n") is none
expect parse_io("rchar: 99999999999999999999\nread_bytes: 0\n") is none
expect parse_wait_channel("do_wait") == :waiting("do_wait")
expect parse_wait_channel("do_poll.constprop.0") == :waiting("do_poll.constprop.0")
expect parse_wait_channel("0") == :running
expect parse_wait_channel("0\n") == :running
expect parse_wait_channel("") == :unanswered
