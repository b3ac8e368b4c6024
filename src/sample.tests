import ./made_up { worker }

fn thread(voluntary_switches: Count, forced_switches: Count = 0, memory: Level? = 4096) -> Status {
  Status { process: 1, memory, voluntary_switches, forced_switches }
}

// A worker's counters after `seconds` of steady work.
fn steady(seconds: Count) -> Sample {
  Sample {
    taken: MonotonicTime.distant_past() + 1s * seconds,
    age: 1s * seconds,
    stat: Stat {
      name: "loader",
      has_exited: false,
      parent: 0,
      minor_faults: 300 * seconds,
      major_faults: 4 * seconds,
      processor_ticks: 75 * seconds,
      start_tick: 0,
    },
    io: Io { read_bytes: 9000 * seconds, disk_bytes: 512 * seconds },
    threads: Map.of_pairs([(1, thread(20 * seconds, 3 * seconds, memory: 4096 * seconds))]),
  }
}

test "counters become rates, whatever the window's length, and memory is its latest size" {
  seconds = each(1, 2, 60)
  start = Map.of_pairs([(worker(1), steady(10))])
  end = Map.of_pairs([(worker(1), steady(10 + seconds))])
  levels: Map<Counter, Level> = Map.of_pairs([
    (:processor, 750),
    (:reads, 9000),
    (:disk_reads, 512),
    (:minor_faults, 300),
    (:major_faults, 4),
    (:memory, 4096 * (10 + seconds)),
    (:voluntary_switches, 20),
    (:forced_switches, 3),
  ])
  expect readings_between(start, end, Map())
    == Map.of_pairs([(worker(1), Reading { age: 10s, levels })])
}

test "a worker that went during the window has no reading, and one that came has no levels" {
  start = Map.of_pairs([(worker(1), steady(10))])
  expect readings_between(start, Map.of_pairs([(worker(2), steady(11))]), Map())
    == Map.of_pairs([(worker(2), Reading { age: 0s, levels: Map() })])
}

// The places of a worker that was found running at every look.
fn places_between(start: Sample?, end: Sample) -> Map<Text, Level>? {
  var starts = Map<WorkerId, Sample>(), tally = Tally.new()
  if start is some(sample) { starts[worker(1)] = sample }
  tally.add(:running)
  ends = Map.of_pairs([(worker(1), end)])
  readings_between(starts, ends, Map.of_pairs([(worker(1), tally)]))[worker(1)].places
}

test "a worker only has places if it was there, with its reads in sight, at both ends" {
  expect places_between(steady(1), steady(2)) == Map<Text, Level>()
  expect places_between(none, steady(2)) is none

  // Its threads may be hidden as well.
  hidden = Sample { ..steady(2), io: none, threads: each(steady(2).threads, Map()) }
  expect places_between(hidden, steady(3)) is none
  expect places_between(steady(1), hidden) is none
}

test "switches add up over threads that go on, end, begin or reuse an ID" {
  start = Map.of_pairs([(1, thread(100)), (2, thread(5000)), (4, thread(900))])
  end = Map.of_pairs([(1, thread(110)), (3, thread(7)), (4, thread(2))])
  expect level(
    :voluntary_switches,
    Sample { ..steady(1), threads: start },
    Sample { ..steady(2), threads: end },
  ) == 10 + 7 + 2
}

test "a counter that's hidden or runs backward is missing, and not zero" {
  expect level(:reads, Sample { ..steady(1), io: none }, steady(2)) is none
  expect level(:reads, Sample { ..steady(1), io: steady(3).io }, steady(2)) is none
}

test "switches are missing if no thread could be read, at either end of the window" {
  counter = each(Counter.voluntary_switches, Counter.forced_switches)
  expect level(counter, Sample { ..steady(1), threads: Map() }, steady(2)) is none
  expect level(counter, steady(1), Sample { ..steady(2), threads: Map() }) is none
}

test "a thread that slept all through the window adds no switches, however many it once had" {
  asleep = Sample { ..steady(2), threads: steady(1).threads }
  expect level(each(Counter.voluntary_switches, Counter.forced_switches), steady(1), asleep) == 0
}

test "memory comes from a thread that's still running" {
  threads = Map.of_pairs([(1, thread(0, memory: none)), (2, thread(0, memory: 8192))])
  expect level(:memory, steady(1), Sample { ..steady(2), threads }) == 8192
}

test "a process that is ending isn't said to hide its reads" {
  hidden = Sample { ..steady(1), io: none }
  expect hidden.hides_reads()
  expect not Sample {
    ..hidden,
    threads: Map.of_pairs([(1, thread(0, memory: none))]),
  }.hides_reads()
}
