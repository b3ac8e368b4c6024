// Turns a worker's counters at the start and the end of a window into its levels for that window.
import ./measure { Counter }
import ./norm { Level }
import ./proc_text { Count, Io, Stat, Status, tick }
import ./reading { Reading, Readings }
import ./tally { Tallies, Tally }
import ./worker_id { WorkerId }

// A worker's counters at one moment.
pub data Sample {
  taken: MonotonicTime,
  age: Duration,
  stat: Stat,
  io: Io?,  // none if Linux won't show it to this user
  threads: Map<Int, Status>,
}

pub type Samples = Map<WorkerId, Sample>

// Threads share their memory, so any that's still running can speak for the process.
pub fn Sample.memory(self) -> Level? { @threads.filter_map((_, thread) => thread.memory).max() }

// A process that is ending hides its reads too, but by then it has no memory either.
pub fn Sample.hides_reads(self) -> Bool { @io is none and @memory() is not none }

// Linux only counts switches for each thread, and a thread's count ends with it. So this adds up
// each one's own gain, where a difference of two totals could be negative.
fn switches(start: Sample, end: Sample, count: fn(Status) -> Count) -> Int? {
  // Every process has a thread, so a sample without any is one whose threads couldn't be read.
  if start.threads.is_empty() or end.threads.is_empty() { return none }

  var total = 0
  for id, thread in end.threads {
    before = start.threads.get(id).map(status => count(status)) else 0
    after = count(thread)

    // A count that fell belongs to a new thread with an old ID.
    total = try total.checked_add(if after < before { after } else { after - before })
  }

  total
}

// Returns how much a counter gained, in its unit.
fn gain(counter: Counter, start: Sample, end: Sample) -> Int? {
  match counter {
    :processor => (end.stat.processor_ticks - start.stat.processor_ticks).checked_mul(tick.ms())
    :reads => (try end.io).read_bytes - (try start.io).read_bytes
    :disk_reads => (try end.io).disk_bytes - (try start.io).disk_bytes
    :minor_faults => end.stat.minor_faults - start.stat.minor_faults
    :major_faults => end.stat.major_faults - start.stat.major_faults
    :voluntary_switches => switches(start, end, thread => thread.voluntary_switches)
    :forced_switches => switches(start, end, thread => thread.forced_switches)
    :memory => none
  }
}

// Returns none for a counter that's hidden, or that ran backward.
fn level(counter: Counter, start: Sample, end: Sample) -> Level? {
  if counter is :memory { return end.memory() }

  // Each worker is timed by itself, so that a slow pass over /proc doesn't skew the last ones.
  elapsed = end.taken - start.taken
  Level.of(try (try gain(counter, start, end)).mul_div(1_000_000, elapsed.micros(), :floor))
}

// To a user who may not see a worker, Linux says that it's running. Only its hidden reads show
// that.
fn places(start: Sample, end: Sample, tally: Tally) -> Map<Text, Level>? {
  if start.io is none or end.io is none { none } else { tally.shares() }
}

// Returns a reading for each worker that is there at the end. One that came during the window has
// no levels yet.
pub fn readings_between(starts: Samples, ends: Samples, tallies: Tallies) -> Readings {
  // A worker has places just when its reads were in sight at both ends, and it was looked at and
  // never failed to answer.
  claim every id: WorkerId {
    (result.get(id)?.places is not none)
      == (starts.get(id)?.io is not none
        and ends.get(id)?.io is not none
        and tallies.get(id) is some(tally)
        and not tally.has_missed_one)
  }

  var readings = Map<WorkerId, Reading>()
  for id, end in ends {
    start = starts.get(id) else {
      readings[id] = Reading { age: 0s, levels: Map() }
      continue
    }

    levels = Counter.all.filter_map(counter => (counter, try level(counter, start, end)))
    readings[id] = Reading {
      age: start.age,
      levels: Map.of_pairs(levels),
      places: if tallies.get(id) is some(tally) { places(start, end, tally) } else { none },
    }
  }

  readings
}
