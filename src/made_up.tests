// Made-up workers for the tests.
import ./findings { Camp, Outlier, Split }
import ./measure { Measure, counters }
import ./norm { Level }
import ./reading { Reading, Readings }
import ./rules { Rules }
import ./worker_id { Names, WorkerId }

pub const usual_rules = Rules { window: 1s, looks: 0, warm_up: 30s, min_peers: 4, persist: 3 }

pub fn worker(pid: Int) -> WorkerId { WorkerId { pid, start_tick: 0 } }

// Every counter, and one place.
pub const measures = counters + [Measure.place("pipe")]

// Workers 1, 2, 3 and so on, all warmed up, with these levels of one measurement.
pub fn group(levels: [Level], measure: Measure = :counter(:processor)) -> Readings {
  var readings = Map<WorkerId, Reading>()
  for index, level in levels {
    readings[worker(index + 1)] = match measure {
      :counter(counter) => Reading { age: 1h, levels: Map.of_pairs([(counter, level)]) }
      :place(name) => Reading { age: 1h, levels: Map(), places: Map.of_pairs([(name, level)]) }
    }
  }

  readings
}

// The same, each in one place at every look. "0" is always running, and "?" is hidden.
pub fn waiting_in(places: [Str]) -> Readings {
  var readings = group(List.filled(places.size, Level(0)))
  for index, place in places {
    readings[worker(index + 1)].places = match place {
      "?" => none
      "0" => Map<Text, Level>()
      else => Map.of([place], name => (copy name, Level(1000)))
    }
  }

  readings
}

pub fn names() -> Names { Map.of([1, 2, 3], pid => (worker(pid), "loader")) }

pub fn idle(pid: Int, level: Level = 20) -> Outlier {
  Outlier {
    worker: worker(pid),
    measure: :counter(:processor),
    position: :below,
    level,
    center: :one(500),
  }
}

pub fn bloated(pid: Int) -> Outlier {
  center = norm.Center.two(1 << 20, 1 << 30)
  Outlier {
    worker: worker(pid),
    measure: :counter(:memory),
    position: :above,
    level: 1 << 32,
    center,
  }
}

pub fn faulting() -> Split {
  Split {
    measure: :counter(:major_faults),
    low: Camp { median: 0, workers: [worker(1), worker(3), worker(5)] },
    high: Camp { median: 900, workers: [worker(2), worker(4), worker(6)] },
  }
}
