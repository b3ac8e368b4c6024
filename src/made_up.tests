// Made-up workers for the tests.
import ./comparison { Reading, Readings, Rules, WorkerId }
import ./measure { Measure }
import ./norm { Level }

pub const rules = Rules { window: 1s, warm_up: 30s, min_peers: 4, persist: 3 }

pub fn worker(pid: Int) -> WorkerId { WorkerId { pid, start_tick: 0 } }

// Workers 1, 2, 3 and so on, all warmed up, with these levels of one measurement.
pub fn group(levels: [Level], measure: Measure = :processor) -> Readings {
  var readings = Map<WorkerId, Reading>()
  for index, level in levels {
    readings[worker(index + 1)] = Reading { age: 1h, levels: Map.of_pairs([(measure, level)]) }
  }

  readings
}
