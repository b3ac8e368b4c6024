// Runs that are drawn at random, for the tests.
import random
import ./made_up { worker }
import ./measure { Counter }
import ./norm { Level }
import ./reading { Reading, Readings }
import ./rules { Rules }
import ./slow_model { noise_floor }
import ./worker_id { WorkerId }

// Twelve windows of a group in which some workers are sick, young, missing or in another camp.
// Habits last for a few windows, since pure noise would never flag anybody.
pub fn story_of_counters(seed: u64) -> List<Readings> {
  var rng = random.new(seed)
  size = 3 + rng.below(12)
  sick_percent = 10 + 15 * rng.below(3)
  var habits = Map<(Int, Counter), Int>(), windows = List<Readings>()
  for window in 0..12 {
    var readings = Map<WorkerId, Reading>()
    for pid in 1..=size {
      var levels = Map<Counter, Level>()
      for counter in Counter.all {
        if window == 0 or rng.below(10) == 0 {
          habits[(pid, counter)] = if rng.below(100) < sick_percent { 4 * rng.below(5) } else { 4 }
        }

        unit = noise_floor(:counter(counter))
        if rng.below(40) > 0 {
          levels[counter] = habits[(pid, counter)] * unit + rng.below(unit / 2)
        }
      }

      age = if pid % 5 == 0 { 8s * window } else { 1h }
      if rng.below(40) > 0 { readings[worker(pid)] = Reading { age, levels } }
    }

    windows.push(readings)
  }

  windows
}

pub const places = ["pipe", "__lock", "sleep"]

// The same story, with places. In some windows a place is empty, or a worker's places are hidden.
pub fn story(seed: u64) -> List<Readings> {
  var rng = random.stream(seed, 1), windows = story_of_counters(seed)
  var habits = Map<(Int, Text), Int>()
  sick_percent = 10 + 15 * rng.below(3)
  for edit readings in windows {
    visited = places.filter(_ => rng.below(6) > 0)
    for id, edit reading in readings {
      var shares = Map<Text, Level>()
      for at, name in places {
        if not habits.has((id.pid, name)) or rng.below(10) == 0 {
          usual = if at == 0 { 1 } else { 0 }
          habits[(id.pid, name)] = if rng.below(100) < sick_percent { rng.below(3) } else { usual }
        }

        share = 450 * habits[(id.pid, name)] + 25 * rng.below(3)
        if share > 0 and visited.has(name) { shares[name] = share }
      }

      if rng.below(20) > 0 { reading.places = shares }
    }
  }

  windows
}

// The same windows, each with its workers in another order.
pub fn shuffled(windows: [Readings], seed: u64) -> List<Readings> {
  var rng = random.new(~seed)
  windows.map(readings => {
    var entries = readings.map((id, reading) => (id, reading))
    rng.shuffle(edit entries)
    Map.of_pairs(entries)
  })
}

pub fn any_rules(seed: u64) -> Rules {
  var rng = random.new(~seed)
  Rules {
    window: [250ms, 900ms, 1s, 5s][rng.below(4)],
    warm_up: 8s * rng.below(5),
    min_peers: 2 + rng.below(5),
    persist: 2 + rng.below(4),
    looks: [0, 10, 20, 1000][rng.below(4)],
  }
}
