import random
import ./comparison { Reading, WorkerId }
import ./made_up { rules, worker }
import ./norm { Level, Position }

const measures: List<Measure> = [:processor, :memory, :waits]

// Twelve windows of a group in which some workers are sick, young, missing or in another camp.
// Habits last for a few windows, since pure noise would never flag anybody.
fn story(seed: u64) -> List<Readings> {
  var rng = random.new(seed)
  size = 3 + rng.below(12)
  sick_percent = 10 + 15 * rng.below(3)
  var habits = Map<(Int, Measure), Int>(), windows = List<Readings>()
  for window in 0..12 {
    var readings = Map<WorkerId, Reading>()
    for pid in 1..=size {
      var levels = Map<Measure, Level>()
      for measure in measures {
        if window == 0 or rng.below(10) == 0 {
          habits[(pid, measure)] = if rng.below(100) < sick_percent { 4 * rng.below(5) } else { 4 }
        }

        unit = measure.noise
        if rng.below(40) > 0 {
          levels[measure] = habits[(pid, measure)] * unit + rng.below(unit / 2)
        }
      }

      age = if pid % 5 == 0 { 8s * window } else { 1h }
      if rng.below(40) > 0 { readings[worker(pid)] = Reading { age, levels } }
    }

    windows.push(readings)
  }

  windows
}

fn findings_of(windows: [Readings]) -> List<Findings> {
  var detector = Detector.new(rules)
  windows.map(readings => detector.observe(readings))
}

fn flagged(findings: Findings) -> List<(WorkerId, Measure, Position)> {
  findings.outliers.map(outlier => (outlier.worker, outlier.measure, outlier.position))
}

fn camps(findings: Findings) -> List<(Measure, List<WorkerId>, List<WorkerId>)> {
  findings.splits.map(split => (split.measure, split.low.workers, split.high.workers))
}

test "the stories have every kind of finding" {
  all = (List.filled_by(100, seed => findings_of(story(u64(seed))))).flat_map(each => each)
  position = each(Position.below, Position.between, Position.above)
  expect all.any(findings => findings.outliers.any(outlier => outlier.position == position))
  expect all.count(findings => not findings.splits.is_empty()) > 20
}

test "listing the workers in another order, in each window, gives the same findings" (seed: u64) {
  var rng = random.new(~seed)
  shuffled = story(seed).map(readings => {
    var entries = readings.map((id, reading) => (id, reading))
    rng.shuffle(edit entries)
    Map.of_pairs(entries)
  })

  expect findings_of(shuffled) == findings_of(story(seed))
}

test "changes that all share, up or down in each window, alter no finding" (seed: u64) {
  var rng = random.new(~seed), changed = story(seed)
  for edit readings in changed {
    for measure in measures {
      change = rng.below(1000) * measure.noise
      for _, edit reading in readings {
        if edit reading.levels.get(measure) is some(level) { level += change }
      }
    }
  }

  expect findings_of(changed).map(flagged) == findings_of(story(seed)).map(flagged)
  expect findings_of(changed).map(camps) == findings_of(story(seed)).map(camps)
}

test "what a young worker does makes no difference to anyone" (seed: u64, wild: Level) {
  var changed = story(seed)
  for edit readings in changed {
    for _, edit reading in readings {
      if reading.age < 30s {
        reading.levels = Map.of(Measure.all, measure => (measure, wild))
      }
    }
  }

  expect findings_of(changed) == findings_of(story(seed))
}

// The nth least of some numbers, found by counting.
fn nth(numbers: [Int], n: Int) -> Int {
  numbers.filter(x => numbers.count(y => y <= x) > n).min() else panic("n is in range")
}

// A slow version of the rule for a group that hasn't split. It's 0 for a worker that's normal or
// isn't compared, and none if the group could be two camps, which the model doesn't cover.
fn model_side(readings: Readings, id: WorkerId, measure: Measure) -> Int? {
  warm = readings.filter((_, reading) => reading.age >= 30s and reading.levels.has(measure))
  if not warm.has(id) or warm.size - 1 < 4 { return 0 }

  levels = warm.map((_, reading) => Int(reading.levels[measure]))
  for cut in 3..levels.size - 2 {
    if 2 * (nth(levels, cut) - nth(levels, cut - 1)) > measure.noise { return none }
  }

  median = nth(levels, (levels.size - 1) / 2)
  spread = nth(levels.map(level => (level - median).abs()), levels.size / 2)
  offset = warm[id].levels[measure] - median
  if offset.abs() > measure.spreads * spread and offset.abs() > measure.noise {
    offset.sign()
  } else {
    0
  }
}

test "a worker is flagged just when a slow model has it on one side three times" (seed: u64) {
  windows = story(seed)
  for at, findings in findings_of(windows) {
    for id, _ in windows[at] {
      for measure in measures {
        recent = windows[..at + 1].last_items(3)
        sides = recent.filter_map(readings => model_side(readings, id, measure))
        if sides.size < recent.size { continue }

        expect flagged(findings).has((id, measure, :below)) == (sides == [-1, -1, -1])
        expect flagged(findings).has((id, measure, :above)) == (sides == [1, 1, 1])
      }
    }
  }
}
