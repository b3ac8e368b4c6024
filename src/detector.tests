import random
import ./made_up { group, measures, usual_rules, waiting_in, worker }
import ./norm { Level, Position }
import ./slow_model { noise_floor }
import ./stories { any_rules, places, shuffled, story, story_of_counters }

fn findings_of(windows: [Readings], asked: Rules = usual_rules) -> List<Findings> {
  var detector = Detector.new(asked)
  windows.map(readings => detector.observe(readings))
}

fn flagged(findings: Findings) -> List<(WorkerId, Measure, Position)> {
  findings.outliers.map(outlier => (outlier.worker, outlier.measure, outlier.position))
}

fn camps(findings: Findings) -> List<(Measure, List<WorkerId>, List<WorkerId>)> {
  findings.splits.map(split => (split.measure, split.low.workers, split.high.workers))
}

test "the stories have every kind of finding" {
  all = (List.filled_by(100, seed => findings_of(story(u64(seed))))).flat_map(each => each)
  outliers = all.flat_map(findings => findings.outliers)
  expect outliers.any(outlier => outlier.position == :between)
  expect all.count(findings => not findings.splits.is_empty()) > 20
  for measure in measures {
    for side in [Position.below, :above] {
      expect outliers.any(outlier => outlier.measure == measure and outlier.position == side)
    }

    expect all.any(findings => findings.is_split_by(measure))
  }
}

test "listing the workers in another order, in each window, gives the same findings" (seed: u64) {
  expect findings_of(shuffled(story(seed), seed)) == findings_of(story(seed))
}

test "changes that all share, up or down in each window, alter no finding" (seed: u64) {
  var rng = random.new(~seed), changed = story(seed)
  for edit readings in changed {
    for counter in Counter.all {
      change = rng.below(1000) * noise_floor(:counter(counter))
      for _, edit reading in readings {
        if edit reading.levels.get(counter) is some(level) { level += change }
      }
    }

    for name in places {
      change = rng.below(3) * 300
      for _, edit reading in readings {
        if change > 0 and edit reading.places is some(shares) {
          shares.get_or_insert(name, 0) += change
        }
      }
    }
  }

  expect findings_of(changed).map(flagged) == findings_of(story(seed)).map(flagged)
  expect findings_of(changed).map(camps) == findings_of(story(seed)).map(camps)
}

test "what a young worker does makes no difference to anyone" (seed: u64, wild: Level) {
  var changed = story(seed)
  for edit readings in changed {
    for _, edit reading in readings {
      if reading.age < 30s {
        reading.levels = Map.of(Counter.all, counter => (counter, wild))
        reading.places = Map.of(["pipe", "elsewhere"], name => (copy name, wild))
      }
    }
  }

  expect findings_of(changed) == findings_of(story(seed))
}

fn by_counters(findings: Findings) -> Findings {
  Findings {
    ..findings,
    outliers: findings.outliers.filter(found => found.measure is :counter(_)),
    splits: findings.splits.filter(found => found.measure is :counter(_)),
  }
}

test "places add findings of their own, and change nothing else" (seed: u64) {
  expect findings_of(story(seed)).map(by_counters) == findings_of(story_of_counters(seed))
}

test "to the places, a hidden worker might as well not be there" (seed: u64) {
  seen = story(seed).map(readings => readings.filter((_, reading) => reading.places is not none))
  without = findings_of(seen)
  for at, found in findings_of(story(seed)) {
    expect found.outliers.filter(one => one.measure is :place(_))
      == without[at].outliers.filter(one => one.measure is :place(_))
    expect found.splits.filter(one => one.measure is :place(_))
      == without[at].splits.filter(one => one.measure is :place(_))
  }
}

test "a place that empties starts its count again, and isn't remembered meanwhile" {
  var detector = Detector.new(usual_rules), marks = ""
  for place in ["a", "a", "a", "0", "a", "a", "b", "a", "a", "a"] {
    found = detector.observe(waiting_in([place, "0", "0", "0", "0"]))
    marks.add(if found.outliers.is_empty() { "." } else { "X" })
    expect detector.histories.size == if place == "0" { 8 } else { 9 }
  }

  expect marks == "..X......X"
}

// True if worker 1 is flagged once these levels have lasted.
fn is_first_flagged(levels: [Int], measure: Measure, asked: Rules) -> Bool {
  readings = group(levels.map(level => Level(level)), measure)
  findings_of(List.filled(3, readings), asked)[2].flagged() == [worker(1)]
}

test "in an even group, each measurement's noise floor is the most that goes unflagged" {
  measure = each(measures)
  asked = Rules {
    ..usual_rules,
    window: each(10ms, 250ms, 999ms, 1s, 1m),
    looks: each(0, 20, 1000),
  }

  side = each(-1, 1)
  median = 1 << 40
  edge = median + side * slow_model.floor_in(asked, measure)
  expect not is_first_flagged([edge, median, median, median, median], measure, asked)
  expect is_first_flagged([edge + side, median, median, median, median], measure, asked)
}

test "in an uneven group, five spreads are the most that goes unflagged, or twelve for memory" {
  measure = each(measures)
  side = each(-1, 1)
  (median, spread) = (1 << 40, 1 << 30)
  others = [median - spread, median, median, median + spread]
  edge = median + side * slow_model.spreads(measure) * spread
  expect not is_first_flagged([edge] + others, measure, usual_rules)
  expect is_first_flagged([edge + side] + others, measure, usual_rules)
}

fn is_too_uneven(levels: [Int], measure: Measure, window: Duration) -> Bool {
  readings = group(levels.map(level => Level(level)), measure)
  not findings_of([readings], Rules { ..usual_rules, window })[0].uneven.is_empty()
}

test "a steady measurement is too uneven once its tolerance is past the floor and at the median" {
  measure = each(measures)
  window = each(250ms, 1s)
  spread =
    slow_model.floor_in(Rules { ..usual_rules, window }, measure) / slow_model.spreads(measure) + 1
  tolerance = spread * slow_model.spreads(measure)
  for (median, by, is_wide) in [
    (tolerance, spread, true),
    (tolerance + 1, spread, false),
    (spread, spread, true),
    (spread, spread - 1, false),
  ] {
    levels = [median - by, median - by, median, median + by, median + by]
    expect is_too_uneven(levels, measure, window)
      == (is_wide and measure is :counter(:processor | :reads | :memory))
  }
}

test "the findings are a slow model's, whatever the rules" (seed: u64) {
  asked = any_rules(seed)
  expect findings_of(story(seed), asked) == slow_model.findings_of(story(seed), asked)
}

// The stories keep clear of ties and edges. These levels are all a few half floors apart, so they
// often land exactly on one.
test "the findings are the model's when levels tie, or lie exactly at a limit" (seed: u64) {
  var rng = random.new(seed)
  measure = measures[rng.below(measures.size)]
  unit = noise_floor(measure).ceil_div(2)
  for _ in 0..10 {
    steps = List.filled_by(2 + rng.below(5), _ => rng.below(1 + rng.below(16)))
    levels = List.filled_by(5 + rng.below(12), _ => Level(unit * steps[rng.below(steps.size)]))
    windows = List.filled(3, group(levels, measure))
    expect findings_of(windows) == slow_model.findings_of(windows, usual_rules)
  }
}

// The harm: part of the group lives in another world, and nothing tells the two parts apart.
test "two bunches that are far apart are a split, or the smaller one is flagged" (seed: u64) {
  var rng = random.new(seed)
  measure = measures[rng.below(measures.size)]
  width = noise_floor(measure) * (1 + rng.below(20))
  far = (slow_model.spreads(measure) + 1) * width + 1
  for lows in 1..=8 {
    for highs in max(1, 5 - lows)..=8 {
      levels = List.filled_by(lows + highs, at => {
        Level(rng.below(width + 1) + if at < lows { 0 } else { far })
      })

      found = findings_of(List.filled(3, group(levels, measure)))[2]
      is_split = found.splits.any(split => {
        split.low.workers.all(id => id.pid <= lows) and split.high.workers.all(id => id.pid > lows)
      })

      smaller =
        List.filled_by(min(lows, highs), at => if lows < highs { 1 + at } else { lows + 1 + at })
      expect is_split or (lows != highs and smaller.all(pid => found.flagged().has(worker(pid))))
    }
  }
}

test "a stuck worker is flagged, though other workers rest in pairs now and then" {
  windows = List.filled_by(12, window => {
    group(List.filled_by(12, at => {
      is_resting = window % 3 == 2 and at / 2 == 1 + window / 3
      Level(if at == 0 or is_resting { 0 } else { 200 })
    }))
  })

  for found in findings_of(windows)[2..] {
    expect flagged(found) == [(worker(1), :counter(:processor), :below)] and found.splits.is_empty()
  }
}
