// Keeps each flag up for a few windows after the detector last gave it.
import ./comparison { Comparison, Readings, Rules, WorkerId }
import ./detector { Findings }
import ./history { Outlier }
import ./measure { Measure }

pub type HoldCount = Int where it >= 0, "can't be negative"

// A flag that's up, with its reading from `ago` windows back, when the detector last gave it.
data Flag { outlier: Outlier, ago: Int }

pub type Hold {
  windows: HoldCount,
  rules: Rules,
  flags: List<Flag> = [],  // each measurement's are in order of `ago`, and then of worker
}

pub fn Hold.new(windows: HoldCount, rules: Rules) -> Hold { Hold { windows, rules } }

// Takes what the detector found in the next window, and adds the flags that are held.
pub fn Hold.apply(edit self, found: Findings, readings: Readings) -> Findings {
  held = @held(found, readings)
  @flags = found.outliers.map(outlier => Flag { outlier, ago: 0 }) + held
  if held.is_empty() { return found }

  outliers = @flags.map(flag => flag.outlier)
  Findings { ..found, outliers: outliers.sorted_by(one => (one.worker, one.measure.rank())) }
}

// The flags that stay up in the next window, though the detector doesn't give them.
fn Hold.held(self, found: Findings, readings: Readings) -> List<Flag> {
  measures = @flags.filter(flag => flag.ago < @windows).map(flag => flag.outlier.measure)
  Set.of(measures).keys().flat_map(measure => @held_by(measure, found, readings))
}

fn Hold.held_by(self, measure: Measure, found: Findings, readings: Readings) -> List<Flag> {
  given = found.outliers.filter(one => one.measure == measure).map(one => one.worker)
  camps = found.splits
    .filter(split => split.measure == measure)
    .flat_map(split => split.low.workers + split.high.workers)
  settled = Set.of(given + camps)
  window = Comparison.of(readings, measure, @rules)
  staying = @flags.filter(flag => {
    flag.outlier.measure == measure
      and flag.ago < @windows
      and not settled.has(flag.outlier.worker)
      and @may_blame(flag.outlier.worker, measure, readings, window)
  })

  // Workers that are odd in turn mustn't add up to half of the group. The oldest flags give way.
  room = max((window.levels.size - 1) / 2 - given.size, 0)
  staying.first_items(room).map(flag => Flag { ..flag, ago: flag.ago + 1 })
}

// False if the worker has ended, is young, has too few peers, or is hidden and this is a place.
fn Hold.may_blame(
  self,
  worker: WorkerId,
  measure: Measure,
  readings: Readings,
  window: Comparison,
) -> Bool {
  reading = readings.get(worker) else return false
  peers = window.levels.size - if window.levels.has(worker) { 1 } else { 0 }
  reading.is_warm(@rules)
    and peers >= @rules.min_peers
    and (measure is :counter(_) or reading.places is not none)
}
