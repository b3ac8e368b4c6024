// Keeps each flag up for a few windows after the detector last gave it.
import ./comparison { Readings }
import ./detector { Findings }
import ./history { Outlier }
import ./measure { Measure }

pub type HoldCount = Int where it >= 0, "can't be negative"

// A flag that's up, with its reading from `ago` windows back, when the detector last gave it.
data Flag { outlier: Outlier, ago: Int }

pub type Hold { windows: HoldCount, flags: List<Flag> = [] }

pub fn Hold.new(windows: HoldCount) -> Hold { Hold { windows } }

// Takes what the detector found in the next window, and adds the flags that are held.
pub fn Hold.apply(edit self, found: Findings, readings: Readings) -> Findings {
  held = @held(found, readings)
  @flags = found.outliers.map(outlier => Flag { outlier, ago: 0 }) + held
  if held.is_empty() { return found }

  outliers = @flags.map(flag => flag.outlier)
  Findings { ..found, outliers: outliers.sorted_by(one => (one.worker, one.measure.rank())) }
}

// The flags that stay up in the next window, though the detector doesn't give them.
fn Hold.held(self, found: Findings, readings: Readings) -> List<Flag> {
  measures = @flags.filter(flag => flag.ago < @windows).map(flag => flag.outlier.measure)
  Set.of(measures).keys().flat_map(measure => @held_by(measure, found, readings))
}

fn Hold.held_by(self, measure: Measure, found: Findings, readings: Readings) -> List<Flag> {
  given = Set.of(found.outliers.filter(one => one.measure == measure).map(one => one.worker))
  staying = @flags.filter(flag => {
    flag.outlier.measure == measure
      and flag.ago < @windows
      and not given.has(flag.outlier.worker)
      and readings.has(flag.outlier.worker)
  })

  staying.map(flag => Flag { ..flag, ago: flag.ago + 1 })
}
