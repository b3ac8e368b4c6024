// Looks over the latest windows of one measurement for differences that have lasted.
import ./comparison { Comparison, Readings, Rules, WorkerId }
import ./measure { Measure }
import ./norm { Center, Level, Position }

// A worker that has been odd in the same way for long enough, as it stands in the latest window.
pub data Outlier {
  worker: WorkerId,
  measure: Measure,
  position: Position,
  level: Level,
  center: Center,
}

pub type History {
  pub readonly measure: Measure,
  pub readonly rules: Rules,
  recent: List<Comparison> = [],  // the last `rules.persist` windows, oldest first
}

pub fn History.new(measure: Measure, rules: Rules) -> History { History { measure, rules } }

pub fn History.add(edit self, readings: Readings) {
  if @recent.size == @rules.persist { _ = @recent.remove(0) }
  @recent.push(Comparison.of(readings, @measure, @rules))
}

// Returns none unless the worker is flagged.
pub fn History.outlier(self, worker: WorkerId) -> Outlier? {
  if @recent.size < @rules.persist { return none }

  latest = @recent[@recent.size - 1]
  norm = try latest.norm
  level = try latest.levels.get(worker)
  position = norm.position(level)
  if not position.is_odd or @recent.any(window => window.position(worker) != position) {
    return none
  }

  Outlier { worker, measure: @measure, position, level, center: norm.center }
}
