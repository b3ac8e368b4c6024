// Takes each window's readings, and returns what has been found by all of the measurements.
import ./comparison { Readings, Rules, WorkerId }
import ./history { History, Outlier, Split }
import ./measure { Measure }

pub data Findings {
  workers: Size = 0,
  warming_up: Size = 0,
  judged: Size = 0,              // how many could have been flagged
  outliers: List<Outlier> = [],  // by worker, and then by measurement
  splits: List<Split> = [],
}

pub fn Findings.flagged(self) -> List<WorkerId> {
  Set.of(@outliers.map(outlier => outlier.worker)).keys()
}

pub fn Findings.outliers_of(self, worker: WorkerId) -> List<Outlier> {
  @outliers.filter(outlier => outlier.worker == worker)
}

pub fn Findings.is_split_by(self, measure: Measure) -> Bool {
  @splits.any(split => split.measure == measure)
}

pub type Detector { rules: Rules, histories: List<History> }

pub fn Detector.new(rules: Rules) -> Detector {
  Detector { rules, histories: Measure.all.map(measure => History.new(measure, rules)) }
}

pub fn Detector.observe(edit self, readings: Readings) -> Findings {
  for edit history in @histories { history.add(readings) }

  workers = readings.keys().sorted()
  Findings {
    workers: workers.size,
    warming_up: readings.count((_, reading) => not reading.is_warm(@rules)),
    judged: workers.count(id => @histories.any(history => history.has_judged(id))),
    outliers: workers.flat_map(id => @histories.filter_map(history => history.outlier(id))),
    splits: @histories.filter_map(history => history.split()),
  }
}
