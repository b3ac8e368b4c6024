// What has been found as of one window. The detector makes these, and the news and the summary
// report them.
import ./measure { Measure }
import ./norm { Center, Level, Position }
import ./worker_id { WorkerId }

pub data Findings {
  workers: Size = 0,
  warming_up: Size = 0,
  judged_workers: Size = 0,      // how many could have been flagged by a counter
  outliers: List<Outlier> = [],  // by worker, and then by measurement
  splits: List<Split> = [],
  uneven: List<Unevenness> = [],
  stretch: Stretch = :even,
}

// Whether none, some or all of the last `persist` windows were too uneven, by any measurement.
pub type Stretch = even | mixed | uneven

// A worker that has been odd in the same way for long enough, as it stands in the latest window.
pub data Outlier {
  worker: WorkerId,
  measure: Measure,
  position: Position,
  level: Level,
  center: Center,
}

// A group that has been in two camps for long enough, as it stands in the latest window.
pub data Split { measure: Measure, low: Camp, high: Camp }

pub data Camp { median: Level, workers: List<WorkerId> }

// The levels of a group that's too uneven to judge, in the latest window.
pub data Unevenness { measure: Measure, lowest: Level, highest: Level, median: Level }

pub fn Findings.flagged(self) -> List<WorkerId> {
  Set.of(@outliers.map(outlier => outlier.worker)).keys()
}

pub fn Findings.outliers_of(self, worker: WorkerId) -> List<Outlier> {
  @outliers.filter(outlier => outlier.worker == worker)
}

pub fn Findings.is_split_by(self, measure: Measure) -> Bool {
  @splits.any(split => split.measure == measure)
}

pub spec fn Findings.flags(self, worker: WorkerId, measure: Measure, position: Position) -> Bool {
  any outlier in @outliers {
    outlier.worker == worker and outlier.measure == measure and outlier.position == position
  }
}
