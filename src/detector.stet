// Takes each window's readings, and returns what has been found by all of the measurements.
part detector_laws

import ./comparison {
  Comparison, Readings, Rules, WorkerId, differs_from_a_peer, is_far_from_peers, is_shared_change,
  peer_group_size,
}
import ./history { History, Outlier, Split, Unevenness }
import ./measure { Counter, Measure, counters }
import ./norm { Position, Span, View }

pub data Findings {
  workers: Size = 0,
  warming_up: Size = 0,
  judged: Size = 0,              // how many could have been flagged by a counter
  outliers: List<Outlier> = [],  // by worker, and then by measurement
  splits: List<Split> = [],
  uneven: List<Unevenness> = [],
  stretch: Stretch = :even,
}

// Whether none, some or all of the last `persist` windows were too uneven, by any measurement.
pub type Stretch = even | mixed | uneven

pub fn Findings.flagged(self) -> List<WorkerId> {
  Set.of(@outliers.map(outlier => outlier.worker)).keys()
}

pub fn Findings.outliers_of(self, worker: WorkerId) -> List<Outlier> {
  @outliers.filter(outlier => outlier.worker == worker)
}

pub fn Findings.is_split_by(self, measure: Measure) -> Bool {
  @splits.any(split => split.measure == measure)
}

pub spec fn Findings.flags(self, worker: WorkerId, measure: Measure, position: Position) -> Bool {
  any outlier in @outliers {
    outlier.worker == worker and outlier.measure == measure and outlier.position == position
  }
}

pub type Detector {
  rules: Rules,
  histories: Map<Measure, History>,
  seen: ProofOnly<List<Readings>> = proof_only([]),  // every window so far
}
  // Each measurement has a history, which holds its comparisons of the latest windows.
  claim every counter: Counter { @histories.has(:counter(counter)) }
  claim every measure, history in @histories {
    history.measure == measure and history.rules == @rules and is_up_to_date(history, @seen)
  }

spec fn is_up_to_date(history: History, seen: [Readings]) -> Bool {
  history.recent.size == min(seen.size, history.rules.persist)
    and every at, window in history.recent {
      readings = seen[seen.size - history.recent.size + at]
      identical(window, Comparison.of(readings, history.measure, history.rules))
    }
}

spec fn Detector.history(self, measure: Measure) -> History {
  @histories.get(measure) else History.new(measure, @rules)
}

pub fn Detector.new(rules: Rules) -> Detector {
  claim result.rules == rules and result.seen.size == 0

  Detector { rules, histories: Map.of(counters, measure => (measure, History.new(measure, rules))) }
}

// The counters, and then each place that some worker was found in.
fn measures_in(readings: Readings) -> List<Measure> {
  var names = Set<Text>()
  for _, reading in readings {
    if reading.places is some(places) { names.extend(places.keys()) }
  }

  counters + names.keys().sorted().map(name => Measure.place(name))
}

pub fn Detector.observe(edit self, readings: Readings) -> Findings {
  claim @rules == old @rules and identical(@seen, old @seen + [readings])
  claim result == @findings(readings)

  // A window that finds nobody in a place has everybody at zero there, which ends every flag and
  // split by it. So a place's history only has to go back to the last such window.
  measures = measures_in(readings)
  @histories.retain((measure, _) => measures.has(measure))
  for measure in measures {
    @histories.get_or_insert(measure, History.new(measure, @rules)).add(readings)
  }

  @seen = proof_only(@seen + [readings])
  @findings(readings)
}

// The findings after the latest window. detector_laws.stet has more rules about them.
fn Detector.findings(self, latest: Readings) -> Findings {
  proved require @has_just_seen(latest)

  // Nothing that a measurement's history shows is left out, and nothing is added.
  claim every worker: WorkerId, measure: Measure, position: Position {
    result.flags(worker, measure, position) == @history(measure).flags(worker, position)
  }

  claim every measure: Measure {
    result.is_split_by(measure) == @history(measure).has_lasting_split()
  }

  claim every found in result.outliers { @history(found.measure).outlier(found.worker) == found }

  claim every found in result.splits { @history(found.measure).split() == found }
  claim (result.judged > 0)
    == any worker: WorkerId, counter: Counter { @history(:counter(counter)).was_compared(worker) }

  claim result.stretch == @stretch()

  workers = latest.keys().sorted()
  measures = measures_in(latest)
  prove every worker: WorkerId, measure: Measure {
    if @history(measure).was_compared(worker) { workers.has(worker) }
  } by {
    compared_are_present(@history(measure), @seen, worker)
  }

  // A worker that has been odd all along was compared all along, so it's among those looked at.
  prove every worker: WorkerId, measure: Measure, position: Position {
    if @history(measure).flags(worker, position) {
      workers.has(worker) and @history(measure).outlier(worker)?.position == position
    }
  }

  Findings {
    workers: workers.size,
    warming_up: latest.count((_, reading) => not reading.is_warm(@rules)),
    judged: @count_judged(workers),
    outliers: @outliers_among(workers, measures),
    splits: measures.filter_map(measure => @histories[measure].split()),
    uneven: counters.filter_map(measure => @histories[measure].unevenness()),
    stretch: @stretch(),
  }
}

fn Detector.was_too_uneven(self, ago: Int) -> Bool {
  counters.any(measure => @histories[measure].was_too_uneven(ago))
}

fn Detector.stretch(self) -> Stretch {
  claim (result == :even) == every ago in 0..@rules.persist { not @was_too_uneven(ago) }
  claim (result == :uneven) == every ago in 0..@rules.persist { @was_too_uneven(ago) }

  var uneven = 0
  for ago in 0..@histories[counters[0]].recent.size {
    invariant 0 <= uneven <= ago
    invariant (uneven == 0) == every done in 0..ago { not @was_too_uneven(done) }
    invariant (uneven == ago) == every done in 0..ago { @was_too_uneven(done) }

    if @was_too_uneven(ago) { uneven += 1 }
  }

  if uneven == 0 { :even } else if uneven < @rules.persist { :mixed } else { :uneven }
}

fn Detector.count_judged(self, workers: [WorkerId]) -> Size {
  claim (result > 0) == any worker in workers {
    any counter: Counter { @history(:counter(counter)).was_compared(worker) }
  }

  workers.count(id => counters.any(measure => @histories[measure].has_judged(id)))
}

fn Detector.outliers_among(self, workers: [WorkerId], measures: [Measure]) -> List<Outlier> {
  claim every found in result { @history(found.measure).outlier(found.worker) == found }
  claim every worker in workers {
    every measure in measures {
      if @history(measure).outlier(worker) is some(found) { result.has(found) }
    }
  }

  workers.flat_map(id => measures.filter_map(measure => @histories[measure].outlier(id)))
}
