// Takes each window's readings, and returns what has been found by all of the measurements.
part detector_laws

import ./comparison {
  Comparison, are_same_by, differs_from_a_peer, is_far_from_peers, is_shared_change,
  peer_group_size,
}
import ./findings { Findings, Outlier, Split, Stretch, Unevenness }
import ./history { History }
import ./measure { Counter, Measure, counters }
import ./norm { Position, Span, View }
import ./reading { Readings, is_in_play }
import ./rules { Rules }
import ./worker_id { WorkerId }

pub type Detector {
  rules: Rules,
  histories: Map<Measure, History>,
  seen: ProofOnly<List<Readings>> = proof_only([]),  // every window so far
}
  // Each counter has a history, and so has each place that somebody was in during the last window.
  claim every measure: Measure {
    @histories.has(measure)
      == (measure is :counter(_) or @seen.size > 0 and is_in_play(measure, @seen[@seen.size - 1]))
  }

  claim every measure, history in @histories {
    history.measure == measure and history.rules == @rules and is_up_to_date(history, @seen)
  }

// True if it holds its comparisons of the latest windows, as far back as it has been in play.
spec fn is_up_to_date(history: History, seen: [Readings]) -> Bool {
  first = seen.size - history.recent.size
  first >= 0
    and (history.recent.size == history.rules.persist
      or first == 0
      or not is_in_play(history.measure, seen[first - 1]))
    and every at, window in history.recent {
      is_in_play(history.measure, seen[first + at])
        and identical(window, Comparison.of(seen[first + at], history.measure, history.rules))
    }
}

spec fn Detector.history(self, measure: Measure) -> History {
  claim result.measure == measure and result.rules == @rules and is_up_to_date(result, @seen)

  @histories.get(measure) else History.new(measure, @rules)
}

pub fn Detector.new(rules: Rules) -> Detector {
  claim result.rules == rules and result.seen.size == 0

  Detector { rules, histories: Map.of(counters, measure => (measure, History.new(measure, rules))) }
}

// Each place that some worker was found in, in byte order.
fn places_in(readings: Readings) -> List<Text> {
  claim every name: Text { result.has(name) == is_in_play(:place(name), readings) }
  claim every i in 1..result.size { result[i - 1] < result[i] }

  var names = Set<Text>()
  for _, reading in readings {
    invariant every name: Text {
      names.has(name) == any id, done in readings { not _rest.has(id) and done.was_found_in(name) }
    }

    if reading.places is some(places) { names.extend(places.keys()) }
  }

  names.keys().sorted()
}

// The counters, and then those places.
fn measures_in(readings: Readings) -> List<Measure> {
  claim every measure: Measure { result.has(measure) == is_in_play(measure, readings) }
  claim result.strictly_sorted((a, b) => a.comes_before(b))

  counters + places_in(readings).map(name => Measure.place(name))
}

pub fn Detector.observe(edit self, readings: Readings) -> Findings {
  claim @rules == old @rules and identical(@seen, old @seen + [readings])
  claim result == @findings(readings)

  // A window that finds nobody in a place has everybody at zero there, which ends every flag and
  // split by it. So a place's history only has to go back to the last such window.
  measures = measures_in(readings)
  @histories.retain((measure, _) => measures.has(measure))
  for at, measure in measures {
    invariant @rules == old @rules and identical(@seen, old @seen)
    invariant every other: Measure {
      @histories.has(other)
        == (measures[..at].has(other) or measures.has(other) and (old @histories).has(other))
    }

    invariant every other, history in @histories {
      history.measure == other
        and history.rules == @rules
        and if measures[..at].has(other) {
          is_up_to_date(history, @seen + [readings])
        } else {
          is_up_to_date(history, @seen)
        }
    }

    edit history = @histories.get_or_insert(measure, History.new(measure, @rules))
    prove not measures[..at].has(measure)
    prove is_up_to_date(history, @seen) and is_in_play(measure, readings)
    history.add(readings)
    prove is_up_to_date(history, @seen + [readings])
  }

  @seen = proof_only(@seen + [readings])
  @findings(readings)
}

// The findings after the latest window. detector_laws.stet has more rules about them.
fn Detector.findings(self, latest: Readings) -> Findings {
  proved require @has_just_seen(latest)

  // Nothing that a measurement's history shows is left out, and nothing is added.
  claim every worker: WorkerId, measure: Measure, position: Position {
    result.flags(worker, measure, position) == @history(measure).flags(worker, position)
  }

  claim every measure: Measure {
    result.is_split_by(measure) == @history(measure).has_lasting_split()
  }

  claim every found in result.outliers { @history(found.measure).outlier(found.worker) == found }

  claim every found in result.splits { @history(found.measure).split() == found }
  claim every measure: Measure {
    (if @history(measure).split() is some(found) { result.splits.has(found) })
      and every worker: WorkerId {
        if @history(measure).outlier(worker) is some(found) { result.outliers.has(found) }
      }
  }

  claim (result.judged_workers > 0)
    == any worker: WorkerId, counter: Counter { @history(:counter(counter)).was_compared(worker) }

  claim result.stretch == @stretch()

  proof nothing_is_overlooked(self, latest)

  workers = latest.keys().sorted()
  measures = measures_in(latest)
  Findings {
    workers: workers.size,
    warming_up: latest.count((_, reading) => not reading.is_warm(@rules)),
    judged_workers: @count_judged(workers),
    outliers: @outliers_among(workers, measures),
    splits: @splits_by(measures),
    uneven: @unevenness(),
    stretch: @stretch(),
  }
}

fn Detector.unevenness(self) -> List<Unevenness> {
  counters.filter_map(measure => @histories[measure].unevenness())
}

fn Detector.was_too_uneven(self, ago: Int) -> Bool {
  counters.any(measure => @histories[measure].was_too_uneven(ago))
}

fn Detector.stretch(self) -> Stretch {
  claim (result == :even) == every ago in 0..@rules.persist { not @was_too_uneven(ago) }
  claim (result == :uneven) == every ago in 0..@rules.persist { @was_too_uneven(ago) }

  prove every counter: Counter {
    @histories[:counter(counter)].recent.size == min(@seen.size, @rules.persist)
  }

  prove not @was_too_uneven(min(@seen.size, @rules.persist))

  // Every counter's history holds the same windows, so any one can say how many there are. That may
  // be far fewer than `persist`, which has no limit.
  windows = @histories[counters[0]].recent.size
  var uneven = 0
  for ago in 0..windows {
    invariant 0 <= uneven <= ago
    invariant (uneven == 0) == every done in 0..ago { not @was_too_uneven(done) }
    invariant (uneven == ago) == every done in 0..ago { @was_too_uneven(done) }

    if @was_too_uneven(ago) { uneven += 1 }
  }

  if uneven == 0 { :even } else if uneven < @rules.persist { :mixed } else { :uneven }
}

fn Detector.count_judged(self, workers: [WorkerId]) -> Size {
  claim (result > 0) == any worker in workers {
    any counter: Counter { @history(:counter(counter)).was_compared(worker) }
  }

  workers.count(id => @has_judged(id))
}

fn Detector.has_judged(self, worker: WorkerId) -> Bool {
  claim result == any counter: Counter { @history(:counter(counter)).was_compared(worker) }

  counters.any(measure => @histories[measure].has_judged(worker))
}

fn Detector.splits_by(self, measures: [Measure]) -> List<Split> {
  proved require every measure in measures { @histories.has(measure) }

  claim every found in result { @history(found.measure).split() == found }
  claim every measure in measures {
    if @history(measure).split() is some(found) { result.has(found) }
  }

  measures.filter_map(measure => @histories[measure].split())
}

fn Detector.outliers_among(self, workers: [WorkerId], measures: [Measure]) -> List<Outlier> {
  proved require every measure in measures { @histories.has(measure) }

  claim result == workers.flat_map(id => @outliers_by(id, measures))
  claim every found in result { @history(found.measure).outlier(found.worker) == found }
  claim every worker in workers {
    every measure in measures {
      if @history(measure).outlier(worker) is some(found) { result.has(found) }
    }
  }

  workers.flat_map(id => @outliers_by(id, measures))
}

fn Detector.outliers_by(self, worker: WorkerId, measures: [Measure]) -> List<Outlier> {
  proved require every measure in measures { @histories.has(measure) }

  measures.filter_map(measure => @histories[measure].outlier(worker))
}
