// The rules in NOTES.md, stated of the findings and of the readings that they came from.
part of detector

spec fn Detector.has_just_seen(self, latest: Readings) -> Bool {
  @seen.size > 0 and identical(latest, @seen[@seen.size - 1])
}

// The harm: a worker is blamed after one bad moment, while it's young, against a handful of peers,
// or for doing what all of its peers do.
pub proof fn blame_is_fair(detector: Detector, latest: Readings, found: Outlier, ago: Int) {
  spec rules = detector.rules

  require detector.has_just_seen(latest), detector.findings(latest).outliers.has(found)
  require 0 <= ago < rules.persist

  claim ago < detector.seen.size and {
    readings = detector.seen[detector.seen.size - 1 - ago]
    readings.get(found.worker) is some(reading)
      and reading.age >= rules.warm_up
      and peer_group_size(readings, found.measure, rules) - 1 >= rules.min_peers
      and differs_from_a_peer(readings, found.worker, found.measure, rules)
  }

  spec history = detector.history(found.measure)
  prove history.flags(found.worker, found.position)
  spec then = detector.seen[detector.seen.size - 1 - ago]
  comparison.odd_differs_from_a_peer(
    then,
    found.worker,
    found.measure,
    rules,
    history.view_of(found.worker),
  )
}

// The harm: forgetting a place that was empty for a window loses a finding. No flag or split can
// reach back over a calm window.
pub proof fn only_a_calm_window_cuts_a_history_short(detector: Detector, measure: Measure) {
  spec kept = detector.history(measure).recent.size
  spec seen = detector.seen

  claim kept == min(seen.size, detector.rules.persist)
    or (kept < seen.size
      and Comparison.of(seen[seen.size - kept - 1], measure, detector.rules).is_calm())

  if kept != min(seen.size, detector.rules.persist) {
    comparison.empty_place_is_calm(seen[seen.size - kept - 1], measure, detector.rules)
  }
}

// The opposite harm: a worker stays far from all of its peers, and nothing is said.
pub proof fn far_worker_is_flagged(
  detector: Detector,
  latest: Readings,
  worker: WorkerId,
  measure: Measure,
  side: Position,
) {
  spec rules = detector.rules

  require detector.has_just_seen(latest), detector.seen.size >= rules.persist
  require every at in detector.seen.size - rules.persist..detector.seen.size {
    peer_group_size(detector.seen[at], measure, rules) - 1 >= rules.min_peers and any peers: Span {
      is_far_from_peers(detector.seen[at], worker, measure, rules, peers, side)
    }
  }

  claim detector.findings(latest).flags(worker, measure, side)

  spec history = detector.history(measure)
  only_a_calm_window_cuts_a_history_short(detector, measure)
  if history.recent.size < rules.persist {
    spec before = detector.seen[detector.seen.size - history.recent.size - 1]
    comparison.far_worker_is_odd(before, worker, measure, rules, side, :whole)
  }

  prove history.recent.size == rules.persist
  prove every at in 0..rules.persist {
    history.recent[at].position(worker, history.view_of(worker)) == side and side.is_odd
  } by {
    spec readings = detector.seen[detector.seen.size - rules.persist + at]
    comparison.far_worker_is_odd(readings, worker, measure, rules, side, history.view_of(worker))
  }
}

// Nor can camps hide a worker that stays odd against the whole group, unless the user is told of
// them.
pub proof fn odd_worker_is_never_passed_over(
  detector: Detector,
  latest: Readings,
  worker: WorkerId,
  measure: Measure,
  side: Position,
) {
  spec rules = detector.rules
  spec findings = detector.findings(latest)

  require detector.has_just_seen(latest), detector.seen.size >= rules.persist, side.is_odd
  require every at in detector.seen.size - rules.persist..detector.seen.size {
    Comparison.of(detector.seen[at], measure, rules).position(worker, :whole) == side
  }

  claim findings.flags(worker, measure, side) or findings.is_split_by(measure)

  only_a_calm_window_cuts_a_history_short(detector, measure)

  // A window with an odd worker isn't calm, so the history has the whole stretch.
  prove detector.history(measure).recent.size == rules.persist
  history.whole_view_counts_unless_split(detector.history(measure), worker, side)
}

// So a minority can't hide it, whatever they do.
pub proof fn worker_far_from_most_is_flagged(
  detector: Detector,
  latest: Readings,
  worker: WorkerId,
  measure: Measure,
  side: Position,
) {
  spec rules = detector.rules
  spec findings = detector.findings(latest)

  require detector.has_just_seen(latest), detector.seen.size >= rules.persist
  require every at in detector.seen.size - rules.persist..detector.seen.size {
    peer_group_size(detector.seen[at], measure, rules) - 1 >= rules.min_peers and any most: Span {
      Comparison.of(detector.seen[at], measure, rules)
        .is_far_from_most(worker, rules.margin(measure), most, side)
    }
  }

  claim findings.flags(worker, measure, side) or findings.is_split_by(measure)

  prove every at in detector.seen.size - rules.persist..detector.seen.size {
    Comparison.of(detector.seen[at], measure, rules).position(worker, :whole) == side
      and side.is_odd
  } by {
    comparison.far_from_most_is_odd(detector.seen[at], worker, measure, rules, side)
  }

  odd_worker_is_never_passed_over(detector, latest, worker, measure, side)
}

// The harm: an all-clear rests on windows in which a dead worker would have passed for normal.
pub proof fn even_stretch_would_show_a_dead_worker(
  detector: Detector,
  latest: Readings,
  measure: Measure,
  ago: Int,
) {
  spec rules = detector.rules

  require detector.has_just_seen(latest), measure is :counter(:processor | :reads | :memory)
  require detector.findings(latest).judged_workers > 0, detector.findings(latest).stretch == :even
  require 0 <= ago < rules.persist

  claim ago < detector.seen.size and {
    window = Comparison.of(detector.seen[detector.seen.size - 1 - ago], measure, rules)
    not window.is_too_uneven(measure, rules)
      and if window.whole_norm is some(whole) {
        whole.median <= rules.margin(measure).noise or whole.as_norm().position(0) == :below
      }
  }

  prove not detector.was_too_uneven(ago)
  prove not detector.history(measure).was_too_uneven(ago)
}

// The opposite harm: the verdict is withheld from a group that's even enough to judge.
pub proof fn uneven_window_would_hide_a_dead_worker(detector: Detector, ago: Int) {
  spec rules = detector.rules

  require detector.was_too_uneven(ago)

  claim 0 <= ago < min(rules.persist, detector.seen.size) and any measure: Measure {
    readings = detector.seen[detector.seen.size - 1 - ago]
    measure is :counter(:processor | :reads | :memory)
      and peer_group_size(readings, measure, rules) - 1 >= rules.min_peers
      and Comparison.of(readings, measure, rules).whole_norm is some(whole)
      and whole.tolerance > rules.margin(measure).noise
      and whole.as_norm().position(0) == :usual
  }
}

// No measurement flags half of the workers that it compares.
pub proof fn most_are_never_flagged(
  detector: Detector,
  latest: Readings,
  outliers: List<Outlier>,
  measure: Measure,
) {
  require detector.has_just_seen(latest), identical(outliers, detector.findings(latest).outliers)

  spec flagged = latest.keys()
    .filter(id => outliers.any(found => found.worker == id and found.measure == measure))
  claim flagged.size == 0 or 2 * flagged.size < peer_group_size(latest, measure, detector.rules)

  spec history = detector.history(measure)
  spec window = Comparison.of(latest, measure, detector.rules)
  prove every id in flagged { window.is_odd(id, history.view_of(id)) }
  prove latest.keys().all_distinct(id => id)
  if history.basis is :both_views {
    spec odd =
      window.levels.keys().filter(id => window.is_odd(id, :camps) or window.is_odd(id, :whole))
    prove every id in flagged { odd.has(id) }
    pigeonhole(flagged, id => id, odd)
  } else {
    spec view = if history.basis is :lasting_split { View.camps } else { View.whole }
    spec odd = window.levels.keys().filter(id => window.is_odd(id, view))
    prove every id in flagged { odd.has(id) }
    pigeonhole(flagged, id => id, odd)
    comparison.most_peers_are_normal(latest, measure, detector.rules, view)
  }
}

// Listing the workers in another order, in any window, gives the same findings. Two Maps are `==`
// whatever their order.
pub proof fn order_is_ignored(a: Detector, b: Detector, a_latest: Readings, b_latest: Readings) {
  require a.has_just_seen(a_latest), b.has_just_seen(b_latest)
  require a.rules == b.rules, a.seen == b.seen

  claim a.findings(a_latest) == b.findings(b_latest)

  prove every measure: Measure {
    a.history(measure).says_the_same_as(b.history(measure))
      and a.history(measure).is_as_uneven_as(b.history(measure))
  } by {
    prove every at in 0..a.seen.size { are_same_by(measure, a.seen[at], b.seen[at], a.rules) } by {
      comparison.order_changes_no_level(a.seen[at], b.seen[at], measure, a.rules)
    }

    histories_match(a, b, measure)
  }

  prove a_latest == b_latest

  same_measures_in(a_latest, b_latest, a.rules)

  comparison.same_ids_sort_alike(a_latest.keys(), b_latest.keys())
  spec workers = a_latest.keys().sorted()
  young_are_counted_by_id(a_latest, a.rules)
  young_are_counted_by_id(b_latest, a.rules)
  count_same(workers, id => is_young(a_latest, id, a.rules), id => is_young(b_latest, id, a.rules))
  gathering_matches(a, b, workers, measures_in(a_latest))
  counters_match(a, b, workers)
}

// If all of a window's levels of a measurement move by the same amount, which may be another in
// each window, that measurement flags the same workers and reports the same camps.
pub proof fn shared_change_is_ignored(
  a: Detector,
  b: Detector,
  a_latest: Readings,
  b_latest: Readings,
  measure: Measure,
  changes: [Int],
) {
  spec before = a.findings(a_latest)
  spec after = b.findings(b_latest)

  require a.has_just_seen(a_latest), b.has_just_seen(b_latest)
  require a.rules == b.rules, a.seen.size == b.seen.size == changes.size
  require every at, change in changes {
    is_shared_change(a.seen[at], b.seen[at], change, measure, a.rules)
  }

  claim every worker: WorkerId, position: Position {
    before.flags(worker, measure, position) == after.flags(worker, measure, position)
  }

  claim before.is_split_by(measure) == after.is_split_by(measure)
  claim every was in before.splits {
    every now in after.splits {
      if was.measure == measure and now.measure == measure {
        was.low.workers == now.low.workers and was.high.workers == now.high.workers
      }
    }
  }

  spec was = a.history(measure)
  spec now = b.history(measure)
  shifted_histories_agree(was, now, a.seen, b.seen, changes)
  if was.recent.size == now.recent.size { history.agreeing_histories_find_the_same(was, now) }
}

// The harm: a worker that the user may not see passes for one that's always running, and is blamed
// for that or sways the others.
pub proof fn hidden_worker_is_in_no_place(
  detector: Detector,
  latest: Readings,
  worker: WorkerId,
  place: Text,
  ago: Int,
) {
  spec findings = detector.findings(latest)
  spec then = detector.seen[detector.seen.size - 1 - ago]

  require detector.has_just_seen(latest), 0 <= ago < min(detector.rules.persist, detector.seen.size)
  require then.get(worker) is some(reading) and reading.places is none

  claim every found in findings.outliers {
    found.worker != worker or found.measure != :place(place)
  }

  // Only these levels are counted as peers, or have a say in the norm.
  claim not Comparison.of(then, :place(place), detector.rules).levels.has(worker)

  prove not detector.history(:place(place)).was_compared(worker)
}

// Under the same rules, whatever the looks see, the counters find the same outliers and splits,
// judge as many workers, and call the same windows too uneven.
pub proof fn places_change_no_other_finding(
  a: Detector,
  b: Detector,
  a_latest: Readings,
  b_latest: Readings,
  counter: Counter,
) {
  spec one = a.findings(a_latest)
  spec other = b.findings(b_latest)

  require a.has_just_seen(a_latest), b.has_just_seen(b_latest)
  require a.rules == b.rules, a.seen.size == b.seen.size
  require every at in 0..a.seen.size { differ_only_in_places(a.seen[at], b.seen[at]) }

  claim every found in one.outliers {
    found.measure != :counter(counter) or other.outliers.has(found)
  }

  claim every found in one.splits {
    found.measure != :counter(counter) or other.splits.has(found)
  }

  claim one.judged_workers == other.judged_workers
    and one.uneven == other.uneven
    and one.stretch == other.stretch

  prove every measure in counters {
    a.history(measure).says_the_same_as(b.history(measure))
      and a.history(measure).is_as_uneven_as(b.history(measure))
  } by {
    histories_match(a, b, measure)
  }

  prove a.history(:counter(counter)).says_the_same_as(b.history(:counter(counter)))
  prove every id: WorkerId { a_latest.has(id) == b_latest.has(id) }
  comparison.same_ids_sort_alike(a_latest.keys(), b_latest.keys())
  counters_match(a, b, a_latest.keys().sorted())
}

spec fn differ_only_in_places(a: Readings, b: Readings) -> Bool {
  every id: WorkerId {
    a.has(id) == b.has(id)
      and if a.has(id) { a[id].age == b[id].age and a[id].levels == b[id].levels }
  }
}

proof fn shifted_histories_agree(
  a: History,
  b: History,
  a_seen: [Readings],
  b_seen: [Readings],
  changes: [Int],
) {
  require a.measure == b.measure, a.rules == b.rules, a_seen.size == b_seen.size == changes.size
  require is_up_to_date(a, a_seen), is_up_to_date(b, b_seen)
  require every at, change in changes {
    is_shared_change(a_seen[at], b_seen[at], change, a.measure, a.rules)
  }

  claim if a.recent.size == b.recent.size {
    a.agrees_with(b)
  } else {
    a.finds_nothing() and b.finds_nothing()
  }

  if a.recent.size == b.recent.size {
    prove every i in 0..a.recent.size { a.recent[i].agrees_with(b.recent[i]) } by {
      spec at = a_seen.size - a.recent.size + i
      comparison.shared_change_moves_nobody(a_seen[at], b_seen[at], changes[at], a.measure, a.rules)
    }
  } else {
    // The change took everybody into a place, or out of it. That window is calm either way.
    spec at = a_seen.size - min(a.recent.size, b.recent.size) - 1
    comparison.shared_change_moves_nobody(a_seen[at], b_seen[at], changes[at], a.measure, a.rules)
    if a.recent.size < b.recent.size {
      comparison.empty_place_is_calm(a_seen[at], a.measure, a.rules)
      history.calm_window_ends_every_finding(b, b.recent.size - a.recent.size - 1)
    } else {
      comparison.empty_place_is_calm(b_seen[at], a.measure, a.rules)
      history.calm_window_ends_every_finding(a, a.recent.size - b.recent.size - 1)
    }
  }
}

proof fn histories_match(a: Detector, b: Detector, measure: Measure) {
  spec x = a.history(measure)
  spec y = b.history(measure)

  require a.rules == b.rules, a.seen.size == b.seen.size
  require every at in 0..a.seen.size { are_same_by(measure, a.seen[at], b.seen[at], a.rules) }

  claim x.says_the_same_as(y) and x.is_as_uneven_as(y)

  if x.recent.size != y.recent.size {
    spec at = a.seen.size - min(x.recent.size, y.recent.size) - 1
    prove is_in_play(measure, a.seen[at]) == is_in_play(measure, b.seen[at])
  }

  prove every i in 0..x.recent.size {
    x.recent[i].agrees_with(y.recent[i]) and x.recent[i] == y.recent[i]
  } by {
    spec at = a.seen.size - x.recent.size + i
    comparison.same_levels_move_nobody(a.seen[at], b.seen[at], measure, a.rules)
  }

  history.equal_histories_say_the_same(x, y)
  history.equal_histories_are_as_uneven(x, y)
}

proof fn gathering_matches(a: Detector, b: Detector, workers: [WorkerId], measures: [Measure]) {
  require every measure in measures {
    a.histories.has(measure)
      and b.histories.has(measure)
      and a.histories[measure].says_the_same_as(b.histories[measure])
  }

  claim a.outliers_among(workers, measures) == b.outliers_among(workers, measures)
  claim a.splits_by(measures) == b.splits_by(measures)

  lists_match(a, b, measures, history => history.split())
  prove every id in workers { a.outliers_by(id, measures) == b.outliers_by(id, measures) } by {
    lists_match(a, b, measures, history => history.outlier(id))
  }

  flat_map_same(
    workers,
    id => a.outliers_by(id, measures),
    workers,
    id => b.outliers_by(id, measures),
  )
}

proof fn counters_match(a: Detector, b: Detector, workers: [WorkerId]) {
  require a.rules == b.rules,
    every measure in counters {
      a.histories[measure].says_the_same_as(b.histories[measure])
        and a.histories[measure].is_as_uneven_as(b.histories[measure])
    }

  claim a.count_judged(workers) == b.count_judged(workers) and a.stretch() == b.stretch()
  claim a.unevenness() == b.unevenness()

  prove every id in workers { a.has_judged(id) == b.has_judged(id) }

  count_same(workers, id => a.has_judged(id), id => b.has_judged(id))
  lists_match(a, b, counters, history => history.unevenness())
  prove every ago: Int { a.was_too_uneven(ago) == b.was_too_uneven(ago) }
}

proof fn lists_match<T: Exact>(
  a: Detector,
  b: Detector,
  measures: [Measure],
  find: fn(History) -> T?,
) {
  require every measure in measures {
    a.histories.has(measure)
      and b.histories.has(measure)
      and identical(find(a.histories[measure]), find(b.histories[measure]))
  }

  claim identical(
    measures.filter_map(measure => find(a.histories[measure])),
    measures.filter_map(measure => find(b.histories[measure])),
  )

  if measures.size > 0 { lists_match(a, b, measures[..measures.size - 1], find) }
}

proof fn same_measures_in(a: Readings, b: Readings, rules: Rules) {
  require a == b

  claim measures_in(a) == measures_in(b)

  prove every measure: Measure { measures_in(a).has(measure) == measures_in(b).has(measure) } by {
    comparison.order_changes_no_level(a, b, measure, rules)
  }

  same_members_sorted(measures_in(a), measures_in(b), (x, y) => x.comes_before(y))
}

spec fn is_young(readings: Readings, id: WorkerId, rules: Rules) -> Bool {
  readings.get(id) is some(reading) and not reading.is_warm(rules)
}

proof fn young_are_counted_by_id(readings: Readings, rules: Rules) {
  claim readings.count((_, reading) => not reading.is_warm(rules))
    == readings.keys().sorted().count(id => is_young(readings, id, rules))
}

// The findings only ask about the latest window's workers and measurements. No history has anything
// to say about any others.
proof fn nothing_is_overlooked(detector: Detector, latest: Readings) {
  spec workers = latest.keys().sorted()
  spec measures = measures_in(latest)

  require detector.has_just_seen(latest)

  claim every worker: WorkerId, measure: Measure {
    if detector.history(measure).was_compared(worker) { workers.has(worker) }
  } by {
    compared_are_present(detector.history(measure), detector.seen, worker)
  }

  // A worker that has been odd all along was compared all along.
  claim every worker: WorkerId, measure: Measure, position: Position {
    if detector.history(measure).flags(worker, position) {
      workers.has(worker)
        and measures.has(measure)
        and detector.history(measure).outlier(worker) is some(found)
        and found.worker == worker
        and found.measure == measure
        and found.position == position
    }
  }

  claim every measure: Measure {
    if detector.history(measure).has_lasting_split() {
      measures.has(measure)
        and detector.history(measure).split() is some(found)
        and found.measure == measure
    }
  }
}

proof fn compared_are_present(history: History, seen: [Readings], worker: WorkerId) {
  require is_up_to_date(history, seen), history.was_compared(worker)

  claim seen.size > 0 and seen[seen.size - 1].has(worker)
}
