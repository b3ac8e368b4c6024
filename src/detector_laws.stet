// The rules in NOTES.md, stated of the findings and of the readings that they came from.
part of detector

spec fn Detector.has_just_seen(self, latest: Readings) -> Bool {
  @seen.size > 0 and identical(latest, @seen[@seen.size - 1])
}

// The harm: a worker is blamed after one bad moment, while it's young, against a handful of peers,
// or for doing what all of its peers do.
pub proof fn blame_is_fair(detector: Detector, latest: Readings, found: Outlier, ago: Int) {
  spec rules = detector.rules

  require detector.has_just_seen(latest), detector.findings(latest).outliers.has(found)
  require 0 <= ago < rules.persist

  claim ago < detector.seen.size and {
    readings = detector.seen[detector.seen.size - 1 - ago]
    readings.get(found.worker) is some(reading)
      and reading.age >= rules.warm_up
      and peer_group_size(readings, found.measure, rules) - 1 >= rules.min_peers
      and differs_from_a_peer(readings, found.worker, found.measure, rules)
  }

  spec history = detector.history(found.measure)
  prove found.position.is_odd and history.has_been(found.worker, found.position)
  spec then = detector.seen[detector.seen.size - 1 - ago]
  prove identical(
    history.recent[rules.persist - 1 - ago],
    Comparison.of(then, found.measure, rules),
  )
  comparison.odd_differs_from_a_peer(then, found.worker, found.measure, rules)
}

// The opposite harm: a worker stays far from all of its peers, and nothing is said.
pub proof fn far_worker_is_flagged(
  detector: Detector,
  latest: Readings,
  worker: WorkerId,
  measure: Measure,
  side: Position,
) {
  spec rules = detector.rules

  require detector.has_just_seen(latest), detector.seen.size >= rules.persist
  require every at in detector.seen.size - rules.persist..detector.seen.size {
    peer_group_size(detector.seen[at], measure, rules) - 1 >= rules.min_peers and any peers: Span {
      is_far_from_peers(detector.seen[at], worker, measure, rules, peers, side)
    }
  }

  claim detector.findings(latest).flags(worker, measure, side)

  spec history = detector.history(measure)
  prove every at in 0..rules.persist {
    history.recent[at].position(worker) == side and side.is_odd
  } by {
    spec readings = detector.seen[detector.seen.size - rules.persist + at]
    prove identical(history.recent[at], Comparison.of(readings, measure, rules))
    comparison.far_worker_is_odd(readings, worker, measure, rules, side)
  }
}

// No measurement flags half of the workers that it compares.
pub proof fn most_are_never_flagged(
  detector: Detector,
  latest: Readings,
  outliers: List<Outlier>,
  measure: Measure,
) {
  require detector.has_just_seen(latest), identical(outliers, detector.findings(latest).outliers)

  spec flagged = latest.keys()
    .filter(id => outliers.any(found => found.worker == id and found.measure == measure))
  claim flagged.size == 0 or 2 * flagged.size < peer_group_size(latest, measure, detector.rules)

  spec history = detector.history(measure)
  spec window = Comparison.of(latest, measure, detector.rules)
  prove identical(history.recent[history.recent.size - 1], window)
  spec odd = window.levels.keys().filter(id => window.position(id)?.is_odd == true)
  prove every found in outliers {
    if found.measure == measure { window.position(found.worker)?.is_odd == true }
  }

  prove every id in flagged { window.position(id)?.is_odd == true }
  prove every id in flagged { odd.has(id) }
  prove latest.keys().all_distinct(id => id)
  prove flagged.all_distinct(id => id)
  pigeonhole(flagged, id => id, odd)
  comparison.most_peers_are_normal(latest, measure, detector.rules)
}

proof fn compared_are_present(history: History, seen: [Readings], worker: WorkerId) {
  require is_up_to_date(history, seen), history.was_compared(worker)

  claim seen.size > 0 and seen[seen.size - 1].has(worker)

  prove history.recent[history.recent.size - 1].levels.has(worker)
}
