// Carries the rules about a list of levels over to one window's readings.
part of comparison

// More than half of the workers that take part are normal.
pub proof fn most_peers_are_normal(readings: Readings, measure: Measure, rules: Rules) {
  spec window = Comparison.of(readings, measure, rules)
  claim if window.norm is not none {
    2 * window.levels.keys().count(id => window.position(id)?.is_odd == true) < window.levels.size
  }

  if window.norm is some(found) {
    norm.most_are_never_odd(window.levels.values(), measure.margin(rules.window))
    spec ids = window.levels.keys()
    spec levels = window.levels.values()
    prove every i in 0..ids.size { window.position(ids[i]) == found.position(levels[i]) }
    prove ids.count(id => window.position(id)?.is_odd == true)
      == levels.count(level => found.position(level).is_odd)
  }
}

// An odd worker has a peer that it differs from by more than the noise floor.
pub proof fn odd_differs_from_a_peer(
  readings: Readings,
  id: WorkerId,
  measure: Measure,
  rules: Rules,
) {
  spec window = Comparison.of(readings, measure, rules)

  require window.position(id)?.is_odd == true

  claim differs_from_a_peer(readings, id, measure, rules)

  norm.odd_is_never_within_noise(
    window.levels.values(),
    measure.margin(rules.window),
    window.levels[id],
  )
  prove any _, other in window.levels {
    (window.levels[id] - other).abs() > measure.margin(rules.window).noise
  }
}

pub spec fn differs_from_a_peer(
  readings: Readings,
  id: WorkerId,
  measure: Measure,
  rules: Rules,
) -> Bool {
  level_that_counts(readings, id, measure, rules) is some(level) and any peer: WorkerId {
    level_that_counts(readings, peer, measure, rules) is some(other)
      and (level - other).abs() > measure.margin(rules.window).noise
  }
}

// True if all of the worker's peers lie in `peers`, and it's far to this side of them.
pub spec fn is_far_from_peers(
  readings: Readings,
  id: WorkerId,
  measure: Measure,
  rules: Rules,
  peers: Span,
  side: Position,
) -> Bool {
  level_that_counts(readings, id, measure, rules) is some(level)
    and peers.far_side(level, measure.margin(rules.window)) == side
    and every peer: WorkerId {
      if peer != id and level_that_counts(readings, peer, measure, rules) is some(other) {
        peers.has(other)
      }
    }
}

pub proof fn far_worker_is_odd(
  readings: Readings,
  id: WorkerId,
  measure: Measure,
  rules: Rules,
  side: Position,
) {
  require peer_group_size(readings, measure, rules) - 1 >= rules.min_peers
  require any peers: Span { is_far_from_peers(readings, id, measure, rules, peers, side) }

  claim Comparison.of(readings, measure, rules).position(id) == side and side.is_odd

  spec window = Comparison.of(readings, measure, rules)
  prove every peers: Span {
    if is_far_from_peers(readings, id, measure, rules, peers, side) {
      window.position(id) == side and side.is_odd
    }
  } by {
    prove every peer, other in window.levels { peer == id or peers.has(other) }
    prove window.levels.values().count(other => not peers.has(other)) <= 1
    norm.far_level_is_odd(
      window.levels.values(),
      peers,
      measure.margin(rules.window),
      window.levels[id],
    )
  }
}
