// Carries the rules about a list of levels over to one window's readings.
part of comparison

// More than half of the workers that take part are normal.
pub proof fn most_peers_are_normal(readings: Readings, measure: Measure, rules: Rules, view: View) {
  spec window = Comparison.of(readings, measure, rules)
  claim if window.camps_norm is not none {
    2 * window.levels.keys().count(id => window.is_odd(id, view)) < window.levels.size
  }

  if window.norm_in(view) is some(found) {
    norm.most_are_never_odd(window.levels.values(), rules.margin(measure), view)
    spec ids = window.levels.keys()
    spec levels = window.levels.values()
    prove ids.count(id => window.is_odd(id, view))
      == levels.count(level => found.position(level).is_odd)
  }
}

// An odd worker has a peer that it differs from by more than the noise floor.
pub proof fn odd_differs_from_a_peer(
  readings: Readings,
  id: WorkerId,
  measure: Measure,
  rules: Rules,
  view: View,
) {
  spec window = Comparison.of(readings, measure, rules)

  require window.is_odd(id, view)

  claim differs_from_a_peer(readings, id, measure, rules)

  norm.odd_is_never_within_noise(
    window.levels.values(),
    rules.margin(measure),
    view,
    window.levels[id],
  )
}

pub spec fn differs_from_a_peer(
  readings: Readings,
  id: WorkerId,
  measure: Measure,
  rules: Rules,
) -> Bool {
  level_that_counts(readings, id, measure, rules) is some(level) and any peer: WorkerId {
    level_that_counts(readings, peer, measure, rules) is some(other)
      and (level - other).abs() > rules.margin(measure).noise
  }
}

// True if all of the worker's peers lie in `peers`, and it's far to this side of them.
pub spec fn is_far_from_peers(
  readings: Readings,
  id: WorkerId,
  measure: Measure,
  rules: Rules,
  peers: Span,
  side: Position,
) -> Bool {
  level_that_counts(readings, id, measure, rules) is some(level)
    and peers.far_side(level, rules.margin(measure)) == side
    and every peer: WorkerId {
      if peer != id and level_that_counts(readings, peer, measure, rules) is some(other) {
        peers.has(other)
      }
    }
}

pub proof fn far_worker_is_odd(
  readings: Readings,
  id: WorkerId,
  measure: Measure,
  rules: Rules,
  side: Position,
  view: View,
) {
  require peer_group_size(readings, measure, rules) - 1 >= rules.min_peers
  require any peers: Span { is_far_from_peers(readings, id, measure, rules, peers, side) }

  claim Comparison.of(readings, measure, rules).position(id, view) == side and side.is_odd

  spec window = Comparison.of(readings, measure, rules)
  prove every peers: Span {
    if is_far_from_peers(readings, id, measure, rules, peers, side) {
      window.position(id, view) == side and side.is_odd
    }
  } by {
    prove every peer, other in window.levels { peer == id or peers.has(other) }

    // So the worker itself is the only stray.
    prove window.levels.values().count(other => not peers.has(other)) <= 1
    norm.far_level_is_odd(
      window.levels.values(),
      peers,
      rules.margin(measure),
      view,
      window.levels[id],
    )
  }
}

// True if over half of the workers lie in `most`, and this one is far to this side of those.
pub spec fn Comparison.is_far_from_most(
  self,
  id: WorkerId,
  margin: Margin,
  most: Span,
  side: Position,
) -> Bool {
  @levels.get(id) is some(level)
    and most.far_side(level, margin) == side
    and 2 * @levels.values().count(other => most.has(other)) > @levels.size
}

pub proof fn far_from_most_is_odd(
  readings: Readings,
  id: WorkerId,
  measure: Measure,
  rules: Rules,
  side: Position,
) {
  spec window = Comparison.of(readings, measure, rules)
  spec margin = rules.margin(measure)

  require peer_group_size(readings, measure, rules) - 1 >= rules.min_peers
  require any most: Span { window.is_far_from_most(id, margin, most, side) }

  claim window.position(id, :whole) == side and side.is_odd

  prove every most: Span {
    if window.is_far_from_most(id, margin, most, side) {
      window.position(id, :whole) == side and side.is_odd
    }
  } by {
    norm.far_from_most_is_odd(window.levels.values(), most, margin, window.levels[id])
  }
}

// True if nobody is odd, and nobody is in a camp.
pub spec fn Comparison.is_calm(self) -> Bool {
  every id: WorkerId, view: View { @position(id, view) is none or @position(id, view) == :usual }
}

pub proof fn empty_place_is_calm(readings: Readings, measure: Measure, rules: Rules) {
  spec window = Comparison.of(readings, measure, rules)

  require not is_in_play(measure, readings)

  claim window.is_calm()

  // Everybody who takes part is at zero.
  prove every _, level in window.levels { level == 0 }
  if window.camps_norm is not none {
    norm.equal_levels_are_usual(window.levels.values(), 0, rules.margin(measure), :camps)
  }
}

// True if the same workers take part, in any order, and each one's level has moved by `change`.
pub spec fn is_shared_change(
  before: Readings,
  after: Readings,
  change: Int,
  measure: Measure,
  rules: Rules,
) -> Bool {
  every id: WorkerId {
    moved = level_that_counts(after, id, measure, rules)
    match level_that_counts(before, id, measure, rules) {
      some(level) => moved is some(to) and to == level + change
      none => moved is none
    }
  }
}

// True if every worker stands in the other comparison as it does in this one.
pub spec fn Comparison.agrees_with(self, other: Comparison) -> Bool {
  (@camps_norm?.center is some(:two(_, _))) == (other.camps_norm?.center is some(:two(_, _)))
    and @are_most_normal_in_both() == other.are_most_normal_in_both()
    and every id: WorkerId, view: View { @position(id, view) == other.position(id, view) }
    and every position: Position { @workers_in(position) == other.workers_in(position) }
}

pub proof fn shared_change_moves_nobody(
  before: Readings,
  after: Readings,
  change: Int,
  measure: Measure,
  rules: Rules,
) {
  spec a = Comparison.of(before, measure, rules)
  spec b = Comparison.of(after, measure, rules)

  require is_shared_change(before, after, change, measure, rules)

  claim a.agrees_with(b)
  claim if change == 0 {
    a.camps_norm == b.camps_norm and a.whole_norm == b.whole_norm
  }

  prove every id, level in a.levels { b.levels.get(id) is some(to) and to == level + change }
  same_ids_sort_alike(a.levels.keys(), b.levels.keys())
  if a.camps_norm is not none {
    norm_shifts(a.levels, b.levels, change, rules.margin(measure), :camps)
    norm_shifts(a.levels, b.levels, change, rules.margin(measure), :whole)
  }

  same_positions_agree(a, b)
}

proof fn same_positions_agree(a: Comparison, b: Comparison) {
  require a.levels.keys().sorted() == b.levels.keys().sorted()
  require every id: WorkerId, view: View { a.position(id, view) == b.position(id, view) }

  claim every position: Position { a.workers_in(position) == b.workers_in(position) }
  claim a.are_most_normal_in_both() == b.are_most_normal_in_both()

  prove every id: WorkerId { a.position(id) == b.position(id) }
  prove every position: Position { a.workers_in(position) == b.workers_in(position) } by {
    same_members_sorted(a.workers_in(position), b.workers_in(position), (x, y) => x < y)
  }

  spec ids = a.levels.keys().sorted()

  // Each may list the workers in its own order, so both are counted in sorted order.
  permutation_filter(ids, a.levels.keys(), id => a.is_odd(id, :camps) or a.is_odd(id, :whole))
  permutation_filter(ids, b.levels.keys(), id => b.is_odd(id, :camps) or b.is_odd(id, :whole))
  count_same(
    ids,
    id => a.is_odd(id, :camps) or a.is_odd(id, :whole),
    id => b.is_odd(id, :camps) or b.is_odd(id, :whole),
  )
}

// True if this measurement can't tell the two windows apart.
pub spec fn are_same_by(measure: Measure, a: Readings, b: Readings, rules: Rules) -> Bool {
  is_in_play(measure, a) == is_in_play(measure, b) and every id: WorkerId {
    level_that_counts(a, id, measure, rules) == level_that_counts(b, id, measure, rules)
  }
}

pub proof fn same_levels_move_nobody(
  readings: Readings,
  other: Readings,
  measure: Measure,
  rules: Rules,
) {
  spec a = Comparison.of(readings, measure, rules)
  spec b = Comparison.of(other, measure, rules)

  require are_same_by(measure, readings, other, rules)

  claim a.agrees_with(b) and a == b

  shared_change_moves_nobody(readings, other, 0, measure, rules)
}

pub proof fn order_changes_no_level(a: Readings, b: Readings, measure: Measure, rules: Rules) {
  require a == b

  claim are_same_by(measure, a, b, rules)

  if measure is :place(name) {
    prove every id, reading in a {
      b.has(id) and b[id].was_found_in(name) == reading.was_found_in(name)
    }
  }

  prove every id: WorkerId {
    level_that_counts(a, id, measure, rules) == level_that_counts(b, id, measure, rules)
  }
}

pub proof fn same_ids_sort_alike(a: [WorkerId], b: [WorkerId]) {
  require a.all_distinct(id => id), b.all_distinct(id => id)
  require every id: WorkerId { a.has(id) == b.has(id) }

  claim a.sorted() == b.sorted()

  same_members_sorted(a.sorted(), b.sorted(), (x, y) => x < y)
}

proof fn norm_shifts(
  before: Map<WorkerId, Level>,
  after: Map<WorkerId, Level>,
  change: Int,
  margin: Margin,
  view: View,
) {
  require before.size > 0, before.keys().sorted() == after.keys().sorted()
  require every id, level in before { after.get(id) is some(to) and to == level + change }

  claim norm.is_shifted_norm(
    Norm.in_view(before.values(), margin, view),
    Norm.in_view(after.values(), margin, view),
    change,
  )

  spec aligned = before.keys().map(id => after.get(id) else Level(0))
  prove is_permutation(before.keys(), after.keys())
  prove after.keys().map(id => after.get(id) else Level(0)) == after.values()
  norm.order_is_ignored(aligned, after.values(), margin, view)
  norm.shared_change_is_ignored(before.values(), aligned, change, margin, view)
}
