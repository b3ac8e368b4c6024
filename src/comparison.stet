// Compares the workers of one window by one measurement.
part comparison_laws

import ./measure { Measure }
import ./norm { Level, Margin, Norm, Position, Span, View, WholeNorm }
import ./reading { Readings, is_in_play }
import ./rules { Rules }
import ./worker_id { WorkerId }

// `levels` has the workers that take part. There's a norm for each view, unless they're too few to
// compare.
pub type Comparison {
  pub readonly levels: Map<WorkerId, Level>,
  pub readonly camps_norm: Norm?,  // the same as the whole's, if there are no camps
  pub readonly whole_norm: WholeNorm?,
}

// The level that a worker brings to a comparison, which is none while it's young.
pub spec fn level_that_counts(
  readings: Readings,
  id: WorkerId,
  measure: Measure,
  rules: Rules,
) -> Level? {
  reading = try readings.get(id)
  if reading.age < rules.warm_up or not reading.has(measure) { return none }

  match measure {
    :counter(counter) => reading.levels.get(counter)
    :place(name) => reading.places?.get(name) else 0
  }
}

// How many workers have warmed up and have this measurement.
pub spec fn peer_group_size(readings: Readings, measure: Measure, rules: Rules) -> Int {
  readings.count((_, reading) => reading.age >= rules.warm_up and reading.has(measure))
}

pub fn Comparison.of(readings: Readings, measure: Measure, rules: Rules) -> Comparison {
  claim never panics
  claim terminates
  claim every id: WorkerId {
    result.levels.get(id) == level_that_counts(readings, id, measure, rules)
  }

  claim result.levels.size == peer_group_size(readings, measure, rules)

  // Nobody is compared with too few peers, and nobody else has a say in the norm.
  claim if result.levels.size - 1 < rules.min_peers {
    result.camps_norm is none and result.whole_norm is none
  } else {
    result.camps_norm == Norm.of(result.levels.values(), rules.margin(measure))
      and result.whole_norm == WholeNorm.of(result.levels.values(), rules.margin(measure))
  }

  var levels = Map<WorkerId, Level>()
  for id, reading in readings {
    invariant levels.size + _rest.size() <= readings.size
    invariant every done, _ in levels { not _rest.has(done) }
    invariant levels.size == readings.count(
      (other, its) => not _rest.has(other) and its.age >= rules.warm_up and its.has(measure)
    )

    if reading.is_warm(rules) and reading.level(measure) is some(level) { levels[id] = level }
  }

  if levels.size <= rules.min_peers {
    return Comparison { levels, camps_norm: none, whole_norm: none }
  }

  camps_norm = Norm.of(levels.values(), rules.margin(measure))
  whole_norm = WholeNorm.of(levels.values(), rules.margin(measure))
  Comparison { levels, camps_norm, whole_norm }
}

pub fn Comparison.norm_in(self, view: View) -> Norm? {
  if view is :whole { (try @whole_norm).as_norm() } else { @camps_norm }
}

// Returns none if the worker wasn't compared.
pub fn Comparison.position(self, id: WorkerId, view: View = :camps) -> Position? {
  (try @norm_in(view)).position(try @levels.get(id))
}

pub fn Comparison.is_odd(self, id: WorkerId, view: View) -> Bool {
  @position(id, view)?.is_odd == true
}

// True if the group is spread so widely that even a worker at zero wouldn't be odd in it.
pub fn Comparison.is_too_uneven(self, measure: Measure, rules: Rules) -> Bool {
  measure.is_steady()
    and @whole_norm is some(WholeNorm { median, tolerance })
    and tolerance > rules.margin(measure).noise
    and tolerance >= median
}

// Each view finds less than half of the group odd, but the two together may find more.
pub fn Comparison.are_most_normal_in_both(self) -> Bool {
  2 * @levels.keys().count(id => @is_odd(id, :camps) or @is_odd(id, :whole)) < @levels.size
}

// Returns the workers that have this position, in order of process ID.
pub fn Comparison.workers_in(self, position: Position) -> List<WorkerId> {
  claim every id: WorkerId { result.has(id) == (@position(id) == position) }
  claim every i in 1..result.size { result[i - 1] < result[i] }

  @levels.keys().filter(id => @position(id) == position).sorted()
}
