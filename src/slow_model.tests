// A slow version of the rules in NOTES.md. It has its own margins and calls none of the program's
// functions, so that a slip there isn't repeated here.
import ./findings { Camp, Findings, Outlier, Split, Stretch, Unevenness }
import ./measure { Counter, Measure }
import ./norm { Center, Level, Position }
import ./reading { Readings }
import ./rules { Rules }
import ./summary { Verdict }
import ./worker_id { WorkerId }

// For a window of a second or more, with no looks.
pub table noise_floor(measure: Measure) -> Int {
  :counter(:processor)          => 5 * 10  // in thousandths of a core
  :counter(:reads)              => 64 * 1024
  :counter(:disk_reads)         => 256 * 1024
  :counter(:minor_faults)       => 500
  :counter(:major_faults)       => 5
  :counter(:memory)             => 16 * 1024 * 1024
  :counter(:voluntary_switches) => 20
  :counter(:forced_switches)    => 50
  :place(_)                     => 25 * 10  // in thousandths of the looks
}

pub fn spreads(measure: Measure) -> Int {
  if measure is :counter(:memory) { 12 } else { 5 }
}

pub fn floor_in(rules: Rules, measure: Measure) -> Int {
  if measure is :counter(:memory) { return noise_floor(measure) }
  caused = if measure is :counter(:forced_switches) { 5 * rules.looks } else { 0 }
  noise_floor(measure) * 1000 / min(rules.window.ms(), 1000)
    + caused * 1_000_000 / rules.window.micros()
}

const counters = Counter.all.map(counter => Measure.counter(counter))

// The levels of the workers that have warmed up, and can be measured.
fn warm_levels(readings: Readings, measure: Measure, rules: Rules) -> Map<WorkerId, Level> {
  var levels = Map<WorkerId, Level>()
  for id, reading in readings {
    if reading.age < rules.warm_up { continue }
    levels[id] = match measure {
      :counter(counter) => reading.levels.get(counter) else continue
      :place(name) => (reading.places else continue).get(name) else 0
    }
  }

  levels
}

// The nth least of some numbers, found by counting.
fn nth(numbers: [Level], n: Int) -> Level {
  numbers.filter(x => numbers.count(y => y <= x) > n).min() else panic("n is in range")
}

fn median(levels: [Level]) -> Level { nth(levels, (levels.size - 1) / 2) }

fn tolerance(levels: [Level], measure: Measure, rules: Rules) -> Int {
  middle = median(levels)
  spread = nth(levels.map(level => Level((level - middle).abs())), levels.size / 2)
  max(spreads(measure) * spread, floor_in(rules, measure))
}

data Shape { center: Center, tolerance: Int }

fn Shape.position(self, level: Level) -> Position {
  (low, high) = match @center {
    :one(middle) => (middle, middle)
    :two(low, high) => (low, high)
  }

  if level < low - @tolerance { return :below }
  if level > high + @tolerance { return :above }
  if @center is :one(_) { return :usual }
  if low + @tolerance < level < high - @tolerance { return :between }
  if 2 * level <= low + high { :low_camp } else { :high_camp }
}

fn is_camp(members: Int, group: Int) -> Bool { members >= 3 and 4 * members >= group }

fn two_camps(levels: [Level], measure: Measure, rules: Rules) -> Shape? {
  // A cut has the top of the low camp, and the bottom of the high one.
  cuts = levels
    .filter(top => is_camp(levels.count(level => level <= top), levels.size))
    .filter(top => is_camp(levels.count(level => level > top), levels.size))
    .map(top => (top, nth(levels, levels.count(level => level <= top))))
  (top, bottom) = try cuts.min_by(((top, bottom)) => (top - bottom, top))
  low = levels.filter(level => level <= top)
  high = levels.filter(level => level >= bottom)
  var shape = Shape {
    center: :two(median(low), median(high)),
    tolerance: max(tolerance(low, measure, rules), tolerance(high, measure, rules)),
  }

  strayed = [low, high].flat_map(camp => camp.map(level => (level - median(camp)).abs()))
  if levels.size == 6 and strayed.all(far => spreads(measure) * far < bottom - top) {
    for far in strayed { shape.tolerance = max(shape.tolerance, far) }
  }

  are_apart = median(high) - median(low) > shape.tolerance and 2 * (bottom - top) > shape.tolerance
  are_large = [Position.low_camp, :high_camp].all(camp => {
    is_camp(levels.count(level => shape.position(level) == camp), levels.size)
  })

  if are_apart and are_large { shape } else { none }
}

// One measurement in one window. It's empty if the workers were too few to compare.
data View { center: Center? = none, positions: Map<WorkerId, Position> = Map() }

fn view(readings: Readings, measure: Measure, rules: Rules, sees_camps: Bool) -> View {
  warm = warm_levels(readings, measure, rules)
  if warm.size - 1 < rules.min_peers { return View {} }

  levels = warm.values()
  camps = if sees_camps { two_camps(levels, measure, rules) } else { none }
  shape = camps
    else Shape { center: :one(median(levels)), tolerance: tolerance(levels, measure, rules) }
  positions = warm.map((id, level) => (id, shape.position(level)))
  View { center: shape.center, positions: Map.of_pairs(positions) }
}

// How many windows in a row, up to the latest, the worker has had one of these positions.
fn streak(views: [View], id: WorkerId, positions: [Position]) -> Int {
  broken = views.find_last_where(seen => not positions.any(one => seen.positions.get(id) == one))
  views.size - 1 - (broken else -1)
}

fn outlier(views: [View], now: Readings, id: WorkerId, measure: Measure, rules: Rules) -> Outlier? {
  position = try [Position.below, :between, :above].first_where(
    side => streak(views, id, [side]) >= rules.persist
  )
  center = try views[views.size - 1].center
  Outlier { worker: id, measure, position, level: warm_levels(now, measure, rules)[id], center }
}

// True if the latest window has two camps, and the smaller has mostly been on its side.
fn has_lasted(views: [View], rules: Rules) -> Bool {
  seen = views[views.size - 1]
  low = seen.positions.keys().filter(id => seen.positions[id] == :low_camp)
  high = seen.positions.keys().filter(id => seen.positions[id] == :high_camp)
  streaks = if high.size < low.size {
    high.map(id => streak(views, id, [:high_camp, :above]))
  } else {
    low.map(id => streak(views, id, [:low_camp, :below]))
  }

  streaks.count(n => n >= rules.persist) > streaks.count(n => n < rules.persist)
}

// `views` see a measurement's camps, and `wholes` are the same windows without them.
fn flag(
  views: [View],
  wholes: [View],
  now: Readings,
  id: WorkerId,
  measure: Measure,
  rules: Rules,
) -> Outlier? {
  by_camps = outlier(views, now, id, measure, rules)
  by_whole = outlier(wholes, now, id, measure, rules)
  if by_camps == by_whole { return by_camps }
  if has_lasted(views, rules) { return by_camps }

  compared = views[views.size - 1].positions.keys()
  normal = compared.count(other => {
    streak(views, other, [:usual, :low_camp, :high_camp]) > 0
      and streak(wholes, other, [:usual]) > 0
  })

  if by_whole is none and normal > compared.size - normal { by_camps } else { by_whole }
}

fn split(views: [View], workers: [WorkerId], measure: Measure, rules: Rules) -> Split? {
  latest = views[views.size - 1]
  :two(low_median, high_median) = try latest.center else return none
  if not has_lasted(views, rules) { return none }

  low = workers.filter(id => latest.positions.get(id) == :low_camp)
  high = workers.filter(id => latest.positions.get(id) == :high_camp)
  Split {
    measure,
    low: Camp { median: low_median, workers: low },
    high: Camp { median: high_median, workers: high },
  }
}

fn unevenness(readings: Readings, rules: Rules) -> List<Unevenness> {
  [Counter.processor, :reads, :memory].filter_map(counter => {
    measure = Measure.counter(counter)
    levels = warm_levels(readings, measure, rules).values()
    if levels.size - 1 < rules.min_peers { return none }

    wide = tolerance(levels, measure, rules)
    if wide <= floor_in(rules, measure) or wide < median(levels) { return none }
    Unevenness {
      measure,
      lowest: nth(levels, 0),
      highest: nth(levels, levels.size - 1),
      median: median(levels),
    }
  })
}

fn stretch(are_uneven: [Bool], rules: Rules) -> Stretch {
  latest = are_uneven.last_items(rules.persist)
  if not latest.has(true) { return :even }
  if latest.size == rules.persist and not latest.has(false) { :uneven } else { :mixed }
}

// Every place of the whole run is measured in every window, even before anybody is found there.
fn places_of(windows: [Readings]) -> List<Measure> {
  names = windows.flat_map(now => now.values().flat_map(reading => reading.places?.keys() else []))
  Set.of(names).keys().sorted_by(name => copy name.bytes).map(name => Measure.place(name))
}

// What should be found after each of these windows.
pub fn findings_of(windows: [Readings], rules: Rules) -> List<Findings> {
  measures = counters + places_of(windows)
  var views = Map.of(measures, measure => (measure, List<View>()))
  var wholes = Map.of(measures, measure => (measure, List<View>()))
  var are_uneven = List<Bool>()
  windows.map(now => {
    uneven = unevenness(now, rules)
    are_uneven.push(not uneven.is_empty())
    for measure, edit seen in views { seen.push(view(now, measure, rules, sees_camps: true)) }
    for measure, edit seen in wholes { seen.push(view(now, measure, rules, sees_camps: false)) }
    workers = now.keys().sorted_by(id => (id.pid, id.start_tick))
    Findings {
      workers: now.size,
      warming_up: now.count((_, reading) => reading.age < rules.warm_up),
      judged_workers: workers.count(id => {
        counters.any(measure => streak(views[measure], id, Position.all) >= rules.persist)
      }),
      outliers: workers.flat_map(id => {
        measures.filter_map(
          measure => flag(views[measure], wholes[measure], now, id, measure, rules)
        )
      }),
      splits: measures.filter_map(measure => split(views[measure], workers, measure, rules)),
      uneven,
      stretch: stretch(are_uneven, rules),
    }
  })
}

fn flag_in(found: Findings, id: WorkerId, measure: Measure) -> Outlier? {
  found.outliers.first_where(one => one.worker == id and one.measure == measure)
}

// True if a rule that always holds forbids this flag, whatever other flags are up.
fn is_ruled_out(
  id: WorkerId,
  measure: Measure,
  now: Readings,
  found: Findings,
  rules: Rules,
) -> Bool {
  reading = now.get(id) else return true
  reading.age < rules.warm_up
    or warm_levels(now, measure, rules).count((other, _) => other != id) < rules.min_peers
    or (measure is :place(_) and reading.places is none)
    or found.splits.any(split => {
      split.measure == measure and (split.low.workers.has(id) or split.high.workers.has(id))
    })
}

// What should be reported after each of these windows, with this value of --hold.
pub fn held_findings_of(windows: [Readings], rules: Rules, hold: Int) -> List<Findings> {
  given = findings_of(windows, rules)
  measures = counters + places_of(windows)
  var reported = List<Findings>()
  for at, now in windows {
    workers = now.keys().sorted_by(id => (id.pid, id.start_tick))
    var up = copy given[at]
    for then in reverse max(at - hold, 0)..at {
      for one in given[then].outliers {
        Outlier { worker, measure, .. } = one
        if given[then + 1..at + 1].all(later => flag_in(later, worker, measure) is none)
            and flag_in(reported[at - 1], worker, measure) is not none
            and not is_ruled_out(worker, measure, now, given[at], rules)
            and 2 * (up.outliers.count(other => other.measure == measure) + 1)
              < warm_levels(now, measure, rules).size {
          up.outliers.push(one)
        }
      }
    }

    outliers = workers.flat_map(id => measures.filter_map(measure => flag_in(up, id, measure)))
    reported.push(Findings { ..up, outliers })
  }

  reported
}

pub fn verdict_of(windows: [Readings], rules: Rules) -> Verdict {
  found = findings_of(windows, rules)
  if found.any(one => one.outliers.size + one.splits.size > 0) { return :different }
  if found.all(one => one.judged_workers == 0) { return :unknown }

  stretches =
    List.filled_by(found.size - rules.persist + 1, at => copy found[at..at + rules.persist])
  has_lasted = stretches.any(each => each.all(one => one.uneven.size > 0))
  was_never_clear = stretches
    .filter(each => each[rules.persist - 1].judged_workers > 0)
    .all(each => each.any(one => one.uneven.size > 0))
  if has_lasted or was_never_clear { :uneven } else { :alike }
}

// How many windows lie in some stretch that an all-clear could rest on.
pub fn judged_windows(windows: [Readings], rules: Rules) -> Int {
  found = findings_of(windows, rules)
  var covered = Set<Int>()
  for end in rules.persist..=found.size {
    start = end - rules.persist
    if found[end - 1].judged_workers > 0 and found[start..end].all(one => one.uneven.is_empty()) {
      for window in start..end { covered.add(window) }
    }
  }

  covered.size
}
