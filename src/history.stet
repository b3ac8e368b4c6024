// Looks over the latest windows of one measurement for differences that have lasted.
part history_laws

import ./comparison { Comparison }
import ./findings { Camp, Outlier, Split, Unevenness }
import ./measure { Measure }
import ./norm { Position, View }
import ./reading { Readings }
import ./rules { Rules }
import ./worker_id { WorkerId }

// Which views of the group can flag a worker now. While camps are reported as a split, their
// members aren't blamed. At any other time, camps mustn't hide a worker that stays far from the
// whole group's median.
pub type Basis =
  | too_few_windows  // neither, until there have been `persist` windows
  | lasting_split    // only the camps' view, and the split is reported
  | both_views
  | whole_view  // only this one, since the two together find half of the group odd

pub type History {
  pub readonly measure: Measure,
  pub readonly rules: Rules,
  pub readonly recent: List<Comparison> = [],  // the last `rules.persist` windows, oldest first
  pub readonly basis: Basis = :too_few_windows,
}
  claim @basis == basis_of(@recent, @rules)
  claim @recent.size <= @rules.persist
  claim every window in @recent {
    (window.camps_norm is not none) == (window.levels.size - 1 >= @rules.min_peers)
      and (window.whole_norm is none) == (window.camps_norm is none)
  }

pub fn History.new(measure: Measure, rules: Rules) -> History { History { measure, rules } }

pub fn History.add(edit self, readings: Readings) {
  // No window is skipped or counted twice.
  claim @recent.size == min((old @recent).size + 1, @rules.persist)
  claim identical(@recent[..@recent.size - 1], (old @recent).last_items(@recent.size - 1))
  claim identical(@recent[@recent.size - 1], Comparison.of(readings, @measure, @rules))

  if @recent.size == @rules.persist { _ = @recent.remove(0) }
  @recent.push(Comparison.of(readings, @measure, @rules))
  @basis = basis_of(@recent, @rules)
}

fn basis_of(windows: [Comparison], rules: Rules) -> Basis {
  if windows.size < rules.persist { return :too_few_windows }
  if has_split_lasted(windows) { return :lasting_split }
  if windows[windows.size - 1].are_most_normal_in_both() { :both_views } else { :whole_view }
}

pub spec fn History.has_been(self, worker: WorkerId, position: Position, view: View) -> Bool {
  @recent.size == @rules.persist
    and every window in @recent { window.position(worker, view) == position }
}

pub spec fn History.has_been_odd(self, worker: WorkerId, view: View) -> Bool {
  @has_been(worker, :below, view)
    or @has_been(worker, :between, view)
    or @has_been(worker, :above, view)
}

// The view that a worker is judged in. Where both count, the whole group's comes first.
pub spec fn History.view_of(self, worker: WorkerId) -> View {
  match @basis {
    :lasting_split => :camps
    :both_views => if @has_been_odd(worker, :whole) { :whole } else { :camps }
    :whole_view | :too_few_windows => :whole
  }
}

pub spec fn History.flags(self, worker: WorkerId, position: Position) -> Bool {
  position.is_odd and @has_been(worker, position, @view_of(worker))
}

// True if the worker took part, with enough peers, in each of the last `persist` windows.
pub spec fn History.was_compared(self, worker: WorkerId) -> Bool {
  @recent.size == @rules.persist and every window in @recent {
    window.levels.has(worker) and window.levels.size - 1 >= @rules.min_peers
  }
}

// Returns none unless the worker is flagged.
pub fn History.outlier(self, worker: WorkerId) -> Outlier? {
  claim result == @outlier_in(@view_of(worker), worker)

  // The harm: one bad moment, or a comparison with a handful, gets a worker blamed.
  claim if result is not none { @recent.size >= 2 and @was_compared(worker) }

  // Nor is it blamed for being in one of two camps that are reported as a split.
  claim if result is not none and @has_lasting_split() {
    @recent[@recent.size - 1].is_odd(worker, :camps)
  }

  match @basis {
    :too_few_windows => none
    :lasting_split => @outlier_in(:camps, worker)
    :both_views => @outlier_in(:whole, worker) else @outlier_in(:camps, worker)
    :whole_view => @outlier_in(:whole, worker)
  }
}

fn History.outlier_in(self, view: View, worker: WorkerId) -> Outlier? {
  claim (result is not none) == @has_been_odd(worker, view)
  claim if result is some(found) {
    found.worker == worker and @has_been(worker, found.position, view)
  }

  claim if result is some(found) {
    now = @recent[@recent.size - 1]
    found.measure == @measure
      and found.position.is_odd
      and now.levels.get(worker) == found.level
      and now.norm_in(view)?.center == found.center
  }

  if @recent.size < @rules.persist { return none }

  latest = @recent[@recent.size - 1]
  norm = try latest.norm_in(view)
  level = try latest.levels.get(worker)
  position = norm.position(level)
  if not position.is_odd or @recent.any(window => window.position(worker, view) != position) {
    return none
  }

  Outlier { worker, measure: @measure, position, level, center: norm.center }
}

spec fn has_kept_to(worker: WorkerId, side: [Position], windows: [Comparison]) -> Bool {
  every window in windows {
    window.position(worker) is some(position) and side.has(position)
  }
}

// True if over half of these workers were on this side in every one of the windows.
spec fn have_kept_to(workers: [WorkerId], side: [Position], windows: [Comparison]) -> Bool {
  workers.size < 2 * workers.count(worker => has_kept_to(worker, side, windows))
}

// True if the latest window has two camps, and most of the smaller has kept to its side all
// through.
spec fn has_lasting_camp(windows: [Comparison]) -> Bool {
  latest = windows.last() else return false
  lower = latest.workers_in(:low_camp)
  upper = latest.workers_in(:high_camp)
  latest.camps_norm?.center is some(:two(_, _))
    and if upper.size < lower.size {
      have_kept_to(upper, [:high_camp, :above], windows)
    } else {
      have_kept_to(lower, [:low_camp, :below], windows)
    }
}

pub spec fn History.has_lasting_split(self) -> Bool {
  @recent.size >= @rules.persist and has_lasting_camp(@recent)
}

// Returns none unless a split is to be reported.
pub fn History.split(self) -> Split? {
  claim (result is not none) == @has_lasting_split()
  claim if result is some(found) {
    found.measure == @measure
      and @recent.last() is some(now)
      and now.camps_norm?.center == :two(found.low.median, found.high.median)
      and found.low.workers == now.workers_in(:low_camp)
      and found.high.workers == now.workers_in(:high_camp)
  }

  if @basis is not :lasting_split { return none }

  latest = @recent[@recent.size - 1]
  some(:two(low, high)) = latest.camps_norm?.center else panic("a split has two camps")
  Split {
    measure: @measure,
    low: Camp { median: low, workers: latest.workers_in(:low_camp) },
    high: Camp { median: high, workers: latest.workers_in(:high_camp) },
  }
}

// True if the group is split in the latest window, and most of the smaller camp has been on that
// side all along. Workers that only take turns at being busy form two camps in every window, but
// not the same two.
fn has_split_lasted(windows: [Comparison]) -> Bool {
  claim result == has_lasting_camp(windows)

  latest = windows.last() else return false
  if latest.camps_norm?.center is not some(:two(_, _)) { return false }

  low = latest.workers_in(:low_camp)
  high = latest.workers_in(:high_camp)
  if low.size <= high.size {
    have_stayed(low, [:low_camp, :below], windows)
  } else {
    have_stayed(high, [:high_camp, :above], windows)
  }
}

// A side includes its outliers, or a faction that's a camp in one window and a few odd workers in
// the next would never be reported as either.
fn have_stayed(workers: [WorkerId], side: [Position], windows: [Comparison]) -> Bool {
  claim result == have_kept_to(workers, side, windows)

  stayed = workers.count(worker => {
    windows.all(window => window.position(worker) is some(position) and side.has(position))
  })

  2 * stayed > workers.size
}

// True if the worker has been compared for long enough that it could have been flagged.
pub fn History.has_judged(self, worker: WorkerId) -> Bool {
  claim result == @was_compared(worker)

  @recent.size == @rules.persist and @recent.all(window => window.position(worker) is not none)
}

// Returns none unless the latest window is too uneven.
pub fn History.unevenness(self) -> Unevenness? {
  claim (result is not none) == @was_too_uneven(0)
  claim if result is some(found) {
    now = @recent[@recent.size - 1]
    found.measure == @measure
      and now.whole_norm?.median == found.median
      and (any _, level in now.levels { level == found.lowest })
      and (any _, level in now.levels { level == found.highest })
      and every _, level in now.levels { found.lowest <= level <= found.highest }
  }

  latest = try @recent.last()
  if not latest.is_too_uneven(@measure, @rules) { return none }

  median = (try latest.whole_norm).median
  levels = latest.levels.values()
  Unevenness { measure: @measure, lowest: try levels.min(), highest: try levels.max(), median }
}

// True if the window that many before the latest was too uneven.
pub fn History.was_too_uneven(self, ago: Int) -> Bool {
  0 <= ago < @recent.size and @recent[@recent.size - 1 - ago].is_too_uneven(@measure, @rules)
}
