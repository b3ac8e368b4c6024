// What is normal for a group, in one measurement and one window. The group sets its own limits: a
// worker is odd if it's much further from the median than most of the others are.
part norm_laws

// One worker's value of a measurement. The limit is Linux's whole address space, in bytes.
pub type Level = Int where 0 <= it <= 1 << 56

// How far from the median counts as far.
pub data Margin {
  spreads: Spreads,  // this many times the distance within which most of the group lies
  noise: Level,      // and more than this, so that a very even group may still differ by a hair
}

pub type Spreads = Int where 1 <= it <= 100

// Where a worker stands in its group. In a group that has split, it's odd if it fits neither camp.
pub table Position | is_odd: Bool {
  usual            | false
  low_camp         | false
  high_camp        | false
  below            | true
  between          | true
  above            | true
}

// The median of the whole group, or the medians of its two camps.
pub type Center = one(median: Level) | two(low: Level, high: Level)

// A group can be seen as its two camps, if it has them, or always as one whole.
pub type View = camps | whole

// A level is normal if it's no further than `tolerance` from a median.
pub data Norm { center: Center, tolerance: Int }

// The norm of a group that's seen as one whole, and so has no camps.
pub data WholeNorm { median: Level, tolerance: Int }

pub fn WholeNorm.as_norm(self) -> Norm { Norm { center: :one(@median), tolerance: @tolerance } }

// Of two middle levels this is the lower, so it's always a level that some worker has.
fn median_of(sorted: [Level]) -> Level {
  require sorted.size > 0

  sorted[(sorted.size - 1) / 2]
}

fn distance(a: Level, b: Level) -> Level { (a - b).abs() }

// The least distance from the median that takes in more than half of the levels.
fn spread_of(sorted: [Level]) -> Level {
  require sorted.size > 0

  median = median_of(sorted)
  sorted.map(level => distance(level, median)).sorted()[sorted.size / 2]
}

fn tolerance_of(sorted: [Level], margin: Margin) -> Int {
  require sorted.size > 0

  max(margin.spreads * spread_of(sorted), margin.noise)
}

// Fewer workers than this are outliers, and not a camp.
fn smallest_camp(group_size: Size) -> Size { max(3, group_size.ceil_div(4)) }

spec fn is_first_widest(sorted: [Level], from: Int, to: Int, at: Int) -> Bool {
  0 < from <= at < to <= sorted.size
    and every i in from..to { sorted[i] - sorted[i - 1] <= sorted[at] - sorted[at - 1] }
    and every i in from..at { sorted[i] - sorted[i - 1] < sorted[at] - sorted[at - 1] }
}

// Returns the index just after the widest gap that leaves at least `least` levels on each side.
fn widest_gap(sorted: [Level], least: Size) -> Size {
  require 0 < least <= sorted.size - least

  claim is_first_widest(sorted, least, sorted.size - least + 1, result)

  var widest = least
  for at in least + 1..sorted.size - least + 1 {
    if sorted[at] - sorted[at - 1] > sorted[widest] - sorted[widest - 1] { widest = at }
  }

  widest
}

// The distance from the median that takes in all of the levels.
fn reach_of(sorted: [Level]) -> Level {
  require sorted.size > 0

  median = median_of(sorted)
  max(distance(sorted[0], median), distance(sorted[sorted.size - 1], median))
}

// The norm of a group whose high camp begins at this index. The wider camp sets the tolerance, so
// that a busy camp isn't held to the evenness of an idle one.
fn camps_at(sorted: [Level], at: Size, margin: Margin) -> Norm {
  require 0 < at < sorted.size

  var tolerance = max(tolerance_of(sorted[..at], margin), tolerance_of(sorted[at..], margin))

  // If the camps need every worker, one stray would leave two halves that are too small for camps
  // and too large for outliers. So halves that are far apart take in their strays.
  reach = max(reach_of(sorted[..at]), reach_of(sorted[at..]))
  needs_all = sorted.size == 2 * smallest_camp(sorted.size)
  if needs_all and sorted[at] - sorted[at - 1] > margin.spreads * reach {
    tolerance = max(tolerance, reach)
  }

  Norm { center: :two(median_of(sorted[..at]), median_of(sorted[at..])), tolerance }
}

// Returns none unless the levels form two camps, with clear space between them.
fn split_norm(sorted: [Level], margin: Margin) -> Norm? {
  least = smallest_camp(sorted.size)
  if sorted.size < 2 * least { return none }

  at = widest_gap(sorted, least)
  norm = camps_at(sorted, at, margin)
  is_split = median_of(sorted[at..]) - median_of(sorted[..at]) > norm.tolerance
    and 2 * (sorted[at] - sorted[at - 1]) > norm.tolerance
    and sorted.count(level => norm.position(level) == :low_camp) >= least
    and sorted.count(level => norm.position(level) == :high_camp) >= least
  if is_split { norm } else { none }
}

fn whole_norm_of(sorted: [Level], margin: Margin) -> WholeNorm {
  require sorted.size > 0

  WholeNorm { median: median_of(sorted), tolerance: tolerance_of(sorted, margin) }
}

pub fn WholeNorm.of(levels: [Level], margin: Margin) -> WholeNorm {
  require levels.size > 0

  whole_norm_of(levels.sorted(), margin)
}

// The camps' view. If the group has no camps, that's the same as the whole view.
pub fn Norm.of(levels: [Level], margin: Margin) -> Norm {
  require levels.size > 0

  sorted = levels.sorted()
  split_norm(sorted, margin) else whole_norm_of(sorted, margin).as_norm()
}

pub fn Norm.position(self, level: Level) -> Position {
  match @center {
    :one(median) => {
      if distance(level, median) <= @tolerance { return :usual }
      if level < median { :below } else { :above }
    }
    :two(low, high) => {
      from_low = distance(level, low)
      from_high = distance(level, high)
      if min(from_low, from_high) <= @tolerance {
        return if from_low <= from_high { :low_camp } else { :high_camp }
      }

      if level < low { :below } else if level > high { :above } else { :between }
    }
  }
}
