// What is normal for a group, in one measurement and one window. The group sets its own limits: a
// worker is odd if it's much further from the median than most of the others are.

// One worker's value of a measurement. The limit is Linux's whole address space, in bytes.
pub type Level = Int where 0 <= it <= 1 << 56

// How far from the median counts as far.
pub data Margin {
  spreads: Spreads,  // this many times the distance within which most of the group lies
  noise: Level,      // and more than this, so that a very even group may still differ by a hair
}

pub type Spreads = Int where 1 <= it <= 100

// Where a worker stands in its group.
pub type Position = usual | below | above

// The levels that are no further than `tolerance` from the median.
pub data Norm { median: Level, tolerance: Int }

// Of two middle levels this is the lower, so it's always a level that some worker has.
fn median_of(sorted: [Level]) -> Level {
  require sorted.size > 0

  sorted[(sorted.size - 1) / 2]
}

fn distance(a: Level, b: Level) -> Level { (a - b).abs() }

// The least distance from the median that takes in more than half of the levels.
fn spread_of(sorted: [Level]) -> Level {
  require sorted.size > 0

  median = median_of(sorted)
  sorted.map(level => distance(level, median)).sorted()[sorted.size / 2]
}

pub fn Norm.of(levels: [Level], margin: Margin) -> Norm {
  require levels.size > 0

  sorted = levels.sorted()
  tolerance = max(margin.spreads * spread_of(sorted), margin.noise)
  Norm { median: median_of(sorted), tolerance }
}

pub fn Norm.position(self, level: Level) -> Position {
  if distance(level, @median) <= @tolerance { return :usual }
  if level < @median { :below } else { :above }
}
