import ./made_up { bloated, faulting, group, idle, worker }
import ./norm

const eight = group(List.filled(8, 500))

fn giving(outliers: [Outlier]) -> Findings { Findings { outliers } }

// Has an X for each window in which a flag is up, if it's given in those that `given` marks so.
fn marks(windows: HoldCount, given: Str) -> Text {
  var hold = Hold.new(windows)
  given.bytes
    .map(mark => {
      found = giving(if mark == 'X' { [idle(1)] } else { [] })
      if hold.apply(found, eight).outliers.is_empty() { "." } else { "X" }
    })
    .join("")
}

expect marks(0, ".XX..X...") == ".XX..X..."
expect marks(1, ".XX..X...") == ".XXX.XX.."
expect marks(2, ".XX..X...") == ".XXXXXXX."
expect marks(3, ".X.X.....") == ".XXXXXX.."
expect marks(Int.max_value(), ".X.......") == ".XXXXXXXX"

test "a held flag has the last reading that was given, on either side" {
  later = each(idle(1, level: 30), Outlier { ..idle(1, level: 990), position: :above })
  var hold = Hold.new(5)
  _ = hold.apply(giving([idle(1)]), eight)
  expect hold.apply(giving([]), eight) == giving([idle(1)])
  expect hold.apply(giving([later]), eight) == giving([later])
  expect hold.apply(giving([]), eight) == giving([later])
}

test "held flags are listed among the rest, by worker and then by measurement" {
  in_pipe = Outlier { ..idle(2), measure: :place("pipe") }
  in_lock = Outlier { ..idle(2), measure: :place("__lock") }
  var hold = Hold.new(5), readings = eight
  for _, edit reading in readings {
    reading.levels[:memory] = 1 << 20
    reading.places = Map<Text, norm.Level>()
  }

  _ = hold.apply(giving([idle(2), in_lock, idle(3)]), readings)
  expect hold.apply(giving([idle(1), bloated(2), in_pipe]), readings)
    == giving([idle(1), idle(2), bloated(2), in_lock, in_pipe, idle(3)])
}

test "a worker that ends loses its flags, and doesn't pass them on with its process ID" {
  var hold = Hold.new(5), later = eight
  _ = hold.apply(giving([idle(1), idle(2)]), eight)
  _ = later.swap_remove(worker(1))
  later[comparison.WorkerId { pid: 1, start_tick: 7 }] = eight[worker(1)]
  expect hold.apply(giving([]), later) == giving([idle(2)])
}

test "a split isn't held" {
  var hold = Hold.new(5)
  _ = hold.apply(Findings { outliers: [idle(1)], splits: [faulting()] }, eight)
  expect hold.apply(giving([]), eight) == giving([idle(1)])
}
