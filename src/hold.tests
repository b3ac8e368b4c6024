import ./made_up { bloated, faulting, group, idle, rules, waiting_in, worker }
import ./norm

const eight = group(List.filled(8, 500))

fn giving(outliers: [Outlier]) -> Findings { Findings { outliers } }

// Has an X for each window in which a flag is up, if it's given in those that `given` marks so.
fn marks(windows: HoldCount, given: Str) -> Text {
  var hold = Hold.new(windows, rules)
  given.bytes
    .map(mark => {
      found = giving(if mark == 'X' { [idle(1)] } else { [] })
      if hold.apply(found, eight).outliers.is_empty() { "." } else { "X" }
    })
    .join("")
}

expect marks(0, ".XX..X...") == ".XX..X..."
expect marks(1, ".XX..X...") == ".XXX.XX.."
expect marks(2, ".XX..X...") == ".XXXXXXX."
expect marks(3, ".X.X.....") == ".XXXXXX.."
expect marks(Int.max_value(), ".X.......") == ".XXXXXXXX"

test "a held flag has the last reading that was given, on either side" {
  later = each(idle(1, level: 30), Outlier { ..idle(1, level: 990), position: :above })
  var hold = Hold.new(5, rules)
  _ = hold.apply(giving([idle(1)]), eight)
  expect hold.apply(giving([]), eight) == giving([idle(1)])
  expect hold.apply(giving([later]), eight) == giving([later])
  expect hold.apply(giving([]), eight) == giving([later])
}

test "held flags are listed among the rest, by worker and then by measurement" {
  in_pipe = Outlier { ..idle(2), measure: :place("pipe") }
  in_lock = Outlier { ..idle(2), measure: :place("__lock") }
  var hold = Hold.new(5, rules), readings = eight
  for _, edit reading in readings {
    reading.levels[:memory] = 1 << 20
    reading.places = Map<Text, norm.Level>()
  }

  _ = hold.apply(giving([idle(2), in_lock, idle(3)]), readings)
  expect hold.apply(giving([idle(1), bloated(2), in_pipe]), readings)
    == giving([idle(1), idle(2), bloated(2), in_lock, in_pipe, idle(3)])
}

test "a worker that ends loses its flags, and doesn't pass them on with its process ID" {
  var hold = Hold.new(5, rules), later = eight
  _ = hold.apply(giving([idle(1), idle(2)]), eight)
  _ = later.swap_remove(worker(1))
  later[comparison.WorkerId { pid: 1, start_tick: 7 }] = eight[worker(1)]
  expect hold.apply(giving([]), later) == giving([idle(2)])
}

test "a split isn't held" {
  var hold = Hold.new(5, rules)
  _ = hold.apply(Findings { outliers: [idle(1)], splits: [faulting()] }, eight)
  expect hold.apply(giving([]), eight) == giving([idle(1)])
}

// The workers that are flagged after each window, if the detector gives these in turn.
fn flagged_in_turn(windows: [(List<Int>, Size)]) -> List<List<Int>> {
  var hold = Hold.new(9, rules)
  windows.map(((given, size)) => {
    found = hold.apply(giving(given.map(pid => idle(pid))), group(List.filled(size, 500)))
    found.outliers.map(one => one.worker.pid)
  })
}

test "the oldest flags come down before half of the group is flagged, and stay down" {
  expect flagged_in_turn([([3], 8), ([1], 8), ([4], 8), ([2], 8), ([], 9), ([5], 9)])
    == [[3], [1, 3], [1, 3, 4], [1, 2, 4], [1, 2, 4], [1, 2, 4, 5]]
}

test "of flags that are equally old, the highest process ID comes down first" {
  expect flagged_in_turn([([1, 2, 3], 8), ([4], 8)]) == [[1, 2, 3], [1, 2, 4]]
}

test "a group that shrinks has room for fewer flags, and for none once the peers are too few" {
  expect flagged_in_turn([([1, 2, 3], 7), ([], 6), ([], 5), ([], 4), ([], 8)])
    == [[1, 2, 3], [1, 2], [1, 2], [], []]
}

test "a flag comes down if its worker is in a camp of a split by the same measurement" {
  var hold = Hold.new(5, rules)
  _ = hold.apply(giving([idle(1), idle(2), idle(7)]), eight)
  expect hold.apply(Findings { splits: [faulting()] }, eight).outliers
    == [idle(1), idle(2), idle(7)]

  split = history.Split { ..faulting(), measure: :counter(:processor) }
  expect hold.apply(Findings { splits: [split] }, eight).outliers == [idle(7)]
}

test "a flag by a place outlasts the place, but comes down once its worker is hidden" {
  asleep = Outlier { ..idle(1), measure: :place("sleep") }
  running = waiting_in(["0", "0", "0", "0", "0", "0"])
  var hold = Hold.new(5, rules)
  _ = hold.apply(giving([idle(1), asleep]), running)
  expect hold.apply(giving([]), running) == giving([idle(1), asleep])
  expect hold.apply(giving([]), waiting_in(["?", "0", "0", "0", "0", "0"])) == giving([idle(1)])
  expect hold.apply(giving([]), running) == giving([idle(1)])
}

test "a flag stays up while its counter can't be read, but not on a worker that's young" {
  var hold = Hold.new(5, rules), readings = group(List.filled(5, 500))
  _ = hold.apply(giving([idle(1)]), readings)
  readings[worker(1)].levels.clear()
  expect hold.apply(giving([]), readings) == giving([idle(1)])

  readings[worker(1)].age = 29s
  expect hold.apply(giving([]), readings) == giving([])
}
