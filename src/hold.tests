import random
import ./detector { Detector }
import ./findings { Split }
import ./made_up { bloated, faulting, group, idle, usual_rules, waiting_in, worker }
import ./norm
import ./slow_model
import ./stories { any_rules, places, shuffled, story, story_of_counters }

const eight = group(List.filled(8, 500))

fn giving(outliers: [Outlier]) -> Findings { Findings { outliers } }

// Has an X for each window in which a flag is up, if it's given in those that `given` marks so.
fn marks(windows: HoldCount, given: Str) -> Text {
  var hold = Hold.new(windows, usual_rules)
  given.bytes
    .map(mark => {
      found = giving(if mark == 'X' { [idle(1)] } else { [] })
      if hold.apply(found, eight).outliers.is_empty() { "." } else { "X" }
    })
    .join("")
}

expect marks(0, ".XX..X...") == ".XX..X..."
expect marks(1, ".XX..X...") == ".XXX.XX.."
expect marks(2, ".XX..X...") == ".XXXXXXX."
expect marks(3, ".X.X.....") == ".XXXXXX.."
expect marks(Int.max_value(), ".X.......") == ".XXXXXXXX"

test "a held flag has the last reading that was given, on either side" {
  later = each(idle(1, level: 30), Outlier { ..idle(1, level: 990), position: :above })
  var hold = Hold.new(5, usual_rules)
  _ = hold.apply(giving([idle(1)]), eight)
  expect hold.apply(giving([]), eight) == giving([idle(1)])
  expect hold.apply(giving([later]), eight) == giving([later])
  expect hold.apply(giving([]), eight) == giving([later])
}

test "held flags are listed among the rest, by worker and then by measurement" {
  in_pipe = Outlier { ..idle(2), measure: :place("pipe") }
  in_lock = Outlier { ..idle(2), measure: :place("__lock") }
  var hold = Hold.new(5, usual_rules), readings = eight
  for _, edit reading in readings {
    reading.levels[:memory] = 1 << 20
    reading.places = Map<Text, norm.Level>()
  }

  _ = hold.apply(giving([idle(2), in_lock, idle(3)]), readings)
  expect hold.apply(giving([idle(1), bloated(2), in_pipe]), readings)
    == giving([idle(1), idle(2), bloated(2), in_lock, in_pipe, idle(3)])
}

test "a worker that ends loses its flags, and doesn't pass them on with its process ID" {
  var hold = Hold.new(5, usual_rules), later = eight
  _ = hold.apply(giving([idle(1), idle(2)]), eight)
  _ = later.swap_remove(worker(1))
  later[WorkerId { pid: 1, start_tick: 7 }] = eight[worker(1)]
  expect hold.apply(giving([]), later) == giving([idle(2)])
}

test "a split isn't held" {
  var hold = Hold.new(5, usual_rules)
  _ = hold.apply(Findings { outliers: [idle(1)], splits: [faulting()] }, eight)
  expect hold.apply(giving([]), eight) == giving([idle(1)])
}

// The workers that are flagged after each window, if the detector gives these in turn.
fn flagged_in_turn(windows: [(List<Int>, Size)]) -> List<List<Int>> {
  var hold = Hold.new(9, usual_rules)
  windows.map(((given, size)) => {
    found = hold.apply(giving(given.map(pid => idle(pid))), group(List.filled(size, 500)))
    found.outliers.map(one => one.worker.pid)
  })
}

test "the oldest flags come down before half of the group is flagged, and stay down" {
  expect flagged_in_turn([([3], 8), ([1], 8), ([4], 8), ([2], 8), ([], 9), ([5], 9)])
    == [[3], [1, 3], [1, 3, 4], [1, 2, 4], [1, 2, 4], [1, 2, 4, 5]]
}

test "of flags that are equally old, the highest process ID comes down first" {
  expect flagged_in_turn([([1, 2, 3], 8), ([4], 8)]) == [[1, 2, 3], [1, 2, 4]]
}

test "a group that shrinks has room for fewer flags, and for none once the peers are too few" {
  expect flagged_in_turn([([1, 2, 3], 7), ([], 6), ([], 5), ([], 4), ([], 8)])
    == [[1, 2, 3], [1, 2], [1, 2], [], []]
}

test "a flag comes down if its worker is in a camp of a split by the same measurement" {
  var hold = Hold.new(5, usual_rules)
  _ = hold.apply(giving([idle(1), idle(2), idle(7)]), eight)
  expect hold.apply(Findings { splits: [faulting()] }, eight).outliers
    == [idle(1), idle(2), idle(7)]

  split = Split { ..faulting(), measure: :counter(:processor) }
  expect hold.apply(Findings { splits: [split] }, eight).outliers == [idle(7)]
}

test "a flag by a place outlasts the place, but comes down once its worker is hidden" {
  asleep = Outlier { ..idle(1), measure: :place("sleep") }
  running = waiting_in(["0", "0", "0", "0", "0", "0"])
  var hold = Hold.new(5, usual_rules)
  _ = hold.apply(giving([idle(1), asleep]), running)
  expect hold.apply(giving([]), running) == giving([idle(1), asleep])
  expect hold.apply(giving([]), waiting_in(["?", "0", "0", "0", "0", "0"])) == giving([idle(1)])
  expect hold.apply(giving([]), running) == giving([idle(1)])
}

test "a flag stays up while its counter can't be read, but not on a worker that's young" {
  var hold = Hold.new(5, usual_rules), readings = group(List.filled(5, 500))
  _ = hold.apply(giving([idle(1)]), readings)
  readings[worker(1)].levels.clear()
  expect hold.apply(giving([]), readings) == giving([idle(1)])

  readings[worker(1)].age = 29s
  expect hold.apply(giving([]), readings) == giving([])
}

// Up to the length of a story.
type Short = Int where 0 <= it <= 12

fn reported(
  windows: [Readings],
  held_for: HoldCount,
  asked: Rules = usual_rules,
) -> List<Findings> {
  var detector = Detector.new(asked), hold = Hold.new(held_for, asked)
  windows.map(readings => hold.apply(detector.observe(readings), readings))
}

test "the flags are a slow model's, whatever the rules and the hold" (seed: u64, windows: Short) {
  asked = any_rules(seed)
  expect reported(story(seed), windows, asked)
    == slow_model.held_findings_of(story(seed), asked, windows)
}

test "a hold of 0 changes nothing" (seed: u64) {
  expect reported(story(seed), 0) == slow_model.findings_of(story(seed), usual_rules)
}

test "holding loses no flag, and adds only those that were lately given" (
  seed: u64,
  windows: Short,
) {
  given = reported(story(seed), 0)
  for at, found in reported(story(seed), windows) {
    lately = given[max(at - windows, 0)..at + 1].flat_map(one => one.outliers)
    expect given[at].outliers.all(one => found.outliers.has(one))
    expect found.outliers.all(one => lately.has(one))
    expect Findings { ..found, outliers: given[at].outliers } == given[at]
  }
}

test "the stories hold flags, and some fill all the room that there is" {
  var held = 0, full = 0
  for seed in u64(0)..30 {
    windows = story(seed)
    given = reported(windows, 0)
    for at, found in reported(windows, 12) {
      for one in found.outliers.filter(one => not given[at].outliers.has(one)) {
        held += 1
        flags = found.outliers.count(other => other.measure == one.measure)
        if 2 * (flags + 1) >= Comparison.of(windows[at], one.measure, usual_rules).levels.size {
          full += 1
        }
      }
    }
  }

  expect full > 100 and held - full > 100
}

test "the order of the workers alters no held flag" (seed: u64, windows: Short) {
  expect reported(shuffled(story(seed), seed), windows) == reported(story(seed), windows)
}

test "changes that all share alter no held flag" (seed: u64, windows: Short) {
  var rng = random.new(~seed), changed = story(seed)
  for edit readings in changed {
    change = 300 * rng.below(3)
    for _, edit reading in readings {
      for _, edit level in reading.levels { level += change }
      if change > 0 and edit reading.places is some(shares) {
        for name in places { shares.get_or_insert(name, 0) += change }
      }
    }
  }

  unchanged = reported(story(seed), windows)
  for at, found in reported(changed, windows) {
    expect found.outliers.map(one => (one.worker, one.measure, one.position))
      == unchanged[at].outliers.map(one => (one.worker, one.measure, one.position))
  }
}

test "places alter no held flag by a counter" (seed: u64, windows: Short) {
  expect reported(story(seed), windows)
      .map(found => found.outliers.filter(one => one.measure is :counter(_)))
    == reported(story_of_counters(seed), windows).map(found => found.outliers)
}
