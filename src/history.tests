import ./samples { group, rules, worker }

const even: List<Level> = [500, 500, 510, 490, 500]
const slow: List<Level> = [20, 500, 510, 490, 500]
const fast: List<Level> = [990, 500, 510, 490, 500]

// Has an X for each window after which worker 1 is flagged.
fn flags(windows: [List<Level>]) -> Text {
  var history = History.new(:processor, rules), marks = ""
  for levels in windows {
    history.add(group(levels))
    marks.add(if history.outlier(worker(1)) is none { "." } else { "X" })
  }

  marks
}

test "a worker is flagged from its third odd window until it's normal again" {
  expect flags([even, slow, slow, slow, slow, even]) == "...XX."
}

test "odd windows that aren't in a row don't add up" {
  expect flags([slow, slow, even, slow, slow, even, slow]) == "......."
}

test "a worker that swings from one side to the other isn't flagged" {
  expect flags([slow, fast, slow, fast, fast, fast]) == ".....X"
}

test "a window with too few peers starts the count again" {
  expect flags([slow, slow, [20, 500, 500], slow, slow, slow]) == ".....X"
}

test "a new process with an old process ID starts its own count" {
  var history = History.new(:processor, rules), readings = group(slow)
  history.add(readings)
  history.add(readings)

  successor = WorkerId { pid: 1, start_tick: 77 }
  readings[successor] = readings.swap_remove(worker(1)) else panic("it's in the group")
  history.add(readings)
  expect history.outlier(successor) is none and history.outlier(worker(1)) is none
}

test "an outlier has its latest level, and the group's" {
  var history = History.new(:processor, rules)
  for levels in [slow, slow, [30, 600, 610, 590, 600]] { history.add(group(levels)) }
  expect history.outlier(worker(1)) == Outlier {
    worker: worker(1),
    measure: :processor,
    position: :below,
    level: 30,
    center: :one(600),
  }
}
