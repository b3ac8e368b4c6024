import ./made_up { group, usual_rules, worker }
import ./norm { Level }

const even: List<Level> = [500, 500, 510, 490, 500]
const slow: List<Level> = [20, 500, 510, 490, 500]
const fast: List<Level> = [990, 500, 510, 490, 500]

// Has an X for each window after which worker 1 is flagged.
fn flags(windows: [List<Level>]) -> Text {
  var history = History.new(:counter(:processor), usual_rules), marks = ""
  for levels in windows {
    history.add(group(levels))
    marks.add(if history.outlier(worker(1)) is none { "." } else { "X" })
  }

  marks
}

test "a worker is flagged from its third odd window until it's normal again" {
  expect flags([even, slow, slow, slow, slow, even]) == "...XX."
}

test "odd windows that aren't in a row don't add up" {
  expect flags([slow, slow, even, slow, slow, even, slow]) == "......."
}

test "a worker that swings from one side to the other isn't flagged" {
  expect flags([slow, fast, slow, fast, fast, fast]) == ".....X"
}

test "a window with too few peers starts the count again" {
  expect flags([slow, slow, [20, 500, 500], slow, slow, slow]) == ".....X"
}

test "a new process with an old process ID starts its own count" {
  var history = History.new(:counter(:processor), usual_rules), readings = group(slow)
  history.add(readings)
  history.add(readings)

  successor = WorkerId { pid: 1, start_tick: 77 }
  readings[successor] = readings.swap_remove(worker(1)) else panic("it's in the group")
  history.add(readings)
  expect history.outlier(successor) is none and history.outlier(worker(1)) is none
}

test "an outlier has its latest level, and the group's" {
  var history = History.new(:counter(:processor), usual_rules)
  for levels in [slow, slow, [30, 600, 610, 590, 600]] { history.add(group(levels)) }
  expect history.outlier(worker(1)) == Outlier {
    worker: worker(1),
    measure: :counter(:processor),
    position: :below,
    level: 30,
    center: :one(600),
  }
}

test "a worker has only been judged after three windows in a row with enough peers" {
  var history = History.new(:counter(:processor), usual_rules), marks = ""
  for levels in [even, even, even, [500, 500, 500, 500], even, slow, fast] {
    history.add(group(levels))
    marks.add(if history.has_judged(worker(1)) { "X" } else { "." })
  }

  expect marks == "..X...X"
}

const halves: List<Level> = [100, 110, 100, 110, 900, 910, 900, 910]

// Has an X for each window after which a split is reported.
fn splits(windows: [List<Level>]) -> Text {
  var history = History.new(:counter(:processor), usual_rules), marks = ""
  for levels in windows {
    history.add(group(levels))
    marks.add(if history.split() is none { "." } else { "X" })
  }

  marks
}

test "a split is reported once it has lasted, and its camps aren't flagged" {
  windows = [halves, halves, halves, halves, List.filled(8, Level(500))]
  expect splits(windows) == "..XX."
  expect flags(windows) == "....."
}

test "workers that take turns at being busy aren't two camps" {
  expect splits([halves, halves.reversed(), halves, halves.reversed(), halves]) == "....."
}

test "one worker that changes sides doesn't hide a split" {
  expect splits([halves, [100, 110, 100, 910, 900, 910, 900, 910], halves]) == "..X"
}

test "a split needs over half of its smaller camp to have stayed, whichever camp that is" {
  stayed = each(0..=4)
  (small, large) = each((Level(100), Level(900)), (Level(900), Level(100)))
  now = List.filled(4, small) + List.filled(6, large)
  before = List.filled(stayed, small) + List.filled(6, large) + List.filled(4 - stayed, small)
  expect splits([before, now, now]) == if stayed > 2 { "..X" } else { "..." }
}

test "of two camps of one size, it's the lower that has to have stayed" {
  now: List<Level> = [100, 100, 100, 900, 900, 900]
  expect splits([[100, 100, 900, 900, 900, 900], now, now]) == "..X"
  expect splits([[100, 100, 100, 100, 900, 900], now, now]) == "..."
}

test "a faction that wavers between being a camp and being outliers is still reported" {
  camp: List<Level> = [900, 910, 920, 100, 100, 100, 100, 100]
  scattered: List<Level> = [300, 600, 920, 100, 100, 100, 100, 100]
  expect splits([camp, scattered, camp, scattered, camp]) == "..X.X"
  expect flags([camp, scattered, camp, scattered, camp]) == "...X."
}

test "a passing camp doesn't hide a slow worker, even one that lies between the camps" {
  level = each(Level(0), Level(100), Level(250))
  calm = [level] + List.filled(11, Level(500))
  resting = [level, 0, 0, 0] + List.filled(8, Level(500))
  expect flags([calm, resting, calm, calm, resting, calm]) == "..XXXX"
}

test "a worker that fits neither camp is flagged while the others take turns at being busy" {
  level = each(Level(500), Level(1500))
  (first, second) = ([level] + halves, [level] + halves.reversed())
  expect flags([first, second, first, second]) == "..XX"
}

test "if the camps and the whole group's median would blame half, only the median's are flagged" {
  // Workers 1 to 5 are far from the median, 6 to 10 only from their camp, and the rest take turns.
  steady: List<Level> = [4000, 4000, 4000, 5000, 5000, 9100, 9200, 9300, 9400, 9500]
  turns = List.filled(3, Level(5000)) + List.filled(7, Level(9000))
  var history = History.new(:counter(:processor), usual_rules)
  for rest in [turns, turns.reversed(), turns] { history.add(group(steady + rest)) }
  for pid in 1..=20 {
    expect (history.outlier(worker(pid)) is not none) == (pid <= 5)
  }
}

test "a split lists each camp, without a worker that fits neither" {
  var history = History.new(:counter(:processor), usual_rules)
  for _ in 0..3 { history.add(group([900, 100, 910, 110, 500, 920, 120])) }
  expect history.split() == Split {
    measure: :counter(:processor),
    low: Camp { median: 110, workers: [worker(2), worker(4), worker(7)] },
    high: Camp { median: 910, workers: [worker(1), worker(3), worker(6)] },
  }

  expect history.outlier(worker(5))?.position == :between
}

type Habit = alike | one_odd | two_camps | taking_turns

table levels_of(habit: Habit, is_first_turn: Bool) -> List<Level> {
  :alike        | _     => even
  :one_odd      | _     => slow
  :taking_turns | false => halves.reversed()
  _             | _     => halves
}

// The harm: the watcher is too busy to notice a signal. If a window's work grows with the square of
// `persist`, this runs past the limit on a test's steps. So don't lift that with set_time_limit.
test "with a long --persist, no change in the group's habits causes a stall" {
  persist = 1000
  var history = History.new(:counter(:processor), Rules { ..usual_rules, persist })
  for habit in [each(Habit.all), each(Habit.all)] {
    var found = (false, false)
    for window in 0..persist {
      history.add(group(levels_of(habit, window % 2 == 0)))
      found = (history.outlier(worker(1)) is not none, history.split() is not none)
    }

    expect found == (habit is :one_odd, habit is :two_camps)
  }
}
