import ./made_up { group, usual_rules, waiting_in, worker }

fn position_of(pid: Int, readings: Readings, measure: Measure = :counter(:processor)) -> Position? {
  Comparison.of(readings, measure, usual_rules).position(worker(pid))
}

test "a worker is compared once it has enough peers" {
  expect position_of(1, group([0, 500, 500, 500])) is none
  expect position_of(1, group([0, 500, 500, 500, 500])) == :below
  expect position_of(1, group([])) is none
}

test "a worker isn't compared until it has warmed up" {
  var readings = group([0, 500, 500, 500, 500, 500])
  readings[worker(1)].age = 29.99s
  expect position_of(1, readings) is none
  expect position_of(2, readings) == :usual
  readings[worker(1)].age = 30s
  expect position_of(1, readings) == :below
}

test "young workers don't set the norm, even when they're the most" {
  var readings = group([500, 500, 500, 500, 500, 0, 0, 0, 0, 0, 0])
  for pid in 6..=11 { readings[worker(pid)].age = 1s }
  expect position_of(1, readings) == :usual
}

test "a worker that is young, or lacks the measurement, isn't a peer" (is_young: Bool) {
  var readings = group([0, 500, 500, 500, 500])
  if is_young { readings[worker(5)].age = 1s } else { readings[worker(5)].levels.clear() }
  expect position_of(1, readings) is none
}

test "a worker that was never found in a place is at zero there" {
  readings = waiting_in(["0", "pipe", "pipe", "pipe", "pipe"])
  expect position_of(1, readings, :place("pipe")) == :below
  expect position_of(1, readings, :place("sleep")) == :usual
}

test "a worker whose place is hidden isn't compared in one, and isn't a peer" {
  expect position_of(1, waiting_in(["?", "pipe", "pipe", "pipe", "pipe", "pipe"]), :place("pipe"))
    is none
  expect position_of(1, waiting_in(["0", "pipe", "pipe", "pipe", "?"]), :place("pipe")) is none
}
