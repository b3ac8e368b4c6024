import sim
import tasks

// When each look began, and when the window ended. `cost` is how long the nth look takes.
fn moments(
  window: Window,
  count: LookCount,
  cost: fn(Int) -> Duration,
) -> (List<Duration>, Duration) {
  sim.set_max_delay(0ms)
  start = Clock.monotonic()
  var began = List<Duration>()
  is_whole = spread_over(window, count, () => {
    began.push(Clock.monotonic() - start)
    _ = tasks.sleep(cost(began.size))
  })

  expect is_whole and began.size == count
  (began, Clock.monotonic() - start)
}

fn gaps(times: [Duration]) -> List<Duration> {
  List.filled_by(times.size - 1, at => times[at + 1] - times[at])
}

test "each part of a window has one look, and the window is no longer for them" {
  window = each(10ms, 500ms, 2s, 1h)
  count = each(0, 10, 20, 30, 1000)
  (began, length) = moments(window, count, _ => 0s)
  expect length == window

  // A test's sleeps are rounded up to whole milliseconds.
  for at, moment in began {
    expect window / count * at <= moment <= window / count * (at + 1) + 1ms
  }
}

test "the moments are irregular and differ between windows, even if the looks can't keep up" {
  cost = each(0s, 100ms, 300ms)
  first = moments(2s, 20, _ => cost).0
  second = moments(2s, 20, _ => cost).0
  expect Set.of(gaps(first)).size > 10
  expect first.count(moment => second.has(moment)) < 10
}

test "after a pause, the other looks are still spread over the rest of a window" {
  (began, length) = moments(2s, 20, nth => if nth == 5 { 1m } else { 0s })
  expect began[19] - began[5] >= 1.3s
  expect 1m + 1.8s < length <= 1m + 2s
}
