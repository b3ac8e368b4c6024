// Waits out a window, and meanwhile looks at where the workers are waiting.
import ./proc
import ./rules { LookCount, Window }
import ./tally { Tallies, Tally }
import ./worker_id { WorkerId }

// Any sleep may end this late, which is no reason to lengthen a window.
const timer_slack = 1ms

// Returns false if the task is canceled. It sleeps even for a moment that has passed, so that a
// signal is noticed however far behind the looks are.
fn sleep_until(moment: MonotonicTime) -> Bool {
  Timer.sleep(max(moment - Clock.monotonic(), 0s)) is :woke
}

// Calls `look` at a random moment in each of `count` equal parts of the window. Even spacing would
// keep step with a worker that has a rhythm. Returns false if the task is canceled.
fn spread_over<E>(window: Window, count: LookCount, look: fn() fails E) -> Bool {
  var start = Clock.monotonic()
  for done in 0..count {
    part = window / count
    if not sleep_until(start + part * done + 1us * Random.below(part.micros())) { return false }
    look()

    // A look that overruns its part puts the rest back. Catching up would take them in a bunch.
    start = max(start, Clock.monotonic() - timer_slack - part * (done + 1))
  }

  sleep_until(start + window)
}

// Returns none if the task is canceled before the window is over.
pub fn take_during(window: Window, count: LookCount, workers: [WorkerId]) -> Tallies? {
  var tallies = Map<WorkerId, Tally>()
  is_whole = spread_over(window, count, () => {
    for id in workers {
      tallies.get_or_insert(id, Tally.new()).add(proc.look(id.pid))
    }
  })

  if is_whole { tallies } else { none }
}
