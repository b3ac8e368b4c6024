// The options that the workers are judged by, and the margins that follow from them.
import ./measure { Measure }
import ./norm { Margin }

pub data Rules {
  window: Window,
  looks: LookCount,
  warm_up: Duration,
  min_peers: Several,
  persist: Several,
}

// The kernel counts processor time in ticks of 10 ms, so a shorter window would measure nothing.
pub type Window = Duration where it >= 10ms, "has to be at least 10ms, the kernel's clock tick"

pub type LookCount = Int where it == 0 or 10 <= it <= 1000, "has to be 0, or from 10 to 1000"

pub type Several = Int where it >= 2, "has to be at least 2"

// A look can push a worker off its core. Up to about four forced switches a look have been
// measured.
const switches_per_look = 5

// The kernel counts in whole ticks and events. In a window of under a second, one more or less
// moves a rate further, so the noise grows to match.
pub fn Rules.margin(self, measure: Measure) -> Margin {
  var margin = measure.usual_margin()
  if measure is not :counter(:memory) and @window < 1s {
    margin.noise = margin.noise * 1000 / @window.ms()
  }

  if measure is :counter(:forced_switches) {
    margin.noise += 1s * (switches_per_look * @looks) / @window
  }

  margin
}
