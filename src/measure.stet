// The measurements that workers are compared by.
import ./norm { Level, Margin, Spreads }

// Processor use is in thousandths of one core, memory is in bytes, and the rest are per second.
//
// A rate that strays by chance seldom does so for several windows running. Memory stays where it
// is, so it needs a wider margin.
pub table Measure | spreads: Spreads | noise: Level {
  processor       | 5                | 50
  reads           | 5                | 65_536
  disk_reads      | 5                | 262_144
  minor_faults    | 5                | 500
  major_faults    | 5                | 5
  memory          | 12               | 16_777_216
  waits           | 5                | 20
  preemptions     | 5                | 50
}

// The kernel counts in whole ticks and events. In a window of under a second, one more or less
// moves a rate further, so the noise grows to match.
pub fn Measure.margin(self, window: Window) -> Margin {
  if self is :memory or window >= 1s { return Margin { spreads: @spreads, noise: @noise } }
  Margin { spreads: @spreads, noise: @noise * 1000 / window.ms() }
}

// The kernel counts processor time in ticks of 10 ms, so a shorter window would measure nothing.
pub type Window = Duration where it >= 10ms, "has to be at least 10ms, the kernel's clock tick"

expect Measure.processor.margin(2s).noise == 50
expect Measure.processor.margin(250ms).noise == 200
expect Measure.memory.margin(250ms) == Measure.memory.margin(2s)
