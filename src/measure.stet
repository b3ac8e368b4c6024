// The measurements that workers are compared by.
import printf
import ./norm { Level, Margin, Spreads }

// A rate that strays by chance seldom does so for several windows running. Memory stays where it
// is, so it needs a wider margin.
pub table Measure | label: Str           | unit: Unit  | spreads: Spreads | noise: Level {
  processor       | "processor use"      | :core_share | 5                | 50
  reads           | "reads"              | :byte_rate  | 5                | 65_536
  disk_reads      | "disk reads"         | :byte_rate  | 5                | 262_144
  minor_faults    | "minor faults"       | :event_rate | 5                | 500
  major_faults    | "major faults"       | :event_rate | 5                | 5
  memory          | "memory"             | :bytes      | 12               | 16_777_216
  waits           | "voluntary switches" | :event_rate | 5                | 20
  preemptions     | "forced switches"    | :event_rate | 5                | 50
}

// The other measurements come in bursts even in a healthy group, so they may be as uneven as they
// like.
pub fn Measure.is_steady(self) -> Bool { self is :processor | :reads | :memory }

// A share of a core is in thousandths, and a rate is per second.
pub type Unit = core_share | bytes | byte_rate | event_rate

pub fn Measure.show(self, level: Level) -> Text {
  match @unit {
    :core_share => "{level / 10}.{level % 10}%"
    :bytes => printf.format_size(level, :binary)
    :byte_rate => "{printf.format_size(level, :binary)}/s"
    :event_rate => "{level.with_commas()}/s"
  }
}

// Two large sizes can be more than the noise apart, and still round to the same words. Those are
// shown in a unit that's finer than the noise.
pub fn Measure.show_beside(self, level: Level, others: [Level]) -> Text {
  rounded = @show(level)
  if others.all(other => @show(other) != rounded) { return rounded }

  match @unit {
    :bytes => "{(level >> 20).with_commas()} MiB"
    :byte_rate => "{(level >> 10).with_commas()} KiB/s"
    :core_share | :event_rate => rounded
  }
}

// The kernel counts in whole ticks and events. In a window of under a second, one more or less
// moves a rate further, so the noise grows to match.
pub fn Measure.margin(self, window: Window) -> Margin {
  if self is :memory or window >= 1s { return Margin { spreads: @spreads, noise: @noise } }
  Margin { spreads: @spreads, noise: @noise * 1000 / window.ms() }
}

// The kernel counts processor time in ticks of 10 ms, so a shorter window would measure nothing.
pub type Window = Duration where it >= 10ms, "has to be at least 10ms, the kernel's clock tick"

expect Measure.processor.margin(2s).noise == 50
expect Measure.processor.margin(250ms).noise == 200
expect Measure.memory.margin(250ms) == Measure.memory.margin(2s)
expect Measure.processor.show(1875) == "187.5%"
expect Measure.memory.show(3 << 29) == "1.5 GiB"
expect Measure.reads.show(0) == "0 B/s"
expect Measure.waits.show(12_000) == "12,000/s"
