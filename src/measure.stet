// The measurements that workers are compared by.
import printf
import ./norm { Level, Margin, Spreads }

// A place is where in the kernel a worker's main thread waits, by the name of its wait channel.
pub type Measure = counter(Counter) | place(Text)

// A rate that strays by chance seldom does so for several windows running. Memory stays where it
// is, so it needs a wider margin.
pub table Counter    | label: Str           | unit: Unit  | spreads: Spreads | noise: Level {
  processor          | "processor use"      | :share      | 5                | 50
  reads              | "reads"              | :byte_rate  | 5                | 65_536
  disk_reads         | "disk reads"         | :byte_rate  | 5                | 262_144
  minor_faults       | "minor faults"       | :event_rate | 5                | 500
  major_faults       | "major faults"       | :event_rate | 5                | 5
  memory             | "memory"             | :bytes      | 12               | 16_777_216
  voluntary_switches | "voluntary switches" | :event_rate | 5                | 20
  forced_switches    | "forced switches"    | :event_rate | 5                | 50
}

pub const counters = Counter.all.map(counter => Measure.counter(counter))

// The counters come first, and then the places in byte order.
pub spec fn Measure.comes_before(self, other: Measure) -> Bool {
  match self {
    :counter(counter) => if other is :counter(later) { Int(counter) < Int(later) } else { true }
    :place(name) => other is :place(later) and name < later
  }
}

// A key that sorts them in that order.
pub fn Measure.rank(self) -> (Int, Str) {
  match self {
    :counter(counter) => (Int(counter), "")
    :place(name) => (Counter.all.size, name[..])
  }
}

pub fn in_order(measures: [Measure]) -> List<Measure> {
  measures.sorted_by(measure => measure.rank())
}

pub fn Measure.label(self) -> Text {
  match self {
    :counter(counter) => counter.label
    :place(name) => "time waiting in {name}"
  }
}

fn Measure.unit(self) -> Unit {
  match self {
    :counter(counter) => counter.unit
    :place(_) => :share
  }
}

// The other measurements come in bursts even in a healthy group, so they may be as uneven as they
// like.
pub fn Measure.is_steady(self) -> Bool { self is :counter(:processor | :reads | :memory) }

// A share, of a core or of a window's looks, is in thousandths, and a rate is per second.
pub type Unit = share | bytes | byte_rate | event_rate

pub fn Measure.show(self, level: Level) -> Text {
  match @unit() {
    :share => "{level / 10}.{level % 10}%"
    :bytes => printf.format_size(level, :binary)
    :byte_rate => "{printf.format_size(level, :binary)}/s"
    :event_rate => "{level.with_commas()}/s"
  }
}

// Two large sizes can be more than the noise apart, and still round to the same words. Those are
// shown in a unit that's finer than the noise.
pub fn Measure.show_beside(self, level: Level, others: [Level]) -> Text {
  rounded = @show(level)
  if others.all(other => @show(other) != rounded) { return rounded }

  match @unit() {
    :bytes => "{(level >> 20).with_commas()} MiB"
    :byte_rate => "{(level >> 10).with_commas()} KiB/s"
    :share | :event_rate => rounded
  }
}

// For a window of a second or more, with no looks.
pub fn Measure.usual_margin(self) -> Margin {
  match self {
    :counter(counter) => Margin { spreads: counter.spreads, noise: counter.noise }
    :place(_) => Margin { spreads: 5, noise: 250 }
  }
}

expect Measure.counter(:processor).show(1875) == "187.5%"
expect Measure.counter(:memory).show(3 << 29) == "1.5 GiB"
expect Measure.counter(:reads).show(0) == "0 B/s"
expect Measure.counter(:voluntary_switches).show(12_000) == "12,000/s"
