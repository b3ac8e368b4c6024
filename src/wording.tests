import ./made_up { bloated }
import ./norm { Level }
import ./slow_model { noise_floor }

test "a large worker's memory doesn't read the same as the median that it's above" {
  found = Outlier { ..bloated(1), level: 2075 << 20, center: :one(2055 << 20) }
  expect outlier(found) == "  memory 2,075 MiB, above the median of 2,055 MiB\n"
}

test "a range's ends don't read the same, though its median may read as one of them" {
  low = Unevenness {
    measure: :counter(:memory),
    lowest: 1076 << 20,
    highest: 3 << 30,
    median: 1077 << 20,
  }

  expect unevenness(low) == "  memory from 1.1 GiB to 3.0 GiB, with a median of 1.1 GiB\n"
  expect unevenness(Unevenness { ..low, highest: 1170 << 20 })
    == "  memory from 1,076 MiB to 1,170 MiB, with a median of 1,077 MiB\n"
}

// The levels that a reader would take from these words.
fn levels_in(text: Str) -> List<F64> {
  words =
    text.replace(",", "").replace("%", " %").replace("/s", "").replace(":", " ").words().list()
  var levels = List<F64>()
  for at, word in words {
    number = word.to_float() else continue
    unit = words.get(at + 1) else ""
    if unit == "workers" { continue }
    power = ["KiB", "MiB", "GiB", "TiB", "PiB"].find(unit).map(index => index + 1) else 0
    levels.push(number * if unit == "%" { 10.0 } else { F64(1 << (10 * power)) })
  }

  levels
}

fn expect_to_read_as(text: Str, levels: [Level]) {
  shown = levels_in(text)
  expect shown.size == levels.size
  for at, level in levels {
    expect (shown[at] - F64(level)).abs() <= F64(level) / 20.0
    for other in 0..levels.size { expect (shown[at] < shown[other]) == (level < levels[other]) }
  }
}

test "a finding's levels read true and in their order, however large and close they are" (
  kind: Measure,
  base: u16,
  scale: u8,
  gaps: [u32; 2],
) {
  // The name is left out, since one that's a number would read as a level.
  measure = if kind is :place(_) { Measure.place("pipe") } else { kind }
  low = Level(Int(base) << (Int(scale) % 36))
  middle = Level(low + noise_floor(measure) + 1 + gaps[0])
  high = Level(middle + noise_floor(measure) + 1 + gaps[1])
  found = Outlier { ..bloated(1), measure }
  expect_to_read_as(outlier(Outlier { ..found, level: middle, center: :one(low) }), [middle, low])
  for (level, a, b) in [(low, middle, high), (middle, low, high), (high, low, middle)] {
    expect_to_read_as(outlier(Outlier { ..found, level, center: :two(a, b) }), [level, a, b])
  }

  split = Split {
    measure,
    low: Camp { median: low, workers: [] },
    high: Camp { median: middle, workers: [] },
  }

  expect_to_read_as(camps(split), [low, middle])
}
