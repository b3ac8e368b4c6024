// Puts single findings into words.
import printf
import ./findings { Camp, Findings, Outlier, Split, Unevenness }
import ./measure { Measure }
import ./norm { Level }
import ./rules { Rules }
import ./worker_id { WorkerId }

// A process chooses its own name, which mustn't reach the terminal as an escape or a new line.
pub fn worker(id: WorkerId, name: Str) -> Text {
  "worker {id.pid} ({printf.replace_control_chars(name)})"
}

pub fn outlier(found: Outlier) -> Text {
  Outlier { measure, level, .. } = found
  (shown, against) = match found.center {
    :one(median) =>
      (measure.show_beside(level, [median]), "the median of {measure.show_beside(median, [level])}")
    :two(low, high) => (
      measure.show_beside(level, [low, high]),
      "the camps at {measure.show_beside(low, [level, high])} "
        + "and {measure.show_beside(high, [level, low])}",
    )
  }

  "  {measure.label()} {shown}, {found.position.name} {against}\n"
}

fn camp(measure: Measure, found: Camp, other: Camp) -> Text {
  median = measure.show_beside(found.median, [other.median])
  pids = found.workers.map(id => "{id.pid}").join(" ")
  "  {found.workers.size} workers around {median}: {pids}\n"
}

pub fn camps(split: Split) -> Text {
  camp(split.measure, split.low, split.high) + camp(split.measure, split.high, split.low)
}

// Unlike a finding's levels, these may be within the noise of each other, and so read the same.
fn one_of(levels: [Level], level: Level, measure: Measure) -> Text {
  measure.show_beside(
    level,
    levels.filter(other => (other - level).abs() > measure.usual_margin().noise),
  )
}

pub fn unevenness(found: Unevenness) -> Text {
  Unevenness { measure, lowest, highest, median } = found
  levels = [lowest, highest, median]
  "  {measure.label()} from {one_of(levels, lowest, measure)} to {one_of(levels, highest, measure)}, "
    + "with a median of {one_of(levels, median, measure)}\n"
}

pub fn head_count(findings: Findings, rules: Rules) -> Text {
  var text = "watching {findings.workers.with_noun("worker", "workers")}"
  if findings.warming_up > 0 { text += ", {findings.warming_up} still warming up" }
  if findings.workers - findings.warming_up <= rules.min_peers {
    text += ": too few to compare, since each needs {rules.min_peers} peers"
  }

  text
}
