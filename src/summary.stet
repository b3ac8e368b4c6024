// Remembers all that was found during a run, including workers that have since recovered or gone.
import ./comparison { Rules, WorkerId }
import ./detector { Findings }
import ./history { Outlier, Split }
import ./measure { Measure }
import ./news { Names }
import ./wording

// A run that never had enough workers for long enough says nothing about their health.
pub type Verdict = alike | different | unknown

// How many windows a worker was flagged in, and the last that each measurement had to say.
data OddWorker { name: Text, windows: Int = 0, latest: Map<Measure, Outlier> = Map() }

data SplitSeen { windows: Int = 0, latest: Split }

pub type Summary {
  windows: Int = 0,
  most_judged: Size = 0,
  workers: Map<WorkerId, OddWorker> = Map(),
  splits: Map<Measure, SplitSeen> = Map(),
}

pub fn Summary.new() -> Summary {
  claim result.verdict() == :unknown

  Summary {}
}

pub fn Summary.add(edit self, findings: Findings, names: Names) {
  // A finding is never forgotten, and a run isn't called healthy until somebody has been judged.
  claim @verdict()
    == if not findings.outliers.is_empty() or not findings.splits.is_empty() {
      :different
    } else if (old self).verdict() == :unknown and findings.judged > 0 {
      :alike
    } else {
      (old self).verdict()
    }

  // The summary names the workers that were ever flagged, and no others.
  claim every id: WorkerId {
    @workers.has(id)
      == ((old @workers).has(id) or findings.outliers.any(found => found.worker == id))
  }

  @windows += 1
  @most_judged = max(@most_judged, findings.judged)
  for id in findings.flagged() {
    edit worker = @workers.get_or_insert(id, OddWorker { name: names[id] })
    worker.windows += 1
    for outlier in findings.outliers_of(id) { worker.latest[outlier.measure] = outlier }
  }

  for split in findings.splits {
    edit seen = @splits.get_or_insert(split.measure, SplitSeen { latest: split })
    seen.windows += 1
    seen.latest = split
  }
}

pub fn Summary.verdict(self) -> Verdict {
  if not @workers.is_empty() or not @splits.is_empty() { return :different }
  if @most_judged == 0 { :unknown } else { :alike }
}

fn count_of_windows(count: Int) -> Text { count.with_noun("window", "windows") }

// The worker that was flagged for longest comes first.
pub fn Summary.text(self, rules: Rules) -> Text {
  var text = "After {count_of_windows(@windows)}: " + match @verdict() {
    :alike => "nothing stood out among {@most_judged.with_noun("worker", "workers")}.\n"
    :different => "the workers weren't all alike.\n"
    :unknown => "no verdict, which takes a warmed-up worker with {rules.min_peers} warmed-up peers "
      + "for {rules.persist} windows in a row.\n"
  }

  for id in @workers.keys().sorted_by(id => (-@workers[id].windows, id)) {
    worker = @workers[id]
    text += "{wording.worker(id, worker.name)} was flagged in {count_of_windows(worker.windows)}:\n"
    for measure in Measure.all {
      if worker.latest.get(measure) is some(outlier) { text += wording.outlier(outlier) }
    }
  }

  for measure in Measure.all {
    seen = @splits.get(measure) else continue
    text += "the group was split by {measure.label} in {count_of_windows(seen.windows)}:\n"
    text += wording.camps(seen.latest)
  }

  text
}
