// Remembers all that was found during a run, including workers that have since recovered or gone.
part summary_laws

import ./findings { Findings, Outlier, Split, Unevenness }
import ./measure { Measure, in_order }
import ./rules { Rules }
import ./wording
import ./worker_id { Names, WorkerId }

// A run that never had enough workers for long enough says nothing about their health, and nor does
// one in which they were too uneven.
pub type Verdict = alike | different | uneven | unknown

// How many windows a worker was flagged in, and the last that each measurement had to say.
data OddWorker { name: Text, windows: Int = 0, latest: Map<Measure, Outlier> = Map() }

data SplitSeen { windows: Int = 0, latest: Split }

// How many windows were too uneven, and the last that each measurement had to say.
data UnevenSeen {
  windows: Int = 0,
  latest: Map<Measure, Unevenness> = Map(),
  has_filled_a_stretch: Bool = false,
}

// The windows that an all-clear would cover, since they lie in a judged and even stretch.
data Coverage {
  window_count: Size = 0,
  last_window_number: Size = 0,  // counting from 1
}

pub type Summary {
  rules: Rules,
  windows: Size = 0,
  most_judged_workers: Size = 0,
  workers: Map<WorkerId, OddWorker> = Map(),
  splits: Map<Measure, SplitSeen> = Map(),
  uneven: UnevenSeen = UnevenSeen {},
  coverage: Coverage = Coverage {},
  seen: ProofOnly<List<Findings>> = proof_only([]),  // every window so far
}
  // A finding is never forgotten, and unevenness neither makes one nor hides one.
  claim (@verdict() == :different) == any found in @seen { has_finding(found) }

  // Failing that, there's no verdict until somebody has been judged.
  claim (@verdict() == :unknown)
    == every found in @seen { not has_finding(found) and found.judged_workers == 0 }

  // A run is healthy if that was in an even stretch, and no stretch was uneven throughout.
  claim (@verdict() == :alike)
    == ((any found in @seen { ends_judged_stretch(found) })
      and every found in @seen { not has_finding(found) and found.stretch != :uneven })

  // Each window of such a stretch is counted once, however the stretches overlap.
  claim @windows == @seen.size
  claim @coverage.window_count == judged_among(@windows, @seen, @rules)

  claim (@coverage.window_count > 0) == any found in @seen { ends_judged_stretch(found) }
  claim is_last_judged(@coverage.last_window_number, @seen)
  claim @uneven.has_filled_a_stretch == any found in @seen { found.stretch == :uneven }

pub fn Summary.new(rules: Rules) -> Summary {
  claim result.rules == rules and result.verdict() == :unknown and result.seen.size == 0

  Summary { rules }
}

pub fn Summary.add(edit self, findings: Findings, names: Names) {
  claim @rules == old @rules and identical(@seen, old @seen + [findings]) and not @is_empty()

  // The summary names the workers that were ever flagged, and no others.
  claim every id: WorkerId {
    @workers.has(id)
      == ((old @workers).has(id) or findings.outliers.any(found => found.worker == id))
  }

  @windows += 1
  @most_judged_workers = max(@most_judged_workers, findings.judged_workers)
  add_odd_workers(edit @workers, findings, names)
  add_splits(edit @splits, findings)
  @uneven.add(findings)
  @coverage.add(findings, @windows, @rules)

  proof what_a_window_adds(@windows, @seen, findings, old @coverage.last_window_number, @rules)
  @seen = proof_only(@seen + [findings])
}

fn add_odd_workers(edit workers: Map<WorkerId, OddWorker>, findings: Findings, names: Names) {
  claim every id: WorkerId {
    workers.has(id) == ((old workers).has(id) or findings.outliers.any(found => found.worker == id))
  }

  claim workers.is_empty() == ((old workers).is_empty() and findings.outliers.is_empty())

  flagged = findings.flagged()
  for at, id in flagged {
    invariant every other: WorkerId {
      workers.has(other) == ((old workers).has(other) or flagged[..at].has(other))
    }

    invariant workers.is_empty() == ((old workers).is_empty() and at == 0)

    edit worker = workers.get_or_insert(id, OddWorker { name: names[id] })
    worker.windows += 1
    for outlier in findings.outliers_of(id) { worker.latest[outlier.measure] = outlier }
  }

  prove if findings.outliers.size > 0 { flagged.has(findings.outliers[0].worker) }
  prove flagged.is_empty() == findings.outliers.is_empty()
}

fn add_splits(edit splits: Map<Measure, SplitSeen>, findings: Findings) {
  claim splits.is_empty() == ((old splits).is_empty() and findings.splits.is_empty())

  for split in findings.splits {
    edit seen = splits.get_or_insert(split.measure, SplitSeen { latest: split })
    seen.windows += 1
    seen.latest = split
  }
}

fn UnevenSeen.add(edit self, findings: Findings) {
  if not findings.uneven.is_empty() { @windows += 1 }
  for found in findings.uneven { @latest[found.measure] = found }
  if findings.stretch is :uneven { @has_filled_a_stretch = true }
}

// Stretches overlap, so a new one only adds the windows that come after the last.
fn Coverage.add(edit self, findings: Findings, window_number: Size, rules: Rules) {
  if findings.judged_workers > 0 and findings.stretch is :even {
    @window_count += min(rules.persist, window_number - @last_window_number)
    @last_window_number = window_number
  }
}

pub fn Summary.is_empty(self) -> Bool { @windows == 0 }

pub fn Summary.verdict(self) -> Verdict {
  if not @workers.is_empty() or not @splits.is_empty() { return :different }
  if @most_judged_workers == 0 { return :unknown }
  if @coverage.window_count > 0 and not @uneven.has_filled_a_stretch { :alike } else { :uneven }
}

fn count_of_windows(count: Int) -> Text { count.with_noun("window", "windows") }

fn Summary.all_clear(self) -> Text {
  var text = "nothing stood out among {@most_judged_workers.with_noun("worker", "workers")}.\n"
  if @coverage.window_count < @windows {
    text += "Only {@coverage.window_count.with_commas()} of those windows could be judged.\n"
  }

  text
}

fn Summary.why_uneven(self) -> Text {
  latest = @uneven.latest
  levels = in_order(latest.keys()).map(measure => wording.unevenness(latest[measure])).join("")
  "no verdict, since the workers were too uneven in {count_of_windows(@uneven.windows)}:\n"
    + "{levels}If they work in bursts, try a longer --window.\n"
}

// The worker that was flagged for longest comes first.
pub fn Summary.text(self) -> Text {
  // The harm: an all-clear vouches for windows that weren't judged.
  claim if @verdict() is :alike and judged_among(@seen.size, @seen, @rules) < @seen.size {
    result.ends_with(" of those windows could be judged.\n")
  }

  var text = "After {count_of_windows(@windows)}: " + match @verdict() {
    :alike => @all_clear()
    :different => "the workers weren't all alike.\n"
    :uneven => @why_uneven()
    :unknown =>
      "no verdict, which takes a warmed-up worker with {@rules.min_peers} warmed-up peers "
        + "for {@rules.persist} windows in a row.\n"
  }

  for id in @workers.keys().sorted_by(id => (-@workers[id].windows, id)) {
    worker = @workers[id]
    text += "{wording.worker(id, worker.name)} was flagged in {count_of_windows(worker.windows)}:\n"
    for measure in in_order(worker.latest.keys()) {
      text += wording.outlier(worker.latest[measure])
    }
  }

  for measure in in_order(@splits.keys()) {
    seen = @splits[measure]
    text += "the group was split by {measure.label()} in {count_of_windows(seen.windows)}:\n"
    text += wording.camps(seen.latest)
  }

  text
}
