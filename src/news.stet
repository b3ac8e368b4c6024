// Says what has changed from one window's findings to the next. A quiet window prints nothing.
import ./findings { Findings, Outlier }
import ./rules { Rules }
import ./wording
import ./worker_id { Names, WorkerId }

pub type News { rules: Rules, last: Findings? = none, last_names: Names = Map() }

pub fn News.new(rules: Rules) -> News { News { rules } }

fn is_known(outlier: Outlier, known: [Outlier]) -> Bool {
  known.any(other => {
    other.worker == outlier.worker
      and other.measure == outlier.measure
      and other.position == outlier.position
  })
}

// `names` has every worker that's in the group now, and `leavers` those that have just left it
// alive. Each item that's returned ends with a newline.
pub fn News.next(
  edit self,
  take now: Findings,
  take names: Names,
  leavers: [WorkerId],
) -> List<Text> {
  var items = List<Text>()
  head_count = wording.head_count(now, @rules)
  if @last.map(last => wording.head_count(last, @rules)) != head_count {
    items.push("{head_count}\n")
  }

  before = @last.take() else Findings {}
  for id in before.flagged().filter(id => now.outliers_of(id).is_empty()) {
    change = if names.has(id) {
      "is no longer flagged"
    } else if leavers.has(id) {
      "has left the group, but is still running"
    } else {
      "has gone"
    }

    items.push("{wording.worker(id, @last_names[id])} {change}\n")
  }

  for id in now.flagged() {
    outliers = now.outliers_of(id)
    if outliers.all(outlier => is_known(outlier, before.outliers)) { continue }
    reasons = outliers.map(outlier => wording.outlier(outlier)).join("")
    items.push("{wording.worker(id, names[id])} is odd:\n{reasons}")
  }

  for split in before.splits.filter(split => not now.is_split_by(split.measure)) {
    items.push("the split by {split.measure.label()} is over\n")
  }

  for split in now.splits.filter(split => not before.is_split_by(split.measure)) {
    items.push("the group has split by {split.measure.label()}:\n{wording.camps(split)}")
  }

  @last = now
  @last_names = names
  items
}
