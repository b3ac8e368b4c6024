// Carries the rules that compare one window with another over to whole histories.
part of history

pub spec fn History.agrees_with(self, other: History) -> Bool {
  @measure == other.measure
    and @rules == other.rules
    and @recent.size == other.recent.size
    and every at, window in @recent { window.agrees_with(other.recent[at]) }
}

pub proof fn agreeing_histories_find_the_same(a: History, b: History) {
  require a.agrees_with(b)

  claim every worker: WorkerId, position: Position {
    a.flags(worker, position) == b.flags(worker, position)
  }

  claim a.has_lasting_split() == b.has_lasting_split() and a.basis == b.basis

  prove has_lasting_camp(a.recent) == has_lasting_camp(b.recent) by {
    // Either camp may be the smaller.
    if a.recent.last() is some(latest) {
      camps_keep_alike(a, b, latest.workers_in(:low_camp), [:low_camp, :below])
      camps_keep_alike(a, b, latest.workers_in(:high_camp), [:high_camp, :above])
    }
  }

  prove every worker: WorkerId, position: Position, view: View {
    a.has_been(worker, position, view) == b.has_been(worker, position, view)
  }
}

proof fn camps_keep_alike(a: History, b: History, workers: [WorkerId], side: [Position]) {
  require a.agrees_with(b)

  claim have_kept_to(workers, side, a.recent) == have_kept_to(workers, side, b.recent)

  prove every worker in workers {
    has_kept_to(worker, side, a.recent) == has_kept_to(worker, side, b.recent)
  }
}

pub spec fn History.says_the_same_as(self, other: History) -> Bool {
  @split() == other.split() and every worker: WorkerId {
    @outlier(worker) == other.outlier(worker) and @has_judged(worker) == other.has_judged(worker)
  }
}

pub proof fn equal_histories_say_the_same(a: History, b: History) {
  require a.agrees_with(b), a.recent == b.recent

  claim a.says_the_same_as(b)

  agreeing_histories_find_the_same(a, b)
  prove a.split() == b.split()

  // The bases are the same, so it's enough that each view is.
  prove every worker: WorkerId, view: View {
    a.outlier_in(view, worker) == b.outlier_in(view, worker)
  }

  prove every worker: WorkerId { a.outlier(worker) == b.outlier(worker) }
  prove every worker: WorkerId { a.has_judged(worker) == b.has_judged(worker) }
}

pub spec fn History.is_as_uneven_as(self, other: History) -> Bool {
  @unevenness() == other.unevenness()
    and every ago: Int { @was_too_uneven(ago) == other.was_too_uneven(ago) }
}

pub proof fn equal_histories_are_as_uneven(a: History, b: History) {
  require a.measure == b.measure, a.rules == b.rules, a.recent == b.recent

  claim a.is_as_uneven_as(b)

  prove every ago: Int { a.was_too_uneven(ago) == b.was_too_uneven(ago) }
  prove a.unevenness() == b.unevenness()
}

pub spec fn History.finds_nothing(self) -> Bool {
  not @has_lasting_split()
    and every worker: WorkerId, position: Position { not @flags(worker, position) }
}

pub proof fn calm_window_ends_every_finding(history: History, at: Int) {
  require 0 <= at < history.recent.size, history.recent[at].is_calm()

  claim history.finds_nothing()
}

pub proof fn whole_view_counts_unless_split(history: History, worker: WorkerId, side: Position) {
  require side.is_odd, history.has_been(worker, side, :whole)

  claim history.flags(worker, side) or history.has_lasting_split()
}
