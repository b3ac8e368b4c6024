import ./findings { Split }
import ./made_up { bloated, faulting, idle, names, usual_rules, worker }

const calm = Findings { workers: 6 }

// What's said of the second window.
fn change(before: Findings, now: Findings, running: Names = names()) -> Text {
  var news = News.new(usual_rules)
  _ = news.next(before, names(), [])
  news.next(now, running, []).join("")
}

test "the workers are counted at first, and whenever the count changes" {
  var news = News.new(usual_rules)
  expect news.next(Findings {}, Map(), []).join("")
    == "watching 0 workers: too few to compare, since each needs 4 peers\n"
  expect change(calm, calm) == ""
  expect change(calm, Findings { ..calm, warming_up: 1 })
    == "watching 6 workers, 1 still warming up\n"
  expect change(calm, Findings { ..calm, warming_up: 2 })
    == "watching 6 workers, 2 still warming up: too few to compare, since each needs 4 peers\n"
}

test "an odd worker is announced once, and again if another measurement sets it apart" {
  slow = Findings { ..calm, outliers: [idle(2)] }
  said = "worker 2 (loader) is odd:\n  processor use 2.0%, below the median of 50.0%\n"
  expect change(calm, slow) == said
  expect change(slow, Findings { ..calm, outliers: [idle(2, level: 30)] }) == ""
  expect change(slow, Findings { ..calm, outliers: [idle(2), bloated(2)] })
    == said + "  memory 4.0 GiB, above the camps at 1.0 MiB and 1.0 GiB\n"
}

test "a second odd worker is announced, and so is one that's now odd on another side" {
  slow = Findings { ..calm, outliers: [idle(2)] }
  expect change(slow, Findings { ..calm, outliers: [idle(2), idle(3)] })
    == "worker 3 (loader) is odd:\n  processor use 2.0%, below the median of 50.0%\n"

  busy = Outlier { ..idle(2, level: 990), position: :above }
  expect change(slow, Findings { ..calm, outliers: [busy] })
    == "worker 2 (loader) is odd:\n  processor use 99.0%, above the median of 50.0%\n"
}

test "a flag ends when the worker recovers or goes" {
  slow = Findings { ..calm, outliers: [idle(2), bloated(2)] }
  expect change(slow, calm) == "worker 2 (loader) is no longer flagged\n"
  expect change(slow, calm, running: Map()) == "worker 2 (loader) has gone\n"
}

test "a split is announced when it begins and when it ends" {
  split = Findings { ..calm, splits: [faulting()] }
  expect change(calm, split) == """
    the group has split by major faults:
      3 workers around 0/s: 1 3 5
      3 workers around 900/s: 2 4 6

    """
  expect change(split, split) == ""
  expect change(split, calm) == "the split by major faults is over\n"
}

test "one measurement's split doesn't hide another's" {
  by_faults = Findings { ..calm, splits: [faulting()] }
  by_switches = Findings {
    ..calm,
    splits: [Split { ..faulting(), measure: :counter(:voluntary_switches) }],
  }

  expect change(by_faults, by_switches)
    .starts_with("the split by major faults is over\nthe group has split by voluntary switches:\n")
}

test "a worker's name can't add a line" {
  expect change(calm, Findings { ..calm, outliers: [idle(2)] }, Map.of_pairs([(worker(2), "a\nb")]))
    .starts_with("worker 2 (a\u{fffd}b) is odd:\n")
}
