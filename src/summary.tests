import ./made_up { bloated, faulting, idle, names, rules }

const calm = Findings { workers: 6, judged: 6 }

fn summary_of(windows: [Findings]) -> Summary {
  var summary = Summary.new()
  for findings in windows { summary.add(findings, names()) }
  summary
}

test "a run is only called healthy if somebody could have been flagged" {
  expect summary_of([Findings { workers: 6 }]).verdict() == :unknown
  expect summary_of([]).text(rules)
    == "After 0 windows: no verdict, which takes a warmed-up "
      + "worker with 4 warmed-up peers for 3 windows in a row.\n"

  healthy = summary_of([calm, Findings {}])
  expect healthy.verdict() == :alike
  expect healthy.text(rules) == "After 2 windows: nothing stood out among 6 workers.\n"
}

test "a healthy run only vouches for the workers that were judged" {
  expect summary_of([Findings { workers: 9, warming_up: 3, judged: 6 }]).text(rules)
    == "After 1 window: nothing stood out among 6 workers.\n"
}

test "either an outlier or a split makes the verdict, even once it's over" {
  found = each(Findings { ..calm, outliers: [idle(1)] }, Findings { ..calm, splits: [faulting()] })
  expect summary_of([found, calm]).verdict() == :different
}

test "the summary has every finding's last values, and the longest flagged worker first" {
  summary = summary_of([
    Findings { ..calm, outliers: [idle(1), bloated(3)] },
    Findings { ..calm, outliers: [idle(3, level: 30)], splits: [faulting()] },
    Findings { ..calm, outliers: [idle(3, level: 40)] },
    calm,
  ])
  expect summary.text(rules) == """
    After 4 windows: the workers weren't all alike.
    worker 3 (loader) was flagged in 3 windows:
      processor use 4.0%, below the median of 50.0%
      memory 4.0 GiB, above the camps at 1.0 MiB and 1.0 GiB
    worker 1 (loader) was flagged in 1 window:
      processor use 2.0%, below the median of 50.0%
    the group was split by major faults in 1 window:
      3 workers around 0/s: 1 3 5
      3 workers around 900/s: 2 4 6

    """
}

test "workers that were flagged for equally long are listed by process ID" {
  summary = summary_of([3, 1].map(pid => Findings { ..calm, outliers: [idle(pid)] }))
  expect summary.text(rules).lines().filter_map(line => line.strip_prefix("worker "))
    == ["1 (loader) was flagged in 1 window:", "3 (loader) was flagged in 1 window:"]
}

test "the summary has a split's camps as they were last seen" {
  var later = faulting()
  later.high.median = 950
  summary = summary_of([faulting(), later].map(split => Findings { ..calm, splits: [split] }))
  expect summary.text(rules).ends_with("  3 workers around 950/s: 2 4 6\n")
}
