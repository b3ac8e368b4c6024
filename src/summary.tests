import random
import ./comparison { Comparison }
import ./detector { Detector }
import ./made_up { bloated, faulting, idle, names, usual_rules, worker }
import ./measure { Counter }
import ./norm { Level }
import ./reading { Reading, Readings }
import ./slow_model
import ./stories { shuffled }

const calm = Findings { workers: 6, judged_workers: 6 }

fn summary_of(windows: [Findings]) -> Summary {
  var summary = Summary.new(usual_rules)
  for findings in windows { summary.add(findings, names()) }
  summary
}

test "a run is only called healthy if somebody could have been flagged" {
  expect summary_of([Findings { workers: 6 }]).verdict() == :unknown
  expect summary_of([]).text()
    == "After 0 windows: no verdict, which takes a warmed-up "
      + "worker with 4 warmed-up peers for 3 windows in a row.\n"

  healthy = summary_of([calm, Findings {}])
  expect healthy.verdict() == :alike
  expect healthy.text()
    == "After 2 windows: nothing stood out among 6 workers.\nOnly 1 of those windows could be judged.\n"
}

test "a healthy run only vouches for the workers that were judged" {
  expect summary_of([Findings { workers: 9, warming_up: 3, judged_workers: 6 }]).text()
    == "After 1 window: nothing stood out among 6 workers.\n"
}

test "a long run's judged windows are written as its other counts are" {
  expect summary_of(List.filled(1200, calm) + [Findings {}]).text().lines() == [
    "After 1,201 windows: nothing stood out among 6 workers.",
    "Only 1,200 of those windows could be judged.",
  ]
}

test "no other verdict says how many windows could be judged" {
  last = each(Findings { outliers: [idle(1)] }, Findings { stretch: :uneven })
  expect not summary_of([calm, last]).text().contains("could be judged")
}

test "either an outlier or a split makes the verdict, even once it's over" {
  found = each(Findings { ..calm, outliers: [idle(1)] }, Findings { ..calm, splits: [faulting()] })
  expect summary_of([found, calm]).verdict() == :different
}

test "the summary has every finding's last values, and the longest flagged worker first" {
  summary = summary_of([
    Findings { ..calm, outliers: [idle(1), bloated(3)] },
    Findings { ..calm, outliers: [idle(3, level: 30)], splits: [faulting()] },
    Findings { ..calm, outliers: [idle(3, level: 40)] },
    calm,
  ])
  expect summary.text() == """
    After 4 windows: the workers weren't all alike.
    worker 3 (loader) was flagged in 3 windows:
      processor use 4.0%, below the median of 50.0%
      memory 4.0 GiB, above the camps at 1.0 MiB and 1.0 GiB
    worker 1 (loader) was flagged in 1 window:
      processor use 2.0%, below the median of 50.0%
    the group was split by major faults in 1 window:
      3 workers around 0/s: 1 3 5
      3 workers around 900/s: 2 4 6

    """
}

test "places follow the counters in byte order, whichever was found first" {
  summary = summary_of(
    ["pipe", "__lock", "Z", "pipe2"].map(name => Findings {
      ..calm,
      outliers: [Outlier { ..idle(1), measure: :place(name) }],
      splits: [Split { ..faulting(), measure: :place(name) }],
    }) + [Findings { ..calm, outliers: [bloated(1)], splits: [faulting()] }]
  )
  lines = summary.text().lines()
  expect lines[1..7] == [
    "worker 1 (loader) was flagged in 5 windows:",
    "  memory 4.0 GiB, above the camps at 1.0 MiB and 1.0 GiB",
    "  time waiting in Z 2.0%, below the median of 50.0%",
    "  time waiting in __lock 2.0%, below the median of 50.0%",
    "  time waiting in pipe 2.0%, below the median of 50.0%",
    "  time waiting in pipe2 2.0%, below the median of 50.0%",
  ]
  expect lines.filter_map(line => line.strip_prefix("the group was split by ")) == [
    "major faults in 1 window:",
    "time waiting in Z in 1 window:",
    "time waiting in __lock in 1 window:",
    "time waiting in pipe in 1 window:",
    "time waiting in pipe2 in 1 window:",
  ]
}

test "workers that were flagged for equally long are listed by process ID" {
  summary = summary_of([3, 1].map(pid => Findings { ..calm, outliers: [idle(pid)] }))
  expect summary.text().lines().filter_map(line => line.strip_prefix("worker "))
    == ["1 (loader) was flagged in 1 window:", "3 (loader) was flagged in 1 window:"]
}

test "the summary has a split's camps as they were last seen" {
  var later = faulting()
  later.high.median = 950
  summary = summary_of([faulting(), later].map(split => Findings { ..calm, splits: [split] }))
  expect summary.text().ends_with("  3 workers around 950/s: 2 4 6\n")
}

test "an uneven run's summary has each measurement as it last was, in the usual order" {
  memory = Unevenness {
    measure: :counter(:memory),
    lowest: 1 << 20,
    highest: 1 << 30,
    median: 1 << 28,
  }

  reads = Unevenness { measure: :counter(:reads), lowest: 0, highest: 3 << 20, median: 1 << 20 }
  mixed = Findings { ..calm, stretch: :mixed }
  summary = summary_of([
    Findings { stretch: :mixed, uneven: [memory] },
    Findings { ..mixed, uneven: [reads, Unevenness { ..memory, median: 1 << 29 }] },
    Findings { ..mixed, uneven: [Unevenness { ..reads, highest: 2 << 20 }] },
    mixed,
  ])
  expect summary.text() == """
    After 4 windows: no verdict, since the workers were too uneven in 3 windows:
      reads from 0 B/s to 2.0 MiB/s, with a median of 1.0 MiB/s
      memory from 1.0 MiB to 1.0 GiB, with a median of 512.0 MiB
    If they work in bursts, try a longer --window.

    """
}

test "an uneven stretch counts even if nobody was judged in it" {
  expect summary_of([Findings { stretch: :uneven }, calm]).verdict() == :uneven
}

// A run in which measurements fan out for a while, by steps that often land exactly on a limit.
// Now and then workers are young or missing, or all are replaced. In some runs one is bloated.
fn fanning_run(seed: u64) -> List<Readings> {
  var rng = random.new(seed), fans = Map<Counter, (Int, Int)>(), first_pid = 1
  size = 5 + rng.below(5)
  has_bloated = rng.below(6) == 0
  List.filled_by(rng.below(14), window => {
    if window == 0 or rng.below(3) == 0 {
      fans = Map.of(Counter.all, counter => {
        step = if rng.below(3) == 0 { rng.below(5) } else { 0 }
        (counter, (rng.below(2) * rng.below(1 + 4 * slow_model.spreads(:counter(counter))), step))
      })
    }

    if rng.below(8) == 0 { first_pid += size }
    var ranks = List.filled_by(size, rank => rank), readings = Map<WorkerId, Reading>()
    rng.shuffle(edit ranks)
    for index, rank in ranks {
      levels = fans.map((counter, fan) => {
        tenth = slow_model.noise_floor(:counter(counter)).ceil_div(10)
        (counter, Level((fan.0 + fan.1 * rank) * tenth))
      })

      age = if rng.below(30) == 0 { 1s } else { 1h }
      if rng.below(30) > 0 {
        readings[worker(first_pid + index)] = Reading { age, levels: Map.of_pairs(levels) }
      }
    }

    if has_bloated and edit readings.get(worker(first_pid)) is some(first) {
      first.levels[:memory] = 1 << 40
    }

    readings
  })
}

fn summary_after(run: [Readings], asked: Rules = usual_rules) -> Summary {
  var detector = Detector.new(asked), summary = Summary.new(asked)
  for readings in run {
    summary.add(detector.observe(readings), Map.of(readings.keys(), id => (id, "loader")))
  }

  summary
}

// True if the group is busy by some steady measurement, and yet zero would pass for normal.
fn would_miss_a_dead_worker(readings: Readings) -> Bool {
  [Counter.processor, :reads, :memory].any(counter => {
    measure = Measure.counter(counter)
    Comparison.of(readings, measure, usual_rules).whole_norm is some(whole)
      and whole.median > slow_model.noise_floor(measure)
      and not whole.as_norm().position(0).is_odd
  })
}

// The harm: the user stops suspecting the workers, though a dead one would have gone unnoticed.
test "an all-clear takes a stretch in which a dead worker would have stood out" (seed: u64) {
  run = fanning_run(seed)
  if summary_after(run).verdict() != :alike { return }

  var streak = 0, longest = 0
  for readings in run {
    streak = if would_miss_a_dead_worker(readings) { 0 } else { streak + 1 }
    longest = max(longest, streak)
  }

  expect longest >= usual_rules.persist
}

// The harm: the user takes an all-clear to cover windows in which anything could have happened.
test "an all-clear says how many windows it covers, unless that's all of them" (seed: u64) {
  var rng = random.new(seed), all_clears = 0
  while all_clears < 5 {
    asked = Rules { ..usual_rules, persist: 2 + rng.below(3) }
    run = fanning_run(u64(rng.below(1 << 32)))
    summary = summary_after(run, asked)
    if summary.verdict() != :alike { continue }

    all_clears += 1
    judged = slow_model.judged_windows(run, asked)
    expect summary.text().cut('\n').1
      == if judged == run.size { "" } else { "Only {judged} of those windows could be judged.\n" }
  }
}

test "the verdict is a slow model's, whatever the rules" (seed: u64) {
  var rng = random.new(~seed)
  asked = Rules {
    ..usual_rules,
    window: [500ms, 1s, 5s][rng.below(3)],
    min_peers: 3 + rng.below(3),
    persist: 2 + rng.below(3),
  }

  run = fanning_run(seed)
  expect summary_after(run, asked).verdict() == slow_model.verdict_of(run, asked)
}

test "listing the workers in another order, in each window, gives the same summary" (seed: u64) {
  expect summary_after(shuffled(fanning_run(seed), seed)).text()
    == summary_after(fanning_run(seed)).text()
}

test "the fanning runs have every verdict" {
  verdicts = List.filled_by(100, seed => summary_after(fanning_run(u64(seed))).verdict())
  for verdict in Verdict.all { expect verdicts.count(one => one == verdict) >= 3 }
}
