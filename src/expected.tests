// What a scene should print. This has its own copy of the program's words.
import ./scene { Ending }

// The reason that's given for a dead loader among healthy ones.
pub const idle = "  processor use 0.0%, below the median of 30.0%\n"

pub const hidden_reads_warning = "odd-worker: can't see the reads of some workers, so those aren't "
  + "compared. Run it as the workers' user, or as root.\n"

// Items of news.

pub const too_few_to_compare = ": too few to compare, since each needs 4 peers"

pub fn watching(workers: Int, window: Int = 1, remark: Str = "") -> Text {
  "{window}: watching {workers} workers{remark}\n"
}

pub fn odd(pid: Int, window: Int, reasons: Str = idle) -> Text {
  "{window}: worker {pid} (loader) is odd:\n{reasons}"
}

pub fn cleared(pid: Int, window: Int) -> Text {
  "{window}: worker {pid} (loader) is no longer flagged\n"
}

pub fn split_begins(window: Int, camps: Str, label: Str = "processor use") -> Text {
  "{window}: the group has split by {label}:\n{camps}"
}

pub fn split_ends(window: Int) -> Text { "{window}: the split by processor use is over\n" }

// The findings in a summary.

fn count_of(windows: Int) -> Text {
  if windows == 1 { "1 window" } else { "{windows} windows" }
}

pub fn was_flagged(pid: Int, windows: Int, reasons: Str = idle) -> Text {
  "worker {pid} (loader) was flagged in {count_of(windows)}:\n{reasons}"
}

pub fn was_split(windows: Int, camps: Str, label: Str = "processor use") -> Text {
  "the group was split by {label} in {count_of(windows)}:\n{camps}"
}

// Whole endings. Each takes the run's number of windows first.

fn ending(exit_code: Int, windows: Int, verdict: Str) -> Ending {
  Ending { exit_code, summary: "After {count_of(windows)}: {verdict}" }
}

pub fn not_alike(windows: Int, findings: Str) -> Ending {
  ending(1, windows, "the workers weren't all alike.\n{findings}")
}

// Pass `judged` if the all-clear covers only that many of the windows.
pub fn all_clear(windows: Int, workers: Int, judged: Int? = none) -> Ending {
  caveat = judged.map(count => "Only {count} of those windows could be judged.\n") else ""
  ending(0, windows, "nothing stood out among {workers} workers.\n{caveat}")
}

pub fn too_uneven(windows: Int, uneven: Int, levels: Str) -> Ending {
  verdict = """
    no verdict, since the workers were too uneven in {count_of(uneven)}:
      {levels}
    If they work in bursts, try a longer --window.

    """
  ending(3, windows, verdict)
}

pub fn too_few(windows: Int) -> Ending {
  needs = "a warmed-up worker with 4 warmed-up peers for 5 windows in a row"
  ending(3, windows, "no verdict, which takes {needs}.\n")
}
