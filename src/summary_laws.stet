// The terms that the claims about a summary use, and the laws about them.
part of summary

spec fn has_finding(findings: Findings) -> Bool {
  findings.outliers.size > 0 or findings.splits.size > 0
}

spec fn ends_judged_stretch(findings: Findings) -> Bool {
  findings.judged_workers > 0 and findings.stretch == :even
}

// True if the window at this index lies in a stretch that an all-clear could rest on.
spec fn was_judged(at: Int, seen: [Findings], rules: Rules) -> Bool {
  any end in 0..seen.size {
    at <= end < at + rules.persist and ends_judged_stretch(seen[end])
  }
}

spec fn judged_among(windows: Int, seen: [Findings], rules: Rules) -> Int {
  if windows <= 0 { return 0 }
  judged_among(windows - 1, seen, rules) + if was_judged(windows - 1, seen, rules) { 1 } else { 0 }
}

spec fn is_last_judged(last: Int, seen: [Findings]) -> Bool {
  0 <= last <= seen.size
    and (last == 0 or ends_judged_stretch(seen[last - 1]))
    and every at in last..seen.size { not ends_judged_stretch(seen[at]) }
}

// A new stretch adds just those of its windows that come after the last stretch.
proof fn what_a_window_adds(
  windows: Int,
  seen: [Findings],
  next: Findings,
  last: Int,
  rules: Rules,
) {
  spec first_new = max(last, seen.size + 1 - rules.persist)

  require 0 <= windows <= seen.size + 1, is_last_judged(last, seen)

  claim judged_among(windows, seen + [next], rules)
    == judged_among(min(windows, seen.size), seen, rules)
      + if ends_judged_stretch(next) { max(windows - first_new, 0) } else { 0 }

  if windows > 0 { what_a_window_adds(windows - 1, seen, next, last, rules) }
}

// Flags that stay up after the windows that gave them, as with --hold, don't alter the verdict.
pub proof fn held_flags_change_no_verdict(plain: Summary, held: Summary) {
  require plain.seen.size == held.seen.size
  require every at, found in held.seen {
    found == Findings { ..plain.seen[at], outliers: found.outliers }
      and (every one in plain.seen[at].outliers { found.outliers.has(one) })
      and every one in found.outliers {
        any given in plain.seen { given.outliers.has(one) }
      }
  }

  claim held.verdict() == plain.verdict()
}
