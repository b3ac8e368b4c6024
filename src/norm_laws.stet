// The rules that compare one group with another, and their proofs.
part of norm

// This lets one law cover both views.
pub spec fn Norm.in_view(levels: [Level], margin: Margin, view: View) -> Norm {
  require levels.size > 0

  if view is :whole { WholeNorm.of(levels, margin).as_norm() } else { Norm.of(levels, margin) }
}

// Listing the workers in another order gives the same norm.
pub proof fn order_is_ignored(levels: [Level], reordered: [Level], margin: Margin, view: View) {
  require levels.size > 0, is_permutation(levels, reordered)

  claim Norm.in_view(levels, margin, view) == Norm.in_view(reordered, margin, view)

  prove levels.sorted() == reordered.sorted()
}

// If every level goes up or down by the same amount, every worker keeps its position.
pub proof fn shared_change_is_ignored(
  before: [Level],
  after: [Level],
  change: Int,
  margin: Margin,
  view: View,
) {
  require before.size > 0, is_shifted(before, after, change)

  claim is_shifted_norm(
    Norm.in_view(before, margin, view),
    Norm.in_view(after, margin, view),
    change,
  )
  claim every i in 0..before.size {
    Norm.in_view(before, margin, view).position(before[i])
      == Norm.in_view(after, margin, view).position(after[i])
  }

  sorting_shifts(before, after, change)
  tolerance_stays(before.sorted(), after.sorted(), change, margin)
  split_shifts(before.sorted(), after.sorted(), change, margin)
}

spec fn is_shifted(before: [Level], after: [Level], change: Int) -> Bool {
  before.size == after.size and every i in 0..before.size { after[i] == before[i] + change }
}

pub spec fn is_shifted_norm(before: Norm, after: Norm, change: Int) -> Bool {
  before.tolerance == after.tolerance and match before.center {
    :one(median) => after.center is :one(moved) and moved == median + change
    :two(low, high) => after.center is :two(a, b) and a == low + change and b == high + change
  }
}

proof fn sorting_shifts(before: [Level], after: [Level], change: Int) {
  require is_shifted(before, after, change)

  claim is_shifted(before.sorted(), after.sorted(), change)

  // Adding 0 makes both of these lists of plain integers, so that they can be compared.
  spec moved = before.sorted().map(level => level + change)
  spec target = after.sorted().map(level => level + 0)
  permutation_map(before.sorted(), before, level => level + change)
  permutation_map(after.sorted(), after, level => level + 0)
  permutation_sorted(moved, target, (a, b) => a < b)
}

proof fn tolerance_stays(before: [Level], after: [Level], change: Int, margin: Margin) {
  require before.size > 0, is_shifted(before, after, change)

  claim median_of(after) == median_of(before) + change
  claim tolerance_of(after, margin) == tolerance_of(before, margin)
}

proof fn counts_stay(
  before: [Level],
  after: [Level],
  change: Int,
  a: Norm,
  b: Norm,
  position: Position,
) {
  require is_shifted(before, after, change), is_shifted_norm(a, b, change)

  claim before.count(level => a.position(level) == position)
    == after.count(level => b.position(level) == position)

  if before.size > 0 {
    counts_stay(before[..before.size - 1], after[..after.size - 1], change, a, b, position)
  }
}

proof fn split_shifts(before: [Level], after: [Level], change: Int, margin: Margin) {
  require is_shifted(before, after, change)

  claim match split_norm(before, margin) {
    some(norm) => split_norm(after, margin) is some(moved) and is_shifted_norm(norm, moved, change)
    none => split_norm(after, margin) is none
  }

  spec least = smallest_camp(before.size)
  if before.size >= 2 * least {
    spec at = widest_gap(before, least)
    prove widest_gap(after, least) == at
    tolerance_stays(before[..at], after[..at], change, margin)
    tolerance_stays(before[at..], after[at..], change, margin)
    spec a = camps_at(before, at, margin)
    spec b = camps_at(after, at, margin)
    counts_stay(before, after, change, a, b, :low_camp)
    counts_stay(before, after, change, a, b, :high_camp)
  }
}

// More than half of any group is normal.
pub proof fn most_are_never_odd(levels: [Level], margin: Margin, view: View) {
  require levels.size > 0

  claim 2 * levels.count(level => Norm.in_view(levels, margin, view).position(level).is_odd)
    < levels.size

  spec sorted = levels.sorted()
  spec norm = Norm.in_view(levels, margin, view)
  if view is :whole or split_norm(sorted, margin) is none {
    most_are_near(sorted, norm, margin)
  } else {
    spec at = widest_gap(sorted, smallest_camp(sorted.size))
    most_are_near(sorted[..at], norm, margin)
    most_are_near(sorted[at..], norm, margin)

    // Under half of each camp makes under half of the group.
    count_join(sorted[..at], sorted[at..], level => norm.position(level).is_odd)
  }
}

// Holds for a whole group, and for either of its camps.
proof fn most_are_near(part: [Level], norm: Norm, margin: Margin) {
  require part.size > 0, norm.tolerance >= tolerance_of(part, margin)
  require match norm.center {
    :one(median) => median == median_of(part)
    :two(low, high) => low == median_of(part) or high == median_of(part)
  }

  claim 2 * part.count(level => norm.position(level).is_odd) < part.size

  spec distances = part.map(level => distance(level, median_of(part)))
  spec spread = spread_of(part)
  prove norm.tolerance >= spread
  few_are_greater(distances.sorted(), part.size / 2)
  permutation_filter(distances.sorted(), distances, d => d > spread)
  prove part.count(level => norm.position(level).is_odd) <= distances.count(d => d > spread)
}

proof fn few_are_greater(sorted: [Level], at: Int) {
  require 0 <= at < sorted.size, sorted.is_sorted()

  claim sorted.count(level => level > sorted[at]) < sorted.size - at
}

// An odd level differs from some other level by more than the noise.
pub proof fn odd_is_never_within_noise(levels: [Level], margin: Margin, view: View, level: Level) {
  require levels.size > 0, Norm.in_view(levels, margin, view).position(level).is_odd

  claim any other in levels { (level - other).abs() > margin.noise }

  spec norm = Norm.in_view(levels, margin, view)
  prove norm.tolerance >= margin.noise
}

pub data Span { low: Level, high: Level }

pub spec fn Span.has(self, level: Level) -> Bool { @low <= level <= @high }

// The side that a level is on, if it's outside the span by more than the margin allows a spread as
// wide as the whole span.
pub spec fn Span.far_side(self, level: Level, margin: Margin) -> Position? {
  reach = max(margin.spreads * (@high - @low), margin.noise)
  if level < @low - reach { :below } else if level > @high + reach { :above } else { none }
}

// A level that's far from all the others is odd, however they lie.
pub proof fn far_level_is_odd(
  levels: [Level],
  others: Span,
  margin: Margin,
  view: View,
  level: Level,
) {
  require levels.size >= 3, levels.count(other => not others.has(other)) <= 1
  require others.far_side(level, margin) is not none

  claim Norm.in_view(levels, margin, view).position(level) == others.far_side(level, margin)

  spec sorted = levels.sorted()
  permutation_filter(sorted, levels, other => not others.has(other))
  if view is :whole or split_norm(sorted, margin) is none {
    one_stray_has_no_say(sorted, others, margin)
  } else {
    spec at = widest_gap(sorted, smallest_camp(sorted.size))

    // Neither camp has more than the one stray.
    count_join(sorted[..at], sorted[at..], other => not others.has(other))
    one_stray_has_no_say(sorted[..at], others, margin)
    one_stray_has_no_say(sorted[at..], others, margin)
  }
}

// A level that's far from over half of the group is odd in the whole group, however the rest lie.
pub proof fn far_from_most_is_odd(levels: [Level], most: Span, margin: Margin, level: Level) {
  require 2 * levels.count(other => most.has(other)) > levels.size
  require most.far_side(level, margin) is not none

  claim Norm.in_view(levels, margin, :whole).position(level) == most.far_side(level, margin)

  spec sorted = levels.sorted()
  majority_holds_the_middle(sorted, most, (sorted.size - 1) / 2)
  spec width = Span { low: 0, high: most.high - most.low }
  spec distances = sorted.map(other => distance(other, median_of(sorted)))
  prove distances.count(d => width.has(d)) >= sorted.count(other => most.has(other))
  majority_holds_the_middle(distances.sorted(), width, sorted.size / 2)

  // The median is in the span, so the spread is no wider than the span is.
  prove spread_of(sorted) <= most.high - most.low
}

proof fn majority_holds_the_middle(sorted: [Level], span: Span, at: Int) {
  require (sorted.size - 1) / 2 <= at <= sorted.size / 2, sorted.is_sorted()
  require 2 * sorted.count(level => span.has(level)) > sorted.size

  claim span.has(sorted[at])

  // If it were outside the span, so would be the whole half on that side of it.
  if sorted[at] < span.low {
    count_join(sorted[..at + 1], sorted[at + 1..], level => span.has(level))
    prove sorted[..at + 1].count(level => span.has(level)) == 0
  } else if sorted[at] > span.high {
    count_join(sorted[..at], sorted[at..], level => span.has(level))
    prove sorted[at..].count(level => span.has(level)) == 0
  }
}

proof fn one_stray_has_no_say(sorted: [Level], others: Span, margin: Margin) {
  require sorted.size >= 3, sorted.is_sorted(), sorted.count(level => not others.has(level)) <= 1

  claim others.has(median_of(sorted))
  claim tolerance_of(sorted, margin)
    <= max(margin.spreads * (others.high - others.low), margin.noise)

  middle_is_inside(sorted, others, (sorted.size - 1) / 2)
  spec width = Span { low: 0, high: others.high - others.low }
  spec distances = sorted.map(level => distance(level, median_of(sorted)))
  middle_is_inside(distances.sorted(), width, sorted.size / 2)
}

proof fn middle_is_inside(sorted: [Level], span: Span, at: Int) {
  require 0 < at < sorted.size - 1, sorted.is_sorted()
  require sorted.count(level => not span.has(level)) <= 1

  claim span.has(sorted[at])

  // If it were outside the span, so would be its neighbor on that side, which makes two.
  prove span.has(sorted[at]) or not span.has(sorted[at - 1]) or not span.has(sorted[at + 1])
}

// A group whose levels are all the same has no camps, and nobody in it is odd.
pub proof fn equal_levels_are_usual(levels: [Level], level: Level, margin: Margin, view: View) {
  require levels.size > 0, every other in levels { other == level }

  claim Norm.in_view(levels, margin, view).position(level) == :usual
}
