// The terms that the claims about holding use, and the laws about them.
part of hold

spec fn gives(found: Findings, worker: WorkerId, measure: Measure) -> Bool {
  any one in found.outliers { one.worker == worker and one.measure == measure }
}

spec fn count_by(measure: Measure, outliers: [Outlier]) -> Int {
  outliers.filter(one => one.measure == measure).size
}

// True if the detector gave this reading in that window, and hasn't given the same flag since.
spec fn was_last_given(one: Outlier, window: Int, seen: [Findings]) -> Bool {
  0 <= window < seen.size
    and seen[window].outliers.has(one)
    and every later in window + 1..seen.size { not gives(seen[later], one.worker, one.measure) }
}

// True if the worker is in the group and warmed up, has enough peers, isn't hidden from this place,
// and isn't in a camp that's reported.
spec fn may_be_flagged(
  worker: WorkerId,
  measure: Measure,
  found: Findings,
  readings: Readings,
  rules: Rules,
) -> Bool {
  itself = if level_that_counts(readings, worker, measure, rules) is none { 0 } else { 1 }
  readings.get(worker) is some(reading)
    and reading.age >= rules.warm_up
    and peer_group_size(readings, measure, rules) - itself >= rules.min_peers
    and (if measure is :place(_) { reading.places is not none })
    and every split in found.splits {
      if split.measure == measure {
        not split.low.workers.has(worker) and not split.high.workers.has(worker)
      }
    }
}

spec fn Hold.may_stay(self, flag: Flag, found: Findings, readings: Readings) -> Bool {
  @seen.size <= flag.window + @length
    and not gives(found, flag.outlier.worker, flag.outlier.measure)
    and may_be_flagged(flag.outlier.worker, flag.outlier.measure, found, readings, @rules)
}

spec fn Hold.staying_by(self, measure: Measure, found: Findings, readings: Readings) -> [Flag] {
  @flags.filter(flag => flag.outlier.measure == measure and @may_stay(flag, found, readings))
}

// How many flags can be held beside those that are given, before half of the group is flagged.
spec fn room_for(measure: Measure, found: Findings, readings: Readings, rules: Rules) -> Int {
  max((peer_group_size(readings, measure, rules) - 1) / 2 - count_by(measure, found.outliers), 0)
}

spec fn Hold.kept_by(self, measure: Measure, found: Findings, readings: Readings) -> [Flag] {
  staying = @staying_by(measure, found, readings)
  staying[..min(room_for(measure, found, readings, @rules), staying.size)]
}

spec fn Hold.kept_among(self, measures: [Measure], found: Findings, readings: Readings) -> [Flag] {
  measures.flat_map(measure => @kept_by(measure, found, readings))
}

// The tests that `held_by` makes of a flag add up to `may_stay`.
proof fn what_may_stay(hold: Hold, measure: Measure, found: Findings, readings: Readings) {
  spec settled = workers_flagged_by(measure, found) + workers_in_camps_by(measure, found)
  spec window = Comparison.of(readings, measure, hold.rules)

  claim every flag in hold.flags {
    if flag.outlier.measure == measure {
      hold.may_stay(flag, found, readings)
        == (hold.has_time_left(flag)
          and not settled.has(flag.outlier.worker)
          and hold.may_blame(flag.outlier.worker, measure, readings, window))
    }
  }
}

// Joining the measurements' flags loses none, and counts none twice.
proof fn what_is_kept(hold: Hold, measures: [Measure], found: Findings, readings: Readings) {
  spec kept = hold.kept_among(measures, found, readings)

  require measures.all_distinct(measure => measure)

  claim every flag in kept {
    hold.flags.has(flag)
      and hold.may_stay(flag, found, readings)
      and measures.has(flag.outlier.measure)
      and hold.kept_by(flag.outlier.measure, found, readings).size > 0
  }

  claim every measure in measures {
    kept.count(flag => flag.outlier.measure == measure)
        == hold.kept_by(measure, found, readings).size
      and every flag in hold.kept_by(measure, found, readings) { kept.has(flag) }
  }

  if measures.last() is some(last) {
    spec others = measures[..measures.size - 1]
    what_is_kept(hold, others, found, readings)
    spec before = hold.kept_among(others, found, readings)
    spec added = hold.kept_by(last, found, readings)
    prove every flag in added {
      flag.outlier.measure == last and hold.flags.has(flag) and hold.may_stay(flag, found, readings)
    }

    prove before.count(flag => flag.outlier.measure == last) == 0
  }
}

proof fn only_lack_of_room_drops_a_flag(hold: Hold, found: Findings, readings: Readings) {
  spec kept = hold.kept_among(hold.measures(), found, readings)

  claim every flag in hold.flags {
    if hold.may_stay(flag, found, readings) and not kept.has(flag) {
      kept.count(other => other.outlier.measure == flag.outlier.measure)
        == room_for(flag.outlier.measure, found, readings, hold.rules)
    }
  } by {
    if hold.may_stay(flag, found, readings) { prove hold.measures().has(flag.outlier.measure) }
  }

  what_is_kept(hold, hold.measures(), found, readings)
}

// Each flag that's up after the next window was lately given, and counts toward its measurement.
proof fn what_is_up_next(hold: Hold, found: Findings, readings: Readings) {
  spec now = hold.seen.size
  spec kept = hold.kept_among(hold.measures(), found, readings)
  spec flags = given_in(hold.next_window, found) + kept

  claim every flag in flags {
    now - hold.length <= flag.window <= now
      and was_last_given(flag.outlier, flag.window, hold.seen + [found])
  }

  claim every measure: Measure {
    flags.count(flag => flag.outlier.measure == measure)
      == count_by(measure, found.outliers) + kept.count(flag => flag.outlier.measure == measure)
  }

  what_is_kept(hold, hold.measures(), found, readings)
}

// Listing the workers in another order gives the same findings, and leaves the same flags up for
// the next window. Two Maps are `==` whatever their order.
//
// A claim can't call `apply`, which edits its Hold. So unlike the other laws, this is an ordinary
// function that makes the calls, and is proved always to return true. Nothing has to call it.
pub fn order_is_ignored(hold: Hold, found: Findings, a: Readings, b: Readings) -> Bool {
  require a == b

  claim result

  proof same_flags_are_kept(hold, found, a, b)
  var one = copy hold, other = copy hold
  one.apply(found, a) == other.apply(found, b) and one.flags == other.flags
}

proof fn same_flags_are_kept(hold: Hold, found: Findings, a: Readings, b: Readings) {
  require a == b

  claim hold.kept_among(hold.measures(), found, a) == hold.kept_among(hold.measures(), found, b)

  prove every measure in hold.measures() {
    hold.kept_by(measure, found, a) == hold.kept_by(measure, found, b)
  } by {
    comparison.order_changes_no_level(a, b, measure, hold.rules)
    comparison.same_levels_move_nobody(a, b, measure, hold.rules)
    prove every worker: WorkerId {
      may_be_flagged(worker, measure, found, a, hold.rules)
        == may_be_flagged(worker, measure, found, b, hold.rules)
    }

    prove hold.staying_by(measure, found, a) == hold.staying_by(measure, found, b)
  }
}
