// Keeps each flag up for a few windows after the detector last gave it.
part hold_laws

import ./comparison { Comparison, level_that_counts, peer_group_size }
import ./findings { Findings, Outlier }
import ./measure { Measure }
import ./reading { Readings }
import ./rules { Rules }
import ./worker_id { WorkerId }

pub type HoldCount = Int where it >= 0, "can't be negative"

// A flag that's up, as the detector last gave it. Windows count from 0.
data Flag { outlier: Outlier, window: Size }

pub type Hold {
  length: HoldCount,
  rules: Rules,
  next_window: Size = 0,
  flags: List<Flag> = [],  // each measurement's are newest first, and then by worker
  seen: ProofOnly<List<Findings>> = proof_only([]),  // what the detector found in every window
}
  claim @next_window == @seen.size
  claim every flag in @flags { was_last_given(flag.outlier, flag.window, @seen) }

pub fn Hold.new(length: HoldCount, rules: Rules) -> Hold {
  claim result.length == length and result.rules == rules and result.seen.size == 0

  Hold { length, rules }
}

// Takes what the detector found in the next window, and adds the flags that are held.
pub fn Hold.apply(edit self, found: Findings, readings: Readings) -> Findings {
  spec now = (old @seen).size
  spec kept = (old self).kept_among((old self).measures(), found, readings)

  claim @length == old @length and @rules == old @rules and identical(@seen, old @seen + [found])
  claim @flags == given_in(old @next_window, found) + kept
  claim result.outliers == if kept.is_empty() { found.outliers } else { sorted_outliers(@flags) }

  // No flag is taken away, and nothing but the flags is changed.
  claim every one in found.outliers { result.outliers.has(one) }
  claim result == Findings { ..found, outliers: result.outliers }
  claim if @length == 0 { result == found }

  // Each flag has the last reading that was given for it, in this window or one of those before.
  claim every one in result.outliers {
    any window in now - @length..=now { was_last_given(one, window, @seen) }
  }

  // The harm: holding flags a worker that the rules protect, or half of the group.
  claim every one in result.outliers {
    found.outliers.has(one)
      or (may_be_flagged(one.worker, one.measure, found, readings, @rules)
        and 2 * count_by(one.measure, result.outliers)
          < peer_group_size(readings, one.measure, @rules))
  }

  // The opposite harm: a flag comes down early, though there's room for it and no rule against it.
  claim every one in found.outliers {
    any flag in @flags { flag.outlier == one and flag.window == now }
  }

  claim every flag in @flags { result.outliers.has(flag.outlier) }
  claim every flag in old @flags {
    measure = flag.outlier.measure
    if (old self).may_stay(flag, found, readings) {
      @flags.has(flag)
        or 2 * (count_by(measure, result.outliers) + 1)
          >= peer_group_size(readings, measure, @rules)
    }
  }

  proof what_is_kept(self, @measures(), found, readings)
  proof only_lack_of_room_drops_a_flag(self, found, readings)
  proof what_is_up_next(self, found, readings)

  held = @held(found, readings)
  @flags = given_in(@next_window, found) + held
  @next_window += 1
  @seen = proof_only(@seen + [found])
  if held.is_empty() { return found }
  Findings { ..found, outliers: sorted_outliers(@flags) }
}

fn given_in(window: Size, found: Findings) -> List<Flag> {
  found.outliers.map(outlier => Flag { outlier, window })
}

// By worker, and then by measurement.
fn sorted_outliers(flags: [Flag]) -> List<Outlier> {
  claim every one in result {
    any flag in flags { flag.outlier == one }
  }

  claim every flag in flags { result.has(flag.outlier) }
  claim every measure: Measure {
    count_by(measure, result) == flags.count(flag => flag.outlier.measure == measure)
  }

  flags.map(flag => flag.outlier).sorted_by(one => (one.worker, one.measure.rank()))
}

fn Hold.has_time_left(self, flag: Flag) -> Bool { @next_window - flag.window <= @length }

// The measurements by which some flag may be held in the next window.
fn Hold.measures(self) -> List<Measure> {
  claim result.all_distinct(measure => measure)
  claim every flag in @flags {
    if @has_time_left(flag) { result.has(flag.outlier.measure) }
  }

  Set.of(@flags.filter(flag => @has_time_left(flag)).map(flag => flag.outlier.measure)).keys()
}

// The flags that stay up in the next window, though the detector doesn't give them.
fn Hold.held(self, found: Findings, readings: Readings) -> List<Flag> {
  claim result == @kept_among(@measures(), found, readings)

  @measures().flat_map(measure => @held_by(measure, found, readings))
}

fn Hold.held_by(self, measure: Measure, found: Findings, readings: Readings) -> List<Flag> {
  claim result == @kept_by(measure, found, readings)

  proof what_may_stay(self, measure, found, readings)

  given = workers_flagged_by(measure, found)
  settled = Set.of(given + workers_in_camps_by(measure, found))
  window = Comparison.of(readings, measure, @rules)
  staying = @flags.filter(flag => {
    flag.outlier.measure == measure
      and @has_time_left(flag)
      and not settled.has(flag.outlier.worker)
      and @may_blame(flag.outlier.worker, measure, readings, window)
  })

  // Workers that are odd in turn mustn't add up to half of the group. The oldest flags give way.
  room = max((window.levels.size - 1) / 2 - given.size, 0)
  staying.first_items(room)
}

fn workers_flagged_by(measure: Measure, found: Findings) -> List<WorkerId> {
  claim result.size == count_by(measure, found.outliers)
  claim every worker: WorkerId { result.has(worker) == gives(found, worker, measure) }

  found.outliers.filter(one => one.measure == measure).map(one => one.worker)
}

fn workers_in_camps_by(measure: Measure, found: Findings) -> List<WorkerId> {
  claim every worker: WorkerId {
    result.has(worker) == any split in found.splits {
      split.measure == measure and (split.low.workers.has(worker) or split.high.workers.has(worker))
    }
  }

  found.splits
    .filter(split => split.measure == measure)
    .flat_map(split => split.low.workers + split.high.workers)
}

// False if the worker has ended or left the group, is young, has too few peers, or is hidden and
// this is a place.
fn Hold.may_blame(
  self,
  worker: WorkerId,
  measure: Measure,
  readings: Readings,
  window: Comparison,
) -> Bool {
  reading = readings.get(worker) else return false
  peers = window.levels.size - if window.levels.has(worker) { 1 } else { 0 }
  reading.is_warm(@rules)
    and peers >= @rules.min_peers
    and (measure is :counter(_) or reading.places is not none)
}
