// Adds up one window's looks at a worker.
import ./norm { Level }
import ./worker_id { WorkerId }

pub type Look = running | waiting(place: Text) | unanswered

pub type Tally {
  looks: Size = 0,
  found_in: Map<Text, Int> = Map(),
  pub readonly has_missed_one: Bool = false,
}

pub type Tallies = Map<WorkerId, Tally>

pub fn Tally.new() -> Tally { Tally {} }

pub fn Tally.add(edit self, look: Look) {
  claim @has_missed_one == (old @has_missed_one or look is :unanswered)

  @looks += 1
  match look {
    :running => {}
    :waiting(place) => @found_in.increment(place)
    :unanswered => @has_missed_one = true
  }
}

// Returns the thousandths of the looks that found the worker in each place, or none unless all of
// them were answered.
pub fn Tally.shares(self) -> Map<Text, Level>? {
  if @has_missed_one { return none }
  Map.of_pairs(@found_in.map((place, found) => (place, Level(found * 1000 / @looks))))
}
