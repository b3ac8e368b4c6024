// What the workers did in one window, which is all that they're compared by.
import ./measure { Counter, Measure }
import ./norm { Level }
import ./rules { Rules }
import ./worker_id { WorkerId }

// What one worker did in one window. A measurement that couldn't be taken is left out.
pub data Reading {
  age: Duration,  // when the window began
  levels: Map<Counter, Level>,
  places: Map<Text, Level>? = none,  // those that it was found in, or none if they're hidden
}

// A worker that is still loading its code and filling its caches says nothing about the others.
pub fn Reading.is_warm(self, rules: Rules) -> Bool { @age >= rules.warm_up }

// A worker that could be seen, and was never found in a place, spent no time there.
pub fn Reading.level(self, measure: Measure) -> Level? {
  match measure {
    :counter(counter) => @levels.get(counter)
    :place(name) => (try @places).get(name) else 0
  }
}

pub spec fn Reading.has(self, measure: Measure) -> Bool {
  match measure {
    :counter(counter) => @levels.has(counter)
    :place(_) => @places is not none
  }
}

pub spec fn Reading.was_found_in(self, place: Text) -> Bool {
  @places is some(places) and places.has(place)
}

pub type Readings = Map<WorkerId, Reading>

// True of every counter, and of a place that some worker was found in.
pub spec fn is_in_play(measure: Measure, readings: Readings) -> Bool {
  match measure {
    :counter(_) => true
    :place(name) => any _, reading in readings { reading.was_found_in(name) }
  }
}
