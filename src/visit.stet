// One visitor: what the planning tool says of them, and what became of them.

import ./occupancy { Car, Place }

// A length of time, or a time of day counted from the start of the simulation.
pub type Seconds = u32

pub data Arrival {
  // When the car reaches the street outside the entrance.
  at: Seconds,
  car: Car = Car {},
  // When it has to be parked by, for the visitor to make the start of visiting hours.
  due: Seconds,
  // How long it stays parked.
  stay: Seconds,
  // How long the driver will wait in the street before driving away.
  street_patience: Seconds,
  // How long the driver will search inside before giving up.
  search_patience: Seconds,
}

// A car that's already parked when the run starts.
pub data ParkedCar {
  floor: Int,
  car: Car = Car {},
  // When it's ready to back out, which may be 0.
  ready_at: Seconds,
}

pub type Stage =
  | expected
  | in_street
  // They tired of the street, and never came in.
  | drove_away
  | searching
  | parked
  // They came in, and stopped searching without a bay.
  | gave_up

// A field is none until it's known, and stays none if the visit never gets that far. A car that was
// already parked has an `entered_at` and a `parked_at` of 0, and no street wait, search, lateness
// or time to park.
pub data Visit {
  // It stays `parked` or `gave_up` after the car has left.
  stage: Stage = :expected,
  // From reaching the street until coming in or driving away.
  street_seconds: Int? = none,
  entered_at: Int? = none,
  // From the barrier until the driver began to pull into a bay, or gave up.
  search_seconds: Int? = none,
  bay: Int? = none,
  // When the car was fully in its bay.
  parked_at: Int? = none,
  // How long after the arrival's `due` that was, or 0 if it was in time.
  seconds_late: Int? = none,
  left_at: Int? = none,
  // The time spent waiting for other cars inside the garage, on the way in and on the way out.
  held_up_seconds: Int = 0,
  // From reaching the street until the car was fully in its bay.
  seconds_to_park: Int? = none,
  // Whether they drove away from the street while the vacant bays that they could use outnumbered
  // the cars searching inside.
  was_needlessly_turned_away: Bool = false,
}

// The visit is a true report of a car that's in this place.
pub spec fn Visit.agrees_with(self, place: Place) -> Bool {
  is_inside = @entered_at is not none and @left_at is none

  // If the visit names a bay, the car has been fully in it.
  has_used_bay = (@bay is none) == (@parked_at is none)
  match place {
    :outside => if @entered_at is none {
      @bay is none and @parked_at is none and @left_at is none
    } else {
      @left_at is not none and has_used_bay
    }
    :driving(_) => is_inside and has_used_bay
    :pulling_in(bay) => is_inside and @bay == bay and @parked_at is none
    :parked(bay) | :backing_out(bay) => is_inside and @bay == bay and @parked_at is not none
  }
}

// The visit has none of the times that come of driving in.
pub spec fn Visit.has_no_arrival_times(self) -> Bool {
  @street_seconds is none
    and @search_seconds is none
    and @seconds_to_park is none
    and @seconds_late is none
}

pub fn Visit.start_parked(edit self, bay: Int) {
  require @entered_at is none, "a visitor comes in only once"

  @stage = :parked
  @entered_at = 0
  @bay = bay
  @parked_at = 0
}

pub fn Visit.begin_search(edit self, now: Int) {
  require @entered_at is none, "a visitor comes in only once"

  @stage = :searching
  @entered_at = now
}

pub fn Visit.end_search(edit self, bay: Int?, now: Int) {
  entered_at = @entered_at else panic("a search begins at the barrier")
  @search_seconds = now - entered_at
  @bay = bay
  @stage = if bay is none { :gave_up } else { :parked }
}

// How long the searches took, or the times to park. Each figure is a real visitor's seconds.
pub data SearchTimes {
  // At least half took no longer than this.
  median: Int,
  // At least nine in ten took no longer than this.
  percentile_90: Int,
  longest: Int,
}

// Covers the searches that have ended, with a bay or without one. Returns none if none has.
pub fn search_times(visits: [Visit]) -> SearchTimes? {
  summarize(visits.filter_map(visit => visit.search_seconds))
}

// Covers the cars that have been fully in a bay. Returns none if none has.
pub fn times_to_park(visits: [Visit]) -> SearchTimes? {
  summarize(visits.filter_map(visit => visit.seconds_to_park))
}

fn summarize(take times: List<Int>) -> SearchTimes? {
  times.sort_by_int(seconds => seconds)
  longest = try times.last()
  SearchTimes { median: percentile(times, 50), percentile_90: percentile(times, 90), longest }
}

fn percentile(sorted: [Int], percent: Int) -> Int {
  sorted[(sorted.size * percent).ceil_div(100) - 1]
}
