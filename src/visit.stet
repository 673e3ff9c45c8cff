// One visitor: what the planning tool says of them, and what became of them.

import ./occupancy { Car }

// A length of time, or a time of day counted from the start of the simulation.
pub type Seconds = u32

pub data Arrival {
  // When the car reaches the street outside the entrance.
  at: Seconds,
  car: Car = Car {},
  // How long it stays parked.
  stay: Seconds,
  // How long the driver will wait in the street before driving away.
  street_patience: Seconds,
  // How long the driver will search inside before giving up.
  search_patience: Seconds,
}

pub type Stage =
  | expected
  | in_street
  // They tired of the street, and never came in.
  | drove_away
  | searching
  | parked
  // They came in, and stopped searching without a bay.
  | gave_up

// A field is none until it's known, and stays none if the visit never gets that far.
pub data Visit {
  // It stays `parked` or `gave_up` after the car has left.
  stage: Stage = :expected,
  // From reaching the street until coming in or driving away.
  street_seconds: Int? = none,
  entered_at: Int? = none,
  // From the barrier until the driver began to pull into a bay, or gave up.
  search_seconds: Int? = none,
  bay: Int? = none,
  // When the car was fully in its bay.
  parked_at: Int? = none,
  left_at: Int? = none,
  // The time spent waiting for other cars inside the garage, on the way in and on the way out.
  held_up_seconds: Int = 0,
}
