// What the example tests in this folder share. A test names only the values that its answer depends
// on, and leaves the rest at these defaults.

import /garage { Cures, Garage, Settings }
import /src/floor_signs { Cause }
import /src/occupancy { Car }
import /src/plan { Plan }
import /src/samples { bay, exit_road }
import /src/visit { Arrival, ParkedCar, Seconds }

pub const permit_holder = Car { has_permit: true }
pub const large = Car { is_large: true }

pub fn visitor(
  at: Seconds,
  car: Car = Car {},
  due: Seconds = 0,
  stay: Seconds = 3600,
  street_patience: Seconds = 600,
  search_patience: Seconds = 600,
) -> Arrival {
  Arrival { at, car, due, stay, street_patience, search_patience }
}

pub fn parked(ready_at: Seconds, floor: Int = 0, car: Car = Car {}) -> ParkedCar {
  ParkedCar { floor, car, ready_at }
}

// A compact bay is far down the exit road, and a standard one is upstairs.
pub fn bays_out_and_up() -> Plan { exit_road([bay(3, 6, :compact), bay(5, 1)]) }

// Returns a run whose first second hasn't begun.
pub fn started(
  plan: Plan,
  arrivals: [Arrival],
  cures: Cures = Cures {},
  parked_cars: [ParkedCar] = [],
  settings: Settings = Settings {},
) -> Garage {
  Garage.with_parked_cars(plan, arrivals, settings, cures, parked_cars)
}

// Returns the same run once every car has gone.
pub fn finished(
  plan: Plan,
  arrivals: [Arrival],
  cures: Cures = Cures {},
  parked_cars: [ParkedCar] = [],
  settings: Settings = Settings {},
) -> Garage {
  var garage = started(plan, arrivals, cures, parked_cars, settings)
  garage.run_to_end()
  garage
}

// Runs on to a time, and returns each floor's general and accessible counts.
pub fn signs_at(edit garage: Garage, time: Int) -> List<(Int, Int)> {
  garage.run_until(time)
  garage.floor_signs().map(sign => (sign.general, sign.accessible))
}

// Returns each misled visitor, the floor, the count that they read, and why it was wrong.
pub fn blame(garage: Garage) -> List<(Int, Int, Int, Cause)> {
  garage.misled().map(misled => {
    (misled.visitor, misled.promise.floor, misled.promise.spaces, misled.cause)
  })
}
