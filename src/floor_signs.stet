// The electronic signs, which count each floor's spaces from sensors in the bays. A sensor sees a
// car only once it's fully in, so a sign goes on counting a space that someone is about to take.

import ./occupancy { Car, Occupancy }
import ./plan { BayKind, Plan }

pub data FloorSign {
  // Standard and compact bays together, so it can promise a large car a bay that it won't fit.
  general: Int = 0,
  accessible: Int = 0,
}

// Returns how many spaces the sign seems to offer this car.
pub fn FloorSign.room_for(self, car: Car) -> Int {
  if car.has_permit { @general + @accessible } else { @general }
}

fn FloorSign.add(edit self, kind: BayKind, change: Int) {
  if kind is :accessible { @accessible += change } else { @general += change }
}

// What a driver read on a sign before they set out for its floor.
pub data Promise { floor: Int, spaces: Int, read_at: Int }

// Why none of the spaces that a sign counted was left for a driver.
pub type Cause =
  // Other cars got to all of them first.
  | taken
  // Those that were left were compact bays, and the car is large.
  | too_small

// A point in the run, as the number of times that a bay had been emptied by then. The clock is too
// coarse to say what a sign counted, since a bay can be emptied in the same second as it's read.
pub data Mark { emptyings: Int = 0 }

type Sensor { floor: Int, kind: BayKind, emptied: Mark = Mark {} }

pub type FloorSigns {
  // A sign for each floor. Every board shows all of them.
  pub readonly board: List<FloorSign>,
  pub readonly mark: Mark = Mark {},
  sensors: List<Sensor>,
}

// Returns the signs of an empty garage.
pub fn FloorSigns.new(plan: Plan) -> FloorSigns {
  sensors = plan.bays.map(bay => Sensor { floor: plan.floor_of(bay.spot.lane), kind: bay.kind })
  var board = List.filled(plan.floor_count(), FloorSign {})
  for sensor in sensors { board[sensor.floor].add(sensor.kind, 1) }
  FloorSigns { board, sensors }
}

pub fn FloorSigns.show_room_for(self, car: Car) -> Bool {
  @board.any(sign => sign.room_for(car) > 0)
}

pub fn FloorSigns.bay_filled(edit self, bay: Int) {
  sensor = @sensors[bay]
  @board[sensor.floor].add(sensor.kind, -1)
}

pub fn FloorSigns.bay_emptied(edit self, bay: Int) {
  @mark.emptyings += 1
  edit sensor = @sensors[bay]
  sensor.emptied = @mark
  @board[sensor.floor].add(sensor.kind, 1)
}

// Judges a promise that a driver read at a mark, and has given up on. Returns none if a space that
// the sign counted is still there for them, since then the sign was right and the driver missed it.
pub fn FloorSigns.why_broken(
  self,
  promise: Promise,
  reading: Mark,
  car: Car,
  occupancy: Occupancy,
) -> Cause? {
  var cause = Cause.taken
  for bay, sensor in @sensors {
    was_counted = sensor.floor == promise.floor and sensor.emptied.emptyings <= reading.emptyings
    if not was_counted or not occupancy.is_vacant(bay) { continue }
    if car.may_use(sensor.kind) { return none }
    if sensor.kind is :compact { cause = :too_small }
  }

  cause
}
