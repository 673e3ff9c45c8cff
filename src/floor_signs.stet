// The electronic signs, which count each floor's spaces from sensors in the bays. A sensor sees a
// car only once it's fully in, so a sign goes on counting a space that someone is about to take.

import ./occupancy { Car }
import ./plan { BayKind, Plan }

pub data FloorSign {
  // Standard and compact bays together, so it can promise a large car a bay that it won't fit.
  general: Int = 0,
  accessible: Int = 0,
}

// Returns how many spaces the sign seems to offer this car.
pub fn FloorSign.room_for(self, car: Car) -> Int {
  if car.has_permit { @general + @accessible } else { @general }
}

fn FloorSign.add(edit self, kind: BayKind, change: Int) {
  if kind is :accessible { @accessible += change } else { @general += change }
}

type Sensor { floor: Int, kind: BayKind }

pub type FloorSigns {
  // A sign for each floor. Every board shows all of them.
  pub readonly board: List<FloorSign>,
  sensors: List<Sensor>,
}

// Returns the signs of an empty garage.
pub fn FloorSigns.new(plan: Plan) -> FloorSigns {
  sensors = plan.bays.map(bay => Sensor { floor: plan.floor_of(bay.spot.lane), kind: bay.kind })
  var board = List.filled(plan.floor_count(), FloorSign {})
  for sensor in sensors { board[sensor.floor].add(sensor.kind, 1) }
  FloorSigns { board, sensors }
}

pub fn FloorSigns.show_room_for(self, car: Car) -> Bool {
  @board.any(sign => sign.room_for(car) > 0)
}

pub fn FloorSigns.bay_filled(edit self, bay: Int) {
  sensor = @sensors[bay]
  @board[sensor.floor].add(sensor.kind, -1)
}

pub fn FloorSigns.bay_emptied(edit self, bay: Int) {
  sensor = @sensors[bay]
  @board[sensor.floor].add(sensor.kind, 1)
}
