// The electronic signs, which count each floor's spaces from sensors in the bays. A sensor sees a
// car only once it's fully in, so a sign goes on counting a space that someone is about to take.
// A planner's cures can take spaces off those counts.

import ./occupancy { Car, Occupancy, Place }
import ./plan { BayKind, Plan, is_on_floor }

pub data FloorSign {
  // Standard and compact bays together, so it can promise a large car a bay that it won't fit.
  general: Int = 0,
  accessible: Int = 0,
}

// Returns how many spaces the sign seems to offer this car.
pub fn FloorSign.room_for(self, car: Car) -> Int {
  if car.has_permit { @general + @accessible } else { @general }
}

fn FloorSign.add(edit self, kind: BayKind, change: Int) {
  if kind is :accessible { @accessible += change } else { @general += change }
}

// What a driver read on a sign before they set out for its floor.
pub data Promise { floor: Int, spaces: Int, read_at: Int }

// Why none of the spaces that a sign counted was left for a driver.
pub type Cause =
  // Other cars got to all of them first.
  | taken
  // Those that were left were compact bays, and the car is large.
  | too_small

// A point in the run, as the number of times that a bay had been emptied by then. The clock is too
// coarse to say what a sign counted, since a bay can be emptied in the same second as it's read.
pub data Mark { emptyings: Int = 0 }

type Sensor { floor: Int, kind: BayKind, is_counted: Bool = true, emptied: Mark = Mark {} }

// All that goes into one floor's sign.
type Tally {
  bays: FloorSign = FloorSign {},
  searchers_with_permits: Size = 0,
  other_searchers: Size = 0,
  reserve: u32 = 0,
}

fn Tally.add_searchers(edit self, car: Car, change: Int) {
  if car.has_permit { @searchers_with_permits += change } else { @other_searchers += change }
}

fn Tally.sign(self) -> FloorSign {
  off_accessible = min(@searchers_with_permits, @bays.accessible)
  off_general = @other_searchers + @searchers_with_permits - off_accessible + @reserve
  FloorSign {
    general: max(@bays.general - off_general, 0),
    accessible: @bays.accessible - off_accessible,
  }
}

type CountedCar { floor: Int, car: Car }

pub type FloorSigns {
  // A sign for each floor. Every board shows all of them.
  pub readonly board: List<FloorSign>,
  pub readonly mark: Mark = Mark {},
  sensors: List<Sensor>,
  tallies: List<Tally>,
  allows_for_searchers: Bool,
  // The searchers that the tallies include, by visitor. Without that cure, there are none.
  searchers: Map<Int, CountedCar> = Map(),
}
  claim every floor, tally in @tallies {
    tally.bays.general == counted(@sensors, floor, false)
      and tally.bays.accessible == counted(@sensors, floor, true)
  }
  claim @could_show(@board)

spec fn counted(sensors: [Sensor], floor: Int, is_accessible: Bool) -> Int {
  sensors.count(sensor => {
    sensor.is_counted and sensor.floor == floor and (sensor.kind is :accessible) == is_accessible
  })
}

// No count on this board is below 0, or above the bays that the sensors count.
pub spec fn FloorSigns.could_show(self, board: [FloorSign]) -> Bool {
  board.size == @tallies.size and every floor, sign in board {
    0 <= sign.general <= @tallies[floor].bays.general
      and 0 <= sign.accessible <= @tallies[floor].bays.accessible
  }
}

// The sensors are in this plan's bays, and none of them counts a bay that has a car fully in it.
pub spec fn FloorSigns.agree_with(self, plan: Plan, places: [Place]) -> Bool {
  @sensors.size == plan.bays.size and every bay, sensor in @sensors {
    sensor.kind == plan.bays[bay].kind
      and is_on_floor(plan.bays[bay], sensor.floor, plan)
      and not (sensor.is_counted and is_filled(bay, places))
  }
}

spec fn is_filled(bay: Int, places: [Place]) -> Bool {
  any place in places { place == :parked(bay) or place == :backing_out(bay) }
}

// Returns how many of a floor's accessible bays, or of its others, have no car fully in them.
spec fn unfilled(plan: Plan, places: [Place], floor: Int, is_accessible: Bool) -> Int {
  range_list(0, plan.bays.size).count(bay => {
    plan.bays.get(bay) is some(found)
      and is_on_floor(found, floor, plan)
      and (found.kind is :accessible) == is_accessible
      and not is_filled(bay, places)
  })
}

// No count is below 0, or above the bays that it covers and that have no car fully in them.
pub spec fn is_within_bays(board: [FloorSign], plan: Plan, places: [Place]) -> Bool {
  every floor, sign in board {
    0 <= sign.general <= unfilled(plan, places, floor, false)
      and 0 <= sign.accessible <= unfilled(plan, places, floor, true)
  }
}

// This covers both the display's board and the one that a driver reads.
pub proof fn counts_stay_within_bays(
  signs: FloorSigns,
  board: [FloorSign],
  plan: Plan,
  places: [Place],
) {
  require signs.could_show(board) and signs.agree_with(plan, places)
  claim is_within_bays(board, plan, places)
}

// Returns the signs of an empty garage.
pub fn FloorSigns.new(
  plan: Plan,
  allows_for_searchers: Bool = false,
  reserves: [u32] = [],
) -> FloorSigns {
  claim result.agree_with(plan, [])

  sensors = plan.bays.map(bay => Sensor { floor: plan.floor_of(bay.spot.lane), kind: bay.kind })
  var tallies = List.filled_by(plan.floor_count(), _ => Tally {})
  for sensor in sensors { tallies[sensor.floor].bays.add(sensor.kind, 1) }
  for floor, reserve in reserves { tallies[floor].reserve = reserve }
  FloorSigns { board: tallies.map(tally => tally.sign()), sensors, tallies, allows_for_searchers }
}

// Returns the board as it would be without this visitor's car, which is how they read it.
pub fn FloorSigns.as_read_by(self, visitor: Int) -> List<FloorSign> {
  claim @could_show(result)

  own = @searchers.get(visitor) else return @board
  var tally = @tallies[own.floor], board = @board
  tally.add_searchers(own.car, -1)
  board[own.floor] = tally.sign()
  board
}

pub fn FloorSigns.show_room_for(self, car: Car) -> Bool {
  @board.any(sign => sign.room_for(car) > 0)
}

pub fn FloorSigns.show_accessible_space(self) -> Bool {
  // The rule about the limit relies on this answer.
  claim result == any sign in @board { sign.accessible >= 1 }

  @board.any(sign => sign.accessible > 0)
}

pub fn FloorSigns.search_began(edit self, visitor: Int, car: Car, floor: Int) {
  if not @allows_for_searchers { return }
  searcher = CountedCar { floor, car }
  @searchers[visitor] = searcher
  @count_searcher(searcher, 1)
}

// Follows any car into a lane that ends on this floor. Only a searcher changes the counts.
pub fn FloorSigns.lane_entered(edit self, visitor: Int, floor: Int) {
  searcher = @searchers.get(visitor) else return
  if searcher.floor == floor { return }
  @search_ended(visitor)
  @search_began(visitor, searcher.car, floor)
}

pub fn FloorSigns.search_ended(edit self, visitor: Int) {
  if @searchers.swap_remove(visitor) is some(searcher) { @count_searcher(searcher, -1) }
}

fn FloorSigns.count_searcher(edit self, searcher: CountedCar, change: Int) {
  edit tally = @tallies[searcher.floor]
  tally.add_searchers(searcher.car, change)
  @board[searcher.floor] = tally.sign()
}

pub fn FloorSigns.pulling_in_began(edit self, bay: Int) {
  if @allows_for_searchers { @count_bay(bay, false) }
}

pub fn FloorSigns.bay_filled(edit self, bay: Int) { @count_bay(bay, false) }

pub fn FloorSigns.bay_emptied(edit self, bay: Int) {
  @mark.emptyings += 1
  @sensors[bay].emptied = @mark
  @count_bay(bay, true)
}

fn FloorSigns.count_bay(edit self, bay: Int, is_counted: Bool) {
  edit sensor = @sensors[bay]
  edit tally = @tallies[sensor.floor]
  tally.bays.add(sensor.kind, Int(is_counted) - Int(sensor.is_counted))
  sensor.is_counted = is_counted
  @board[sensor.floor] = tally.sign()
}

// Judges a promise that a driver read at a mark, and has given up on. Returns none if a bay that
// was vacant then is still there for them, since the driver missed it. That goes for one that a
// cure took off the count too.
pub fn FloorSigns.why_broken(
  self,
  promise: Promise,
  mark: Mark,
  car: Car,
  occupancy: Occupancy,
) -> Cause? {
  var cause = Cause.taken
  for bay, sensor in @sensors {
    was_there = sensor.floor == promise.floor and sensor.emptied.emptyings <= mark.emptyings
    if not was_there or not occupancy.is_vacant(bay) { continue }
    if car.may_use(sensor.kind) { return none }
    if sensor.kind is :compact { cause = :too_small }
  }

  cause
}
