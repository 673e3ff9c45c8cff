// Which cars are waiting for which spots. A spot goes to the car that has waited longest for it,
// so that a steady stream can't keep a car from merging or backing out.
//
// The exception is a full loop, which moves up ahead of them all. New cars could keep that full for
// as long as they came, so the barrier holds them back for the cars that it has left waiting.

import ./occupancy { Occupancy }
import ./plan { Spot }

type Wait { car: Int, since: Int, earlier_loop_moves: Int }

pub type RightOfWay {
  waits_by_spot: Map<Spot, List<Wait>> = Map(),
  wanted_by_car: Map<Int, Spot> = Map(),
  loop_moves: Int = 0,
  // How many cars were waiting when a loop last moved up, and still are.
  waiting_since_loop_moved: Size = 0,
}

pub fn RightOfWay.new() -> RightOfWay { RightOfWay {} }

pub fn RightOfWay.wait(edit self, car: Int, spot: Spot, now: Int) {
  wait = Wait { car, since: now, earlier_loop_moves: @loop_moves }
  @waits_by_spot.get_or_insert(spot, []).push(wait)
  @wanted_by_car[car] = spot
}

// Returns the spot that a car is waiting for, if it's waiting.
pub fn RightOfWay.wanted_by(self, car: Int) -> Spot? { @wanted_by_car.get(car) }

// Returns the car that's next in line for a spot.
pub fn RightOfWay.next_for(self, spot: Spot) -> Int? {
  waits = try @waits_by_spot.get(spot)
  waits.first()?.car
}

// Ends a car's wait, and returns when it began.
pub fn RightOfWay.stop_waiting(edit self, car: Int) -> Int {
  spot = @wanted_by_car.swap_remove(car) else panic("the car isn't waiting")
  edit waits = @waits_by_spot[spot]
  index = waits.find_where(wait => wait.car == car) else panic("both maps have every wait")
  ended = waits.remove(index)
  if ended.earlier_loop_moves < @loop_moves { @waiting_since_loop_moved -= 1 }
  ended.since
}

// If a waiting car closes a loop, in which each car waits for the spot of the next, returns those
// cars in that order. None of them would ever get a gap, so they have to move up together.
//
// The caller clears each loop as it closes. So the cars ahead can't be in a loop without this one.
pub fn RightOfWay.full_loop_closed_by(self, car: Int, occupancy: Occupancy) -> List<Int>? {
  // This saves walking the length of a jam for each car that joins its tail.
  own_spot = try occupancy.spot_of(car)
  if @next_for(own_spot) is none { return none }

  var full_loop: List<Int> = [car], last = car
  loop {
    last = try occupancy.car_on(try @wanted_by_car.get(last))
    if last == car { return full_loop }
    full_loop.push(last)
  }
}

// Call this once a loop's own cars have stopped waiting. It counts every other car, since one
// that's nowhere near the loop may be stuck behind the line for it.
pub fn RightOfWay.loop_moved_up(edit self) {
  @loop_moves += 1
  @waiting_since_loop_moved = @wanted_by_car.size
}

// Whether any car that was waiting when a full loop last moved up still is.
pub fn RightOfWay.is_anyone_waiting_since_loop_moved(self) -> Bool { @waiting_since_loop_moved > 0 }
