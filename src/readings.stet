// The signs that one searcher has set out on, and that may yet be blamed. They're kept outside
// Driver, since a mark or a verdict would tell the driver of bays out of sight.

import ./floor_signs { Cause, FloorSigns, Mark, Promise }
import ./occupancy { Car, Occupancy }

// What a sign promised, and the point in the run at which it was read.
type Reading { promise: Promise, mark: Mark }

pub data BrokenPromise { promise: Promise, cause: Cause }

// Returns none if the sign is excused.
fn Reading.judge(self, car: Car, signs: FloorSigns, occupancy: Occupancy) -> BrokenPromise? {
  cause = try signs.why_broken(@promise, @mark, car, occupancy)
  BrokenPromise { promise: @promise, cause }
}

// There's at most one for each floor, from the last time that the driver set out for it.
pub type Readings {
  // The one that the driver is acting on.
  current: Reading? = none,
  // Those that they gave up on while a bay was still left for them, oldest first.
  excused: List<Reading> = [],
}

pub fn Readings.new() -> Readings { Readings {} }

// Call this after each of the driver's choices, with the promise that they then hold. If they've
// just given up on one, it's judged, and returned if it was broken.
pub fn Readings.follow(
  edit self,
  held: Promise?,
  car: Car,
  signs: FloorSigns,
  occupancy: Occupancy,
) -> BrokenPromise? {
  if held == @current?.promise { return none }
  broken = @end_current(car, signs, occupancy)
  if held is some(promise) {
    @excused.retain(earlier => earlier.promise.floor != promise.floor)
    @current = Reading { promise, mark: signs.mark }
  }

  broken
}

fn Readings.end_current(
  edit self,
  car: Car,
  signs: FloorSigns,
  occupancy: Occupancy,
) -> BrokenPromise? {
  reading = try @current.take()
  broken = reading.judge(car, signs, occupancy)
  if broken is none { @excused.push(reading) }
  broken
}

// Judges every reading as the driver gives up the whole search, even those that were excused
// before. Returns the broken promises in the order that they were read.
pub fn Readings.judge_all(
  take self,
  car: Car,
  signs: FloorSigns,
  occupancy: Occupancy,
) -> List<BrokenPromise> {
  var readings = take @excused
  if @current is some(latest) { readings.push(latest) }
  readings.filter_map(reading => reading.judge(car, signs, occupancy))
}
