// Simulates drivers hunting for spaces in a hospital garage. This file is what a caller sees, and
// traffic.stet moves the cars. A visitor is known by their index in the list of arrivals, and the
// cars that were already parked are numbered after them.

part traffic

import random
import ./src/calendar { Calendar }
import ./src/driver { Choice, Driver }
import ./src/floor_signs { Cause, FloorSign, FloorSigns, Promise }
import ./src/layout { Layout }
import ./src/occupancy { Car, Occupancy, Place, bay_held, blocks, is_allowed }
import ./src/placing
import ./src/plan { BadPlan, Plan, Spot, is_on_floor }
import ./src/readings { BrokenPromise, Readings }
import ./src/right_of_way { RightOfWay }
import ./src/sight
import ./src/street { Street, StreetQueue }
import ./src/visit { Arrival, ParkedCar, SearchTimes, Visit, search_times, times_to_park }

pub data Settings {
  // The time to drive one car length. It can't be 0.
  seconds_per_length: u16 = 2,
  // How long a car blocks the aisle as it parks.
  pull_in_seconds: u16 = 15,
  // How long a car blocks the aisle as it reverses out.
  back_out_seconds: u16 = 20,
  // The shortest time between two cars at the entrance.
  barrier_seconds: u16 = 6,
  // How many car lengths ahead a driver can tell that a bay is vacant.
  sight: u16 = 4,
  // Decides between turns that look equally good. The same inputs always give the same run.
  seed: u64 = 0,
}

export fn default_settings() -> Settings { Settings {} }

// What a planner can try. Each cure is off if it's left zero, and they work together.
pub data Cures {
  // Whether the signs leave out the bays that cars are pulling into, and take a space off for each
  // car that's searching the floor.
  signs_allow_for_searchers: Bool = false,
  // For each floor, a number that's taken off its sign's general count last. Give none, or one for
  // each floor.
  reserves: List<u32> = [],
  // The barrier stays shut while this many cars or more are inside, except to a permit holder to
  // whom a sign shows an accessible space.
  limit: u32? = none,
}

pub type Refusal =
  | bad_plan(BadPlan)
  | no_driving_time
  | bad_reserves
  // The floor of the car at this place in the list of parked cars doesn't exist, or has no room for
  // it together with all those before it, however they're arranged.
  | no_bay_for_parked_car(Int)

// Returns a sentence that says what's wrong.
export fn Refusal.message(self) -> Text {
  match self {
    :bad_plan(problem) => "{problem}"
    :no_driving_time => "seconds_per_length has to be at least 1"
    :bad_reserves => "give no reserves, or one for each floor"
    :no_bay_for_parked_car(n) => "parked car {n}'s floor doesn't exist, or has no bay left for it"
  }
}

// An occasion when a sign misled someone. They set out for its floor and gave up on it, and by then
// none of the spaces that it had counted was left for them. If one was left then, but had gone when
// they gave up the whole search, `gave_up_at` is the end of the search.
pub data Misled { visitor: Int, promise: Promise, gave_up_at: Int, cause: Cause }

// The totals so far.
pub data Summary {
  now: Int,
  // Each car that was already parked counts as one, at time 0.
  entries: Int,
  exits: Int,
  cars_inside: Int,
  cars_in_street: Int,
  longest_street_queue: Int,
  // The visitors who found a bay, whether or not they're still in it. Cars that were already
  // parked are left out of this, and of the lateness and the times below.
  parked: Int,
  // Those of them who missed the start of visiting hours.
  parked_late: Int,
  gave_up: Int,
  drove_away: Int,
  times_misled: Int,
  search_times: SearchTimes?,
  // From reaching the street until fully in a bay, for the cars that have got that far.
  times_to_park: SearchTimes?,
  // Those who drove away while the vacant bays that they could use outnumbered the searchers.
  needlessly_turned_away: Int,
}

// A simulation in progress.
//
// The C header lists an `every method` claim as not proved, though a release is refused if any
// method breaks it. So the two functions that run the garage state those claims again.
pub type Garage {
  layout: Layout,
  settings: Settings,
  cures: Cures,
  arrivals: List<Arrival>,
  parked_cars: List<ParkedCar>,
  occupancy: Occupancy,
  signs: FloorSigns,
  visits: List<Visit>,
  misled: List<Misled> = [],
  calendar: Calendar,
  now: Int = 0,
  street: Street = Street(),
  drove_away: Int = 0,
  is_barrier_ready: Bool = true,
  searchers: Map<Int, Searcher> = Map(),
  // The searchers whose patience has ended, in that order. Some may have just stopped searching.
  out_of_patience: List<Int> = [],
  // Where each car on the road goes next. A car with no entry is about to drive out of the exit.
  next_spots: Map<Int, Spot> = Map(),
  right_of_way: RightOfWay = RightOfWay(),
}
  // The rules that Occupancy keeps are about the caller's own bays and cars.
  claim @occupancy.bays == @layout.plan.bays
  claim @occupancy.cars == cars_given(@arrivals, @parked_cars)
  claim every method {
    @layout.plan == old @layout.plan and @arrivals == old @arrivals and @cures == old @cures
  }
  claim every method { @parked_cars == old @parked_cars }
  // The signs count the caller's own bays, and none that has a car fully in it.
  claim @signs.agree_with(@layout.plan, @occupancy.places)
  // The reports say what really happened.
  claim @visits.size == @arrivals.size + @parked_cars.size
  claim every car, visit in @visits { visit.agrees_with(@occupancy.places[car]) }
  claim every car, visit in @visits {
    if visit.bay is some(bay) { is_allowed(@occupancy.cars[car], bay, @layout.plan) }
  }
  claim @occupancy.entries == @visits.count(visit => visit.entered_at is not none)
  claim @occupancy.exits == @visits.count(visit => visit.left_at is not none)
  // A visitor takes one bay at most, and their report goes on naming it.
  claim every car, _ in @searchers {
    0 <= car < @arrivals.size and @visits[car].entered_at is not none and @visits[car].bay is none
  }
  claim every method {
    every car, visit in old @visits { visit.bay is none or @visits[car].bay == visit.bay }
  }
  // A car that was already parked has no street wait, search, time to park or lateness.
  claim every car, visit in @visits { car < @arrivals.size or visit.has_no_arrival_times() }

// The caller's cars, in the order of their numbers.
spec fn cars_given(arrivals: [Arrival], parked_cars: [ParkedCar]) -> [Car] {
  arrivals.map(arrival => arrival.car) + parked_cars.map(parked => parked.car)
}

// Starts with an empty garage at time 0, and no cures. The arrivals can be in any order.
export fn Garage.new(plan: Plan, arrivals: [Arrival], settings: Settings) -> Garage fails Refusal {
  claim if succeeds { result.layout.plan == plan and result.arrivals == arrivals }

  Garage.with_cures(plan, arrivals, settings, Cures {})
}

// Starts as `new` does, with cures that are fixed for the run.
export fn Garage.with_cures(
  plan: Plan,
  arrivals: [Arrival],
  settings: Settings,
  cures: Cures,
) -> Garage fails Refusal {
  claim if succeeds { result.layout.plan == plan and result.arrivals == arrivals }
  claim if succeeds { result.cures == cures }

  Garage.with_parked_cars(plan, arrivals, settings, cures, [])
}

// Starts as `with_cures` does, with cars that are already parked. In the order of the list, each is
// put in the lowest-numbered empty bay on its floor that it may use, and that leaves room for all
// the cars after it. They're numbered after the arrivals.
export fn Garage.with_parked_cars(
  plan: Plan,
  arrivals: [Arrival],
  settings: Settings,
  cures: Cures,
  parked_cars: [ParkedCar],
) -> Garage fails Refusal {
  claim if succeeds { result.layout.plan == plan and result.arrivals == arrivals }
  claim if succeeds { result.cures == cures and result.parked_cars == parked_cars }

  // Each is fully parked on its own floor.
  claim if succeeds {
    every index, parked in parked_cars {
      is_parked_on(result.places()[arrivals.size + index], parked.floor, plan)
    }
  }

  // It's in the bay that was found for it, which is the lowest that leaves room.
  claim if succeeds and placing.starting_bays(plan, parked_cars) returns found {
    every index, bay in found { result.places()[arrivals.size + index] == :parked(bay) }
  }

  // A list is refused only if the cars up to the one that's named don't fit in any way.
  claim if fails :no_bay_for_parked_car(index) {
    0 <= index < parked_cars.size and placing.has_no_placing(parked_cars[..index + 1], plan)
  }

  // Otherwise a driver could circle forever without the clock moving.
  if settings.seconds_per_length == 0 { fail :no_driving_time }
  layout = Layout(plan) catch problem { fail Refusal.bad_plan(problem) }
  if cures.reserves.size != 0 and cures.reserves.size != plan.floor_count() { fail :bad_reserves }
  bays = placing.starting_bays(plan, parked_cars) catch no_room {
    fail Refusal.no_bay_for_parked_car(no_room.index)
  }

  var calendar = Calendar()
  for car, arrival in arrivals { calendar.add(arrival.at, :reaches_street(car)) }

  cars = arrivals.map(arrival => arrival.car) + parked_cars.map(parked => parked.car)
  var garage = Garage {
    layout,
    settings,
    cures,
    arrivals,
    parked_cars,
    occupancy: Occupancy(plan.bays, cars),
    signs: FloorSigns(plan, cures.signs_allow_for_searchers, cures.reserves),
    // List.filled would read a Visit's padding, which a caller's valgrind reports.
    visits: List.filled_by(cars.size, _ => Visit {}),
    calendar,
  }

  garage.start_all_parked(bays)
  garage
}

spec fn is_parked_on(place: Place, floor: Int, plan: Plan) -> Bool {
  place is :parked(bay) and plan.bays.get(bay) is some(found) and is_on_floor(found, floor, plan)
}

fn Garage.start_all_parked(edit self, bays: [Int]) {
  proved require placing.is_placing(bays, @parked_cars, @layout.plan)
  proved require every place in @occupancy.places { place is :outside }

  claim every index, bay in bays { @occupancy.places[@arrivals.size + index] == :parked(bay) }

  for index, bay in bays {
    invariant every car, place in @occupancy.places {
      listed = car - @arrivals.size
      place == if 0 <= listed < index { Place.parked(bays[listed]) } else { :outside }
    }

    @start_parked(index, bay)
  }
}

// Puts the car at this place in the list of parked cars in its bay.
fn Garage.start_parked(edit self, index: Int, bay: Int) {
  proved require 0 <= index < @parked_cars.size
  proved require is_allowed(@parked_cars[index].car, bay, @layout.plan)
  proved require @occupancy.is_vacant(bay)

  claim @occupancy.places
    == (old @occupancy.places).with_item_at(@arrivals.size + index, :parked(bay))

  parked = @parked_cars[index]
  car = @arrivals.size + index
  @signs.bay_filled(bay)
  @occupancy.start_parked(car, bay)
  @visits[car].start_parked(bay)

  // No move has begun yet, so this comes before any that ends in the same second.
  @calendar.add(parked.ready_at, :is_ready(car))
}

// Simulates everything up to and including the second `time`. The clock never goes back.
export fn Garage.run_until(edit self, time: Int) {
  claim @layout.plan == old @layout.plan and @arrivals == old @arrivals and @cures == old @cures
  claim @parked_cars == old @parked_cars
  claim every car, visit in old @visits { visit.bay is none or @visits[car].bay == visit.bay }

  while @calendar.next_time() is some(next) and next <= time { @run_second(next) }
  @now = max(@now, time)
}

// Simulates until every visitor has come and gone, and every car that was already parked has left.
export fn Garage.run_to_end(edit self) {
  claim @layout.plan == old @layout.plan and @arrivals == old @arrivals and @cures == old @cures
  claim @parked_cars == old @parked_cars
  claim every car, visit in old @visits { visit.bay is none or @visits[car].bay == visit.bay }

  while @occupancy.exits + @drove_away < @visits.size {
    @run_second(@calendar.next_time() else panic("traffic never locks solid"))
  }
}

// Returns where each car is now, for a display, with those that were already parked after the
// visitors'. It's valid until the next run.
export fn Garage.places(self) -> [Place] {
  spec bays = @layout.plan.bays
  spec cars = cars_given(@arrivals, @parked_cars)

  claim result.size == @arrivals.size + @parked_cars.size

  // A bay holds at most one car, and so does a spot.
  claim every car, place in result {
    every other, other_place in result {
      if bay_held(place) is some(bay) and bay_held(other_place) == bay { car == other }
    }
  }

  claim every car, place in result {
    every other, other_place in result {
      every spot: Spot {
        if blocks(place, spot, bays) and blocks(other_place, spot, bays) { car == other }
      }
    }
  }

  // A car in an accessible bay has a permit, and one in a compact bay isn't large.
  claim every car, place in result {
    if bay_held(place) is some(bay) {
      match bays[bay].kind {
        :standard => true
        :compact => not cars[car].is_large
        :accessible => cars[car].has_permit
      }
    }
  }

  @occupancy.places
}

// Returns what each floor's sign shows now, with all that the cures take off. It's valid until the
// next run.
export fn Garage.floor_signs(self) -> [FloorSign] {
  // No count is below 0, or above the bays that it covers and that have no car fully in them.
  claim floor_signs.is_within_bays(result, @layout.plan, @places())

  @signs.board
}

// Returns what has become of each visitor so far, and then of each car that was already parked.
// It's valid until the next run.
export fn Garage.visits(self) -> [Visit] {
  spec cars = cars_given(@arrivals, @parked_cars)

  claim result.size == @arrivals.size + @parked_cars.size

  // A visit names the bay that its car is in, and no bay before the car begins to pull into one.
  claim every car, visit in result { visit.agrees_with(@places()[car]) }

  // Even after the car has gone, an accessible bay is named only for a permit holder, and a compact
  // one only for a car that isn't large.
  claim every car, visit in result {
    if visit.bay is some(bay) { is_allowed(cars[car], bay, @layout.plan) }
  }

  // A car that was already parked has no street wait, search, time to park or lateness.
  claim every car, visit in result { car < @arrivals.size or visit.has_no_arrival_times() }

  @visits
}

// Returns each period so far in which cars queued in the street. It's valid until the next run.
export fn Garage.street_queues(self) -> [StreetQueue] { @street.queues }

// Returns each occasion so far when a sign misled someone. It's valid until the next run.
export fn Garage.misled(self) -> [Misled] { @misled }

export fn Garage.summary(self) -> Summary {
  claim result.cars_inside == @places().count(place => place is not :outside)
  claim result.cars_inside == result.entries - result.exits
  claim result.entries == @visits().count(visit => visit.entered_at is not none)
  claim result.exits == @visits().count(visit => visit.left_at is not none)

  // These figures cover every visitor, and no car that was already parked.
  spec arrived = @visits()[..@arrivals.size]
  claim result.parked == arrived.count(visit => visit.stage is :parked)
  claim result.parked_late == arrived.count(visit => (visit.seconds_late else 0) > 0)
  claim result.search_times == search_times(arrived)
  claim result.times_to_park == times_to_park(arrived)

  visitors = @visits[..@arrivals.size]
  Summary {
    now: @now,
    entries: @occupancy.entries,
    exits: @occupancy.exits,
    cars_inside: @occupancy.places.count(place => place is not :outside),
    cars_in_street: @street.length(),
    longest_street_queue: @street.queues.map(queue => queue.longest).max() else 0,
    parked: visitors.count(visit => visit.stage is :parked),
    parked_late: visitors.count(visit => visit.seconds_late is some(seconds) and seconds > 0),
    gave_up: visitors.count(visit => visit.stage is :gave_up),
    drove_away: @drove_away,
    times_misled: @misled.size,
    search_times: search_times(visitors),
    times_to_park: times_to_park(visitors),
    needlessly_turned_away: visitors.count(visit => visit.was_needlessly_turned_away),
  }
}
