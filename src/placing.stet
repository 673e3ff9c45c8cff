// Finds a bay for each of the cars that are already parked.
//
// There's no need to try arrangements. A floor's cars fit unless, for some type of car, the bays
// that it may use are outnumbered by the cars that may use no others (Hall's marriage theorem).

part placing_proof

import ./occupancy { Car, is_allowed }
import ./plan { BayKind, Plan, is_on_floor }
import ./visit { ParkedCar }

// The car at this place in the list can't be placed together with all those before it.
pub data NoRoom { index: Int }

// Each car has a bay to itself, which is on its floor and which it may use.
pub spec fn is_placing(bays: [Int], cars: [ParkedCar], plan: Plan) -> Bool {
  bays.size == cars.size and bays.all_distinct(bay => bay) and every index, bay in bays {
    is_allowed(cars[index].car, bay, plan) and is_on_floor(plan.bays[bay], cars[index].floor, plan)
  }
}

// No placing that begins with these bays has a lower one next.
pub spec fn is_lowest_after(earlier: [Int], bay: Int, cars: [ParkedCar], plan: Plan) -> Bool {
  every other: List<Int> {
    if is_placing(other, cars, plan) and earlier.size < other.size {
      other[..earlier.size] != earlier or bay <= other[earlier.size]
    }
  }
}

pub spec fn has_no_placing(cars: [ParkedCar], plan: Plan) -> Bool {
  every bays: List<Int> { not is_placing(bays, cars, plan) }
}

const car_types = [
  Car {},
  Car { is_large: true },
  Car { has_permit: true },
  Car { has_permit: true, is_large: true },
]

// Whether a car may use only bays that this type may use too.
fn is_confined(car: Car, car_type: Car) -> Bool {
  (car_type.has_permit or not car.has_permit) and (car.is_large or not car_type.is_large)
}

// One floor's counts, in the order of `car_types`.
type FloorCount {
  // The empty bays that each type may use.
  bays: [Int; 4] = [0; 4],
  // The cars that have yet to be placed, and are confined to those bays.
  cars: [Int; 4] = [0; 4],
}

fn FloorCount.add_bays(edit self, kind: BayKind, change: Int) {
  claim every index, car_type in car_types {
    @bays[index] == (old @bays)[index] + if car_type.may_use(kind) { change } else { 0 }
  }

  for index, car_type in car_types {
    if car_type.may_use(kind) { @bays[index] += change }
  }
}

fn FloorCount.add_cars(edit self, car: Car, change: Int) {
  claim every index, car_type in car_types {
    @cars[index] == (old @cars)[index] + if is_confined(car, car_type) { change } else { 0 }
  }

  for index, car_type in car_types {
    if is_confined(car, car_type) { @cars[index] += change }
  }
}

fn FloorCount.is_short_of_bays(self) -> Bool {
  for index, cars in @cars {
    if @bays[index] < cars { return true }
  }

  false
}

fn FloorCount.can_do_without(self, kind: BayKind) -> Bool {
  for index, car_type in car_types {
    if car_type.may_use(kind) and @bays[index] <= @cars[index] { return false }
  }

  true
}

type BayState { floor: Int, kind: BayKind, is_empty: Bool = true }

// Returns each car's bay. In the order of the list, that's the lowest-numbered empty one on its
// floor that it may use, and that leaves room for all the cars after it.
pub fn starting_bays(plan: Plan, cars: [ParkedCar]) -> List<Int> fails NoRoom {
  claim if succeeds { is_placing(result, cars, plan) }
  claim if succeeds {
    every index, bay in result { is_lowest_after(result[..index], bay, cars, plan) }
  }

  claim if fails NoRoom { index } {
    0 <= index < cars.size and has_no_placing(cars[..index + 1], plan)
  }

  var states =
    plan.bays.map(bay => BayState { floor: plan.floor_of(bay.spot.lane), kind: bay.kind })
  var counts = counts_by_floor(plan, states, cars)
  var bays = List<Int>()
  for index, parked in cars {
    invariant describes(states, plan)
    invariant has_counted_bays(counts, states) and has_counted_cars(counts, cars[index..])
    invariant is_placing(bays, cars[..index], plan)
    invariant every bay, state in states { state.is_empty == not bays.has(bay) }

    // A bay was the lowest when it was chosen, and later choices can't change that.
    invariant every done, bay in bays { is_lowest_after(bays[..done], bay, cars, plan) }

    edit count = counts[parked.floor]
    count.add_cars(parked.car, -1)
    bay = states.find_where(state => {
      state.is_empty
        and state.floor == parked.floor
        and parked.car.may_use(state.kind)
        and count.can_do_without(state.kind)
    }) else panic("cars that outnumber no type's bays can all be placed")

    proof needed_bays_are_passed_over(bays, bay, cars, plan, states)
    count.add_bays(states[bay].kind, -1)
    states[bay].is_empty = false
    bays.push(bay)
  }

  bays
}

// Counts each floor's bays and cars, and fails at the first car that leaves one short.
fn counts_by_floor(plan: Plan, states: [BayState], cars: [ParkedCar]) -> List<FloorCount>
    fails NoRoom {
  proved require describes(states, plan) and states.all(state => state.is_empty)

  claim if succeeds {
    has_counted_bays(result, states) and has_counted_cars(result, cars)
  }

  claim if fails NoRoom { index } {
    0 <= index < cars.size and has_no_placing(cars[..index + 1], plan)
  }

  var counts = List.filled(plan.floor_count(), FloorCount {})
  for bay, state in states {
    invariant has_counted_bays(counts, states[..bay]) and has_counted_cars(counts, [])
    invariant every done in 0..bay { 0 <= states[done].floor < counts.size }

    counts[state.floor].add_bays(state.kind, 1)
  }

  for index, parked in cars {
    invariant has_counted_bays(counts, states) and has_counted_cars(counts, cars[..index])

    edit count = counts.get(parked.floor) else fail NoRoom { index }
    count.add_cars(parked.car, 1)
    if count.is_short_of_bays() {
      proof shortage_rules_out(cars[..index + 1], plan, states, parked.floor)
      fail NoRoom { index }
    }
  }

  counts
}
