// Why counting is enough to rule out every other placing. None of this is built.

part of placing

spec fn describes(states: [BayState], plan: Plan) -> Bool {
  states.size == plan.bays.size and every bay, state in states {
    state.kind == plan.bays[bay].kind and is_on_floor(plan.bays[bay], state.floor, plan)
  }
}

spec fn supply(states: [BayState], floor: Int, car_type: Car) -> Int {
  states.count(state => state.is_empty and state.floor == floor and car_type.may_use(state.kind))
}

spec fn demand(cars: [ParkedCar], floor: Int, car_type: Car) -> Int {
  cars.count(parked => parked.floor == floor and is_confined(parked.car, car_type))
}

spec fn has_counted_bays(counts: [FloorCount], states: [BayState]) -> Bool {
  every floor, count in counts {
    every index, car_type in car_types { count.bays[index] == supply(states, floor, car_type) }
  }
}

spec fn has_counted_cars(counts: [FloorCount], cars: [ParkedCar]) -> Bool {
  every floor, count in counts {
    every index, car_type in car_types { count.cars[index] == demand(cars, floor, car_type) }
  }
}

spec fn with_taken(states: [BayState], bay: Int) -> [BayState] {
  require 0 <= bay < states.size

  states.with_item_at(bay, BayState { ..states[bay], is_empty: false })
}

// If a placing puts the cars from `first` on in empty bays, they outnumber no type's empty bays.
proof fn placing_needs_bays(
  bays: [Int],
  cars: [ParkedCar],
  plan: Plan,
  states: [BayState],
  first: Int,
  floor: Int,
  car_type: Car,
) {
  require is_placing(bays, cars, plan) and describes(states, plan) and 0 <= first <= cars.size
  require every index in first..cars.size { states[bays[index]].is_empty }
  claim demand(cars[first..], floor, car_type) <= supply(states, floor, car_type)
  decreases cars.size - first

  if first < cars.size {
    placing_needs_bays(
      bays,
      cars,
      plan,
      with_taken(states, bays[first]),
      first + 1,
      floor,
      car_type,
    )
  }
}

proof fn shortage_rules_out(cars: [ParkedCar], plan: Plan, states: [BayState], floor: Int) {
  require describes(states, plan) and every state in states { state.is_empty }
  require any car_type in car_types {
    supply(states, floor, car_type) < demand(cars, floor, car_type)
  }

  claim has_no_placing(cars, plan)

  prove every bays: List<Int> {
    every car_type: Car {
      if is_placing(bays, cars, plan) {
        demand(cars, floor, car_type) <= supply(states, floor, car_type)
      }
    }
  } by {
    placing_needs_bays(bays, cars, plan, states, 0, floor, car_type)
  }
}

// A bay is the lowest that the next car can have, if the cars after it need each lower one.
proof fn needed_bays_are_passed_over(
  earlier: [Int],
  bay: Int,
  cars: [ParkedCar],
  plan: Plan,
  states: [BayState],
) {
  require describes(states, plan) and earlier.size < cars.size and 0 <= bay < states.size
  require every index, state in states { state.is_empty == not earlier.has(index) }

  spec next = earlier.size
  spec floor = cars[next].floor

  require every lower in 0..bay {
    if states[lower].is_empty
        and states[lower].floor == floor
        and cars[next].car.may_use(states[lower].kind) {
      any car_type in car_types {
        car_type.may_use(states[lower].kind)
          and supply(states, floor, car_type) <= demand(cars[next + 1..], floor, car_type)
      }
    }
  }

  claim is_lowest_after(earlier, bay, cars, plan)

  prove every other: List<Int> {
    every car_type: Car {
      if is_placing(other, cars, plan)
          and other[..next] == earlier
          and car_type.may_use(states[other[next]].kind) {
        demand(cars[next + 1..], floor, car_type) < supply(states, floor, car_type)
      }
    }
  } by {
    placing_needs_bays(
      other,
      cars,
      plan,
      with_taken(states, other[next]),
      next + 1,
      floor,
      car_type,
    )
  }
}
