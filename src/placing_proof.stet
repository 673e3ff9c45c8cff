// Why counting is enough to rule out every other placing. None of this is built.

part of placing

spec fn describes(spaces: [Space], plan: Plan) -> Bool {
  spaces.size == plan.bays.size and every bay, space in spaces {
    space.kind == plan.bays[bay].kind and is_on_floor(plan.bays[bay], space.floor, plan)
  }
}

spec fn supply(spaces: [Space], floor: Int, sort: Car) -> Int {
  spaces.count(space => space.is_empty and space.floor == floor and sort.may_use(space.kind))
}

spec fn demand(cars: [ParkedCar], floor: Int, sort: Car) -> Int {
  cars.count(parked => parked.floor == floor and is_confined(parked.car, sort))
}

spec fn is_counted(spares: [Spare], spaces: [Space], cars: [ParkedCar]) -> Bool {
  every floor, spare in spares {
    every index, sort in sorts {
      spare.by_sort[index] == supply(spaces, floor, sort) - demand(cars, floor, sort)
    }
  }
}

spec fn with_taken(spaces: [Space], bay: Int) -> [Space] {
  require 0 <= bay < spaces.size

  spaces.with_item_at(bay, Space { ..spaces[bay], is_empty: false })
}

// If a placing puts the cars from `first` on in empty bays, they outnumber no sort's empty bays.
proof fn placing_needs_bays(
  bays: [Int],
  cars: [ParkedCar],
  plan: Plan,
  spaces: [Space],
  first: Int,
  floor: Int,
  sort: Car,
) {
  require is_placing(bays, cars, plan) and describes(spaces, plan) and 0 <= first <= cars.size
  require every index in first..cars.size { spaces[bays[index]].is_empty }
  claim demand(cars[first..], floor, sort) <= supply(spaces, floor, sort)
  decreases cars.size - first

  if first < cars.size {
    placing_needs_bays(bays, cars, plan, with_taken(spaces, bays[first]), first + 1, floor, sort)
  }
}

proof fn shortage_rules_out(cars: [ParkedCar], plan: Plan, spaces: [Space], floor: Int) {
  require describes(spaces, plan) and every space in spaces { space.is_empty }
  require any sort in sorts { supply(spaces, floor, sort) < demand(cars, floor, sort) }
  claim has_no_placing(cars, plan)

  prove every bays: List<Int> {
    every sort: Car {
      if is_placing(bays, cars, plan) { demand(cars, floor, sort) <= supply(spaces, floor, sort) }
    }
  } by {
    placing_needs_bays(bays, cars, plan, spaces, 0, floor, sort)
  }
}

// A bay is the lowest that the next car can have, if the cars after it need each lower one.
proof fn needed_bays_are_passed_over(
  earlier: [Int],
  bay: Int,
  cars: [ParkedCar],
  plan: Plan,
  spaces: [Space],
) {
  require describes(spaces, plan) and earlier.size < cars.size and 0 <= bay < spaces.size
  require every index, space in spaces { space.is_empty == not earlier.has(index) }

  spec next = earlier.size
  spec floor = cars[next].floor

  require every lower in 0..bay {
    if spaces[lower].is_empty
        and spaces[lower].floor == floor
        and cars[next].car.may_use(spaces[lower].kind) {
      any sort in sorts {
        sort.may_use(spaces[lower].kind)
          and supply(spaces, floor, sort) <= demand(cars[next + 1..], floor, sort)
      }
    }
  }

  claim is_lowest_after(earlier, bay, cars, plan)

  prove every other: List<Int> {
    every sort: Car {
      if is_placing(other, cars, plan)
          and other[..next] == earlier
          and sort.may_use(spaces[other[next]].kind) {
        demand(cars[next + 1..], floor, sort) < supply(spaces, floor, sort)
      }
    }
  } by {
    placing_needs_bays(other, cars, plan, with_taken(spaces, other[next]), next + 1, floor, sort)
  }
}
