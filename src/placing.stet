// Finds a bay for each of the cars that are already parked.
//
// There's no need to try arrangements. A floor's cars fit unless, for some sort of car, the bays
// that it may use are outnumbered by the cars that may use no others (Hall's marriage theorem).

part placing_proof

import ./occupancy { Car, is_allowed }
import ./plan { BayKind, Plan, is_on_floor }
import ./visit { ParkedCar }

// The car at this place in the list can't be placed together with all those before it.
pub data NoRoom { index: Int }

// Each car has a bay to itself, which is on its floor and which it may use.
pub spec fn is_placing(bays: [Int], cars: [ParkedCar], plan: Plan) -> Bool {
  bays.size == cars.size and bays.all_distinct(bay => bay) and every index, bay in bays {
    is_allowed(cars[index].car, bay, plan) and is_on_floor(plan.bays[bay], cars[index].floor, plan)
  }
}

// No placing that begins with these bays has a lower one next.
pub spec fn is_lowest_after(earlier: [Int], bay: Int, cars: [ParkedCar], plan: Plan) -> Bool {
  every other: List<Int> {
    if is_placing(other, cars, plan) and earlier.size < other.size {
      other[..earlier.size] != earlier or bay <= other[earlier.size]
    }
  }
}

pub spec fn has_no_placing(cars: [ParkedCar], plan: Plan) -> Bool {
  every bays: List<Int> { not is_placing(bays, cars, plan) }
}

const sorts = [
  Car {},
  Car { is_large: true },
  Car { has_permit: true },
  Car { has_permit: true, is_large: true },
]

// Whether a car may use only bays that this sort may use too.
fn is_confined(car: Car, sort: Car) -> Bool {
  (sort.has_permit or not car.has_permit) and (car.is_large or not sort.is_large)
}

// For each sort, one floor's empty bays that it may use, less the cars to come that are confined to
// those.
type Spare { by_sort: [Int; 4] = [0; 4] }

fn Spare.add_bays(edit self, kind: BayKind, change: Int) {
  for index, sort in sorts {
    if sort.may_use(kind) { @by_sort[index] += change }
  }
}

fn Spare.add_cars(edit self, car: Car, change: Int) {
  for index, sort in sorts {
    if is_confined(car, sort) { @by_sort[index] -= change }
  }
}

fn Spare.can_do_without(self, kind: BayKind) -> Bool {
  for index, sort in sorts {
    if sort.may_use(kind) and @by_sort[index] < 1 { return false }
  }

  true
}

type Space { floor: Int, kind: BayKind, is_empty: Bool = true }

// Returns each car's bay. In the order of the list, that's the lowest-numbered empty one on its
// floor that it may use, and that leaves room for all the cars after it.
pub fn starting_bays(plan: Plan, cars: [ParkedCar]) -> List<Int> fails NoRoom {
  claim if succeeds { is_placing(result, cars, plan) }
  claim if succeeds {
    every index, bay in result { is_lowest_after(result[..index], bay, cars, plan) }
  }

  claim if fails NoRoom { index } {
    0 <= index < cars.size and has_no_placing(cars[..index + 1], plan)
  }

  var spaces = plan.bays.map(bay => Space { floor: plan.floor_of(bay.spot.lane), kind: bay.kind })
  var spares = spare_by_floor(plan, spaces, cars)
  var bays = List<Int>()
  for index, parked in cars {
    invariant describes(spaces, plan)
    invariant is_counted(spares, spaces, cars[index..])
    invariant is_placing(bays, cars[..index], plan)
    invariant every bay, space in spaces { space.is_empty == not bays.has(bay) }
    invariant every done, bay in bays { is_lowest_after(bays[..done], bay, cars, plan) }

    edit spare = spares[parked.floor]
    spare.add_cars(parked.car, -1)
    bay = spaces.find_where(space => {
      space.is_empty
        and space.floor == parked.floor
        and parked.car.may_use(space.kind)
        and spare.can_do_without(space.kind)
    }) else panic("cars that outnumber no sort's bays can all be placed")

    proof needed_bays_are_passed_over(bays, bay, cars, plan, spaces)
    spare.add_bays(spaces[bay].kind, -1)
    spaces[bay].is_empty = false
    bays.push(bay)
  }

  bays
}

// Counts what each floor has to spare, and fails at the first car that leaves one short.
fn spare_by_floor(plan: Plan, spaces: [Space], cars: [ParkedCar]) -> List<Spare> fails NoRoom {
  proved require describes(spaces, plan) and spaces.all(space => space.is_empty)

  claim if succeeds { is_counted(result, spaces, cars) }
  claim if fails NoRoom { index } {
    0 <= index < cars.size and has_no_placing(cars[..index + 1], plan)
  }

  var spares = List.filled(plan.floor_count(), Spare {})
  for bay, space in spaces {
    invariant is_counted(spares, spaces[..bay], [])
    invariant every done in 0..bay { 0 <= spaces[done].floor < spares.size }

    spares[space.floor].add_bays(space.kind, 1)
  }

  for index, parked in cars {
    invariant is_counted(spares, spaces, cars[..index])

    edit spare = spares.get(parked.floor) else fail NoRoom { index }
    spare.add_cars(parked.car, 1)
    if spare.by_sort.any(count => count < 0) {
      proof shortage_rules_out(cars[..index + 1], plan, spaces, parked.floor)
      fail NoRoom { index }
    }
  }

  spares
}
