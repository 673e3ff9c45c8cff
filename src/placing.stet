// Finds a bay for each of the cars that are already parked.
//
// There's no need to try arrangements. A floor's cars fit unless, for some sort of car, the bays
// that it may use are outnumbered by the cars that may use no others (Hall's marriage theorem).

import ./occupancy { Car }
import ./plan { BayKind, Plan }
import ./visit { ParkedCar }

// The car at this place in the list can't be placed together with all those before it.
pub data NoRoom { index: Int }

const sorts = [
  Car {},
  Car { is_large: true },
  Car { has_permit: true },
  Car { has_permit: true, is_large: true },
]

// Whether a car may use only bays that this sort may use too.
fn is_confined(car: Car, sort: Car) -> Bool {
  (sort.has_permit or not car.has_permit) and (car.is_large or not sort.is_large)
}

// For each sort, one floor's empty bays that it may use, less the cars to come that are confined to
// those.
type Spare { by_sort: [Int; 4] = [0; 4] }

fn Spare.add_bays(edit self, kind: BayKind, change: Int) {
  for index, sort in sorts {
    if sort.may_use(kind) { @by_sort[index] += change }
  }
}

fn Spare.add_cars(edit self, car: Car, change: Int) {
  for index, sort in sorts {
    if is_confined(car, sort) { @by_sort[index] -= change }
  }
}

fn Spare.can_do_without(self, kind: BayKind) -> Bool {
  for index, sort in sorts {
    if sort.may_use(kind) and @by_sort[index] < 1 { return false }
  }

  true
}

type Space { floor: Int, kind: BayKind, is_empty: Bool = true }

// Returns each car's bay. In the order of the list, that's the lowest-numbered empty one on its
// floor that it may use, and that leaves room for all the cars after it.
pub fn starting_bays(plan: Plan, cars: [ParkedCar]) -> List<Int> fails NoRoom {
  var spaces = plan.bays.map(bay => Space { floor: plan.floor_of(bay.spot.lane), kind: bay.kind })
  var spares = spare_by_floor(spaces, cars, plan.floor_count())
  var bays = List<Int>()
  for parked in cars {
    edit spare = spares[parked.floor]
    spare.add_cars(parked.car, -1)
    bay = spaces.find_where(space => {
      space.is_empty
        and space.floor == parked.floor
        and parked.car.may_use(space.kind)
        and spare.can_do_without(space.kind)
    }) else panic("cars that outnumber no sort's bays can all be placed")

    spare.add_bays(spaces[bay].kind, -1)
    spaces[bay].is_empty = false
    bays.push(bay)
  }

  bays
}

// Counts what each floor has to spare, and fails at the first car that leaves one short.
fn spare_by_floor(spaces: [Space], cars: [ParkedCar], floors: Size) -> List<Spare> fails NoRoom {
  var spares = List.filled(floors, Spare {})
  for space in spaces { spares[space.floor].add_bays(space.kind, 1) }
  for index, parked in cars {
    edit spare = spares.get(parked.floor) else fail NoRoom { index }
    spare.add_cars(parked.car, 1)
    if spare.by_sort.any(count => count < 0) { fail NoRoom { index } }
  }

  spares
}
