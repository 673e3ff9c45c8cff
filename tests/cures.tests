// Small days on which a planner tries a cure, as a caller sees them.

import /garage { Cures, Garage, Settings }
import /src/occupancy { Car }
import /src/plan { Bay, Plan }
import /src/samples { bay, lane, one_loop }
import /src/visit { Arrival }

const permit_holder = Car { has_permit: true }

// This is `one_loop` with an aisle of 12. A car reaches its position n 4 + 2n seconds after the
// barrier.
fn long_loop(bays: [Bay]) -> Plan {
  Plan { ..one_loop(bays), lanes: [lane(0, 1, 2), lane(1, 2, 12), lane(2, 1, 4), lane(2, 3, 2)] }
}

fn visitor(at: u32, car: Car = Car {}, stay: u32 = 3600) -> Arrival {
  Arrival { at, car, due: 0, stay, street_patience: 600, search_patience: 600 }
}

fn started(plan: Plan, arrivals: [Arrival], cures: Cures) -> Garage {
  Garage.with_cures(plan, arrivals, Settings {}, cures)
}

fn finished(plan: Plan, arrivals: [Arrival], cures: Cures) -> Garage {
  var garage = started(plan, arrivals, cures)
  garage.run_to_end()
  garage
}

// Returns each visitor who drove away, how long they had waited, and whether it was needless.
fn turned_away(garage: Garage) -> List<(Int, Int?, Bool)> {
  visits = garage.visits()
  cars = List.filled_by(visits.size, car => car).filter(car => visits[car].stage is :drove_away)
  cars.map(car => (car, visits[car].street_seconds, visits[car].was_needlessly_turned_away))
}

test "at the limit, the barrier opens in the second that a car drives off the end of the exit" {
  arrivals = [visitor(0, stay: 100), visitor(20)]
  garage = finished(long_loop([bay(1, 3), bay(1, 5)]), arrivals, Cures { limit: 1 })
  visits = garage.visits()
  expect visits[0].left_at == 167 and visits[1].entered_at == 167
  expect visits[1].seconds_to_park == 172
}

// The second and the fourth of four visitors have permits, and the limit is 1.
fn day_with_permits(accessible_at: Int) -> Garage {
  plan = long_loop([bay(1, accessible_at, :accessible), bay(1, 3), bay(1, 5)])
  arrivals = [visitor(0), visitor(50, permit_holder), visitor(100), visitor(110, permit_holder)]
  finished(plan, arrivals, Cures { limit: 1 })
}

test "a permit holder is let in past the limit only while a sign shows an accessible space" {
  garage = day_with_permits(accessible_at: 1)
  expect garage.visits()[1].entered_at == 50 and garage.visits()[1].bay == 0
  expect turned_away(garage) == [(2, 600, true), (3, 600, true)]
  expect garage.summary().needlessly_turned_away == 2
}

test "a permit holder who would be let in past the limit still waits their turn in the street" {
  garage = day_with_permits(accessible_at: 10)
  visits = garage.visits()
  expect visits[1].entered_at == 50 and visits[1].bay == 2
  expect turned_away(garage) == [(2, 600, false)]
  expect visits[3].entered_at == 700 and visits[3].bay == 0
}

test "a limit of 0 lets in only permit holders" {
  plan = long_loop([bay(1, 1, :accessible), bay(1, 3)])
  garage = finished(plan, [visitor(0, permit_holder), visitor(50)], Cures { limit: 0 })
  expect garage.visits()[0].bay == 0 and turned_away(garage) == [(1, 600, true)]
}

test "under the limit, the barrier still waits for the signs to show room" {
  garage = finished(long_loop([bay(1, 3)]), [visitor(0), visitor(50)], Cures { limit: 2 })
  expect turned_away(garage) == [(1, 600, false)]
}
