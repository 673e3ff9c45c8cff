// Small days that start with cars already parked, as a caller sees them.

import /garage { Cures, Garage, Settings }
import /src/floor_signs { FloorSign }
import /src/occupancy { Car, Place }
import /src/plan { Plan }
import /src/samples { bay, exit_road, long_loop }
import /src/visit { ParkedCar, SearchTimes, Visit }
import ./examples { finished, large, parked, permit_holder, signs_at, started, visitor }

fn two_bays() -> Plan { long_loop([bay(1, 3), bay(1, 5)]) }

// Bay 1 is on floor 0, and bays 0 and 2 are on floor 1, where a driver comes to bay 2 first.
fn bays_on_two_floors() -> Plan { exit_road([bay(5, 2), bay(1, 1), bay(5, 1)], exit_length: 2) }

fn starting_places(plan: Plan, cars: [ParkedCar]) -> List<Place> {
  started(plan, [], parked_cars: cars).places()
}

fn all_three(seconds: Int) -> SearchTimes {
  SearchTimes { median: seconds, percentile_90: seconds, longest: seconds }
}

test "a parked car is in its bay before the first second, and the run ends when it leaves" {
  var garage = started(two_bays(), [], parked_cars: [parked(100)])
  expect garage.places() == [:parked(0)] and garage.floor_signs() == [FloorSign { general: 1 }]
  expect garage.summary().entries == 1 and garage.summary().cars_inside == 1
  expect signs_at(edit garage, 119) == [(1, 0)]
  expect signs_at(edit garage, 120) == [(2, 0)]

  garage.run_to_end()
  expect garage.visits()
    == [Visit { stage: :parked, entered_at: 0, bay: 0, parked_at: 0, left_at: 142 }]

  summary = garage.summary()
  expect summary.now == 142 and summary.exits == 1 and summary.cars_inside == 0
  expect summary.parked == 0 and summary.parked_late == 0
  expect summary.search_times is none and summary.times_to_park is none
}

test "a parked car is numbered after the visitors, and is left out of their figures" {
  var garage = started(two_bays(), [visitor(0)], parked_cars: [parked(1000)])
  expect garage.places() == [:outside, :parked(0)]
  garage.run_to_end()
  expect garage.visits().map(visit => visit.bay) == [1, 0]

  summary = garage.summary()
  expect summary.parked == 1 and summary.parked_late == 1
  expect summary.search_times == all_three(14) and summary.times_to_park == all_three(29)
}

test "a visitor queues until a parked car has backed out of the only bay" {
  var garage = started(long_loop([bay(1, 3)]), [visitor(0)], parked_cars: [parked(100)])
  for time in 0..120 { expect signs_at(edit garage, time) == [(0, 0)] }
  garage.run_to_end()
  expect garage.street_queues().map(queue => (queue.began_at, queue.ended_at)) == [(0, 120)]
  expect garage.misled().is_empty() and garage.visits()[0].seconds_to_park == 145
}

test "a car that's ready at 0 backs out at once, and holds up a visitor who then takes its bay" {
  var garage = started(two_bays(), [visitor(0)], parked_cars: [parked(0)])
  expect garage.places()[1] == :parked(0)
  garage.run_until(0)
  expect garage.places()[1] == :backing_out(0)

  garage.run_to_end()
  visits = garage.visits()
  expect visits[1].left_at == 42
  expect visits[0].held_up_seconds == 12 and visits[0].bay == 0 and visits[0].search_seconds == 22
}

test "parked cars count toward the limit, and may exceed it" {
  var garage = started(two_bays(), [visitor(0)], Cures { limit: 1 }, [parked(100), parked(200)])
  expect signs_at(edit garage, 119) == [(0, 0)]
  expect signs_at(edit garage, 120) == [(1, 0)]
  garage.run_to_end()
  visits = garage.visits()
  expect visits[1].left_at == 142 and visits[2].left_at == 238 and visits[0].entered_at == 238
}

test "each car gets the lowest-numbered empty bay on its own floor" {
  var garage =
    started(bays_on_two_floors(), [visitor(0)], parked_cars: [parked(1000, floor: 1), parked(2000)])
  expect garage.places() == [:outside, :parked(0), :parked(1)]
  expect garage.floor_signs().map(sign => sign.general) == [0, 1]

  garage.run_to_end()
  visits = garage.visits()
  expect visits[0].bay == 2 and visits[0].search_seconds == 22
  expect visits[1].left_at == 1044 and visits[2].left_at == 2030
}

test "cars that are ready in the same second back out in the order of the list" {
  var garage = started(long_loop([bay(1, 3), bay(1, 3)]), [], parked_cars: [parked(50), parked(50)])
  garage.run_until(49)
  expect garage.places() == [:parked(0), :parked(1)]
  garage.run_until(50)
  expect garage.places() == [:backing_out(0), :parked(1)]
  garage.run_until(71)
  expect garage.places()[1] == :parked(1)
  garage.run_until(72)
  expect garage.places()[1] == :backing_out(1)

  garage.run_to_end()
  expect garage.visits().map(visit => (visit.held_up_seconds, visit.left_at))
    == [(0, 92), (22, 114)]
}

test "a parked car's turn comes before a visitor's move that ends in the same second" {
  // The visitor is ready for the spot beside bay 0 at 10.
  garage = finished(two_bays(), [visitor(0)], parked_cars: [parked(10)])
  expect garage.visits().map(visit => visit.held_up_seconds) == [22, 0]
}

test "new arrivals don't keep a parked car from backing out into a full loop" {
  plan = long_loop([bay(2, 1), bay(1, 3, :compact)])
  arrivals = List.filled_by(each(960, 1920), index => visitor(u32(15 * index), large))
  var garage = started(plan, arrivals, parked_cars: [parked(1000)])
  garage.run_until(1600)
  expect garage.places()[arrivals.size] != :parked(0)

  garage.run_to_end()
  expect garage.summary().cars_inside == 0
}

test "the first car with no such floor, or no bay left on it, is named in the refusal" {
  plan = bays_on_two_floors()
  cars = [parked(0), parked(0, floor: 1), parked(0), parked(0, floor: 2)]
  listed = cars[..each(3, 4)]
  expect started(plan, [visitor(0)], parked_cars: listed) fails :no_bay_for_parked_car(2)

  floor = each(2, -1, Int.max_value(), Int.min_value())
  lost = [parked(0, floor)]
  expect started(plan, [visitor(0)], parked_cars: lost) fails :no_bay_for_parked_car(0)
}

test "any other fault is refused before a parked car's" {
  lost = [parked(0, floor: each(2, -1))]
  plan = bays_on_two_floors()
  expect started(plan, [visitor(0)], Cures { reserves: [0, 0, 0] }, lost) fails :bad_reserves
  expect starting_places(long_loop([bay(1, 12)]), lost) fails :bad_plan(:bay_off_lane(0))

  settings = Settings { seconds_per_length: 0 }
  expect Garage.with_parked_cars(plan, [], settings, Cures {}, lost) fails :no_driving_time
}

test "a car passes over the bays that it may not use, and is refused if only those are left" {
  plan = long_loop([bay(1, 1, :accessible), bay(1, 2, :compact), bay(1, 3)])
  cars = [parked(0, car: large), parked(0), parked(0, car: permit_holder)]
  expect starting_places(plan, cars) == [:parked(2), :parked(1), :parked(0)]
  expect starting_places(plan, List.filled(3, parked(0))) fails :no_bay_for_parked_car(2)
  expect starting_places(plan, List.filled(2, parked(0, car: large))) fails :no_bay_for_parked_car(
    1
  )
}

test "a permit holder gets the lowest bay too, unless a later car would then have none" {
  plan = long_loop([bay(1, 3), bay(1, 5, :accessible)])
  first = parked(3600, car: Car { has_permit: true, is_large: each(true, false) })
  expect starting_places(plan, [first]) == [:parked(0)]
  expect starting_places(plan, [first, parked(3600)]) == [:parked(1), :parked(0)]
}

fn standard_and_compact() -> Plan { long_loop([bay(1, 3), bay(1, 5, :compact)]) }

test "a small car leaves the only standard bay for a large one that's later in the list" {
  cars = [parked(3600), parked(3600, car: large)]
  expect starting_places(standard_and_compact(), cars[..1]) == [:parked(0)]
  expect starting_places(standard_and_compact(), cars) == [:parked(1), :parked(0)]
}

test "a list that needs all three kinds of bay gets them, and a shorter one gets lower bays" {
  plan = long_loop([bay(1, 3), bay(1, 5, :compact), bay(1, 7, :accessible)])
  (holder, small, big) = (parked(3600, car: permit_holder), parked(3600), parked(3600, car: large))
  expect starting_places(plan, [holder, small, big]) == [:parked(2), :parked(1), :parked(0)]
  expect starting_places(plan, [holder, small]) == [:parked(0), :parked(1)]
  expect starting_places(plan, [holder, big]) == [:parked(1), :parked(0)]
}

test "a refusal names the first car that can't be placed together with those before it" {
  plan = standard_and_compact()
  (small, big) = (parked(3600), parked(3600, car: large))
  expect starting_places(plan, [big, big, small]) fails :no_bay_for_parked_car(1)
  expect starting_places(plan, [small, big, small]) fails :no_bay_for_parked_car(2)
}

test "a car may be ready at the last second that a caller can give" {
  garage = finished(two_bays(), [], parked_cars: [parked(u32.max_value())])
  expect garage.visits()[0].left_at == Int(u32.max_value()) + 42
}
