// Small days on which a planner tries a cure, as a caller sees them.

import /garage { Cures, Garage, Misled, Settings }
import /src/floor_signs { FloorSign, Promise }
import /src/samples { bay, demo_garage, exit_road, long_loop }
import /src/visit { SearchTimes }
import ./examples {
  bays_out_and_up, blame, finished, large, parked, permit_holder, signs_at, started, visitor,
}

const for_searchers = Cures { signs_allow_for_searchers: true }

// Returns each visitor who drove away, how long they had waited, and whether it was needless.
fn turned_away(garage: Garage) -> List<(Int, Int?, Bool)> {
  visits = garage.visits()
  cars = List.filled_by(visits.size, car => car).filter(car => visits[car].stage is :drove_away)
  cars.map(car => (car, visits[car].street_seconds, visits[car].was_needlessly_turned_away))
}

test "signs that allow for searchers keep a second car from coming in for the only bay" {
  plan = long_loop([bay(1, 3)])
  arrivals = [visitor(0), visitor(20)]
  uncured = finished(plan, arrivals, Cures {})
  expect uncured.visits()[1].stage == :gave_up and blame(uncured) == [(1, 0, 1, :taken)]

  var cured = started(plan, arrivals, for_searchers)
  for time in 0..=620 { expect signs_at(edit cured, time) == [(0, 0)] }
  cured.run_to_end()
  expect turned_away(cured) == [(1, 600, false)] and blame(cured) == []

  times = SearchTimes { median: 25, percentile_90: 25, longest: 25 }
  expect uncured.summary().times_to_park == times and cured.summary().times_to_park == times
}

test "a searcher is counted on the floor that their ramp leads to, and allows for their own car" {
  var garage = started(bays_out_and_up(), [visitor(0, large)], for_searchers)
  for time in 0..28 { expect signs_at(edit garage, time) == [(0, 0), (1, 0)] }
  expect signs_at(edit garage, 28) == [(1, 0), (0, 0)]
  garage.run_to_end()
  expect blame(garage) == [(0, 0, 1, :too_small)]
  expect garage.visits()[0].bay == 1 and garage.visits()[0].search_seconds == 38
}

test "a permit holder comes off the accessible count until they begin to pull into another bay" {
  plan = long_loop([bay(1, 3), bay(1, 10, :accessible)])
  var garage = started(plan, [visitor(0, permit_holder)], for_searchers)
  for time in 0..10 { expect signs_at(edit garage, time) == [(1, 0)] }
  expect signs_at(edit garage, 10) == [(0, 1)]
}

test "permit holders come off the general count once the accessible one is 0, before the reserve" {
  plan = long_loop([bay(1, 11, :accessible)] + List.filled(4, bay(1, 11)))
  arrivals = List.filled(3, visitor(0, permit_holder))
  var garage = started(plan, arrivals, Cures { ..for_searchers, reserves: [1] })
  for (time, general) in [(0, 3), (6, 2), (12, 1)] {
    expect signs_at(edit garage, time) == [(general, 0)]
  }
}

test "a driver who has given up takes nothing off, but still counts toward the limit" {
  plan = long_loop([bay(1, 3, :compact)])
  arrivals = [visitor(0, large, search_patience: 10), visitor(1)]
  expect finished(plan, arrivals, for_searchers).visits()[1].entered_at == 10

  // It's 16 car lengths from the barrier to the street.
  expect finished(plan, arrivals, Cures { ..for_searchers, limit: 1 }).visits()[1].entered_at == 32
}

test "a permit holder isn't let past the limit for an accessible space that a searcher took off" {
  plan = long_loop([bay(1, 11, :accessible), bay(1, 11)])
  arrivals = List.filled(2, visitor(0, permit_holder))
  expect finished(plan, arrivals, Cures { limit: 1 }).visits()[1].entered_at == 6
  expect turned_away(finished(plan, arrivals, Cures { ..for_searchers, limit: 1 }))
    == [(1, 600, true)]
}

test "a vacant bay excuses a sign even if a cure took it off the count" {
  // The second reads a count of 1 and gives up at once, when the first has taken one of two bays.
  plan = long_loop([bay(1, 3), bay(1, 11)])
  arrivals = [visitor(0), visitor(9, search_patience: 1)]
  garage = finished(plan, arrivals, each(for_searchers, Cures { reserves: [1] }))
  expect garage.visits()[1].stage == :gave_up and blame(garage) == []
}

test "a driver who sees a sign fall to 0 was misled, if the searcher ahead then takes the bay" {
  plan = exit_road([bay(5, 2)], exit_length: 2)
  garage = finished(plan, [visitor(0), visitor(6)], for_searchers)
  expect garage.visits().map(visit => visit.stage) == [:parked, :gave_up]

  promise = Promise { floor: 1, spaces: 1, read_at: 6 }
  gave_up_at = 6 + (garage.visits()[1].search_seconds else panic("the search has ended"))
  expect garage.misled() == [Misled { visitor: 1, promise, gave_up_at, cause: :taken }]
}

test "searchers who make two full floors' signs go up and down still try the third" {
  parked_cars = List.filled_by(60 + 72, index => parked(3600, floor: Int(index >= 60), car: large))
  arrivals = List.filled_by(8, index => visitor(u32(30 * index), large, search_patience: 720))
  garage = finished(demo_garage(), arrivals, each(Cures {}, for_searchers), parked_cars)
  expect garage.visits()[..8].count(visit => visit.bay is some(160..=239)) == 8
}

test "a reserve can turn a visitor away from a vacant bay" {
  plan = long_loop([bay(1, 3), bay(1, 5)])
  var garage = started(plan, [visitor(0), visitor(100)], Cures { reserves: [1] })
  expect signs_at(edit garage, each(0, 24)) == [(1, 0)]
  expect signs_at(edit garage, 25) == [(0, 0)]
  garage.run_to_end()
  expect turned_away(garage) == [(1, 600, true)]
}

test "a reserved bay is open to a driver who sees it" {
  plan = long_loop([bay(1, 3), bay(1, 5)])
  summary = finished(plan, [visitor(0), visitor(6)], Cures { reserves: [1] }).summary()
  expect summary.parked == 2
  expect summary.times_to_park == SearchTimes { median: 25, percentile_90: 38, longest: 38 }
}

test "a reserve keeps a driver from searching a floor for a bay beside the exit road" {
  garage = finished(bays_out_and_up(), [visitor(0, large)], Cures { reserves: [1, 0] })
  expect garage.visits()[0].bay == 1 and garage.visits()[0].search_seconds == 22
  expect garage.misled().is_empty()
}

test "a reserve may exceed the floor's bays, and never touches the accessible count" {
  plan = long_loop([bay(1, 1, :accessible), bay(1, 3)])
  garage = started(plan, [], Cures { reserves: [each(2, u32.max_value())] })
  expect garage.floor_signs() == [FloorSign { general: 0, accessible: 1 }]
}

test "too few reserves or too many are refused, unless something else is wrong" {
  cures = Cures { reserves: List.filled(each(1, 3), u32(0)) }
  expect started(bays_out_and_up(), [visitor(0, large)], cures) fails :bad_reserves
  expect started(exit_road([bay(4, 0)]), [], cures) fails :bad_plan(:bay_on_ramp(0))
  expect Garage.with_cures(
    bays_out_and_up(),
    [],
    Settings { seconds_per_length: 0 },
    cures,
  ) fails :no_driving_time
}

test "at the limit, the barrier opens in the second that a car drives off the end of the exit" {
  arrivals = [visitor(0, stay: 100), visitor(20)]
  garage = finished(long_loop([bay(1, 3), bay(1, 5)]), arrivals, Cures { limit: 1 })
  visits = garage.visits()
  expect visits[0].left_at == 167 and visits[1].entered_at == 167
  expect visits[1].seconds_to_park == 172
}

// The second and the fourth of four visitors have permits, and the limit is 1.
fn day_with_permits(accessible_at: Int) -> Garage {
  plan = long_loop([bay(1, accessible_at, :accessible), bay(1, 3), bay(1, 5)])
  arrivals = [visitor(0), visitor(50, permit_holder), visitor(100), visitor(110, permit_holder)]
  finished(plan, arrivals, Cures { limit: 1 })
}

test "a permit holder is let in past the limit only while a sign shows an accessible space" {
  garage = day_with_permits(accessible_at: 1)
  expect garage.visits()[1].entered_at == 50 and garage.visits()[1].bay == 0
  expect turned_away(garage) == [(2, 600, true), (3, 600, true)]
  expect garage.summary().needlessly_turned_away == 2
}

test "a permit holder who would be let in past the limit still waits their turn in the street" {
  garage = day_with_permits(accessible_at: 10)
  visits = garage.visits()
  expect visits[1].entered_at == 50 and visits[1].bay == 2
  expect turned_away(garage) == [(2, 600, false)]
  expect visits[3].entered_at == 700 and visits[3].bay == 0
}

test "a limit of 0 lets in only permit holders" {
  plan = long_loop([bay(1, 1, :accessible), bay(1, 3)])
  garage = finished(plan, [visitor(0, permit_holder), visitor(50)], Cures { limit: 0 })
  expect garage.visits()[0].bay == 0 and turned_away(garage) == [(1, 600, true)]
}

test "under the limit, the barrier still waits for the signs to show room" {
  garage = finished(long_loop([bay(1, 3)]), [visitor(0), visitor(50)], Cures { limit: 2 })
  expect turned_away(garage) == [(1, 600, false)]
}
