// Small days that show how the visits and the summary are reckoned, as a caller sees them.

import /garage { Settings, Summary }
import /src/occupancy { Car }
import /src/plan { Bay }
import /src/samples { bay, one_loop }
import /src/visit { SearchTimes }
import ./examples { finished, large, permit_holder, started, visitor }

test "a visitor who is parked at the due second isn't late" {
  for (at, late) in [(0, 0), (5, 0), (6, 1)] {
    garage = finished(one_loop([bay(1, 3)]), [visitor(u32(at), due: 30)])
    expect garage.visits()[0].seconds_late == late and garage.summary().parked_late == late
  }
}

test "the summary counts each visitor, and its clock never goes back" {
  arrivals = [
    visitor(0, due: 30),
    visitor(20, search_patience: 100),
    visitor(40, street_patience: 10),
    visitor(45),
    visitor(5000),
  ]

  var garage = started(one_loop([bay(1, 3)]), arrivals)
  garage.run_until(500)
  garage.run_until(-1)
  expect garage.summary() == Summary {
    now: 500,
    entries: 2,
    exits: 1,
    cars_inside: 1,
    cars_in_street: 1,
    longest_street_queue: 2,
    parked: 1,
    parked_late: 0,
    gave_up: 1,
    drove_away: 1,
    times_misled: 1,
    search_times: SearchTimes { median: 10, percentile_90: 100, longest: 100 },
    times_to_park: SearchTimes { median: 25, percentile_90: 25, longest: 25 },
    needlessly_turned_away: 0,
  }
}

// A second visitor won't wait for the barrier, which stays down for a minute after the first. The
// first searches until 10, and pulls in until 25. They back out from 35 to 55.
fn is_needless(at: u32, car: Car, more_bays: [Bay]) -> Bool {
  hasty = visitor(at, car, street_patience: 0)
  plan = one_loop([bay(1, 3)] + more_bays)
  garage = finished(plan, [visitor(0, stay: 10), hasty], settings: Settings { barrier_seconds: 60 })
  visit = garage.visits()[1]
  expect visit.stage == :drove_away
  expect garage.summary().needlessly_turned_away == Int(visit.was_needlessly_turned_away)
  visit.was_needlessly_turned_away
}

test "driving away is needless only if the usable vacant bays outnumber the searchers" {
  expect not is_needless(5, Car {}, [])
  expect is_needless(5, Car {}, [bay(2, 0, :compact)])
  expect not is_needless(5, large, [bay(2, 0, :compact)])
  expect not is_needless(5, Car {}, [bay(2, 0, :accessible)])
  expect is_needless(5, permit_holder, [bay(2, 0, :accessible)])
}

test "a bay that a car is pulling into or backing out of doesn't make driving away needless" {
  expect not is_needless(each(10, 24, 35, 54), Car {}, [])
  expect is_needless(55, Car {}, [])
}

test "the time to park includes the street, and counts once the car is fully in its bay" {
  var garage = started(one_loop([bay(1, 3)]), [visitor(0, stay: 75), visitor(30)])
  garage.run_until(24)
  expect garage.summary().parked == 1 and garage.summary().times_to_park is none

  // The second waits in the street until 120, and is pulling in from 130.
  garage.run_until(144)
  expect garage.visits().map(visit => visit.seconds_to_park) == [25, none]
  garage.run_until(145)
  expect garage.summary().times_to_park
    == SearchTimes { median: 25, percentile_90: 115, longest: 115 }
}

test "the largest times that a caller can give add up without overflow" {
  most = u32.max_value()
  slow = u16.max_value()
  arrival = visitor(most, due: 0, stay: most, street_patience: most, search_patience: most)
  settings = Settings {
    seconds_per_length: slow,
    pull_in_seconds: slow,
    back_out_seconds: slow,
    barrier_seconds: slow,
    sight: slow,
    seed: u64.max_value(),
  }

  // It's five car lengths to the bay, and seven from there to the street.
  visits = finished(one_loop([bay(1, 3)]), [arrival], settings: settings).visits()
  expect visits[0].seconds_late == Int(most) + (5 + 1) * Int(slow)
  expect visits[0].left_at == 2 * Int(most) + (5 + 1 + 1 + 7) * Int(slow)
}
