import ./src/occupancy { Car }
import ./src/plan { Bay }
import ./src/samples {
  bay, can_see, exit_road, fork, fork_with_bridge, lane, lobby, on_floors, one_loop, random_plan,
  spot, two_floors,
}

fn visitor(at: u32, stay: u32 = 1000, car: Car = Car {}) -> Arrival {
  Arrival { at, car, due: 30, stay, street_patience: 2000, search_patience: 100 }
}

// Stays for an hour, and has ten minutes of each kind of patience.
fn ordinary(at: u32, car: Car = Car {}) -> Arrival {
  Arrival { at, car, due: 30, stay: 3600, street_patience: 600, search_patience: 600 }
}

fn finished(plan: Plan, arrivals: [Arrival], settings: Settings = Settings {}) -> Garage {
  var garage = Garage(plan, arrivals, settings)
  garage.run_to_end()
  garage
}

test "a visitor who is parked at the due second isn't late" {
  for (at, late) in [(0, 0), (5, 0), (6, 1)] {
    garage = finished(one_loop([bay(1, 3)]), [visitor(u32(at))])
    expect garage.visits[0].seconds_late == late and garage.summary().parked_late == late
  }
}

test "the summary counts each visitor, and its clock never goes back" {
  impatient = Arrival { ..visitor(40), street_patience: 10 }
  arrivals = [visitor(0), visitor(20), impatient, visitor(45), visitor(5000)]
  var garage = Garage(one_loop([bay(1, 3)]), arrivals, Settings {})
  garage.run_until(500)
  garage.run_until(-1)
  expect garage.summary() == Summary {
    now: 500,
    entries: 2,
    exits: 1,
    cars_inside: 1,
    cars_in_street: 1,
    longest_street_queue: 2,
    parked: 1,
    parked_late: 0,
    gave_up: 1,
    drove_away: 1,
    times_misled: 1,
    search_times: SearchTimes { median: 10, percentile_90: 100, longest: 100 },
    times_to_park: SearchTimes { median: 25, percentile_90: 25, longest: 25 },
    needlessly_turned_away: 0,
  }
}

// A second visitor won't wait for the barrier, which stays down for a minute after the first. The
// first searches until 10, and pulls in until 25. They back out from 35 to 55.
fn is_needless(at: u32, car: Car, more_bays: [Bay]) -> Bool {
  hasty = Arrival { ..visitor(at, car: car), street_patience: 0 }
  plan = one_loop([bay(1, 3)] + more_bays)
  garage = finished(plan, [visitor(0, stay: 10), hasty], Settings { barrier_seconds: 60 })
  visit = garage.visits[1]
  expect visit.stage == :drove_away
  expect garage.summary().needlessly_turned_away == Int(visit.was_needlessly_turned_away)
  visit.was_needlessly_turned_away
}

test "driving away is needless only if the usable vacant bays outnumber the searchers" {
  expect not is_needless(5, Car {}, [])
  expect is_needless(5, Car {}, [bay(2, 0, :compact)])
  expect not is_needless(5, Car { is_large: true }, [bay(2, 0, :compact)])
  expect not is_needless(5, Car {}, [bay(2, 0, :accessible)])
  expect is_needless(5, Car { has_permit: true }, [bay(2, 0, :accessible)])
}

test "a bay that a car is pulling into or backing out of doesn't make driving away needless" {
  expect not is_needless(each(10, 24, 35, 54), Car {}, [])
  expect is_needless(55, Car {}, [])
}

test "the time to park includes the street, and counts once the car is fully in its bay" {
  var garage = Garage(one_loop([bay(1, 3)]), [visitor(0, stay: 75), visitor(30)], Settings {})
  garage.run_until(24)
  expect garage.summary().parked == 1 and garage.summary().times_to_park is none

  // The second waits in the street until 120, and is pulling in from 130.
  garage.run_until(144)
  expect garage.visits.map(visit => visit.seconds_to_park) == [25, none]
  garage.run_until(145)
  expect garage.summary().times_to_park
    == SearchTimes { median: 25, percentile_90: 115, longest: 115 }
}

test "bad input is refused with a reason" {
  expect Garage(one_loop([]), [], Settings { seconds_per_length: 0 }) fails :no_driving_time
  expect Garage(one_loop([bay(1, 8)]), [], Settings {}) fails :bad_plan(:bay_off_lane(0))
  expect Refusal.bad_plan(:bay_off_lane(0)).message() == "bay 0 isn't beside any lane"
}

// One junction stands for the street, so the exit ends where the entrance begins.
fn street_as_junction(bays: [Bay]) -> Plan {
  lanes = [lane(0, 1, 2), lane(1, 2, 8), lane(2, 1, 4), lane(2, 0, 2)]
  Plan { junctions: on_floors([0, 0, 0]), lanes, bays, entrance: 0, exit: 3 }
}

test "a plan in which a searcher could drive out and straight back in is refused" {
  plan = street_as_junction([bay(1, 3)])
  expect Garage(plan, [ordinary(0), ordinary(20)], Settings {}) fails :bad_plan(:lane_after_exit(0))
}

test "a plan like that with another fault is refused for the other" {
  plan = street_as_junction([bay(1, 8)])
  expect Garage(plan, [ordinary(0), ordinary(20)], Settings {}) fails :bad_plan(:bay_off_lane(0))
}

test "a ring with a gate at its side may lead back to where the entrance begins" {
  lanes = [lane(0, 1, 8), lane(1, 0, 4), lane(1, 2, 1)]
  plan = Plan { junctions: on_floors([0, 0, 0]), lanes, bays: [bay(0, 3)], entrance: 0, exit: 2 }
  visit = finished(plan, [ordinary(0)]).visits[0]
  expect visit.bay == 0 and visit.search_seconds == 6
}

test Refusal.message {
  :no_driving_time                     => "seconds_per_length has to be at least 1"
  :bad_reserves                        => "give no reserves, or one for each floor"
  :no_bay_for_parked_car(2)            => "parked car 2's floor doesn't exist, or has no bay left for it"
  :bad_plan(:junction_on_bad_floor(2)) => "junction 2's floor isn't numbered from 0 with no gaps"
  :bad_plan(:lane_without_junction(2)) => "lane 2 names a junction that doesn't exist"
  :bad_plan(:lane_without_length(2))   => "lane 2 has no length"
  :bad_plan(:bay_on_ramp(2))           => "bay 2 is on a ramp"
  :bad_plan(:no_such_entrance)         => "the entrance isn't one of the lanes"
  :bad_plan(:no_such_exit)             => "the exit isn't one of the lanes"
  :bad_plan(:lane_without_way_in(2))   => "lane 2 can't be reached from the entrance"
  :bad_plan(:lane_without_way_out(2))  => "lane 2 doesn't lead to the exit"
  :bad_plan(:lane_after_exit(2))       => "lane 2 begins where the exit ends, so end the exit at a junction of its own"
}

test "the largest times that a caller can give add up without overflow" {
  most = u32.max_value()
  slow = u16.max_value()
  arrival = Arrival { at: most, due: 0, stay: most, street_patience: most, search_patience: most }
  settings = Settings {
    seconds_per_length: slow,
    pull_in_seconds: slow,
    back_out_seconds: slow,
    barrier_seconds: slow,
    sight: slow,
    seed: u64.max_value(),
  }

  // It's five car lengths to the bay, and seven from there to the street.
  visits = finished(one_loop([bay(1, 3)]), [arrival], settings).visits
  expect visits[0].seconds_late == Int(most) + (5 + 1) * Int(slow)
  expect visits[0].left_at == 2 * Int(most) + (5 + 1 + 1 + 7) * Int(slow)
}

// Returns a garage in which every bay but one is filled, and visitor 0 is about to arrive.
fn full_except(vacant: Int, plan: Plan, settings: Settings) -> Garage {
  permit_holder = Car { has_permit: true }
  residents = List.filled(plan.bays.size, visitor(1_000_000, car: permit_holder))
  var garage = Garage(plan, [visitor(0, car: permit_holder)] + residents, settings)
  for index, filled in plan.bays {
    if index == vacant { continue }
    garage.occupancy.enter(index + 1, filled.spot)
    garage.occupancy.start_pulling_in(index + 1, index)
    garage.occupancy.finish_pulling_in(index + 1)
    garage.signs.bay_filled(index)
  }

  garage
}

test "moving a floor's one vacancy doesn't change a driver's route until it's in sight" (
  seed: u64,
) {
  var rng = random.new(seed)
  plan = random_plan(edit rng, has_way_back: true)
  settings = Settings { sight: u16(rng.below(3)), seed }
  if plan.bays.is_empty() { return }
  first = rng.below(plan.bays.size)

  for second in 0..plan.bays.size {
    spots = [plan.bays[first].spot, plan.bays[second].spot]
    if plan.floor_of(spots[0].lane) != plan.floor_of(spots[1].lane) { continue }

    var one = full_except(first, plan, settings), other = full_except(second, plan, settings)
    for now in 0..100 {
      one.run_until(now)
      other.run_until(now)
      here = one.occupancy.spot_of(0) else panic("the driver is on the road")
      expect other.occupancy.spot_of(0) == here
      if spots.any(target => can_see(here, target, plan, settings.sight)) { break }
    }
  }
}
