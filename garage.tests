import ./src/occupancy { Car }
import ./src/plan { Bay }
import ./src/samples {
  bay, can_see, exit_road, fork, fork_with_bridge, lane, lobby, on_floors, one_loop, random_plan,
  spot, two_floors,
}

fn visitor(at: u32, stay: u32 = 1000, car: Car = Car {}) -> Arrival {
  Arrival { at, car, due: 30, stay, street_patience: 2000, search_patience: 100 }
}

// Stays for an hour, and has ten minutes of each kind of patience.
fn ordinary(at: u32, car: Car = Car {}) -> Arrival {
  Arrival { at, car, due: 30, stay: 3600, street_patience: 600, search_patience: 600 }
}

fn finished(plan: Plan, arrivals: [Arrival], settings: Settings = Settings {}) -> Garage {
  var garage = Garage(plan, arrivals, settings)
  garage.run_to_end()
  garage
}

test "a sign counts a bay until a car is fully in it, and again once that's fully out" {
  var garage = Garage(one_loop([bay(1, 3)]), [visitor(0, stay: 75)], Settings {})
  for (time, shown) in [(24, 1), (25, 0), (119, 0), (120, 1)] {
    garage.run_until(time)
    expect garage.floor_signs() == [FloorSign { general: shown }]
  }
}

fn Garage.blame(self) -> List<(Int, Int, Cause)> {
  @misled.map(misled => (misled.visitor, misled.promise.floor, misled.cause))
}

test "a sign misleads a driver by counting the bay that the car in front is pulling into" {
  garage = finished(one_loop([bay(1, 3)]), [visitor(0), visitor(20)])
  promise = Promise { floor: 0, spaces: 1, read_at: 20 }

  // They find out when they have been all the way round, and circle until their patience is gone.
  expect garage.misled() == [Misled { visitor: 1, promise, gave_up_at: 46, cause: :taken }]
  expect garage.visits[1].stage == :gave_up and garage.visits[1].search_seconds == 100
}

test "a sign misleads a large car by counting a compact bay" {
  garage = finished(one_loop([bay(1, 3, :compact)]), [visitor(0, car: Car { is_large: true })])
  expect garage.misled().map(misled => misled.cause) == [:too_small]
}

test "a driver whose patience ends first was misled only if the space is gone" {
  hasty = Arrival { ..visitor(20), search_patience: 1 }
  gone = finished(one_loop([bay(1, 3)]), [visitor(0), hasty])
  expect gone.misled().map(misled => misled.gave_up_at) == [22]

  still_there = finished(one_loop([bay(1, 3), bay(2, 3)]), [visitor(0), hasty])
  expect still_there.visits[1].stage == :gave_up and still_there.misled().is_empty()
}

test "a driver who is misled about one floor tries another" {
  garage = finished(two_floors([bay(1, 3), bay(5, 0)]), [visitor(0), visitor(20)])
  expect garage.misled().map(misled => (misled.promise.floor, misled.gave_up_at)) == [(0, 38)]
  expect garage.visits[1].bay == 1
}

test "a driver whom two signs mislead is reported twice" {
  garage = finished(two_floors([bay(1, 3), bay(5, 0)]), [visitor(0), visitor(12), visitor(18)])

  // The first takes the bay on floor 0, and the second gets to the one on floor 1 before the third.
  occasions = garage.misled().map(misled => (misled.visitor, misled.promise.floor))
  expect occasions == [(1, 0), (2, 0), (2, 1)]
}

// One road goes over floor 1 and comes back down. A parked car is in floor 0's first part, and its
// second has a vacant bay.
fn over_and_down(arrivals: [Arrival]) -> Garage {
  lengths = [2, 20, 2, 20, 2, 20, 2]
  plan = Plan {
    junctions: on_floors([0, 0, 0, 1, 1, 0, 0, 0]),
    lanes: List.filled_by(7, from => lane(from, from + 1, u16(lengths[from]))),
    bays: [bay(1, 10), bay(5, 19)],
    entrance: 0,
    exit: 6,
  }

  parked = ParkedCar { floor: 0, ready_at: 3600 }
  var garage = Garage.with_parked_cars(plan, arrivals, Settings {}, Cures {}, [parked])
  garage.run_to_end()
  garage
}

test "a sign that was excused is blamed if its bay has gone when the driver gives up the search" {
  garage = over_and_down(List.filled_by(8, index => ordinary(u32(10 * index))))
  expect garage.summary().parked == 1 and garage.summary().gave_up == 7
  expect garage.blame() == List.filled_by(7, index => (index + 1, 0, Cause.taken))
  expect garage.misled.all(misled => misled.promise.spaces == 1)
  expect garage.misled[0].promise.read_at == 10 and garage.misled[0].gave_up_at == 145
}

test "it stays excused if that bay is still vacant" {
  garage = over_and_down([Arrival { ..ordinary(0), search_patience: 60 }])
  expect garage.visits[0].stage == :gave_up and garage.blame() == []
}

test "a bay that's freed after the sign was read doesn't excuse the sign" {
  // The third reads the sign at 46, as the second makes for the last bay, and gives up on the
  // floor at 75. The first backs out behind them, from 54 to 74.
  arrivals = [visitor(0, stay: 33), visitor(34), visitor(46)]
  garage = finished(one_loop([bay(1, 1), bay(1, 5)]), arrivals, Settings { sight: 0 })
  promise = Promise { floor: 0, spaces: 1, read_at: 46 }
  expect garage.misled() == [Misled { visitor: 2, promise, gave_up_at: 75, cause: :taken }]
  expect garage.visits[2].bay == 0
}

// The first car finishes backing out on floor 1 at 142, which is when the second reads that floor's
// sign. Two seconds later, the second's patience ends. Returns what's reported of that sign.
fn reading_as_bay_is_freed(back_out_seconds: u16) -> List<(Promise, Cause)> {
  car = Car { is_large: true }
  plan = two_floors([bay(1, 3, :compact), bay(5, 0), bay(6, 0, :compact)])
  first = visitor(0, stay: 142 - 69 - back_out_seconds, car: car)
  second = Arrival { ..visitor(100, car: car), search_patience: 44 }
  garage = finished(plan, [first, second], Settings { back_out_seconds })
  upstairs = garage.misled().filter(misled => misled.promise.floor == 1)
  upstairs.map(misled => (misled.promise, misled.cause))
}

test "a bay that's freed in the second of the reading excuses the sign only if it was counted" {
  // Within a second, whatever began first ends first, and a car length takes two seconds.
  expect reading_as_bay_is_freed(3) == []
  expect reading_as_bay_is_freed(1) == [(Promise { floor: 1, spaces: 1, read_at: 142 }, :too_small)]
}

test "a visitor who is parked at the due second isn't late" {
  for (at, late) in [(0, 0), (5, 0), (6, 1)] {
    garage = finished(one_loop([bay(1, 3)]), [visitor(u32(at))])
    expect garage.visits[0].seconds_late == late and garage.summary().parked_late == late
  }
}

test "the summary counts each visitor, and its clock never goes back" {
  impatient = Arrival { ..visitor(40), street_patience: 10 }
  arrivals = [visitor(0), visitor(20), impatient, visitor(45), visitor(5000)]
  var garage = Garage(one_loop([bay(1, 3)]), arrivals, Settings {})
  garage.run_until(500)
  garage.run_until(-1)
  expect garage.summary() == Summary {
    now: 500,
    entries: 2,
    exits: 1,
    cars_inside: 1,
    cars_in_street: 1,
    longest_street_queue: 2,
    parked: 1,
    parked_late: 0,
    gave_up: 1,
    drove_away: 1,
    times_misled: 1,
    search_times: SearchTimes { median: 10, percentile_90: 100, longest: 100 },
    times_to_park: SearchTimes { median: 25, percentile_90: 25, longest: 25 },
    needlessly_turned_away: 0,
  }
}

// A second visitor won't wait for the barrier, which stays down for a minute after the first. The
// first searches until 10, and pulls in until 25. They back out from 35 to 55.
fn is_needless(at: u32, car: Car, more_bays: [Bay]) -> Bool {
  hasty = Arrival { ..visitor(at, car: car), street_patience: 0 }
  plan = one_loop([bay(1, 3)] + more_bays)
  garage = finished(plan, [visitor(0, stay: 10), hasty], Settings { barrier_seconds: 60 })
  visit = garage.visits[1]
  expect visit.stage == :drove_away
  expect garage.summary().needlessly_turned_away == Int(visit.was_needlessly_turned_away)
  visit.was_needlessly_turned_away
}

test "driving away is needless only if the usable vacant bays outnumber the searchers" {
  expect not is_needless(5, Car {}, [])
  expect is_needless(5, Car {}, [bay(2, 0, :compact)])
  expect not is_needless(5, Car { is_large: true }, [bay(2, 0, :compact)])
  expect not is_needless(5, Car {}, [bay(2, 0, :accessible)])
  expect is_needless(5, Car { has_permit: true }, [bay(2, 0, :accessible)])
}

test "a bay that a car is pulling into or backing out of doesn't make driving away needless" {
  expect not is_needless(each(10, 24, 35, 54), Car {}, [])
  expect is_needless(55, Car {}, [])
}

test "the time to park includes the street, and counts once the car is fully in its bay" {
  var garage = Garage(one_loop([bay(1, 3)]), [visitor(0, stay: 75), visitor(30)], Settings {})
  garage.run_until(24)
  expect garage.summary().parked == 1 and garage.summary().times_to_park is none

  // The second waits in the street until 120, and is pulling in from 130.
  garage.run_until(144)
  expect garage.visits.map(visit => visit.seconds_to_park) == [25, none]
  garage.run_until(145)
  expect garage.summary().times_to_park
    == SearchTimes { median: 25, percentile_90: 115, longest: 115 }
}

test "bad input is refused with a reason" {
  expect Garage(one_loop([]), [], Settings { seconds_per_length: 0 }) fails :no_driving_time
  expect Garage(one_loop([bay(1, 8)]), [], Settings {}) fails :bad_plan(:bay_off_lane(0))
  expect Refusal.bad_plan(:bay_off_lane(0)).message() == "bay 0 isn't beside any lane"
}

// One junction stands for the street, so the exit ends where the entrance begins.
fn street_as_junction(bays: [Bay]) -> Plan {
  lanes = [lane(0, 1, 2), lane(1, 2, 8), lane(2, 1, 4), lane(2, 0, 2)]
  Plan { junctions: on_floors([0, 0, 0]), lanes, bays, entrance: 0, exit: 3 }
}

test "a plan in which a searcher could drive out and straight back in is refused" {
  plan = street_as_junction([bay(1, 3)])
  expect Garage(plan, [ordinary(0), ordinary(20)], Settings {}) fails :bad_plan(:lane_after_exit(0))
}

test "a plan like that with another fault is refused for the other" {
  plan = street_as_junction([bay(1, 8)])
  expect Garage(plan, [ordinary(0), ordinary(20)], Settings {}) fails :bad_plan(:bay_off_lane(0))
}

test "a ring with a gate at its side may lead back to where the entrance begins" {
  lanes = [lane(0, 1, 8), lane(1, 0, 4), lane(1, 2, 1)]
  plan = Plan { junctions: on_floors([0, 0, 0]), lanes, bays: [bay(0, 3)], entrance: 0, exit: 2 }
  visit = finished(plan, [ordinary(0)]).visits[0]
  expect visit.bay == 0 and visit.search_seconds == 6
}

test Refusal.message {
  :no_driving_time                     => "seconds_per_length has to be at least 1"
  :bad_reserves                        => "give no reserves, or one for each floor"
  :no_bay_for_parked_car(2)            => "parked car 2's floor doesn't exist, or has no bay left for it"
  :bad_plan(:junction_on_bad_floor(2)) => "junction 2's floor isn't numbered from 0 with no gaps"
  :bad_plan(:lane_without_junction(2)) => "lane 2 names a junction that doesn't exist"
  :bad_plan(:lane_without_length(2))   => "lane 2 has no length"
  :bad_plan(:bay_on_ramp(2))           => "bay 2 is on a ramp"
  :bad_plan(:no_such_entrance)         => "the entrance isn't one of the lanes"
  :bad_plan(:no_such_exit)             => "the exit isn't one of the lanes"
  :bad_plan(:lane_without_way_in(2))   => "lane 2 can't be reached from the entrance"
  :bad_plan(:lane_without_way_out(2))  => "lane 2 doesn't lead to the exit"
  :bad_plan(:lane_after_exit(2))       => "lane 2 begins where the exit ends, so end the exit at a junction of its own"
}

test "the largest times that a caller can give add up without overflow" {
  most = u32.max_value()
  slow = u16.max_value()
  arrival = Arrival { at: most, due: 0, stay: most, street_patience: most, search_patience: most }
  settings = Settings {
    seconds_per_length: slow,
    pull_in_seconds: slow,
    back_out_seconds: slow,
    barrier_seconds: slow,
    sight: slow,
    seed: u64.max_value(),
  }

  // It's five car lengths to the bay, and seven from there to the street.
  visits = finished(one_loop([bay(1, 3)]), [arrival], settings).visits
  expect visits[0].seconds_late == Int(most) + (5 + 1) * Int(slow)
  expect visits[0].left_at == 2 * Int(most) + (5 + 1 + 1 + 7) * Int(slow)
}

// Returns a garage in which every bay but one is filled, and visitor 0 is about to arrive.
fn full_except(vacant: Int, plan: Plan, settings: Settings) -> Garage {
  permit_holder = Car { has_permit: true }
  residents = List.filled(plan.bays.size, visitor(1_000_000, car: permit_holder))
  var garage = Garage(plan, [visitor(0, car: permit_holder)] + residents, settings)
  for index, filled in plan.bays {
    if index == vacant { continue }
    garage.occupancy.enter(index + 1, filled.spot)
    garage.occupancy.start_pulling_in(index + 1, index)
    garage.occupancy.finish_pulling_in(index + 1)
    garage.signs.bay_filled(index)
  }

  garage
}

test "moving a floor's one vacancy doesn't change a driver's route until it's in sight" (
  seed: u64,
) {
  var rng = random.new(seed)
  plan = random_plan(edit rng, has_way_back: true)
  settings = Settings { sight: u16(rng.below(3)), seed }
  if plan.bays.is_empty() { return }
  first = rng.below(plan.bays.size)

  for second in 0..plan.bays.size {
    spots = [plan.bays[first].spot, plan.bays[second].spot]
    if plan.floor_of(spots[0].lane) != plan.floor_of(spots[1].lane) { continue }

    var one = full_except(first, plan, settings), other = full_except(second, plan, settings)
    for now in 0..100 {
      one.run_until(now)
      other.run_until(now)
      here = one.occupancy.spot_of(0) else panic("the driver is on the road")
      expect other.occupancy.spot_of(0) == here
      if spots.any(target => can_see(here, target, plan, settings.sight)) { break }
    }
  }
}
