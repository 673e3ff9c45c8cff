// Small days on which a floor sign misleads someone, or is excused, as a caller sees them.

import /garage { Garage, Misled, Settings }
import /src/floor_signs { Cause, Promise }
import /src/plan { Plan }
import /src/samples { bay, lane, on_floors, one_loop, two_floors }
import /src/visit { Arrival }
import ./examples { blame, finished, large, parked, signs_at, started, visitor }

test "a sign counts a bay until a car is fully in it, and again once that's fully out" {
  var garage = started(one_loop([bay(1, 3)]), [visitor(0, stay: 75)])
  for (time, shown) in [(24, 1), (25, 0), (119, 0), (120, 1)] {
    expect signs_at(edit garage, time) == [(shown, 0)]
  }
}

test "a sign misleads a driver by counting the bay that the car in front is pulling into" {
  garage = finished(one_loop([bay(1, 3)]), [visitor(0), visitor(20, search_patience: 100)])
  promise = Promise { floor: 0, spaces: 1, read_at: 20 }

  // They find out when they have been all the way round, and circle until their patience is gone.
  expect garage.misled() == [Misled { visitor: 1, promise, gave_up_at: 46, cause: :taken }]
  expect garage.visits()[1].stage == :gave_up and garage.visits()[1].search_seconds == 100
}

test "a sign misleads a large car by counting a compact bay" {
  garage = finished(one_loop([bay(1, 3, :compact)]), [visitor(0, large)])
  expect garage.misled().map(misled => misled.cause) == [:too_small]
}

test "a driver whose patience ends first was misled only if the space is gone" {
  hasty = visitor(20, search_patience: 1)
  gone = finished(one_loop([bay(1, 3)]), [visitor(0), hasty])
  expect gone.misled().map(misled => misled.gave_up_at) == [22]

  still_there = finished(one_loop([bay(1, 3), bay(2, 3)]), [visitor(0), hasty])
  expect still_there.visits()[1].stage == :gave_up and still_there.misled().is_empty()
}

test "a driver who is misled about one floor tries another" {
  garage = finished(two_floors([bay(1, 3), bay(5, 0)]), [visitor(0), visitor(20)])
  expect garage.misled().map(misled => (misled.promise.floor, misled.gave_up_at)) == [(0, 38)]
  expect garage.visits()[1].bay == 1
}

test "a driver whom two signs mislead is reported twice" {
  garage = finished(two_floors([bay(1, 3), bay(5, 0)]), [visitor(0), visitor(12), visitor(18)])

  // The first takes the bay on floor 0, and the second gets to the one on floor 1 before the third.
  occasions = garage.misled().map(misled => (misled.visitor, misled.promise.floor))
  expect occasions == [(1, 0), (2, 0), (2, 1)]
}

// One road goes over floor 1 and comes back down. A parked car is in floor 0's first part, and its
// second has a vacant bay.
fn over_and_down(arrivals: [Arrival]) -> Garage {
  lengths = [2, 20, 2, 20, 2, 20, 2]
  plan = Plan {
    junctions: on_floors([0, 0, 0, 1, 1, 0, 0, 0]),
    lanes: List.filled_by(7, from => lane(from, from + 1, u16(lengths[from]))),
    bays: [bay(1, 10), bay(5, 19)],
    entrance: 0,
    exit: 6,
  }

  finished(plan, arrivals, parked_cars: [parked(3600)])
}

test "a sign that was excused is blamed if its bay has gone when the driver gives up the search" {
  garage = over_and_down(List.filled_by(8, index => visitor(u32(10 * index))))
  expect garage.summary().parked == 1 and garage.summary().gave_up == 7
  expect blame(garage) == List.filled_by(7, index => (index + 1, 0, 1, Cause.taken))
  expect garage.misled()[0].promise.read_at == 10 and garage.misled()[0].gave_up_at == 145
}

test "a sign stays excused if its bay is still vacant when the driver gives up the search" {
  garage = over_and_down([visitor(0, search_patience: 60)])
  expect garage.visits()[0].stage == :gave_up and blame(garage) == []
}

test "two signs that are blamed in one second are reported in the order they were read" (
  seed: u64,
) {
  // One road goes down from floor 2 to floor 0, and back up. The vacant bays are on the way up.
  plan = Plan {
    junctions: on_floors([2, 2, 2, 1, 1, 0, 1, 1, 2, 2, 2]),
    lanes: List.filled_by(10, from => lane(from, from + 1, 4)),
    bays: [bay(1, 2), bay(3, 2), bay(6, 2), bay(8, 2)],
    entrance: 0,
    exit: 9,
  }

  arrivals = [visitor(0), visitor(6), visitor(12)]
  cars = [parked(3600, floor: 2), parked(3600, floor: 1)]
  garage = finished(plan, arrivals, parked_cars: cars, settings: Settings { seed })
  visits = garage.visits()
  expect visits[0].bay == 2 and visits[1].bay == 3
  expect visits[2].stage == :gave_up and visits[2].search_seconds == 100 - 12
  expect blame(garage) == [(2, 2, 1, :taken), (2, 1, 1, :taken)]
  expect garage.misled().map(misled => (misled.promise.read_at, misled.gave_up_at))
    == [(12, 100), (26, 100)]
}

test "a bay that's freed after the sign was read doesn't excuse the sign" {
  // The third reads the sign at 46, as the second makes for the last bay, and gives up on the
  // floor at 75. The first backs out behind them, from 54 to 74.
  arrivals = [visitor(0, stay: 33), visitor(34), visitor(46)]
  garage = finished(one_loop([bay(1, 1), bay(1, 5)]), arrivals, settings: Settings { sight: 0 })
  promise = Promise { floor: 0, spaces: 1, read_at: 46 }
  expect garage.misled() == [Misled { visitor: 2, promise, gave_up_at: 75, cause: :taken }]
  expect garage.visits()[2].bay == 0
}

// The first car finishes backing out on floor 1 at 142, which is when the second reads that floor's
// sign. Two seconds later, the second's patience ends. Returns what's reported of that sign.
fn reading_as_bay_is_freed(back_out_seconds: u16) -> List<(Promise, Cause)> {
  plan = two_floors([bay(1, 3, :compact), bay(5, 0), bay(6, 0, :compact)])
  first = visitor(0, large, stay: 142 - 69 - back_out_seconds)
  second = visitor(100, large, search_patience: 44)
  garage = finished(plan, [first, second], settings: Settings { back_out_seconds })
  upstairs = garage.misled().filter(misled => misled.promise.floor == 1)
  upstairs.map(misled => (misled.promise, misled.cause))
}

test "a bay that's freed in the second of the reading excuses the sign only if it was counted" {
  // Within a second, whatever began first ends first, and a car length takes two seconds.
  expect reading_as_bay_is_freed(3) == []
  expect reading_as_bay_is_freed(1) == [(Promise { floor: 1, spaces: 1, read_at: 142 }, :too_small)]
}
