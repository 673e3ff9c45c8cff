// Small days that show which way a driver goes, as a caller sees them.

import /garage { Settings }
import /src/plan { Bay, Plan }
import /src/samples { bay, exit_road, fork, fork_with_bridge, lane, lobby, on_floors, two_floors }
import ./examples { bays_out_and_up, blame, finished, large, parked, visitor }

test "a driver follows the signs straight up to the floor that has room" (seed: u64) {
  plan = two_floors([bay(1, 0, :accessible), bay(6, 2)])
  visits = finished(plan, [visitor(0)], settings: Settings { seed }).visits()
  expect visits[0].search_seconds == (2 + 8 + 5 + 2) * 2
}

test "a bay beside the way out doesn't draw a driver away from an empty aisle" {
  plan = lobby([bay(2, 7), bay(each(3, 4), 1, :accessible)])
  visits = finished(plan, [visitor(0)], settings: Settings { seed: u64(each(0..8)) }).visits()
  expect visits[0].bay == 0
}

test "a driver still tries the bays beside the way out, once they've tried the rest" {
  plan = lobby([bay(2, 7, :accessible), bay(each(3, 4), 1)])
  visits =
    finished(plan, [visitor(0)], settings: Settings { sight: 0, seed: u64(each(0..8)) }).visits()
  expect visits[0].bay == 1
}

test "a driver goes up to a floor that showed room, and not down the exit road" {
  garage = finished(bays_out_and_up(), [visitor(0, large)])
  expect garage.visits()[0].bay == 1 and blame(garage) == [(0, 0, 1, :too_small)]
}

test "a bay that's still free beside the exit road excuses its floor's sign" {
  garage = finished(bays_out_and_up(), [visitor(0)])
  expect garage.visits()[0].bay == 1 and blame(garage) == []
}

test "a driver takes the exit road for a bay that they can see down it" {
  visit = finished(exit_road([bay(3, 1, :compact), bay(5, 1)]), [visitor(0)]).visits()[0]
  expect visit.bay == 0 and visit.search_seconds == 14
}

test "a driver turns down the exit road for a bay that the car ahead will reach first" (seed: u64) {
  plan = exit_road([bay(3, 3), bay(5, 1)])
  garage = finished(plan, [visitor(0), visitor(6)], settings: Settings { seed })
  visits = garage.visits()
  expect visits[0].bay == 0 and visits[0].search_seconds == 18
  expect visits[1].stage == :gave_up and visits[1].search_seconds == 35
  expect blame(garage) == [(1, 0, 1, :taken)]
}

test "a driver goes upstairs once the bay down the exit road is being taken" (seed: u64) {
  plan = exit_road([bay(3, 3), bay(5, 1)])
  visit = finished(plan, [visitor(0), visitor(10)], settings: Settings { seed }).visits()[1]
  expect visit.bay == 1 and visit.search_seconds == 38
}

test "a driver takes the exit road last when no other floor shows room" {
  visits = finished(bays_out_and_up(), [visitor(0, large), visitor(300)]).visits()
  expect visits.map(visit => visit.bay) == [1, 0] and visits[1].search_seconds == 40
}

test "a driver who finds the safer floor taken comes back down to the exit road" {
  garage = finished(bays_out_and_up(), [visitor(0), visitor(6)])
  expect garage.visits().map(visit => visit.bay) == [1, 0] and blame(garage) == [(1, 1, 1, :taken)]
}

test "an exit road of two lanes, with its bay on the second, is still taken last" {
  plan = exit_road([bay(7, 1, :compact), bay(5, 1)])
  split = Plan {
    ..plan,
    junctions: plan.junctions + on_floors([0]),
    lanes: plan.lanes + [lane(3, 6, 2)],
    exit: 7,
  }

  garage = finished(split, [visitor(0, large), visitor(300)])
  expect garage.visits().map(visit => visit.bay) == [1, 0]
    and blame(garage) == [(0, 0, 1, :too_small)]
}

test "a driver takes a ramp with no way back if it's the only way to the floor that they picked" {
  // Floor 1 is on the way out. Floor 2 is safer, but it's farther.
  plan = Plan {
    junctions: on_floors([0, 0, 1, 1, 2, 2]),
    lanes: [
      lane(0, 1, 2),
      lane(1, 2, 4),
      lane(2, 3, 8),
      lane(1, 4, 4),
      lane(4, 5, 4),
      lane(5, 1, 4),
    ],
    bays: [bay(2, 6), bay(4, 1)],
    entrance: 0,
    exit: 2,
  }

  expect finished(plan, [visitor(0)]).visits()[0].bay == 0
}

test "a driver who is searching a floor tries its exit road before a one-way ramp" (seed: u64) {
  // The ramp leads to bays 2 and 3, and from there down to the exit road, which has bay 1.
  ground = [lane(0, 1, 2), lane(1, 2, 4), lane(2, 1, 4), lane(2, 3, 2)]
  over_and_out = [lane(2, 5, 4), lane(5, 6, 4), lane(6, 3, 4), lane(3, 4, 8)]
  plan = Plan {
    junctions: on_floors([0, 0, 0, 0, 0, 1, 1]),
    lanes: ground[..] + over_and_out,
    bays: [bay(1, 1), bay(7, 6, :compact), bay(5, 1), bay(5, 2)],
    entrance: 0,
    exit: 7,
  }

  settings = Settings { seed }
  fits = finished(plan, [visitor(0)], parked_cars: [parked(3600)], settings: settings)
  expect fits.visits()[0].bay == 1 and fits.visits()[0].search_seconds == 44

  too_large = finished(plan, [visitor(0, large)], parked_cars: [parked(3600)], settings: settings)
  expect too_large.visits()[0].stage == :gave_up and too_large.visits()[0].search_seconds == 46
  expect blame(too_large) == [(0, 0, 1, :too_small)]
}

test "at a fork on the way in, a driver makes for the aisles and not the exit road" (seed: u64) {
  plan = fork([bay(2, 3), bay(6, 6, :accessible)])
  visit = finished(plan, [visitor(0)], settings: Settings { seed }).visits()[0]
  expect visit.bay == 0 and visit.search_seconds == 18
}

// Moves the turn to the aisles to the far end of a drop-off loop.
fn fork_with_drop_off(bays: [Bay]) -> Plan {
  var plan = fork(bays)
  plan.junctions += on_floors([0])
  plan.lanes[1].from = 6
  plan.lanes += [lane(1, 6, 2), lane(6, 1, 2)]
  plan
}

test "a driver passes a short cut out for a later turn to the aisles" (seed: u64) {
  plan = fork_with_drop_off([bay(2, 3), bay(6, 6, :accessible)])
  expect finished(plan, [visitor(0)], settings: Settings { seed }).visits()[0].bay == 0
}

test "a driver who is already searching takes the aisles before a short cut out" (seed: u64) {
  // The bay beside the short cut has them searching from the fork on.
  bays = [bay(2, 3), bay(2, 4), bay(5, 1, :accessible)]
  plan = each(fork(bays), fork_with_drop_off(bays))
  expect finished(plan, [visitor(0)], settings: Settings { sight: 0, seed }).visits()[0].bay == 0
}

test "a driver passes a short cut out, and gets to the aisles over another floor" (seed: u64) {
  plan = fork_with_bridge([bay(2, 3), bay(2, 4), bay(5, 1, :accessible)])
  expect finished(plan, [visitor(0)], settings: Settings { seed }).visits()[0].bay == 0
}

test "bays that two ways lead to count once, as a driver picks the turn with the most" (seed: u64) {
  // Lane 1 forks, and the two ways meet again before bays 0 and 1. Lane 6 leads to the other three.
  by_fork = [lane(0, 1, 2), lane(1, 2, 2), lane(2, 3, 2), lane(2, 4, 2), lane(3, 4, 2)]
  the_rest = [lane(4, 6, 4), lane(1, 5, 8), lane(5, 6, 4), lane(6, 7, 2)]
  plan = Plan {
    junctions: on_floors([0; 8]),
    lanes: by_fork[..] + the_rest,
    bays: [bay(5, 1), bay(5, 2), bay(7, 1), bay(7, 2), bay(7, 3)],
    entrance: 0,
    exit: 8,
  }

  visit = finished(plan, [visitor(0)], settings: Settings { seed }).visits()[0]
  expect visit.bay == 2 and visit.search_seconds == 22
}

test "a usable bay in sight comes before the turn that leads to more" {
  expect finished(fork([bay(2, 3), bay(2, 4), bay(5, 1)]), [visitor(0)]).visits()[0].bay == 2
}

test "the seed decides between turns with no way back that lead to as many bays" {
  plan = fork([bay(2, 3), bay(5, 1)])
  bays = List.filled_by(16, seed => {
    finished(plan, [visitor(0)], settings: Settings { sight: 0, seed: u64(seed) }).visits()[0].bay
  })

  expect bays.has(0) and bays.has(1)
}

// Returns the aisle that each of 16 visitors picks, when both have room that's out of sight.
fn aisles_picked(seed: u64) -> List<Int?> {
  arrivals = List.filled_by(16, index => visitor(u32(200 * index), stay: 0))
  garage = finished(two_floors([bay(5, 7), bay(6, 7)]), arrivals, settings: Settings { seed })
  garage.visits().map(visit => visit.bay)
}

test "the seed decides between equal turns, for each driver apart, and the same way each time" {
  days = List.filled_by(8, seed => aisles_picked(u64(seed)))
  expect Set.of(days).size == 8
  expect days.all(bays => bays.has(0) and bays.has(1))
  expect aisles_picked(3) == days[3]
}
