import random
import ./samples { bay, lane, on_floors, one_loop, tangle, two_floors }

// Returns `one_loop` with one more junction, which is 4, and one more lane, which is 4 too.
fn with_lane(extra: Lane) -> Plan {
  plan = one_loop([])
  Plan { ..plan, junctions: on_floors([0, 0, 0, 0, 0]), lanes: plan.lanes + [extra] }
}

test "a sound plan is accepted, and a lane between floors is a ramp" {
  plan = two_floors([bay(1, 0), bay(6, 7)])
  plan.check()
  expect [0, 1, 2, 3, 4, 5, 6, 7, 8].filter(index => plan.is_ramp(index)) == [4, 8]
}

test "floors are numbered from 0 with no gaps" {
  plan = Plan { ..one_loop([]), junctions: on_floors([0, 0, each(-1, 2, Int.max_value()), 0]) }
  expect plan.check() fails :junction_on_bad_floor(2)
}

test "a lane needs two junctions and a length" {
  expect with_lane(lane(1, 5, 1)).check() fails :lane_without_junction(4)
  expect with_lane(lane(-1, 1, 1)).check() fails :lane_without_junction(4)
  expect with_lane(lane(5, 1, 1)).check() fails :lane_without_junction(4)
  expect with_lane(lane(1, -1, 1)).check() fails :lane_without_junction(4)
  expect with_lane(lane(1, 2, 0)).check() fails :lane_without_length(4)
}

test "a bay has to be beside an aisle" {
  expect one_loop([bay(1, 7), each(bay(1, 8), bay(1, -1), bay(4, 0))]).check() fails :bay_off_lane(
    1
  )
  expect two_floors([bay(4, 0)]).check() fails :bay_on_ramp(0)
}

test "the entrance and the exit have to be lanes" {
  expect Plan { ..one_loop([]), entrance: each(-1, 4) }.check() fails :no_such_entrance
  expect Plan { ..one_loop([]), exit: each(-1, 4) }.check() fails :no_such_exit
}

test "a lane that cars can't get to, or would be trapped in, is refused" {
  expect with_lane(lane(4, 1, 1)).check() fails :lane_without_way_in(4)
  expect with_lane(lane(1, 4, 1)).check() fails :lane_without_way_out(4)
}

test "the first lane that begins where the exit ends is refused, even if it's the exit" {
  plan = one_loop([])
  expect Plan {
    ..plan,
    lanes: plan.lanes + [lane(3, 2, 1), lane(3, 1, 1)],
  }.check() fails :lane_after_exit(4)

  expect Plan { ..plan, lanes: plan.lanes[..3] + [lane(2, 2, 1)] }.check() fails :lane_after_exit(2)
  expect Plan { ..plan, lanes: [lane(0, 0, 1)], exit: 0 }.check() fails :lane_after_exit(0)
}

test "any plan is accepted or refused, with no panic" (plan: Plan) {
  plan.check() catch _ {}
}

// Returns the lanes that a car can get to from the first, by trying every lane again and again.
fn Plan.lanes_from(self, first: Int) -> Set<Int> {
  var reached = Set.of([first])
  for _ in @lanes {
    for index, next in @lanes {
      if reached.any(earlier => @lanes[earlier].to == next.from) { reached.add(index) }
    }
  }

  reached
}

test "a tangle is refused just when a lane has no way in or out, or follows the exit" (seed: u64) {
  var rng = random.new(seed)
  plan = tangle(edit rng)
  for index in 0..plan.lanes.size {
    if not plan.lanes_from(plan.entrance).has(index) {
      expect plan.check() fails :lane_without_way_in(named) and named == index
      return
    }

    if not plan.lanes_from(index).has(plan.exit) {
      expect plan.check() fails :lane_without_way_out(named) and named == index
      return
    }
  }

  for index, road in plan.lanes {
    if road.from == plan.lanes[plan.exit].to {
      expect plan.check() fails :lane_after_exit(named) and named == index
      return
    }
  }

  expect plan.check() succeeds
}
