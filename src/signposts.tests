import random
import ./samples {
  bay, bays_down, can_drive, forked_plan, lane, lanes_with_no_way_back, lobby, odd_plan, one_loop,
  random_plan, two_floors,
}

test "signposts lead to each floor's bays and to the exit" {
  signposts = for_plan(two_floors([bay(1, 0), bay(6, 0)]))
  expect signposts[1].to_floor == [:here, :along(1)]
  expect signposts[2].to_floor == [:along(2), :along(4)]
  expect signposts[5].to_floor == [:along(8), :along(7)]
  expect [1, 2, 5].map(junction => signposts[junction].to_exit) == [1, 3, 8]
}

test "a signpost points down a turn with no way back only if there's no other way" {
  expect for_plan(lobby([bay(2, 0), bay(4, 0)]))[1].to_floor == [:along(1)]
  expect for_plan(lobby([bay(4, 0)]))[1].to_floor == [:along(3)]
}

test "nothing points to a floor that has no bays" {
  expect for_plan(two_floors([bay(1, 0)])).all(signpost => signpost.to_floor[1] is :no_way)
}

test "the way out is the shortest in car lengths, and not in lanes" {
  plan = two_floors([])
  long_way = for_plan(Plan { ..plan, lanes: plan.lanes + [lane(5, 2, 14)] })
  short_way = for_plan(Plan { ..plan, lanes: plan.lanes + [lane(5, 2, 12)] })
  expect long_way[5].to_exit == 8 and short_way[5].to_exit == 9
}

test "a lane that leads only to the exit isn't offered as a turn" {
  expect for_plan(one_loop([bay(1, 0)]))[2].turns
    == [Turn { lane: 2, to: 1, floor: 0, has_way_back: true, bays_in_reach: 1 }]
  expect for_plan(one_loop([bay(3, 0)]))[2].turns.map(turn => turn.lane) == [2, 3]
}

test "there's a board wherever a ramp begins" {
  signposts = for_plan(two_floors([]))
  expect signposts.filter(signpost => signpost.has_board).map(signpost => signpost.junction)
    == [2, 5]
}

// Returns each junction's distance to the nearest goal, by trying every lane again and again.
fn distances_to(goals: [Int], plan: Plan) -> List<Int?> {
  var distances = List<Int?>.filled(plan.junctions.size, none)
  for goal in goals { distances[goal] = 0 }
  for _ in plan.junctions {
    for road in plan.lanes {
      distance = (distances[road.to] else continue) + road.length
      distances[road.from] = min(distance, distances[road.from] else distance)
    }
  }

  distances
}

fn is_shortest(direction: Direction, junction: Int, goals: [Int], plan: Plan) -> Bool {
  distances = distances_to(goals, plan)
  match direction {
    :here => goals.has(junction)
    :no_way => distances[junction] is none
    :along(index) => {
      road = plan.lanes[index]
      rest = distances[road.to] else return false
      road.from == junction and distances[junction] == rest + road.length
    }
  }
}

// Returns the plan with each lane that may not be taken just leading to its own start.
fn with_only(plan: Plan, may_take: fn(Int) -> Bool) -> Plan {
  var lanes = plan.lanes
  for index, edit road in lanes {
    if not may_take(index) { road.to = road.from }
  }

  Plan { ..plan, lanes }
}

fn has_way_back(index: Int, plan: Plan) -> Bool {
  can_drive(plan, plan.lanes[index].to, plan.lanes[index].from)
}

// Whether a car could take another turn with no way back to these goals, that leads to more bays.
fn has_better_turn(index: Int, goals: [Int], plan: Plan) -> Bool {
  lanes_with_no_way_back(plan, plan.lanes[index].from).any(other => {
    goals.any(goal => can_drive(plan, plan.lanes[other].to, goal))
      and bays_down(plan, other).size > bays_down(plan, index).size
  })
}

test "in any garage, signposts show the best ways, and each turn that leads to a bay" (seed: u64) {
  var rng = random.new(seed)
  plan = each(odd_plan(edit rng), random_plan(edit rng, has_way_back: false), forked_plan(edit rng))
  starts = plan.bays.map(each_bay => plan.lanes[each_bay.spot.lane].from)
  to_bays = distances_to(starts, plan)
  exit = plan.lanes[plan.exit]
  with_way_back = with_only(plan, index => has_way_back(index, plan))

  for junction, signpost in for_plan(plan) {
    for floor, direction in signpost.to_floor {
      on_floor = starts.filter(start => plan.junctions[start].floor == floor)
      has_round_trip = on_floor.any(start => can_drive(with_way_back, junction, start))
      is_other = floor != plan.junctions[junction].floor
      expect signpost.floors_with_way_back.has(floor) == (is_other and has_round_trip)
      roads = with_only(plan, index => {
        has_way_back(index, plan) or not (has_round_trip or has_better_turn(index, on_floor, plan))
      })

      expect is_shortest(direction, junction, on_floor, roads)
    }

    if junction == exit.from {
      expect signpost.to_exit == plan.exit
    } else if plan.lanes.any(road => road.from == junction) {
      expect is_shortest(:along(signpost.to_exit), junction, [exit.from], plan)
    }

    for index, road in plan.lanes {
      has_bays = plan.bays.any(each_bay => each_bay.spot.lane == index)
      is_offered = road.from == junction and (has_bays or to_bays[road.to] is not none)
      turn = Turn {
        lane: index,
        to: road.to,
        floor: plan.junctions[road.to].floor,
        has_way_back: has_way_back(index, plan),
        bays_in_reach: bays_down(plan, index).size,
      }

      expect signpost.turns.has(turn) == is_offered
    }
  }
}
