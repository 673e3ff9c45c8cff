// Small garages that the tests share.

import graph
import random
import ./plan { Bay, BayKind, Junction, Lane, Plan, Spot }

pub fn lane(from: Int, to: Int, length: u16) -> Lane { Lane { from, to, length } }

pub fn spot(lane: Int, position: Int) -> Spot { Spot { lane, position } }

pub fn bay(lane: Int, position: Int, kind: BayKind = :standard) -> Bay {
  Bay { spot: Spot { lane, position }, kind }
}

pub fn on_floors(floors: [Int]) -> List<Junction> { floors.map(floor => Junction { floor }) }

// Whether some lanes, or none, lead from one junction to the other.
pub fn can_drive(plan: Plan, from: Int, to: Int) -> Bool {
  graph
    .reachable([from], at => plan.lanes.filter(road => road.from == at).map(road => road.to))
    .has(to)
}

// Returns the junctions that a car could drive to from this one, and come back from.
pub fn round_trips_from(plan: Plan, junction: Int) -> Set<Int> {
  var ahead = List.filled(plan.junctions.size, List<Int>()), behind = copy ahead
  for road in plan.lanes {
    ahead[road.from].push(road.to)
    behind[road.to].push(road.from)
  }

  there = graph.reachable([junction], at => ahead[at])
  there.intersection(graph.reachable([junction], at => behind[at]))
}

// Returns the lanes with no way back that a car at a junction could take as its next such lane.
pub fn lanes_with_no_way_back(plan: Plan, junction: Int) -> List<Int> {
  round_trips = round_trips_from(plan, junction)
  List.filled_by(plan.lanes.size, index => index).filter(index => {
    round_trips.has(plan.lanes[index].from) and not round_trips.has(plan.lanes[index].to)
  })
}

// Returns the bays that a car could still drive to once it has turned into a lane.
pub fn bays_down(plan: Plan, lane: Int) -> List<Bay> {
  plan.bays.filter(each_bay => {
    aisle = each_bay.spot.lane
    aisle == lane or can_drive(plan, plan.lanes[lane].to, plan.lanes[aisle].from)
  })
}

// This is written apart from Layout's own rule.
pub fn can_see(from: Spot, target: Spot, plan: Plan, sight: Int) -> Bool {
  lane = plan.lanes[from.lane]
  is_ahead = target.lane == from.lane and 0 <= target.position - from.position <= sight
  is_at_corner = from.position == lane.length - 1 and plan.lanes[target.lane].from == lane.to
  is_ahead or (is_at_corner and target.position < sight)
}

// One floor. Lane 0 comes in, lane 1 is an aisle, lane 2 leads back to its start, and lane 3 goes
// out from its end. With the default settings, a car reaches position n of the aisle 4 + 2n seconds
// after the barrier, and a lap takes 24 seconds.
pub fn one_loop(bays: [Bay]) -> Plan {
  Plan {
    junctions: on_floors([0, 0, 0, 0]),
    lanes: [lane(0, 1, 2), lane(1, 2, 8), lane(2, 1, 4), lane(2, 3, 2)],
    bays,
    entrance: 0,
    exit: 3,
  }
}

// This is `one_loop` with an aisle of 12.
pub fn long_loop(bays: [Bay]) -> Plan {
  Plan { ..one_loop(bays), lanes: [lane(0, 1, 2), lane(1, 2, 12), lane(2, 1, 4), lane(2, 3, 2)] }
}

// Floor 0 is `one_loop`. Ramp 4 goes up from the end of its aisle. On floor 1, aisles 5 and 6 run
// side by side, lane 7 leads back to their start, and ramp 8 goes down from their end.
pub fn two_floors(bays: [Bay]) -> Plan {
  ground = one_loop(bays)
  upper = [lane(2, 4, 5), lane(4, 5, 8), lane(4, 5, 8), lane(5, 4, 4), lane(5, 1, 5)]
  Plan { ..ground, junctions: on_floors([0, 0, 0, 0, 1, 1]), lanes: ground.lanes + upper }
}

// One floor, where cars come in and go out by the same junction. Lane 0 comes in, and lanes 1 and 2
// are a loop. Lanes 3 and 4 go out, with no way back.
pub fn lobby(bays: [Bay]) -> Plan {
  Plan {
    junctions: on_floors([0, 0, 0, 0, 0]),
    lanes: [lane(0, 1, 2), lane(1, 2, 5), lane(2, 1, 8), lane(1, 3, 2), lane(3, 4, 2)],
    bays,
    entrance: 0,
    exit: 4,
  }
}

// Floor 0 is a loop of lanes 1 and 2, which lane 0 comes in to. From the end of lane 1, lane 3 is
// the exit road, and ramp 4 goes up to aisle 5. Ramp 6 comes down from there to the start of
// lane 1.
pub fn exit_road(bays: [Bay], exit_length: u16 = 8) -> Plan {
  ground = [lane(0, 1, 2), lane(1, 2, 4), lane(2, 1, 4), lane(2, 3, exit_length)]
  upper = [lane(2, 4, 4), lane(4, 5, 4), lane(5, 1, 4)]
  Plan {
    junctions: on_floors([0, 0, 0, 0, 1, 1]),
    lanes: ground[..] + upper,
    bays,
    entrance: 0,
    exit: 3,
  }
}

// One floor, whose entrance ends at a fork with no way back. Lane 1 leads to a loop of lanes 2 and
// 3, and lane 4 from there to the exit road, which is lane 6. Lane 5 is a short cut to that road.
pub fn fork(bays: [Bay]) -> Plan {
  to_loop = [lane(0, 1, 2), lane(1, 2, 4), lane(2, 3, 12), lane(3, 2, 4)]
  to_street = [lane(3, 4, 2), lane(1, 4, 2), lane(4, 5, 8)]
  Plan {
    junctions: on_floors([0, 0, 0, 0, 0, 0]),
    lanes: to_loop[..] + to_street,
    bays,
    entrance: 0,
    exit: 6,
  }
}

// This is `fork` with the short cut at the end of lane 7. The way back from there is over floor 1,
// by ramps 8 and 9.
pub fn fork_with_bridge(bays: [Bay]) -> Plan {
  var plan = fork(bays)
  plan.junctions += on_floors([0, 1])
  plan.lanes[5].from = 6
  plan.lanes += [lane(1, 6, 2), lane(6, 7, 2), lane(7, 1, 2)]
  plan
}

// The demo's garage. Each of its three floors has two aisles of 40 bays, and a lane that leads
// back.
pub fn demo_garage() -> Plan {
  var lanes = List<Lane>(), bays = List<Bay>()
  for floor in 0..3 {
    (west, east) = (2 * floor, 2 * floor + 1)
    for _ in 0..2 {
      bays += List.filled_by(40, index => bay(lanes.size, index / 2, match index / 2 {
        0..=2 if floor == 0 => :accessible
        18..=19 => :compact
        else => :standard
      }))

      lanes.push(lane(west, east, 20))
    }

    lanes.push(lane(east, west, 20))
    if floor > 0 { lanes += [lane(east - 2, west, 8), lane(east, east - 2, 8)] }
  }

  Plan {
    junctions: on_floors([0, 0, 1, 1, 2, 2, 0, 0]),
    lanes: lanes + [lane(6, 0, 3), lane(1, 7, 3)],
    bays,
    entrance: lanes.size,
    exit: lanes.size + 1,
  }
}

// Returns a small garage of up to three floors. A chain of lanes runs from the entrance to the exit
// through every junction, and more lanes join junctions at random. With `has_way_back`, one more
// leads from the end of the chain to its start, so that every turn to a bay has a way back.
pub fn random_plan(edit rng: random.Rng, has_way_back: Bool) -> Plan {
  last = rng.between(1, 6)
  var floors: List<Int> = [0]
  for _ in 0..last { floors.push(rng.below(min((floors.max() else 0) + 2, 3))) }

  var links = List.filled_by(last, junction => (junction, junction + 1))
  if has_way_back { links.push((last, 0)) }

  // Without a way back, a lane from the first junction or into the last could be cut off, and the
  // plan would be refused.
  margin = if has_way_back { 0 } else { 1 }
  for _ in 0..rng.below(6) {
    links.push((rng.between(margin, last), rng.between(0, last - margin)))
  }

  lanes = links.map(((from, to)) => lane(from, to, u16(rng.between(1, 4))))
  bays = random_bays(edit rng, floors, lanes)
  with_gate_if_needed(Plan {
    junctions: on_floors(floors),
    lanes,
    bays,
    entrance: 0,
    exit: last - 1,
  })
}

// Returns a garage of one or two floors with many turns that have no way back. A chain of lanes
// runs from the entrance to the exit, with short cuts ahead and small loops on the way.
pub fn forked_plan(edit rng: random.Rng) -> Plan {
  last = rng.between(4, 8)
  var floors: List<Int> = [0]
  for _ in 0..last { floors.push(Int(rng.chance(0.3))) }

  var links = List.filled_by(last, junction => (junction, junction + 1))
  for from in 1..last - 1 {
    if rng.chance(0.6) { links.push((from, rng.between(from + 1, last - 1))) }
    if rng.chance(0.4) { links.push((from, rng.between(max(from - 2, 1), from))) }
  }

  lanes = links.map(((from, to)) => lane(from, to, u16(rng.between(1, 4))))
  aisles = lanes.map(_ => rng.chance(0.6))
  bays = random_bays(edit rng, floors, lanes).filter(each_bay => aisles[each_bay.spot.lane])
  Plan { junctions: on_floors(floors), lanes, bays, entrance: 0, exit: last - 1 }
}

// If the plan is refused because lanes lead on from its exit, adds a short exit at their side.
fn with_gate_if_needed(plan: Plan) -> Plan {
  plan.check() catch problem {
    if problem is not :lane_after_exit(_) { return plan }
    side = plan.lanes[plan.exit].to
    return Plan {
      ..plan,
      junctions: plan.junctions + [plan.junctions[side]],
      lanes: plan.lanes + [lane(side, plan.junctions.size, 1)],
      exit: plan.lanes.size,
    }
  }

  plan
}

// Returns up to seven lanes that join up to five junctions at random, with the entrance and the
// exit anywhere. Its indexes, floors and bays are sound, but it may have no way in or out.
pub fn tangle(edit rng: random.Rng) -> Plan {
  var floors: List<Int> = [0]
  for _ in 0..rng.below(5) { floors.push(rng.below((floors.max() else 0) + 2)) }
  rng.shuffle(edit floors)

  lanes = List.filled_by(rng.between(1, 7), _ => {
    lane(rng.below(floors.size), rng.below(floors.size), u16(rng.between(1, 4)))
  })

  Plan {
    junctions: on_floors(floors),
    bays: random_bays(edit rng, floors, lanes),
    entrance: rng.below(lanes.size),
    exit: rng.below(lanes.size),
    lanes,
  }
}

// Returns a tangle that the library accepts. It can have what `random_plan` never does, such as an
// entrance upstairs, one lane that's both the entrance and the exit, or a floor that's cut off.
pub fn odd_plan(edit rng: random.Rng) -> Plan {
  loop {
    plan = with_gate_if_needed(tangle(edit rng))
    plan.check() catch _ { continue }
    return plan
  }
}

fn random_bays(edit rng: random.Rng, floors: [Int], lanes: [Lane]) -> List<Bay> {
  var bays = List<Bay>()
  for index, road in lanes {
    if floors[road.from] != floors[road.to] { continue }
    for _ in 0..rng.below(4) {
      bays.push(bay(index, rng.below(road.length), BayKind.all[rng.below(3)]))
    }
  }

  bays
}
