// The painted signs at each junction. They're worked out from the plan alone, so they can't give
// away which bays are vacant.

import graph
import ./plan { Plan }

// A lane that leaves a junction, with the junction and the floor where it ends.
pub data Turn {
  lane: Int,
  to: Int,
  floor: Int,
  // Whether a car that takes it can ever come back.
  has_way_back: Bool,
  // How many bays that car can still drive to, on any floor, vacant or not.
  bays_in_reach: Int,
}

pub type Direction = here | along(Int) | no_way

pub data Signpost {
  junction: Int,
  // The turns that lead to bays sooner or later. The others are marked as exit only.
  turns: List<Turn>,
  // For each floor, the lane that's the shortest way to an aisle with bays there. It takes a turn
  // with no way back only if every way does, and then one that leads to the most bays.
  to_floor: List<Direction>,
  // The floors, other than this one, whose aisles a car can get to with no such turn.
  floors_with_way_back: List<Int>,
  // The lane that's the shortest way out.
  to_exit: Int,
  // Whether the floor signs can be read here, as they can wherever a ramp begins.
  has_board: Bool = false,
}

// Returns a signpost for each junction of a plan that has passed its check.
pub fn for_plan(plan: Plan) -> List<Signpost> {
  zones = zones_of(plan)
  turns = turns_of(plan, zones)
  ways_by_floor = aisle_starts_by_floor(plan).map(starts => ways_to(starts, plan, zones, turns))
  to_exit = directions_to([plan.lanes[plan.exit].from], plan, _ => true)

  var signposts = List.filled_by(plan.junctions.size, junction => Signpost {
    junction,
    turns: [],
    to_floor: ways_by_floor.map(ways => ways[junction].direction),
    floors_with_way_back: List.filled_by(ways_by_floor.size, floor => floor).filter(floor => {
      floor != plan.junctions[junction].floor and ways_by_floor[floor][junction].has_way_back
    }),
    to_exit: if to_exit[junction] is :along(lane) { lane } else { plan.exit },
  })

  for index, lane in plan.lanes {
    if plan.is_ramp(index) { signposts[lane.from].has_board = true }
    if turns[index].bays_in_reach > 0 { signposts[lane.from].turns.push(turns[index]) }
  }

  signposts
}

// Returns, for each floor, the junctions where its aisles with bays begin.
fn aisle_starts_by_floor(plan: Plan) -> List<List<Int>> {
  var starts = List.filled(plan.floor_count(), List<Int>())
  for aisle in Set.of(plan.bays.map(bay => bay.spot.lane)) {
    starts[plan.floor_of(aisle)].push(plan.lanes[aisle].from)
  }

  starts
}

// Two junctions are in the same zone if a car can get from each to the other. So the turns with no
// way back are those that leave a zone, and each leads to one with a lower number.
fn zones_of(plan: Plan) -> graph.Components {
  links = plan.lanes.map(lane => (lane.from, lane.to))
  roads = graph.Graph.from_edges(plan.junctions.size, links) else panic("the plan was checked")
  roads.strongly_connected_components()
}

// Returns the turn into each lane.
fn turns_of(plan: Plan, zones: graph.Components) -> List<Turn> {
  var bays_by_lane = List.filled(plan.lanes.size, 0)
  for bay in plan.bays { bays_by_lane[bay.spot.lane] += 1 }

  by_zone = bays_in_reach_by_zone(plan, zones, bays_by_lane)
  List.filled_by(plan.lanes.size, index => {
    lane = plan.lanes[index]
    has_way_back = zones.labels[lane.from] == zones.labels[lane.to]
    bays_in_reach = by_zone[zones.labels[lane.to]]
      + if has_way_back { 0 } else { bays_by_lane[index] }
    Turn { lane: index, to: lane.to, floor: plan.floor_of(index), has_way_back, bays_in_reach }
  })
}

// Returns, for each zone, how many bays a car can drive to from there.
fn bays_in_reach_by_zone(plan: Plan, zones: graph.Components, bays_by_lane: [Int]) -> List<Int> {
  var own = List.filled(zones.count, 0), next_zones = List.filled(zones.count, List<Int>())
  for index, lane in plan.lanes {
    (from, to) = (zones.labels[lane.from], zones.labels[lane.to])
    own[from] += bays_by_lane[index]
    if from != to { next_zones[from].push_unique(to) }
  }

  onward = graph.Graph.of_lists(next_zones)
  var totals = List<Int>()
  for zone, next in next_zones {
    // Roads that fork may meet again, so their totals can't just be added.
    totals.push(match next {
      [only] => own[zone] + totals[only]
      else => onward.reachable([zone]).sum(reached => own[reached])
    })
  }

  totals
}

type Way { direction: Direction, has_way_back: Bool }

// Returns each junction's way to the nearest goal. It takes a turn with no way back only if every
// way does, and then one that leads to the most bays.
fn ways_to(goals: [Int], plan: Plan, zones: graph.Components, turns: [Turn]) -> List<Way> {
  with_way_back = directions_to(goals, plan, lane => turns[lane].has_way_back)
  by_most_bays = directions_by_most_bays(goals, plan, zones, turns)
  List.filled_by(plan.junctions.size, junction => {
    has_way_back = with_way_back[junction] is not :no_way
    direction = if has_way_back { with_way_back[junction] } else { by_most_bays[junction] }
    Way { direction, has_way_back }
  })
}

// Returns each junction's direction to the nearest goal, for a car that leaves each zone by a turn
// with the most bays, of those that lead to a goal.
fn directions_by_most_bays(
  goals: [Int],
  plan: Plan,
  zones: graph.Components,
  turns: [Turn],
) -> List<Direction> {
  any_way = directions_to(goals, plan, _ => true)
  var most = List.filled(zones.count, 0)
  for turn in turns {
    if turn.has_way_back or any_way[turn.to] is :no_way { continue }
    zone = zones.labels[plan.lanes[turn.lane].from]
    most[zone] = max(most[zone], turn.bays_in_reach)
  }

  directions_to(goals, plan, lane => {
    turns[lane].has_way_back
      or turns[lane].bays_in_reach == most[zones.labels[plan.lanes[lane].from]]
  })
}

type Route { distance: Int, junction: Int, direction: Direction }

fn is_shorter(a: Route, b: Route) -> Bool { a.distance < b.distance }

// Returns each junction's direction to the nearest goal along the lanes that may be taken, by
// Dijkstra's algorithm run backward.
fn directions_to(goals: [Int], plan: Plan, may_take: fn(Int) -> Bool) -> List<Direction> {
  var lanes_into = List.filled(plan.junctions.size, List<Int>())
  for index, lane in plan.lanes {
    if may_take(index) { lanes_into[lane.to].push(index) }
  }

  var directions = List.filled(plan.junctions.size, Direction.no_way)
  var routes =
    Heap.of(goals.map(junction => Route { distance: 0, junction, direction: :here }), is_shorter)

  while routes.pop(is_shorter) is some(route) {
    if directions[route.junction] is not :no_way { continue }
    directions[route.junction] = route.direction
    for index in lanes_into[route.junction] {
      lane = plan.lanes[index]
      distance = route.distance + lane.length
      routes.push(Route { distance, junction: lane.from, direction: :along(index) }, is_shorter)
    }
  }

  directions
}
