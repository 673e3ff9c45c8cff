// The painted signs at each junction. They're worked out from the plan alone, so they can't give
// away which bays are vacant.

import graph
import ./plan { Plan }

// A lane that leaves a junction, with the junction and the floor where it ends, and whether a car
// that takes it can ever come back.
pub data Turn { lane: Int, to: Int, floor: Int, has_way_back: Bool }

pub type Direction = here | along(Int) | no_way

pub data Signpost {
  junction: Int,
  // The turns that lead to bays sooner or later. The others are marked as exit only.
  turns: List<Turn>,
  // For each floor, the lane that's the shortest way to an aisle with bays there. It takes a turn
  // with no way back only if every way does.
  to_floor: List<Direction>,
  // The floors, other than this one, whose way takes no such turn.
  safe_floors: List<Int>,
  // The lane that's the shortest way out.
  to_exit: Int,
  // Whether the floor signs can be read here, as they can wherever a ramp begins.
  has_board: Bool = false,
}

// Returns a signpost for each junction of a plan that has passed its check.
pub fn for_plan(plan: Plan) -> List<Signpost> {
  aisles_with_bays = Set.of(plan.bays.map(bay => bay.spot.lane))
  var starts_by_floor = List.filled(plan.floor_count(), List<Int>())
  for aisle in aisles_with_bays {
    starts_by_floor[plan.floor_of(aisle)].push(plan.lanes[aisle].from)
  }

  has_way_back = ways_back(plan)
  safe_ways = starts_by_floor.map(starts => directions_to(starts, plan, lane => has_way_back[lane]))
  to_floors = List.filled_by(safe_ways.size, floor => {
    safest = safe_ways[floor]
    shortest = directions_to(starts_by_floor[floor], plan, _ => true)
    List.filled_by(safest.size, at => if safest[at] is :no_way { shortest[at] } else { safest[at] })
  })

  to_exit = directions_to([plan.lanes[plan.exit].from], plan, _ => true)

  var signposts = List.filled_by(plan.junctions.size, junction => Signpost {
    junction,
    turns: [],
    to_floor: to_floors.map(directions => directions[junction]),
    safe_floors: List.filled_by(safe_ways.size, floor => floor).filter(floor => {
      floor != plan.junctions[junction].floor and safe_ways[floor][junction] is not :no_way
    }),
    to_exit: if to_exit[junction] is :along(lane) { lane } else { plan.exit },
  })

  for index, lane in plan.lanes {
    if plan.is_ramp(index) { signposts[lane.from].has_board = true }
    leads_to_bays = to_floors.any(directions => directions[lane.to] is not :no_way)
    if aisles_with_bays.has(index) or leads_to_bays {
      signposts[lane.from].turns.push(Turn {
        lane: index,
        to: lane.to,
        floor: plan.floor_of(index),
        has_way_back: has_way_back[index],
      })
    }
  }

  signposts
}

// Returns, for each lane, whether a car can get from its end to its start.
fn ways_back(plan: Plan) -> List<Bool> {
  links = plan.lanes.map(lane => (lane.from, lane.to))
  roads = graph.Graph.from_edges(plan.junctions.size, links) else panic("the plan was checked")
  parts = roads.strongly_connected_components()
  plan.lanes.map(lane => parts.labels[lane.from] == parts.labels[lane.to])
}

type Route { distance: Int, junction: Int, direction: Direction }

fn is_shorter(a: Route, b: Route) -> Bool { a.distance < b.distance }

// Returns each junction's direction to the nearest goal along the lanes that may be taken, by
// Dijkstra's algorithm run backward.
fn directions_to(goals: [Int], plan: Plan, may_take: fn(Int) -> Bool) -> List<Direction> {
  var lanes_into = List.filled(plan.junctions.size, List<Int>())
  for index, lane in plan.lanes {
    if may_take(index) { lanes_into[lane.to].push(index) }
  }

  var directions = List.filled(plan.junctions.size, Direction.no_way)
  var routes =
    Heap.of(goals.map(junction => Route { distance: 0, junction, direction: :here }), is_shorter)

  while routes.pop(is_shorter) is some(route) {
    if directions[route.junction] is not :no_way { continue }
    directions[route.junction] = route.direction
    for index in lanes_into[route.junction] {
      lane = plan.lanes[index]
      distance = route.distance + lane.length
      routes.push(Route { distance, junction: lane.from, direction: :along(index) }, is_shorter)
    }
  }

  directions
}
