// The garage as the planning tool describes it. Junctions, lanes and bays are known by their
// indexes in the plan's lists.

// A point where lanes meet. Floors are numbered from 0, with no gaps.
pub data Junction { floor: Int }

// A one-way, single-file stretch of road, whose length is in car lengths. It's an aisle if both of
// its junctions are on one floor, and otherwise a ramp. A two-way road is two lanes.
pub data Lane { from: Int, to: Int, length: u16 }

// One car length of a lane. Positions count from 0, in the direction of travel.
pub data Spot { lane: Int, position: Int }

pub fn Spot.next(self) -> Spot { Spot { lane: @lane, position: @position + 1 } }

pub type BayKind = standard | compact | accessible

// A car blocks the bay's spot while it pulls in or backs out. Several bays can share a spot.
pub data Bay { spot: Spot, kind: BayKind }

pub data Plan {
  junctions: List<Junction>,
  lanes: List<Lane>,
  bays: List<Bay>,
  // The lane at whose start cars come in from the street.
  entrance: Int,
  // The lane at whose end cars leave. No lane may begin at the junction where it ends.
  exit: Int,
}

// Why a plan was refused. The number is the index of the junction, lane or bay at fault.
pub type BadPlan =
  | junction_on_bad_floor(Int)
  | lane_without_junction(Int)
  | lane_without_length(Int)
  | bay_off_lane(Int)
  | bay_on_ramp(Int)
  | no_such_entrance
  | no_such_exit
  | lane_without_way_in(Int)
  | lane_without_way_out(Int)
  | lane_after_exit(Int)

BadPlan is Shown {
  fn text(self) -> Text {
    match self {
      :junction_on_bad_floor(n) => "junction {n}'s floor isn't numbered from 0 with no gaps"
      :lane_without_junction(n) => "lane {n} names a junction that doesn't exist"
      :lane_without_length(n) => "lane {n} has no length"
      :bay_off_lane(n) => "bay {n} isn't beside any lane"
      :bay_on_ramp(n) => "bay {n} is on a ramp"
      :no_such_entrance => "the entrance isn't one of the lanes"
      :no_such_exit => "the exit isn't one of the lanes"
      :lane_without_way_in(n) => "lane {n} can't be reached from the entrance"
      :lane_without_way_out(n) => "lane {n} doesn't lead to the exit"
      :lane_after_exit(n) =>
        "lane {n} begins where the exit ends, so end the exit at a junction of its own"
    }
  }
}

pub fn Plan.floor_count(self) -> Size { Set.of(@junctions.map(junction => junction.floor)).size }

// Returns the floor that a lane ends on.
pub fn Plan.floor_of(self, lane: Int) -> Int { @junctions[@lanes[lane].to].floor }

// This is written apart from `Plan.floor_of`, which the claims that use it check.
pub spec fn is_on_floor(bay: Bay, floor: Int, plan: Plan) -> Bool {
  plan.lanes.get(bay.spot.lane) is some(lane) and plan.junctions.get(lane.to)?.floor == floor
}

pub fn Plan.is_ramp(self, lane: Int) -> Bool {
  @junctions[@lanes[lane].from].floor != @floor_of(lane)
}

// Fails unless every index names something, a car can get to every lane and out again, and nothing
// leads on from the exit.
pub fn Plan.check(self) fails BadPlan {
  claim if succeeds {
    every bay in @bays { bay.spot.position >= 0 }
  }

  floor_count = @floor_count()
  for index, junction in @junctions {
    if not 0 <= junction.floor < floor_count { fail :junction_on_bad_floor(index) }
  }

  for index, lane in @lanes {
    if not (0 <= lane.from < @junctions.size and 0 <= lane.to < @junctions.size) {
      fail :lane_without_junction(index)
    }

    if lane.length == 0 { fail :lane_without_length(index) }
  }

  for index, bay in @bays {
    lane = @lanes.get(bay.spot.lane) else fail :bay_off_lane(index)
    if not 0 <= bay.spot.position < lane.length { fail :bay_off_lane(index) }
    if @is_ramp(bay.spot.lane) { fail :bay_on_ramp(index) }
  }

  @check_routes()
}

fn Plan.check_routes(self) fails BadPlan {
  entrance = @lanes.get(@entrance) else fail :no_such_entrance
  exit = @lanes.get(@exit) else fail :no_such_exit
  has_way_in = reachable(entrance.to, @lanes.map(lane => (lane.from, lane.to)))
  has_way_out = reachable(exit.from, @lanes.map(lane => (lane.to, lane.from)))

  for index, lane in @lanes {
    if index != @entrance and not has_way_in.has(lane.from) { fail :lane_without_way_in(index) }
    if index != @exit and not has_way_out.has(lane.to) { fail :lane_without_way_out(index) }
  }

  // That junction may be the street, and then a searcher could drive out and back in uncounted.
  if @lanes.find_where(lane => lane.from == exit.to) is some(index) { fail :lane_after_exit(index) }
}

// Returns the junctions that can be reached from `start` along links, each of which is (from, to).
fn reachable(start: Int, links: [(Int, Int)]) -> Set<Int> {
  links_from = links.group_by(link => link.0)
  var reached = Set.of([start]), to_visit: List<Int> = [start]
  while to_visit.pop() is some(junction) {
    onward = links_from.get(junction) else continue
    for (_, next) in onward {
      if reached.add(next) { to_visit.push(next) }
    }
  }

  reached
}
