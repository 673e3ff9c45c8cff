// The parts of a garage that never change, arranged for looking up from a spot.

import ./plan { BadPlan, Plan, Spot }
import ./signposts { Signpost }

// A bay that can be seen from a spot, `distance` car lengths ahead, beside `lane`.
pub data BayAhead { bay: Int, lane: Int, distance: Int }

pub type Layout {
  pub readonly plan: Plan,
  signposts: List<Signpost>,
  // The bays beside each lane, in the order that a car passes them.
  bays_by_lane: List<List<Int>>,
}
  // The lookups agree with the plan.
  claim every lane, bays in @bays_by_lane {
    every bay in bays {
      0 <= bay < @plan.bays.size and @plan.bays[bay].spot.lane == lane
    }
  }
  claim every bay in @plan.bays { bay.spot.position >= 0 }
  claim 0 <= @plan.exit < @plan.lanes.size
  claim every lane in @plan.lanes { lane.from != @plan.lanes[@plan.exit].to }
  claim every bays in @bays_by_lane {
    every later in 0..bays.size {
      every earlier in 0..later {
        @plan.bays[bays[earlier]].spot.position <= @plan.bays[bays[later]].spot.position
      }
    }
  }
  claim every junction, signpost in @signposts {
    every turn in signpost.turns {
      0 <= turn.lane < @plan.lanes.size and @plan.lanes[turn.lane].from == junction
    }
  }

// The plan has this bay, and it's alongside the spot or up to `sight` car lengths ahead, in the
// same lane or, from the end of that, in one that it leads into.
pub spec fn is_in_sight(bay: Int, from: Spot, sight: Int, plan: Plan) -> Bool {
  target = plan.bays.get(bay)?.spot else return false
  own_lane = plan.lanes.get(from.lane) else return false
  is_ahead = target.lane == from.lane and 0 <= target.position - from.position <= sight
  is_next_lane = plan.lanes.get(target.lane)?.from == own_lane.to
  is_ahead or (from.position == own_lane.length - 1 and is_next_lane and target.position < sight)
}

pub fn Layout.new(plan: Plan) -> Layout fails BadPlan {
  claim if succeeds { result.plan == plan }

  plan.check()

  var bays_by_lane = List.filled(plan.lanes.size, List<Int>())
  for index, bay in plan.bays { bays_by_lane[bay.spot.lane].push(index) }
  for edit bays in bays_by_lane { bays.sort_by_int(bay => plan.bays[bay].spot.position) }

  Layout { plan, signposts: signposts.for_plan(plan), bays_by_lane }
}

pub fn Layout.entrance(self) -> Spot { Spot { lane: @plan.entrance, position: 0 } }

// Returns the signpost that faces the last spot of a lane. Other spots have none.
pub fn Layout.signpost_at(self, spot: Spot) -> read Signpost? {
  lane = @plan.lanes[spot.lane]
  if spot.position == lane.length - 1 { @signposts[lane.to] } else { none }
}

// Returns the next spot on the shortest way out, or none at the end of the exit lane.
pub fn Layout.toward_exit(self, spot: Spot) -> Spot? {
  signpost = @signpost_at(spot) else return spot.next()
  if spot.lane == @plan.exit { none } else { Spot { lane: signpost.to_exit, position: 0 } }
}

// Returns the bays that can be seen from a spot, vacant or not. They're the ones alongside it and
// up to `sight` car lengths ahead. Only a driver at the end of a lane can see into the next ones.
pub fn Layout.bays_in_sight(self, spot: Spot, sight: Int) -> List<BayAhead> {
  claim every ahead in result { is_in_sight(ahead.bay, spot, sight, @plan) }

  var seen = List<BayAhead>()
  @look_along(spot, sight, edit seen)
  if @signpost_at(spot) is some(signpost) {
    for turn in signpost.turns {
      @look_along(Spot { lane: turn.lane, position: -1 }, sight, edit seen)
    }
  }

  seen
}

fn Layout.look_along(self, from: Spot, sight: Int, edit seen: List<BayAhead>) {
  bays = @bays_by_lane[from.lane]
  passed = bays.partition_point(bay => @plan.bays[bay].spot.position < from.position)
  for bay in bays[passed..] {
    distance = @plan.bays[bay].spot.position - from.position
    if distance > sight { return }
    seen.push(BayAhead { bay, lane: from.lane, distance })
  }
}
