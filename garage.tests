// The test that has to reach inside a Garage, to fill just the bays that it chooses. Those that see
// a run as a caller does are in tests/.

import ./src/samples { can_see, random_plan }
import ./tests/examples { permit_holder, visitor }

// Returns a garage in which every bay but one is filled, and visitor 0 is about to arrive.
fn full_except(vacant: Int, plan: Plan, settings: Settings) -> Garage {
  residents = List.filled(plan.bays.size, visitor(1_000_000, permit_holder))
  var garage = Garage(plan, [visitor(0, permit_holder)] + residents, settings)
  for index, filled in plan.bays {
    if index == vacant { continue }
    garage.occupancy.enter(index + 1, filled.spot)
    garage.occupancy.start_pulling_in(index + 1, index)
    garage.occupancy.finish_pulling_in(index + 1)
    garage.signs.bay_filled(index)
  }

  garage
}

test "moving a floor's one vacancy doesn't change a driver's route until it's in sight" (
  seed: u64,
) {
  var rng = random.new(seed)
  plan = random_plan(edit rng, has_way_back: true)
  settings = Settings { sight: u16(rng.below(3)), seed }
  if plan.bays.is_empty() { return }
  first = rng.below(plan.bays.size)

  for second in 0..plan.bays.size {
    spots = [plan.bays[first].spot, plan.bays[second].spot]
    if plan.floor_of(spots[0].lane) != plan.floor_of(spots[1].lane) { continue }

    var one = full_except(first, plan, settings), other = full_except(second, plan, settings)
    for now in 0..100 {
      one.run_until(now)
      other.run_until(now)
      here = one.occupancy.spot_of(0) else panic("the driver is on the road")
      expect other.occupancy.spot_of(0) == here
      if spots.any(target => can_see(here, target, plan, settings.sight)) { break }
    }
  }
}
