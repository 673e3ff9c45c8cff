import ./samples { bay, two_floors }
import ./signposts

const permit_holder = Car { has_permit: true }

fn driver(seed: Int = 0) -> Driver { Driver(random.new(seed), 100) }

fn vacancy(kind: BayKind, distance: Int, lane: Int = 1) -> Vacancy {
  Vacancy { bay: distance, kind, lane, distance }
}

fn mid_aisle(car: Car, vacancies: List<Vacancy>, now: Int = 0) -> Choice {
  var searcher = driver()
  searcher.choose(car, View { vacancies, signpost: none }, now)
}

// Returns the lanes that a driver takes from junction 1 when no bay is ever in sight.
fn lanes_taken(seed: Int, count: Int) -> List<Int> {
  plan = two_floors([bay(1, 0), bay(5, 0), bay(6, 0)])
  posts = signposts.for_plan(plan)
  var searcher = driver(seed), junction = 1, lanes = List<Int>()
  for _ in 0..count {
    view = View { vacancies: [], signpost: posts[junction] }
    :turn(lane) = searcher.choose(Car {}, view, 0) else panic("the driver should turn")
    lanes.push(lane)
    junction = plan.lanes[lane].to
  }

  lanes
}

test "a driver takes the first bay that they may use" {
  here = vacancy(:compact, 0)
  expect mid_aisle(Car {}, [here, vacancy(:standard, 1)]) == :park(here)
  expect mid_aisle(Car { is_large: true }, [here]) == :carry_on
  expect mid_aisle(Car {}, [vacancy(:accessible, 0)]) == :carry_on
}

test "a permit holder passes another bay only for an accessible one that's in sight" {
  here = vacancy(:standard, 0)
  expect mid_aisle(permit_holder, [here, vacancy(:accessible, 2)]) == :carry_on
  expect mid_aisle(permit_holder, [here]) == :park(here)
}

test "a driver gives up at the deadline, unless a bay is in sight" {
  expect mid_aisle(Car {}, [], 99) == :carry_on
  expect mid_aisle(Car {}, [], 100) == :give_up
  expect mid_aisle(Car {}, [vacancy(:standard, 2)], 100) == :carry_on
}

test "a driver turns toward a vacancy that they can see" {
  posts = signposts.for_plan(two_floors([bay(5, 0), bay(6, 0)]))
  lane = each(5, 6)
  view = View { vacancies: [vacancy(:standard, 1, lane)], signpost: posts[4] }
  var searcher = driver(each(0..4))
  expect searcher.choose(Car {}, view, 0) == :turn(lane)
}

test "a driver whose only way on is the exit gives up" {
  posts = signposts.for_plan(two_floors([]))
  var searcher = driver()
  expect searcher.choose(Car {}, View { vacancies: [], signpost: posts[2] }, 0) == :give_up
}

test "a driver who finds nothing tries every lane but the exit, lap after lap" (seed: Int) {
  lanes = lanes_taken(seed, 45)
  every_lane = Set.of([1, 2, 4, 5, 6, 7, 8])
  expect Set.of(lanes[..15]) == every_lane and Set.of(lanes[15..]) == every_lane
}
