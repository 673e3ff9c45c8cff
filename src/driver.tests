import ./samples { bay, two_floors }
import ./signposts

const permit_holder = Car { has_permit: true }

fn driver(seed: Int = 0) -> Driver { Driver(random.new(seed), 100) }

fn vacancy(kind: BayKind, distance: Int, lane: Int = 1) -> Vacancy {
  Vacancy { bay: distance, kind, lane, distance }
}

fn mid_aisle(car: Car, vacancies: List<Vacancy>, now: Int = 0) -> Choice {
  var searcher = driver()
  searcher.choose(car, View { floor: 0, board: none, vacancies, signpost: none }, now)
}

// A driver in `two_floors` who never sees a vacancy.
type Tour { driver: Driver, junction: Int = 1 }

// Returns the next lanes that they take, while the boards show these counts for floors 0 and 1.
fn Tour.lanes(edit self, count: Int, shown: [Int] = [0, 0]) -> List<Int> {
  plan = two_floors([bay(1, 0), bay(5, 0), bay(6, 0)])
  posts = signposts.for_plan(plan)
  signs = shown.map(general => FloorSign { general })
  var lanes = List<Int>()
  for _ in 0..count {
    signpost = posts[@junction]
    board = if signpost.has_board { some(signs[..]) } else { none }
    view = View { floor: plan.junctions[@junction].floor, vacancies: [], signpost, board }
    :turn(lane) = @driver.choose(Car {}, view, 0) else panic("the driver should turn")
    lanes.push(lane)
    @junction = plan.lanes[lane].to
  }

  lanes
}

test "a driver takes the first bay that they may use" {
  here = vacancy(:compact, 0)
  expect mid_aisle(Car {}, [here, vacancy(:standard, 1)]) == :park(here)
  expect mid_aisle(Car { is_large: true }, [here]) == :carry_on
  expect mid_aisle(Car {}, [vacancy(:accessible, 0)]) == :carry_on
}

test "a permit holder passes another bay only for an accessible one that's in sight" {
  here = vacancy(:standard, 0)
  expect mid_aisle(permit_holder, [here, vacancy(:accessible, 2)]) == :carry_on
  expect mid_aisle(permit_holder, [here]) == :park(here)
}

test "a driver gives up at the deadline, unless a bay is in sight" {
  expect mid_aisle(Car {}, [], 99) == :carry_on
  expect mid_aisle(Car {}, [], 100) == :give_up
  expect mid_aisle(Car {}, [vacancy(:standard, 2)], 100) == :carry_on
}

test "a driver turns toward a vacancy that they can see" {
  posts = signposts.for_plan(two_floors([bay(5, 0), bay(6, 0)]))
  lane = each(5, 6)
  view = View {
    floor: 0,
    board: none,
    vacancies: [vacancy(:standard, 1, lane)],
    signpost: posts[4],
  }

  var searcher = driver(each(0..4))
  expect searcher.choose(Car {}, view, 0) == :turn(lane)
}

test "a driver whose only way on is the exit gives up" {
  posts = signposts.for_plan(two_floors([]))
  var searcher = driver()
  expect searcher.choose(
    Car {},
    View { floor: 0, board: none, vacancies: [], signpost: posts[2] },
    0,
  ) == :give_up
}

test "a driver who finds nothing tries every lane but the exit, lap after lap" (seed: Int) {
  var tour = Tour { driver: driver(seed) }
  lanes = tour.lanes(45)
  every_lane = Set.of([1, 2, 4, 5, 6, 7, 8])
  expect Set.of(lanes[..15]) == every_lane and Set.of(lanes[15..]) == every_lane
}

test "a driver goes to the floor that shows room, and tries each of its aisles" (seed: Int) {
  var tour = Tour { driver: driver(seed) }
  lanes = tour.lanes(5, [0, 1])
  expect lanes == [1, 4, 5, 7, 6] or lanes == [1, 4, 6, 7, 5]
}

test "a driver tries the nearest floor first, and the next when that has nothing" (seed: Int) {
  var tour = Tour { driver: driver(seed) }
  expect tour.lanes(4, [1, 9]) == [1, 2, 1, 4]
}

// Returns the floor that a driver on `floor` sets out for, when the board shows these counts.
fn goal_from(floor: Int, shown: [Int]) -> Int? {
  signs = shown.map(general => FloorSign { general })
  var searcher = driver()
  _ = searcher.choose(Car {}, View { floor, vacancies: [], signpost: none, board: signs[..] }, 0)
  searcher.promise()?.floor
}

test "a driver makes for the nearest floor that shows room, or the lower of two" {
  expect goal_from(2, [9, 9, 1, 9]) == 2
  expect goal_from(2, [9, 0, 0, 1]) == 3
  expect goal_from(2, [9, 1, 0, 0, 9]) == 1
  expect goal_from(2, [0, 1, 0, 9]) == 1
  expect goal_from(2, [0, 0, 0, 0]) is none
}

test "a driver leaves a floor as soon as its sign shows that it's full" (seed: Int) {
  var tour = Tour { driver: driver(seed) }
  _ = tour.lanes(3, [0, 1])
  expect tour.lanes(1, [1, 0]) == [8]
}

test "after a fruitless search, a driver believes a sign again only when it goes up" (seed: Int) {
  var tour = Tour { driver: driver(seed) }
  _ = tour.lanes(5, [0, 3])
  for shown in [3, 2] {
    _ = tour.lanes(4, [0, shown])
    expect tour.driver.promise() is none
  }

  _ = tour.lanes(2, [0, 3])
  expect tour.driver.promise()?.floor == 1
}
