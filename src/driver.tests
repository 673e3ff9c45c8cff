import ./ride { Conditions, Passenger, Step, ride_through }
import ./samples {
  bay, bays_down, exit_road, fork_with_bridge, forked_plan, lanes_with_no_way_back, odd_plan,
  one_loop, random_plan, two_floors,
}
import ./signposts

const permit_holder = Car { has_permit: true }

fn driver(seed: Int = 0) -> Driver { Driver(random.new(seed), 100) }

fn vacancy(kind: BayKind, distance: Int, lane: Int = 1) -> Vacancy {
  Vacancy { bay: distance, kind, lane, distance }
}

fn mid_aisle(car: Car, vacancies: List<Vacancy>, now: Int = 0) -> Choice {
  var searcher = driver()
  searcher.choose(car, View { floor: 0, board: none, vacancies, signpost: none }, now)
}

// A driver in `two_floors` who never sees a vacancy.
type Tour { driver: Driver, junction: Int = 1 }

// Returns the next lanes that they take, while the boards show these counts for floors 0 and 1.
fn Tour.lanes(edit self, count: Int, shown: [Int] = [0, 0]) -> List<Int> {
  plan = two_floors([bay(1, 0), bay(5, 0), bay(6, 0)])
  posts = signposts.for_plan(plan)
  signs = shown.map(general => FloorSign { general })
  var lanes = List<Int>()
  for _ in 0..count {
    signpost = posts[@junction]
    board = if signpost.has_board { some(signs) } else { none }
    view = View { floor: plan.junctions[@junction].floor, vacancies: [], signpost, board }
    :turn(lane) = @driver.choose(Car {}, view, 0) else panic("the driver should turn")
    lanes.push(lane)
    @junction = plan.lanes[lane].to
  }

  lanes
}

test "a driver takes the first bay that they may use" {
  here = vacancy(:compact, 0)
  expect mid_aisle(Car {}, [here, vacancy(:standard, 1)]) == :park(here)
  expect mid_aisle(Car { is_large: true }, [here]) == :carry_on
  expect mid_aisle(Car {}, [vacancy(:accessible, 0)]) == :carry_on
}

test "a permit holder passes another bay only for an accessible one that's in sight" {
  here = vacancy(:standard, 0)
  expect mid_aisle(permit_holder, [here, vacancy(:accessible, 2)]) == :carry_on
  expect mid_aisle(permit_holder, [here]) == :park(here)
}

test "a driver gives up at the deadline, unless a bay is in sight" {
  expect mid_aisle(Car {}, [], 99) == :carry_on
  expect mid_aisle(Car {}, [], 100) == :give_up
  expect mid_aisle(Car {}, [vacancy(:standard, 2)], 100) == :carry_on
}

test "a driver turns toward a vacancy that they can see" {
  posts = signposts.for_plan(two_floors([bay(5, 0), bay(6, 0)]))
  lane = each(5, 6)
  view = View {
    floor: 0,
    board: none,
    vacancies: [vacancy(:standard, 1, lane)],
    signpost: posts[4],
  }

  var searcher = driver(each(0..4))
  expect searcher.choose(Car {}, view, 0) == :turn(lane)
}

test "a driver turns toward the nearer of two vacancies, compact or not" {
  posts = signposts.for_plan(two_floors([bay(5, 0), bay(6, 0)]))
  near = vacancy(each(BayKind.standard, :compact), 1, 6)
  far = vacancy(each(BayKind.standard, :compact), 3, 5)
  view = View { floor: 1, board: none, vacancies: [far, near], signpost: posts[4] }
  var searcher = driver()
  expect searcher.choose(Car {}, view, 0) == :turn(6)
}

test "a driver whose only way on is the exit gives up" {
  posts = signposts.for_plan(two_floors([]))
  var searcher = driver()
  expect searcher.choose(
    Car {},
    View { floor: 0, board: none, vacancies: [], signpost: posts[2] },
    0,
  ) == :give_up
}

test "a driver who finds nothing tries every lane but the exit, lap after lap" (seed: Int) {
  var tour = Tour { driver: driver(seed) }
  lanes = tour.lanes(45)
  every_lane = Set.of([1, 2, 4, 5, 6, 7, 8])
  expect Set.of(lanes[..15]) == every_lane and Set.of(lanes[15..]) == every_lane
}

test "a driver goes to the floor that shows room, and tries each of its aisles" (seed: Int) {
  var tour = Tour { driver: driver(seed) }
  lanes = tour.lanes(5, [0, 1])
  expect lanes == [1, 4, 5, 7, 6] or lanes == [1, 4, 6, 7, 5]
}

test "a driver tries the nearest floor first, and the next when that has nothing" (seed: Int) {
  var tour = Tour { driver: driver(seed) }
  expect tour.lanes(4, [1, 9]) == [1, 2, 1, 4]
}

// Returns the floor that a driver on `floor` sets out for, when the board shows these counts.
fn goal_from(floor: Int, shown: [Int]) -> Int? {
  signs = shown.map(general => FloorSign { general })
  var searcher = driver()
  _ = searcher.choose(Car {}, View { floor, vacancies: [], signpost: none, board: signs }, 0)
  searcher.promise()?.floor
}

test "a driver makes for the nearest floor that shows room, or the lower of two" {
  expect goal_from(2, [9, 9, 1, 9]) == 2
  expect goal_from(2, [9, 0, 0, 1]) == 3
  expect goal_from(2, [9, 1, 0, 0, 9]) == 1
  expect goal_from(2, [0, 1, 0, 9]) == 1
  expect goal_from(2, [0, 0, 0, 0]) is none
}

test "a driver leaves a floor as soon as its sign shows that it's full" (seed: Int) {
  var tour = Tour { driver: driver(seed) }
  _ = tour.lanes(3, [0, 1])
  expect tour.lanes(1, [1, 0]) == [8]
}

test "after a fruitless search, a driver believes a sign again only when it goes up" (seed: Int) {
  var tour = Tour { driver: driver(seed) }
  _ = tour.lanes(5, [0, 3])
  for shown in [3, 2] {
    _ = tour.lanes(4, [0, shown])
    expect tour.driver.promise() is none
  }

  _ = tour.lanes(2, [0, 3])
  expect tour.driver.promise()?.floor == 1
}

// Shows a driver the sign of a one-floor garage, and returns the spaces in the promise that they're
// then acting on.
fn Driver.read_sign(
  edit self,
  sign: FloorSign,
  car: Car = Car {},
  vacancies: List<Vacancy> = [],
) -> Int? {
  board = [sign]
  _ = @choose(car, View { floor: 0, vacancies, signpost: none, board }, 0)
  @promise()?.spaces
}

test "a driver keeps to a floor while its sign counts down, and believes it again after 0" {
  var searcher = driver()
  promised = [3, 1, 0, 1, 0, 0, 1].map(general => searcher.read_sign(FloorSign { general }))
  expect promised == [3, 3, none, 1, none, none, 1]
}

test "only a permit holder counts the accessible spaces on a sign" {
  var holder = driver(), other = driver()
  both = FloorSign { general: 2, accessible: 3 }
  expect holder.read_sign(both, permit_holder) == 5 and other.read_sign(both) == 2

  only_accessible = FloorSign { accessible: 3 }
  expect holder.read_sign(only_accessible, permit_holder) == 5
  expect other.read_sign(only_accessible) is none
}

test "a driver with a bay in sight takes a sign's promise, and doesn't give up on it yet" {
  var searcher = driver()
  expect searcher.read_sign(FloorSign { general: 1 }, vacancies: [vacancy(:standard, 2)]) == 1
  expect searcher.read_sign(FloorSign {}, vacancies: [vacancy(:standard, 1)]) == 1
  expect searcher.read_sign(FloorSign {}) is none
}

test "a driver who passes no board as they search doubts the count that they set out with" {
  posts = signposts.for_plan(one_loop([bay(1, 0)]))
  var searcher = driver()
  expect searcher.read_sign(FloorSign { general: 3 }) == 3
  for junction in [1, 2, 1] {
    view = View { floor: 0, vacancies: [], signpost: posts[junction], board: none }
    _ = searcher.choose(Car {}, view, 0)
  }

  expect searcher.read_sign(FloorSign { general: 3 }) is none
  expect searcher.read_sign(FloorSign { general: 1, accessible: 9 }) is none
  expect searcher.read_sign(FloorSign { general: 2, accessible: 9 }) == 2
}

test "a driver doesn't make for a floor once a signpost shows that there's no way to it" {
  posts = signposts.for_plan(two_floors([bay(5, 0)]))
  board = [FloorSign { general: 1 }, FloorSign {}]
  var searcher = driver()
  if each(false, true) { expect searcher.read_sign(board[0]) == 1 }
  _ = searcher.choose(Car {}, View { floor: 0, vacancies: [], signpost: posts[2], board }, 0)
  expect searcher.promise() is none
}

// Returns the turn that a driver takes at a junction of `exit_road`, where they see no vacancy and
// may see these counts. There's a bay down the exit road, and one upstairs.
fn Driver.turn_at(edit self, junction: Int, shown: [Int] = []) -> Choice {
  plan = exit_road([bay(3, 6), bay(5, 1)])
  posts = signposts.for_plan(plan)
  signs = shown.map(general => FloorSign { general })
  board = if shown.is_empty() { none } else { some(signs) }
  floor = plan.junctions[junction].floor
  @choose(Car {}, View { floor, vacancies: [], signpost: posts[junction], board }, 0)
}

test "a driver judges a safer floor by the last reading, and picks it at the next" {
  was_room = each(false, true)
  is_room = each(false, true)
  var searcher = driver(each(0..4))
  expect searcher.turn_at(1, [1, if was_room { 0 } else { 1 }]) == :turn(1)
  expect searcher.turn_at(2, [1, if was_room { 1 } else { 0 }]) == :turn(2)

  // Only the exit road is left, and there's no board here.
  expect searcher.turn_at(1) == :turn(1)
  expect searcher.promise()?.floor == if was_room { none } else { 0 }

  choice = searcher.turn_at(2, [1, if is_room { 1 } else { 0 }])
  expect searcher.promise()?.floor == if is_room { 1 } else if was_room { none } else { 0 }
  expect choice == :turn(if is_room or was_room { 4 } else { 3 })
}

// Returns the floor that a driver is making for after they read these counts, at a junction where
// the only turn that stays on floor 0 is the exit road.
fn Driver.goal_at_exit_road(edit self, shown: [Int], vacancies: List<Vacancy> = []) -> Int? {
  var plan = exit_road([bay(3, 1), bay(5, 1)])
  plan.lanes[2].to = 4
  posts = signposts.for_plan(plan)
  board = shown.map(general => FloorSign { general })
  _ = @choose(Car {}, View { floor: 0, vacancies, signpost: posts[2], board }, 0)
  @promise()?.floor
}

test "a driver passes over a floor that they'd give up on at once, and still believes its sign" {
  var searcher = driver()
  expect searcher.goal_at_exit_road([1, 1]) == 1
  expect searcher.goal_at_exit_road([1, 0]) == 0
}

test "a driver doesn't pass over that floor if they see a bay down the exit road" {
  var searcher = driver()
  expect searcher.goal_at_exit_road([1, 1], [vacancy(:standard, 2, 3)]) == 0
}

test "a driver who picks a floor where its only turn is a lesser one keeps their way back" {
  posts = signposts.for_plan(fork_with_bridge([bay(2, 3), bay(2, 4), bay(5, 1)]))
  var searcher = driver()
  for (junction, general, lane) in [(1, 0, 7), (6, 1, 8)] {
    board = [FloorSign { general }, FloorSign {}]
    view = View { floor: 0, vacancies: [], signpost: posts[junction], board }
    expect searcher.choose(Car {}, view, 0) == :turn(lane)
  }
}

fn expect_safer_floor_kept(step: Step) {
  notes = step.after
  if notes.has_way_back(step.lane) or not notes.has_safer_floor() { return }
  if step.vacancies.any(seen => seen.lane == step.lane) { return }
  expect notes.promise is some(promise)
    and promise.floor != notes.floor()
    and not notes.has_round_trip(promise.floor)
    and notes.signpost().to_floor[promise.floor] == :along(step.lane)
}

test "with a safer floor, a turn with no way back is only for a bay in sight or another floor" (
  seed: u64,
) {
  var rng = random.new(seed)
  conditions = Conditions { vacancy_chance: 0.1 }
  for _ in 0..20 {
    for plan in [odd_plan(edit rng), random_plan(edit rng, has_way_back: false)] {
      for step in ride_through(plan, edit rng, conditions) { expect_safer_floor_kept(step) }
    }
  }
}

// This holds in a garage that has a way back from every turn.
fn expect_fresh_floors_first(step: Step) {
  notes = step.after
  if notes.promise is not none and notes.promise == step.before.promise { return }
  believed = notes.believed_floors()
  fresh = believed.filter(floor => not notes.floors_given_up.has(floor))
  preferred = if fresh.is_empty() { believed } else { fresh }
  expect notes.promise?.floor == preferred.sorted_by(floor => (floor - notes.floor()).abs()).first()
}

test "a driver goes back to a floor that they gave up on only if they believe no other" (
  seed: u64,
) {
  var rng = random.new(seed)
  conditions = Conditions { has_boards_everywhere: true }
  for _ in 0..20 {
    plan = random_plan(edit rng, has_way_back: true)
    for step in ride_through(plan, edit rng, conditions) { expect_fresh_floors_first(step) }
  }
}

// Returns the turns with no way back that a driver has to choose from. On the way to a floor, those
// are the ones that lead to it. As they search it, they're the ones onto it that they've passed.
fn choices_with_no_way_back(notes: Passenger) -> List<Int> {
  plan = notes.plan
  lanes_with_no_way_back(plan, notes.junction).filter(lane => {
    promise = notes.promise else return true
    if notes.has_arrived {
      plan.floor_of(lane) == promise.floor and notes.passed.has(plan.lanes[lane].from)
    } else {
      bays_down(plan, lane).any(each_bay => plan.floor_of(each_bay.spot.lane) == promise.floor)
    }
  })
}

fn expect_most_bays_kept(step: Step) {
  notes = step.after
  if notes.has_way_back(step.lane) { return }
  choices = choices_with_no_way_back(notes)
  expect choices.has(step.lane)
  most = choices.map(other => bays_down(notes.plan, other).size).max()
  expect most == bays_down(notes.plan, step.lane).size
}

test "of several turns with no way back, a driver takes one that leads to the most bays" (
  seed: u64,
) {
  var rng = random.new(seed)
  for _ in 0..20 {
    for plan in [forked_plan(edit rng), odd_plan(edit rng)] {
      for step in ride_through(plan, edit rng) { expect_most_bays_kept(step) }
    }
  }
}

// If no sign ever goes down, a driver gives up on a floor just when they're on it, and have tried
// all of it that they should.
fn expect_whole_floor_tried(step: Step) {
  notes = step.before
  promise = notes.promise else return
  is_done = if notes.has_arrived {
    notes.best_turns().is_empty()
  } else {
    notes.floor() == promise.floor
      and notes.signpost().to_floor[promise.floor] is :along(lane)
      and not notes.has_way_back(lane)
      and notes.has_safer_floor()
  }

  expect (step.after.promise != promise) == is_done
}

fn expect_nearest_untried_lane(step: Step) {
  notes = step.after
  if notes.promise is some(promise) and not notes.has_arrived {
    expect notes.signpost().to_floor[promise.floor] == :along(step.lane)
  } else if notes.is_lap_over() {
    expect notes.promise is none or notes.signpost().turns.any(turn => notes.is_outdone(turn))
    expect notes.has_way_back(step.lane)
  } else {
    expect notes.best_turns().has(step.lane)
  }
}

test "in any garage, a driver heads for the nearest untried lane, and tries all of a floor" (
  seed: u64,
) {
  var rng = random.new(seed)
  has_way_back = rng.chance(0.5)
  plan = each(odd_plan(edit rng), random_plan(edit rng, has_way_back), forked_plan(edit rng))
  conditions = Conditions { most_turns: 60, has_boards_everywhere: true, signs_only_go_up: true }
  for step in ride_through(plan, edit rng, conditions) {
    expect_whole_floor_tried(step)
    expect_nearest_untried_lane(step)
  }
}
