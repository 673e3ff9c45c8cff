import ./plan { Plan }
import ./samples {
  bay, bays_down, can_drive, exit_road, final_lanes, fork_with_bridge, forked_plan, odd_plan,
  one_loop, random_plan, two_floors,
}
import ./signposts

const permit_holder = Car { has_permit: true }

fn driver(seed: Int = 0) -> Driver { Driver(random.new(seed), 100) }

fn vacancy(kind: BayKind, distance: Int, lane: Int = 1) -> Vacancy {
  Vacancy { bay: distance, kind, lane, distance }
}

fn mid_aisle(car: Car, vacancies: List<Vacancy>, now: Int = 0) -> Choice {
  var searcher = driver()
  searcher.choose(car, View { floor: 0, board: none, vacancies, signpost: none }, now)
}

// A driver in `two_floors` who never sees a vacancy.
type Tour { driver: Driver, junction: Int = 1 }

// Returns the next lanes that they take, while the boards show these counts for floors 0 and 1.
fn Tour.lanes(edit self, count: Int, shown: [Int] = [0, 0]) -> List<Int> {
  plan = two_floors([bay(1, 0), bay(5, 0), bay(6, 0)])
  posts = signposts.for_plan(plan)
  signs = shown.map(general => FloorSign { general })
  var lanes = List<Int>()
  for _ in 0..count {
    signpost = posts[@junction]
    board = if signpost.has_board { some(signs[..]) } else { none }
    view = View { floor: plan.junctions[@junction].floor, vacancies: [], signpost, board }
    :turn(lane) = @driver.choose(Car {}, view, 0) else panic("the driver should turn")
    lanes.push(lane)
    @junction = plan.lanes[lane].to
  }

  lanes
}

test "a driver takes the first bay that they may use" {
  here = vacancy(:compact, 0)
  expect mid_aisle(Car {}, [here, vacancy(:standard, 1)]) == :park(here)
  expect mid_aisle(Car { is_large: true }, [here]) == :carry_on
  expect mid_aisle(Car {}, [vacancy(:accessible, 0)]) == :carry_on
}

test "a permit holder passes another bay only for an accessible one that's in sight" {
  here = vacancy(:standard, 0)
  expect mid_aisle(permit_holder, [here, vacancy(:accessible, 2)]) == :carry_on
  expect mid_aisle(permit_holder, [here]) == :park(here)
}

test "a driver gives up at the deadline, unless a bay is in sight" {
  expect mid_aisle(Car {}, [], 99) == :carry_on
  expect mid_aisle(Car {}, [], 100) == :give_up
  expect mid_aisle(Car {}, [vacancy(:standard, 2)], 100) == :carry_on
}

test "a driver turns toward a vacancy that they can see" {
  posts = signposts.for_plan(two_floors([bay(5, 0), bay(6, 0)]))
  lane = each(5, 6)
  view = View {
    floor: 0,
    board: none,
    vacancies: [vacancy(:standard, 1, lane)],
    signpost: posts[4],
  }

  var searcher = driver(each(0..4))
  expect searcher.choose(Car {}, view, 0) == :turn(lane)
}

test "a driver turns toward the nearer of two vacancies, compact or not" {
  posts = signposts.for_plan(two_floors([bay(5, 0), bay(6, 0)]))
  near = vacancy(each(BayKind.standard, :compact), 1, 6)
  far = vacancy(each(BayKind.standard, :compact), 3, 5)
  view = View { floor: 1, board: none, vacancies: [far, near], signpost: posts[4] }
  var searcher = driver()
  expect searcher.choose(Car {}, view, 0) == :turn(6)
}

test "a driver whose only way on is the exit gives up" {
  posts = signposts.for_plan(two_floors([]))
  var searcher = driver()
  expect searcher.choose(
    Car {},
    View { floor: 0, board: none, vacancies: [], signpost: posts[2] },
    0,
  ) == :give_up
}

test "a driver who finds nothing tries every lane but the exit, lap after lap" (seed: Int) {
  var tour = Tour { driver: driver(seed) }
  lanes = tour.lanes(45)
  every_lane = Set.of([1, 2, 4, 5, 6, 7, 8])
  expect Set.of(lanes[..15]) == every_lane and Set.of(lanes[15..]) == every_lane
}

test "a driver goes to the floor that shows room, and tries each of its aisles" (seed: Int) {
  var tour = Tour { driver: driver(seed) }
  lanes = tour.lanes(5, [0, 1])
  expect lanes == [1, 4, 5, 7, 6] or lanes == [1, 4, 6, 7, 5]
}

test "a driver tries the nearest floor first, and the next when that has nothing" (seed: Int) {
  var tour = Tour { driver: driver(seed) }
  expect tour.lanes(4, [1, 9]) == [1, 2, 1, 4]
}

// Returns the floor that a driver on `floor` sets out for, when the board shows these counts.
fn goal_from(floor: Int, shown: [Int]) -> Int? {
  signs = shown.map(general => FloorSign { general })
  var searcher = driver()
  _ = searcher.choose(Car {}, View { floor, vacancies: [], signpost: none, board: signs[..] }, 0)
  searcher.promise()?.floor
}

test "a driver makes for the nearest floor that shows room, or the lower of two" {
  expect goal_from(2, [9, 9, 1, 9]) == 2
  expect goal_from(2, [9, 0, 0, 1]) == 3
  expect goal_from(2, [9, 1, 0, 0, 9]) == 1
  expect goal_from(2, [0, 1, 0, 9]) == 1
  expect goal_from(2, [0, 0, 0, 0]) is none
}

test "a driver leaves a floor as soon as its sign shows that it's full" (seed: Int) {
  var tour = Tour { driver: driver(seed) }
  _ = tour.lanes(3, [0, 1])
  expect tour.lanes(1, [1, 0]) == [8]
}

test "after a fruitless search, a driver believes a sign again only when it goes up" (seed: Int) {
  var tour = Tour { driver: driver(seed) }
  _ = tour.lanes(5, [0, 3])
  for shown in [3, 2] {
    _ = tour.lanes(4, [0, shown])
    expect tour.driver.promise() is none
  }

  _ = tour.lanes(2, [0, 3])
  expect tour.driver.promise()?.floor == 1
}

// Shows a driver the sign of a one-floor garage, and returns the spaces in the promise that they're
// then acting on.
fn Driver.read_sign(
  edit self,
  sign: FloorSign,
  car: Car = Car {},
  vacancies: List<Vacancy> = [],
) -> Int? {
  board = [sign]
  _ = @choose(car, View { floor: 0, vacancies, signpost: none, board: board[..] }, 0)
  @promise()?.spaces
}

test "a driver keeps to a floor while its sign counts down, and believes it again after 0" {
  var searcher = driver()
  promised = [3, 1, 0, 1, 0, 0, 1].map(general => searcher.read_sign(FloorSign { general }))
  expect promised == [3, 3, none, 1, none, none, 1]
}

test "only a permit holder counts the accessible spaces on a sign" {
  var holder = driver(), other = driver()
  both = FloorSign { general: 2, accessible: 3 }
  expect holder.read_sign(both, permit_holder) == 5 and other.read_sign(both) == 2

  only_accessible = FloorSign { accessible: 3 }
  expect holder.read_sign(only_accessible, permit_holder) == 5
  expect other.read_sign(only_accessible) is none
}

test "a driver with a bay in sight takes a sign's promise, and doesn't give up on it yet" {
  var searcher = driver()
  expect searcher.read_sign(FloorSign { general: 1 }, vacancies: [vacancy(:standard, 2)]) == 1
  expect searcher.read_sign(FloorSign {}, vacancies: [vacancy(:standard, 1)]) == 1
  expect searcher.read_sign(FloorSign {}) is none
}

test "a driver who passes no board as they search doubts the count that they set out with" {
  posts = signposts.for_plan(one_loop([bay(1, 0)]))
  var searcher = driver()
  expect searcher.read_sign(FloorSign { general: 3 }) == 3
  for junction in [1, 2, 1] {
    view = View { floor: 0, vacancies: [], signpost: posts[junction], board: none }
    _ = searcher.choose(Car {}, view, 0)
  }

  expect searcher.read_sign(FloorSign { general: 3 }) is none
  expect searcher.read_sign(FloorSign { general: 1, accessible: 9 }) is none
  expect searcher.read_sign(FloorSign { general: 2, accessible: 9 }) == 2
}

test "a driver doesn't make for a floor once a signpost shows that there's no way to it" {
  posts = signposts.for_plan(two_floors([bay(5, 0)]))
  board = [FloorSign { general: 1 }, FloorSign {}]
  var searcher = driver()
  if each(false, true) { expect searcher.read_sign(board[0]) == 1 }
  _ = searcher.choose(
    Car {},
    View { floor: 0, vacancies: [], signpost: posts[2], board: board[..] },
    0,
  )
  expect searcher.promise() is none
}

// Returns the turn that a driver takes at a junction of `exit_road`, where they see no vacancy and
// may see these counts. There's a bay down the exit road, and one upstairs.
fn Driver.turn_at(edit self, junction: Int, shown: [Int] = []) -> Choice {
  plan = exit_road([bay(3, 6), bay(5, 1)])
  posts = signposts.for_plan(plan)
  signs = shown.map(general => FloorSign { general })
  board = if shown.is_empty() { none } else { some(signs[..]) }
  floor = plan.junctions[junction].floor
  @choose(Car {}, View { floor, vacancies: [], signpost: posts[junction], board }, 0)
}

test "a driver judges a safer floor by the last reading, and picks it at the next" {
  was_room = each(false, true)
  is_room = each(false, true)
  var searcher = driver(each(0..4))
  expect searcher.turn_at(1, [1, if was_room { 0 } else { 1 }]) == :turn(1)
  expect searcher.turn_at(2, [1, if was_room { 1 } else { 0 }]) == :turn(2)

  // Only the exit road is left, and there's no board here.
  expect searcher.turn_at(1) == :turn(1)
  expect searcher.promise()?.floor == if was_room { none } else { 0 }

  choice = searcher.turn_at(2, [1, if is_room { 1 } else { 0 }])
  expect searcher.promise()?.floor == if is_room { 1 } else if was_room { none } else { 0 }
  expect choice == :turn(if is_room or was_room { 4 } else { 3 })
}

// Returns the floor that a driver is making for after they read these counts, at a junction where
// the only turn that stays on floor 0 is the exit road.
fn Driver.goal_at_exit_road(edit self, shown: [Int], vacancies: List<Vacancy> = []) -> Int? {
  var plan = exit_road([bay(3, 1), bay(5, 1)])
  plan.lanes[2].to = 4
  posts = signposts.for_plan(plan)
  board = shown.map(general => FloorSign { general })
  _ = @choose(Car {}, View { floor: 0, vacancies, signpost: posts[2], board: board[..] }, 0)
  @promise()?.floor
}

test "a driver passes over a floor that they'd give up on at once, and still believes its sign" {
  var searcher = driver()
  expect searcher.goal_at_exit_road([1, 1]) == 1
  expect searcher.goal_at_exit_road([1, 0]) == 0
}

test "a driver doesn't pass over that floor if they see a bay down the exit road" {
  var searcher = driver()
  expect searcher.goal_at_exit_road([1, 1], [vacancy(:standard, 2, 3)]) == 0
}

test "a driver who picks a floor where its only turn is a lesser one keeps their way back" {
  posts = signposts.for_plan(fork_with_bridge([bay(2, 3), bay(2, 4), bay(5, 1)]))
  var searcher = driver()
  for (junction, general, lane) in [(1, 0, 7), (6, 1, 8)] {
    board = [FloorSign { general }, FloorSign {}]
    view = View { floor: 0, vacancies: [], signpost: posts[junction], board: board[..] }
    expect searcher.choose(Car {}, view, 0) == :turn(lane)
  }
}

// What a passenger remembers of the signs. For each floor, that's the last count that they read,
// and the count that it has to pass for the driver to believe it.
type Memory { shown: List<Int>, to_beat: List<Int> }

fn Memory.new(plan: Plan) -> Memory {
  Memory { shown: List.filled(plan.floor_count(), 0), to_beat: List.filled(plan.floor_count(), 0) }
}

// Notes the board, if there was one, and the promises that the driver held before and after it.
fn Memory.note(edit self, board: [FloorSign]?, before: Promise?, after: Promise?) {
  if board is some(signs) { @shown = signs.map(sign => sign.general) }
  for floor, count in @shown { @to_beat[floor] = min(@to_beat[floor], count) }
  if before is some(promise) and after != before { @to_beat[promise.floor] = @shown[promise.floor] }
}

// Whether a car could go from a junction to the start of one of a floor's aisles with bays, and
// back.
fn has_round_trip(plan: Plan, junction: Int, floor: Int) -> Bool {
  plan.bays.map(each_bay => plan.lanes[each_bay.spot.lane].from).any(start => {
    plan.junctions[start].floor == floor
      and can_drive(plan, junction, start)
      and can_drive(plan, start, junction)
  })
}

fn Memory.has_safer_floor(self, plan: Plan, junction: Int) -> Bool {
  for floor, count in @shown {
    is_other = floor != plan.junctions[junction].floor
    if is_other and count > @to_beat[floor] and has_round_trip(plan, junction, floor) {
      return true
    }
  }

  false
}

// Rides through a garage whose signs change at random, and can be read only where they're posted.
fn expect_no_needless_gamble(plan: Plan, edit rng: random.Rng) {
  posts = signposts.for_plan(plan)
  var searcher = driver(rng.below(100)), memory = Memory(plan)
  var junction = plan.lanes[plan.entrance].to
  for now in 0..30 {
    signpost = posts[junction]
    if signpost.turns.is_empty() { return }
    signs = List.filled_by(plan.floor_count(), _ => FloorSign { general: rng.below(3) })
    board = if now == 0 or signpost.has_board { some(signs[..]) } else { none }
    vacancies =
      signpost.turns.filter(_ => rng.chance(0.1)).map(turn => vacancy(:standard, 1, turn.lane))

    before = searcher.promise()
    floor = plan.junctions[junction].floor
    choice = searcher.choose(Car {}, View { floor, vacancies, signpost, board }, now)
    :turn(lane) = choice else panic("the driver should turn")
    memory.note(board, before, searcher.promise())

    next = plan.lanes[lane].to
    is_gamble = not can_drive(plan, next, junction) and not vacancies.any(seen => seen.lane == lane)
    if is_gamble and memory.has_safer_floor(plan, junction) {
      expect searcher.promise() is some(promise)
        and promise.floor != floor
        and not has_round_trip(plan, junction, promise.floor)
        and signpost.to_floor[promise.floor] == :along(lane)
    }

    junction = next
  }
}

test "a driver who knows of a safer floor gambles on a turn only to get to another" (seed: u64) {
  var rng = random.new(seed)
  for _ in 0..20 {
    expect_no_needless_gamble(odd_plan(edit rng), edit rng)
    expect_no_needless_gamble(random_plan(edit rng, has_way_back: false), edit rng)
  }
}

// Rides through a garage that has a way back from every turn, and whose signs change at random.
fn expect_fresh_floors_first(plan: Plan, edit rng: random.Rng) {
  posts = signposts.for_plan(plan)
  var searcher = driver(rng.below(100)), memory = Memory(plan), given_up = Set<Int>()
  var junction = plan.lanes[plan.entrance].to
  for now in 0..30 {
    signs = List.filled_by(plan.floor_count(), _ => FloorSign { general: rng.below(3) })
    here = plan.junctions[junction].floor
    view = View { floor: here, vacancies: [], signpost: posts[junction], board: signs[..] }
    before = searcher.promise()
    :turn(lane) = searcher.choose(Car {}, view, now) else return
    after = searcher.promise()
    memory.note(signs[..], before, after)

    if before is none or after != before {
      if before is some(promise) { given_up.add(promise.floor) }
      believed = List.filled_by(signs.size, floor => floor).filter(floor => {
        memory.shown[floor] > memory.to_beat[floor] and has_round_trip(plan, junction, floor)
      })

      fresh = believed.filter(floor => not given_up.has(floor))
      preferred = if fresh.is_empty() { believed } else { fresh }
      expect after?.floor == preferred.sorted_by(floor => (floor - here).abs()).first()
    }

    junction = plan.lanes[lane].to
  }
}

test "a driver goes back to a floor that they gave up on only if they believe no other" (
  seed: u64,
) {
  var rng = random.new(seed)
  for _ in 0..20 {
    expect_fresh_floors_first(random_plan(edit rng, has_way_back: true), edit rng)
  }
}

// Returns the turns with no way back that a driver has to choose from. On the way to a floor, those
// are the ones that lead to it. As they search it, they're the ones onto it that they've passed.
fn Driver.final_choices(self, plan: Plan, junction: Int, passed: Set<Int>) -> List<Int> {
  final_lanes(plan, junction).filter(lane => {
    goal = @goal else return true
    if goal.is_reached {
      plan.floor_of(lane) == goal.floor() and passed.has(plan.lanes[lane].from)
    } else {
      bays_down(plan, lane).any(each_bay => plan.floor_of(each_bay.spot.lane) == goal.floor())
    }
  })
}

// Rides with a driver who never sees a vacancy, through a garage whose signs change at random.
fn expect_most_bays_kept(plan: Plan, edit rng: random.Rng) {
  posts = signposts.for_plan(plan)
  var searcher = driver(rng.below(100)), passed = Set<Int>()
  var junction = plan.lanes[plan.entrance].to
  for now in 0..30 {
    signpost = posts[junction]
    signs = List.filled_by(plan.floor_count(), _ => FloorSign { general: rng.below(3) })
    board = if now == 0 or signpost.has_board { some(signs[..]) } else { none }
    view = View { floor: plan.junctions[junction].floor, vacancies: [], signpost, board }
    :turn(lane) = searcher.choose(Car {}, view, now) else return

    passed.add(junction)
    if not can_drive(plan, plan.lanes[lane].to, junction) {
      choices = searcher.final_choices(plan, junction, passed)
      expect choices.has(lane)
      expect choices.map(other => bays_down(plan, other).size).max() == bays_down(plan, lane).size
    }

    junction = plan.lanes[lane].to
  }
}

test "of several turns with no way back, a driver takes one that leads to the most bays" (
  seed: u64,
) {
  var rng = random.new(seed)
  for _ in 0..20 {
    expect_most_bays_kept(forked_plan(edit rng), edit rng)
    expect_most_bays_kept(odd_plan(edit rng), edit rng)
  }
}

// What a passenger notes of a search, to check the driver's turns against.
type Notebook {
  posts: List<Signpost>,
  tried: Set<Turn> = Set(),
  // The turns with no way back that they've passed since they last took one.
  final_turns: List<Turn> = [],
}

// Returns the turns at a junction that begin a way with the fewest lanes to one that hasn't been
// tried. Given a floor, it keeps to that. It takes a turn with no way back only if it has to, and
// may, and no other leads to more bays.
fn Notebook.best_turns(self, junction: Int, floor: Int?, may_gamble: Bool) -> List<Int> {
  turns = @posts.map(post => post.turns.filter(turn => floor is none or turn.floor == floor))
  safe = @best_of(turns.map(some_turns => some_turns.filter(turn => turn.has_way_back)), junction)
  if not safe.is_empty() or not may_gamble { return safe }
  worthy = turns.map(some_turns => some_turns.filter(turn => not @is_outdone(turn, floor)))
  @best_of(worthy, junction)
}

fn Notebook.is_outdone(self, turn: Turn, floor: Int?) -> Bool {
  not turn.has_way_back
    and @final_turns.any(
      other => (floor is none or other.floor == floor) and other.bays > turn.bays
    )
}

fn Notebook.best_of(self, turns: [List<Turn>], junction: Int) -> List<Int> {
  var near = Set.of(turns.flat_map(some_turns => some_turns.filter(turn => not @tried.has(turn))))
  for _ in 0..=@posts.size {
    best = turns[junction].filter(turn => near.has(turn))
    if not best.is_empty() { return best.map(turn => turn.lane) }
    near = Set.of(
      turns.flat_map(
        some_turns => some_turns.filter(turn => turns[turn.to].any(next => near.has(next)))
      )
    )
  }

  []
}

test "in any garage, a driver heads for the nearest untried lane, and tries all of a floor" (
  seed: u64,
) {
  var rng = random.new(seed)
  has_way_back = rng.chance(0.5)
  plan = each(odd_plan(edit rng), random_plan(edit rng, has_way_back), forked_plan(edit rng))
  var notes = Notebook { posts: signposts.for_plan(plan) }, searcher = Driver(random.new(seed), 100)
  var board = List.filled(plan.floor_count(), FloorSign {}), memory = Memory(plan)
  var junction = plan.lanes[plan.entrance].to, has_arrived = false

  for now in 0..60 {
    signpost = notes.posts[junction]
    if signpost.turns.is_empty() { return }
    if rng.chance(0.1) { board[rng.below(board.size)].general += 1 }
    notes.final_turns += signpost.turns.filter(turn => not turn.has_way_back)

    before = searcher.promise()
    floor = plan.junctions[junction].floor
    choice = searcher.choose(Car {}, View { floor, vacancies: [], signpost, board: board[..] }, now)
    :turn(lane) = choice else panic("the driver should turn")
    after = searcher.promise()

    // No sign ever goes down, so they give up on a floor just when they're on it, and have tried
    // all of it that's worth the risk.
    if before is some(promise) {
      memory.note(board[..], before, before)
      may_gamble = not memory.has_safer_floor(plan, junction)
      way = signpost.to_floor[promise.floor]
      has_arrived = has_arrived or way is :here
      is_done = if has_arrived {
        notes.best_turns(junction, promise.floor, may_gamble).is_empty()
      } else {
        is_final = way is :along(next) and not can_drive(plan, plan.lanes[next].to, junction)
        floor == promise.floor and is_final and not may_gamble
      }

      expect (after != before) == is_done
    }

    memory.note(board[..], before, after)

    if after is some(promise) and after != before {
      notes.tried.retain(turn => turn.floor != promise.floor)
      has_arrived = signpost.to_floor[promise.floor] is :here
    }

    best = notes.best_turns(junction, after?.floor, not memory.has_safer_floor(plan, junction))
    if after is some(promise) and not has_arrived {
      expect signpost.to_floor[promise.floor] == :along(lane)
    } else if best.is_empty() {
      expect after is none or signpost.turns.any(turn => notes.is_outdone(turn, after?.floor))
      expect can_drive(plan, plan.lanes[lane].to, junction)
      notes.tried.clear()
    } else {
      expect best.has(lane)
    }

    if not can_drive(plan, plan.lanes[lane].to, junction) { notes.final_turns.clear() }
    junction = plan.lanes[lane].to
    notes.tried.extend(signpost.turns.filter(turn => turn.lane == lane))
  }
}
