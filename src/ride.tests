// A passenger rides with a real driver, from junction to junction of an empty road, and keeps notes
// to check the driver's turns against. All that the driver tells them is the turn and the promise.

import random
import ./driver { Driver, Vacancy, View }
import ./floor_signs { FloorSign, Promise }
import ./occupancy { Car }
import ./plan { Plan }
import ./samples { round_trips_from }
import ./signposts { Signpost, Turn }

// All that the passenger knows at a junction.
pub data Passenger {
  plan: Frozen<Plan>,
  posts: Frozen<List<Signpost>>,
  junction: Int,
  // The junctions that a car could drive to from here, and come back from.
  round_trips: Set<Int>,
  // For each floor, the last count that they read, and the count that it has to pass for the driver
  // to believe it.
  shown: List<Int>,
  to_beat: List<Int>,
  floors_given_up: Set<Int> = Set(),
  // The promise that the driver is acting on, and whether they've got to that floor's aisles.
  promise: Promise? = none,
  has_arrived: Bool = false,
  // The junctions that they've come to since the last turn with no way back, including this one.
  passed: Set<Int> = Set(),
  // The turns that they've taken on this lap, since they last set out for each one's floor.
  tried: Set<Turn> = Set(),
}

fn Passenger.new(plan: Plan) -> Passenger {
  junction = plan.lanes[plan.entrance].to
  Passenger {
    plan: Frozen.of(plan),
    posts: Frozen.of(signposts.for_plan(plan)),
    junction,
    round_trips: round_trips_from(plan, junction),
    shown: List.filled(plan.floor_count(), 0),
    to_beat: List.filled(plan.floor_count(), 0),
  }
}

pub fn Passenger.floor(self) -> Int { @plan.junctions[@junction].floor }

pub fn Passenger.signpost(self) -> read Signpost { @posts[@junction] }

// Whether a car that takes this lane could come back here.
pub fn Passenger.has_way_back(self, lane: Int) -> Bool { @round_trips.has(@plan.lanes[lane].to) }

// Whether a car could go from here to the start of one of a floor's aisles with bays, and back.
pub fn Passenger.has_round_trip(self, floor: Int) -> Bool {
  @plan.bays.map(bay => @plan.lanes[bay.spot.lane].from).any(start => {
    @plan.junctions[start].floor == floor and @round_trips.has(start)
  })
}

// Returns the floors whose signs the driver should believe, of those with a round trip.
pub fn Passenger.believed_floors(self) -> List<Int> {
  floors = List.filled_by(@shown.size, floor => floor)
  floors.filter(floor => @shown[floor] > @to_beat[floor] and @has_round_trip(floor))
}

pub fn Passenger.has_safer_floor(self) -> Bool {
  @believed_floors().any(floor => floor != @floor())
}

// Returns the turns here that begin a way with the fewest lanes to one that hasn't been tried. It
// keeps to the promised floor, if there's one. It takes a turn with no way back only if it has to,
// there's no safer floor, and no other leads to more bays.
pub fn Passenger.best_turns(self) -> List<Int> {
  with_way_back = @toward_untried(turn => turn.has_way_back)
  if not with_way_back.is_empty() or @has_safer_floor() { return with_way_back }
  @toward_untried(turn => not @is_outdone(turn))
}

// Whether a turn has no way back, and they've passed another such that leads to more bays.
pub fn Passenger.is_outdone(self, turn: Turn) -> Bool {
  not turn.has_way_back and @passed.any(junction => @posts[junction].turns.any(other => {
    not other.has_way_back and @keeps_to_promise(other) and other.bays_in_reach > turn.bays_in_reach
  }))
}

fn Passenger.keeps_to_promise(self, turn: Turn) -> Bool {
  @promise is none or turn.floor == @promise?.floor
}

fn Passenger.toward_untried(self, may_take: fn(Turn) -> Bool) -> List<Int> {
  // Most calls end here, which lets the tests try more seeds.
  untried = @signpost().turns.filter(turn => {
    @keeps_to_promise(turn) and may_take(turn) and not @tried.has(turn)
  })

  if not untried.is_empty() { return untried.map(turn => turn.lane) }

  turns = @posts.map(post => post.turns.filter(turn => @keeps_to_promise(turn) and may_take(turn)))
  all_turns = turns.flat_map(at_junction => at_junction)
  var near = Set.of(all_turns.filter(turn => not @tried.has(turn)))
  for _ in 0..=@posts.size {
    if near.is_empty() { break }
    near = Set.of(all_turns.filter(turn => turns[turn.to].any(next => near.has(next))))
    best = turns[@junction].filter(turn => near.has(turn))
    if not best.is_empty() { return best.map(turn => turn.lane) }
  }

  []
}

fn Passenger.look_around(edit self, board: [FloorSign]?) {
  @passed.add(@junction)
  if board is some(signs) { @shown = signs.map(sign => sign.general) }
  for floor, count in @shown { @to_beat[floor] = min(@to_beat[floor], count) }
  @has_arrived = @has_arrived or @is_at_promised_aisle()
}

fn Passenger.is_at_promised_aisle(self) -> Bool {
  @promise is some(promise) and @signpost().to_floor[promise.floor] is :here
}

fn Passenger.note_promise(edit self, promise: Promise?) {
  if promise == @promise { return }
  if @promise is some(given_up) {
    @to_beat[given_up.floor] = @shown[given_up.floor]
    @floors_given_up.add(given_up.floor)
  }

  @promise = promise
  @has_arrived = @is_at_promised_aisle()
  @tried.retain(turn => turn.floor != promise?.floor)
}

// Whether the driver is searching, and has no lane left to try.
pub fn Passenger.is_lap_over(self) -> Bool {
  (@promise is none or @has_arrived) and @best_turns().is_empty()
}

fn Passenger.note_turn(edit self, lane: Int) {
  if @is_lap_over() { @tried.clear() }
  @tried.extend(@signpost().turns.filter(turn => turn.lane == lane))
  next = @plan.lanes[lane].to
  if not @has_way_back(lane) {
    @passed.clear()
    @round_trips = round_trips_from(@plan, next)
  }

  @junction = next
}

// How a ride goes. By default the signs change at random, they can be read only at the start and
// where they're posted, and no bay is ever vacant.
pub data Conditions {
  most_turns: Int = 30,
  has_boards_everywhere: Bool = false,
  signs_only_go_up: Bool = false,
  // How likely each turn is to have a vacant bay in sight.
  vacancy_chance: F64 = 0.0,
}

fn Conditions.change_signs(self, edit signs: List<FloorSign>, edit rng: random.Rng) {
  if not @signs_only_go_up {
    for edit sign in signs { sign.general = rng.below(3) }
  } else if rng.chance(0.1) {
    signs[rng.below(signs.size)].general += 1
  }
}

// A turn that the driver took. Both sets of notes are from its junction, with any board there read.
// They differ only if the driver gave up a promise there, or took one.
pub data Step { before: Passenger, after: Passenger, vacancies: List<Vacancy>, lane: Int }

// Returns the turns that a new driver takes. It stops early if the only way on is the exit.
pub fn ride_through(
  plan: Plan,
  edit rng: random.Rng,
  conditions: Conditions = Conditions {},
) -> List<Step> {
  var driver = Driver(random.new(rng.next()), deadline: conditions.most_turns)
  var passenger = Passenger(plan), steps = List<Step>()
  var signs = List.filled(plan.floor_count(), FloorSign {})
  for now in 0..conditions.most_turns {
    if passenger.signpost().turns.is_empty() { break }
    conditions.change_signs(edit signs, edit rng)
    has_board = now == 0 or passenger.signpost().has_board or conditions.has_boards_everywhere
    board = if has_board { some(signs) } else { none }
    passenger.look_around(board)

    signpost = passenger.signpost()
    vacancies = signpost.turns
      .filter(_ => rng.chance(conditions.vacancy_chance))
      .map(turn => Vacancy { bay: 0, kind: :standard, lane: turn.lane, distance: 1 })

    view = View { floor: passenger.floor(), vacancies, signpost, board }
    :turn(lane) = driver.choose(Car {}, view, now) else panic("the driver should turn")

    before = passenger
    passenger.note_promise(driver.promise())
    steps.push(Step { before, after: passenger, vacancies, lane })
    passenger.note_turn(lane)
  }

  steps
}
