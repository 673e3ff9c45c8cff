// How a driver looks for a bay. A driver is given a View at each spot and nothing else, and has
// their own random numbers, so nothing that's hidden can affect a choice.

import random
import ./floor_signs { FloorSign, Promise }
import ./occupancy { Car }
import ./plan { BayKind }
import ./signposts { Signpost, Turn }

// A vacant bay that's in sight, `distance` car lengths ahead, beside `lane`.
pub data Vacancy { bay: Int, kind: BayKind, lane: Int, distance: Int } where distance >= 0

pub data View {
  floor: Int,
  vacancies: List<Vacancy>,
  // There's one only at the end of a lane.
  signpost: read Signpost?,
  // The floor signs, if they can be read from here.
  board: List<FloorSign>?,
}

pub type Choice = park(Vacancy) | carry_on | turn(Int) | give_up

// A floor that the driver is trying because of its sign.
type Goal {
  promise: Promise,
  // Whether they have stopped following signposts to it, and are searching it.
  is_reached: Bool = false,
}

fn Goal.floor(self) -> Int { @promise.floor }

pub type Driver {
  rng: random.Rng,
  // When they stop looking, unless there's a bay in sight.
  deadline: Int,
  // The turns at each junction that they've passed, and could get back to.
  turns_seen: Map<Int, List<Turn>> = Map(),
  // The lanes that they've driven on this lap.
  searched: Set<Turn> = Set(),
  goal: Goal? = none,
  // The room that each floor's sign showed them when they last read the board.
  room_shown: List<Int> = [],
  // For each floor that they tried in vain, the lowest count that its sign has shown since. They
  // believe that sign again when it shows more.
  doubts: Map<Int, Int> = Map(),
}

pub fn Driver.new(rng: random.Rng, deadline: Int) -> Driver { Driver { rng, deadline } }

// Returns the sign's promise that the driver is acting on. It changes when they give up on it.
pub fn Driver.promise(self) -> Promise? { @goal?.promise }

// Whether the driver's patience has ended, and none of the vacancies in sight is any use to them.
pub fn Driver.has_had_enough(self, car: Car, vacancies: [Vacancy], now: Int) -> Bool {
  claim result == (now >= @deadline and not vacancies.any(seen => car.may_use(seen.kind)))

  now >= @deadline and best_vacancy(car, vacancies) is none
}

// Another floor, with a way back from it, showed them room, and more than any count of its that
// they doubt. This is written apart from `knows_safer_floor`.
spec fn Driver.has_safer_floor(self, signpost: Signpost) -> Bool {
  any floor in signpost.floors_with_way_back {
    0 <= floor < @room_shown.size
      and @room_shown[floor] > 0
      and (not @doubts.has(floor) or @room_shown[floor] > @doubts[floor])
  }
}

spec fn is_turn_with_way_back(lane: Int, signpost: Signpost) -> Bool {
  any turn in signpost.turns { turn.lane == lane and turn.has_way_back }
}

// Chooses what to do at a spot that the driver has just reached.
pub fn Driver.choose(edit self, car: Car, view: View, now: Int) -> Choice {
  claim if result is :park(vacancy) {
    view.vacancies.has(vacancy) and vacancy.distance == 0 and car.may_use(vacancy.kind)
  }

  // They pass a bay that they may use only for an accessible one that's in sight.
  spec usable = view.vacancies.filter(seen => car.may_use(seen.kind))
  claim if usable.any(seen => seen.distance == 0) and result is not :park(_) {
    usable.any(seen => seen.kind is :accessible and seen.distance > 0)
  }

  // They give up just when their patience has ended with no bay in sight, or the only way on is the
  // exit and they aren't parking.
  spec is_tired = now >= old @deadline and usable.is_empty()
  spec is_at_exit = view.signpost is some(signpost) and signpost.turns.is_empty()
  claim (result is :give_up) == (is_tired or (is_at_exit and result is not :park(_)))
  claim @deadline == old @deadline

  // What they know of the signs changes only where they can read them, and is then what they show.
  claim if view.board is none { @room_shown == old @room_shown }
  claim if view.board is some(board) and result is :turn(_) | :carry_on {
    @room_shown == board.map(sign => sign.room_for(car))
  }

  // While they know of a safer floor, they take a turn with no way back only for a bay in sight, or
  // because it's signposted to another floor that they're making for.
  claim if result is :turn(lane)
      and view.signpost is some(signpost)
      and @has_safer_floor(signpost) {
    is_turn_with_way_back(lane, signpost)
      or usable.any(seen => seen.lane == lane)
      or (@goal is some(goal)
        and goal.floor() != view.floor
        and signpost.to_floor.get(goal.floor()) == :along(lane))
  }

  wanted = best_vacancy(car, view.vacancies)
  if wanted is some(vacancy) and vacancy.distance == 0 { return :park(vacancy) }
  if @has_had_enough(car, view.vacancies, now) { return :give_up }

  if view.signpost is some(signpost) {
    if signpost.turns.is_empty() { return :give_up }
    @note_junction(signpost)
  }

  if view.board is some(board) { @read_board(car, board) }
  if wanted is none { @drop_hopeless_goal(view) }
  if @goal is none and view.board is not none { @take_goal(view, wanted is not none, now) }

  signpost = view.signpost else return :carry_on
  lane = if wanted is some(vacancy) { vacancy.lane } else { @pick_lane(signpost) }
  turn = signpost.turns.first_where(each_turn => each_turn.lane == lane)
    else panic("a driver only takes a turn that's on the signpost")
  @searched.add(turn)

  // The turns that they've seen are now out of reach. If those were kept, they'd be compared with
  // the turns ahead, and the driver could hold out for more bays than any of these leads to.
  if not turn.has_way_back { @turns_seen.clear() }
  :turn(lane)
}

// Returns the nearest bay that the car may use, but an accessible one before any other.
fn best_vacancy(car: Car, vacancies: [Vacancy]) -> Vacancy? {
  usable = vacancies.filter(vacancy => car.may_use(vacancy.kind))
  usable.min_by(vacancy => (vacancy.kind is not :accessible, vacancy.distance))
}

fn Driver.note_junction(edit self, signpost: Signpost) {
  if not @turns_seen.has(signpost.junction) { @turns_seen[signpost.junction] = signpost.turns }
  if edit @goal is some(goal) and signpost.to_floor[goal.floor()] is :here {
    goal.is_reached = true
  }
}

fn Driver.read_board(edit self, car: Car, board: [FloorSign]) {
  @room_shown = board.map(sign => sign.room_for(car))
  for floor, edit lowest in @doubts { lowest = min(lowest, @room_shown[floor]) }
}

// Whether a floor's sign showed room when they last read it, and they believe that.
fn Driver.expects_room(self, floor: Int) -> Bool {
  @room_shown.get(floor) is some(room) and room > (@doubts.get(floor) else 0)
}

// A safer floor is another one where they expect room, and from which there's a way back. While
// they know of one, they won't take a turn with no way back on the chance of a bay.
fn Driver.knows_safer_floor(self, signpost: Signpost) -> Bool {
  signpost.floors_with_way_back.any(floor => @expects_room(floor))
}

fn Driver.drop_hopeless_goal(edit self, view: View) {
  if @goal is some(goal) and @is_hopeless(goal, view) {
    @doubts[goal.floor()] = @room_shown[goal.floor()]
    @goal = none
  }
}

fn Driver.is_hopeless(self, goal: Goal, view: View) -> Bool {
  if @room_shown[goal.floor()] == 0 { return true }
  signpost = view.signpost else return false
  if goal.is_reached { return @toward_unsearched(signpost, goal.floor()).is_empty() }
  signpost.to_floor[goal.floor()] is :no_way or @prefers_safer_floor_to(goal.floor(), view)
}

// Whether they're on this floor, know of a safer one, and could set out for its bays only by a turn
// with no way back.
fn Driver.prefers_safer_floor_to(self, floor: Int, view: View) -> Bool {
  claim if view.signpost is some(signpost) and signpost.to_floor.get(floor) is some(:along(lane)) {
    if floor == view.floor
        and @has_safer_floor(signpost)
        and not is_turn_with_way_back(lane, signpost) {
      result
    }
  }

  signpost = view.signpost else return false
  if floor != view.floor { return false }
  has_start_with_way_back = signpost.turns.any(turn => {
    is_start = if signpost.to_floor[floor] is :along(lane) {
      turn.lane == lane
    } else {
      turn.floor == floor
    }

    is_start and turn.has_way_back
  })

  not has_start_with_way_back and @knows_safer_floor(signpost)
}

// Sets out for a floor whose sign they believe. Those that they haven't yet given up on come first,
// then the nearest, and the lower of two. They pass over one that they'd give up on at once.
fn Driver.take_goal(edit self, view: View, sees_bay: Bool, now: Int) {
  offers = List.filled_by(@room_shown.size, floor => Promise {
    floor,
    spaces: @room_shown[floor],
    read_at: now,
  })

  believed = offers.filter(offer => {
    is_cut_off = view.signpost is some(signpost) and signpost.to_floor[offer.floor] is :no_way
    @expects_room(offer.floor)
      and not is_cut_off
      and (sees_bay or not @prefers_safer_floor_to(offer.floor, view))
  })

  promise = believed.min_by(offer => {
    (@doubts.has(offer.floor), (offer.floor - view.floor).abs(), offer.floor)
  }) else return

  @goal = Goal { promise }
  @searched.retain(turn => turn.floor != promise.floor)
  if view.signpost is some(signpost) { @note_junction(signpost) }
}

// Follows the signposts to the goal, and then searches that floor. With no goal, it searches the
// whole garage, and starts a new lap when there's no lane left to try.
fn Driver.pick_lane(edit self, signpost: Signpost) -> Int {
  claim @goal == old @goal and @room_shown == old @room_shown and @doubts == old @doubts
  claim if @has_safer_floor(signpost) and not is_turn_with_way_back(result, signpost) {
    @goal is some(goal)
      and not goal.is_reached
      and signpost.to_floor.get(goal.floor()) == :along(result)
  }

  if @goal is some(goal)
      and not goal.is_reached
      and signpost.to_floor[goal.floor()] is :along(lane) {
    return lane
  }

  var lanes = @toward_unsearched(signpost, @promise()?.floor)
  if lanes.is_empty() {
    @searched.clear()
    lanes = signpost.turns.filter(turn => turn.has_way_back).map(turn => turn.lane)
  }

  @rng.choice(lanes) else panic("a driver with no turn to take has given up")
}

// Returns the turns to take toward an unsearched lane, if there's one. Given a floor, it keeps to
// that floor. A turn with no way back comes last, since the other lanes are then lost, and only if
// there's no safer floor. It has to lead to as many bays as any other that they've seen.
fn Driver.toward_unsearched(self, signpost: Signpost, floor: Int?) -> List<Int> {
  claim if @has_safer_floor(signpost) {
    every lane in result { is_turn_with_way_back(lane, signpost) }
  }

  with_way_back = @toward_nearest(signpost, turn => keeps_to(floor, turn) and turn.has_way_back)
  if not with_way_back.is_empty() or @knows_safer_floor(signpost) { return with_way_back }
  most = @most_bays_with_no_way_back(floor)
  @toward_nearest(signpost, turn => {
    keeps_to(floor, turn) and (turn.has_way_back or turn.bays_in_reach == most)
  })
}

fn Driver.most_bays_with_no_way_back(self, floor: Int?) -> Int {
  var most = 0
  for _, turns in @turns_seen {
    for turn in turns {
      if keeps_to(floor, turn) and not turn.has_way_back { most = max(most, turn.bays_in_reach) }
    }
  }

  most
}

fn keeps_to(floor: Int?, turn: Turn) -> Bool { floor is none or floor == turn.floor }

// Returns the junction's unsearched turns. If it has none, returns the first lane on the way to the
// nearest one that the driver remembers, if any. It ignores the turns that may not be taken.
fn Driver.toward_nearest(self, signpost: Signpost, may_take: fn(Turn) -> Bool) -> List<Int> {
  claim every lane in result {
    any turn in signpost.turns { turn.lane == lane and may_take(turn) }
  }

  turns = signpost.turns.filter(may_take)
  unsearched = turns.filter(turn => not @searched.has(turn))
  if not unsearched.is_empty() { return unsearched.map(turn => turn.lane) }

  var reached = Set.of([signpost.junction]), ways = Deque.of(turns.map(turn => (turn.lane, turn)))
  while ways.pop_front() is some((first_lane, turn)) {
    invariant every way in ways {
      any first in turns { first.lane == way.0 }
    }

    if not @searched.has(turn) { return [first_lane] }
    if not reached.add(turn.to) { continue }
    for next in @turns_seen[turn.to].filter(may_take) { ways.push_back((first_lane, next)) }
  }

  []
}
