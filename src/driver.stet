// How a driver looks for a bay. A driver is given a View at each spot and nothing else, and has
// their own random numbers, so nothing that's hidden can affect a choice.

import random
import ./occupancy { Car }
import ./plan { BayKind }
import ./signposts { Signpost, Turn }

// A vacant bay that's in sight, `distance` car lengths ahead, beside `lane`.
pub data Vacancy { bay: Int, kind: BayKind, lane: Int, distance: Int }

pub data View {
  vacancies: List<Vacancy>,
  // There's one only at the end of a lane.
  signpost: read Signpost?,
}

pub type Choice = park(Vacancy) | carry_on | turn(Int) | give_up

pub type Driver {
  rng: random.Rng,
  // When they stop looking, unless there's a bay in sight.
  deadline: Int,
  // The turns at each junction that they've passed.
  turns_seen: Map<Int, List<Turn>> = Map(),
  // The lanes that they've driven on this lap.
  searched: Set<Turn> = Set(),
}

pub fn Driver.new(rng: random.Rng, deadline: Int) -> Driver { Driver { rng, deadline } }

// Chooses what to do at a spot that the driver has just reached.
pub fn Driver.choose(edit self, car: Car, view: View, now: Int) -> Choice {
  claim if result is :park(vacancy) {
    view.vacancies.has(vacancy) and vacancy.distance == 0 and car.may_use(vacancy.kind)
  }

  wanted = best_vacancy(car, view.vacancies)
  if wanted is some(vacancy) and vacancy.distance == 0 { return :park(vacancy) }
  if wanted is none and now >= @deadline { return :give_up }

  signpost = view.signpost else return :carry_on
  if signpost.turns.is_empty() { return :give_up }
  if not @turns_seen.has(signpost.junction) { @turns_seen[signpost.junction] = signpost.turns }

  lane = if wanted is some(vacancy) { vacancy.lane } else { @explore(signpost.junction) }
  turn = signpost.turns.first_where(each_turn => each_turn.lane == lane)
  @searched.add(turn else panic("a driver only takes a turn that's on the signpost"))
  :turn(lane)
}

// Returns the nearest bay that the car may use, but an accessible one before any other.
fn best_vacancy(car: Car, vacancies: [Vacancy]) -> Vacancy? {
  usable = vacancies.filter(vacancy => car.may_use(vacancy.kind))
  usable.min_by(vacancy => (vacancy.kind is not :accessible, vacancy.distance))
}

// Heads for a lane that hasn't been searched, and starts a new lap when there are none left.
fn Driver.explore(edit self, junction: Int) -> Int {
  if @toward_unsearched(junction) is some(lane) { return lane }
  @searched.clear()
  @toward_unsearched(junction) else panic("the junction has a turn, and none has been searched")
}

// Picks an unsearched turn at random. If this junction has none, it returns the first lane on the
// way to the nearest one that the driver remembers, along lanes that they have driven.
fn Driver.toward_unsearched(edit self, junction: Int) -> Int? {
  turns = @turns_seen[junction]
  unsearched = turns.filter(turn => not @searched.has(turn))
  if @rng.choice(unsearched) is some(turn) { return turn.lane }

  var reached = Set.of([junction]), ways = Deque.of(turns.map(turn => (turn.lane, turn)))
  while ways.pop_front() is some((first_lane, turn)) {
    if not @searched.has(turn) { return first_lane }
    if not reached.add(turn.to) { continue }
    for next in @turns_seen[turn.to] { ways.push_back((first_lane, next)) }
  }

  none
}
