// Cramped, crowded garages of random shapes, for the tests in this folder.

import random
import /garage { Cures, Garage, Settings }
import /src/floor_signs { FloorSign }
import /src/occupancy { Car, Place }
import /src/plan { Plan, Spot }
import /src/samples { bay, lane, odd_plan, on_floors, random_plan }
import /src/visit { Arrival, ParkedCar }

pub data Day {
  plan: Plan,
  arrivals: List<Arrival>,
  settings: Settings,
  cures: Cures = Cures {},
  parked_cars: List<ParkedCar> = [],
}

pub fn random_day(seed: u64) -> Day {
  var rng = random.new(seed)
  has_way_back = rng.chance(0.7)
  plan = random_plan(edit rng, has_way_back)
  arrivals = List.filled_by(rng.below(30), _ => Arrival {
    at: u32(rng.below(60)),
    car: Car { has_permit: rng.chance(0.3), is_large: rng.chance(0.3) },
    due: 60,
    stay: u32(rng.below(60)),
    street_patience: u32(rng.below(100)),
    search_patience: u32(rng.below(80)),
  })

  settings = Settings {
    seconds_per_length: u16(rng.between(1, 2)),
    pull_in_seconds: u16(rng.between(1, 9)),
    back_out_seconds: u16(rng.between(1, 9)),
    barrier_seconds: u16(rng.below(4)),
    sight: u16(rng.below(4)),
    seed,
  }

  Day { plan, arrivals, settings }
}

// Returns a day with an odd plan, on which parking may take no time and each visitor has their own
// due time. Its times are short, so that much happens in the same second.
pub fn odd_day(seed: u64) -> Day {
  var rng = random.new(seed)
  plan = odd_plan(edit rng)
  arrivals = List.filled_by(rng.below(30), _ => Arrival {
    at: u32(rng.below(30)),
    car: Car { has_permit: rng.chance(0.3), is_large: rng.chance(0.3) },
    due: u32(rng.below(60)),
    stay: u32(rng.below(20)),
    street_patience: u32(rng.below(30)),
    search_patience: u32(rng.below(40)),
  })

  settings = Settings {
    seconds_per_length: u16(rng.between(1, 3)),
    pull_in_seconds: u16(rng.below(5)),
    back_out_seconds: u16(rng.below(5)),
    barrier_seconds: u16(rng.below(3)),
    sight: u16(rng.below(6)),
    seed,
  }

  Day { plan, arrivals, settings }
}

// Returns a day on which large cars fill a loop of two aisles and two ramps, drawn by the count of
// compact bays. The loop then moves up at once, with cars changing floors as others read the signs.
pub fn full_loop_day(seed: u64) -> Day {
  var rng = random.new(seed)
  links = [(0, 1), (1, 2), (2, 3), (3, 4), (4, 1), (2, 5)]
  plan = Plan {
    junctions: on_floors([0, 0, 0, 1, 1, 0]),
    lanes: links.map(((from, to)) => lane(from, to, u16(rng.between(1, 2)))),
    bays: List.filled_by(12, _ => bay(if rng.chance(0.5) { 1 } else { 3 }, 0, :compact)),
    entrance: 0,
    exit: 5,
  }

  arrivals = List.filled_by(16, _ => Arrival {
    at: 0,
    car: Car { is_large: true },
    due: 0,
    stay: 0,
    street_patience: 100,
    search_patience: u32(rng.below(80)),
  })

  settings = Settings { barrier_seconds: 0, seed }
  Day { plan, arrivals, settings, cures: Cures { signs_allow_for_searchers: true } }
}

// Returns one floor of compact bays on a loop, which the entrance and the exit join anywhere. It
// may have one more aisle across it.
fn compact_loop(edit rng: random.Rng) -> Plan {
  size = rng.between(2, 4)
  var links: List<(Int, Int)> = [(size, rng.below(size)), (rng.below(size), size + 1)]
  links += List.filled_by(size, from => (from, (from + 1) % size))
  if rng.chance(0.5) { links.push((rng.below(size), rng.below(size))) }
  Plan {
    junctions: on_floors(List.filled(size + 2, 0)),
    lanes: links.map(((from, to)) => lane(from, to, u16(rng.between(2, 4)))),
    bays: List.filled_by(6, _ => bay(rng.between(2, links.size - 1), rng.below(2), :compact)),
    entrance: 0,
    exit: 1,
  }
}

// Returns a day on which large cars keep coming until a given time, drawn by the count of compact
// bays, and fill a loop. Small cars in the other bays want to leave early on.
pub fn rush_day(seed: u64, until: Int) -> Day {
  var rng = random.new(seed)
  plan = compact_loop(edit rng)
  headway = rng.between(8, 12)
  arrivals = List.filled_by(until / headway, index => Arrival {
    at: u32(headway * index),
    car: Car { is_large: true },
    due: 0,
    stay: 0,
    street_patience: 30,
    search_patience: 300,
  })

  parked_cars = List.filled_by(3, _ => ParkedCar { floor: 0, ready_at: u32(rng.between(200, 300)) })
  Day { plan, arrivals, settings: Settings { seconds_per_length: 1, seed }, parked_cars }
}

// Returns the same day with a random mix of cures.
pub fn Day.cured(self) -> Day {
  var rng = random.stream(@settings.seed, @arrivals.size)
  floors = if rng.chance(0.5) { @plan.floor_count() } else { 0 }
  cures = Cures {
    signs_allow_for_searchers: rng.chance(0.6),
    reserves: List.filled_by(floors, _ => u32(rng.below(3))),
    limit: if rng.chance(0.5) { u32(rng.below(8)) } else { none },
  }

  Day { ..self, cures }
}

// A test that calls this runs twice, without cures and with them.
pub fn Day.either_way(self) -> Day {
  if each(false, true) { @cured() } else { self }
}

// Returns the same day with cars already parked, in anything from none of its bays to all. Many are
// ready in the same second, or at 0.
pub fn Day.part_filled(self) -> Day {
  var rng = random.stream(@settings.seed, @plan.bays.size + 100), day = self
  latest = rng.between(1, 80)
  for _ in 0..rng.below(3 * @plan.bays.size + 1) {
    day.parked_cars.push(ParkedCar {
      floor: rng.below(@plan.floor_count()),
      car: Car { has_permit: rng.chance(0.3), is_large: rng.chance(0.3) },
      ready_at: u32(rng.below(latest)),
    })

    if not day.can_place(day.parked_cars) { day.parked_cars.pop() }
  }

  day
}

// A test that calls this runs twice, with no cars already parked and with some.
pub fn Day.empty_or_not(self) -> Day {
  if each(false, true) { @part_filled() } else { self }
}

fn Day.bays_open_to(self, parked: ParkedCar, taken: [Int]) -> List<Int> {
  List.filled_by(@plan.bays.size, bay => bay).filter(bay => {
    @floor_of(bay) == parked.floor and not taken.has(bay) and match @plan.bays[bay].kind {
      :standard => true
      :compact => not parked.car.is_large
      :accessible => parked.car.has_permit
    }
  })
}

// Whether these cars can all be put in bays that aren't taken. It finds out by moving them about.
pub fn Day.can_place(self, cars: [ParkedCar], taken: [Int] = []) -> Bool {
  open = cars.map(parked => @bays_open_to(parked, taken))
  var holders = Map<Int, Int>()
  for car in 0..cars.size {
    var tried = Set<Int>()
    if not squeeze_in(car, open, edit holders, edit tried) { return false }
  }

  true
}

// Gives a car a bay that's empty, or whose holder can be given another.
fn squeeze_in(
  car: Int,
  open: [List<Int>],
  edit holders: Map<Int, Int>,
  edit tried: Set<Int>,
) -> Bool {
  for bay in open[car] {
    if not tried.add(bay) { continue }
    if holders.get(bay) is some(holder) and not squeeze_in(holder, open, edit holders, edit tried) {
      continue
    }

    holders[bay] = car
    return true
  }

  false
}

// Returns the bay that each parked car should start in.
pub fn Day.starting_bays(self) -> List<Int> {
  var taken = List<Int>()
  for index, parked in @parked_cars {
    later = @parked_cars[index + 1..]
    lowest = @bays_open_to(parked, taken).first_where(bay => @can_place(later, taken + [bay]))
    taken.push(lowest else panic("the day has a bay for each parked car"))
  }

  taken
}

pub fn Day.start(self) -> Garage {
  Garage.with_parked_cars(@plan, @arrivals, @settings, @cures, @parked_cars)
}

pub fn Day.floor_of(self, bay: Int) -> Int {
  @plan.junctions[@plan.lanes[@plan.bays[bay].spot.lane].from].floor
}

// Counts the bays that have no car in them, or only one that's still pulling in.
pub fn Day.recount(self, places: [Place], floor: Int) -> FloorSign {
  var sign = FloorSign {}
  for index, bay in @plan.bays {
    is_filled = places.has(:parked(index)) or places.has(:backing_out(index))
    if is_filled or @floor_of(index) != floor { continue }
    if bay.kind is :accessible { sign.accessible += 1 } else { sign.general += 1 }
  }

  sign
}

pub fn Day.is_end(self, spot: Spot) -> Bool { spot.position == @plan.lanes[spot.lane].length - 1 }
