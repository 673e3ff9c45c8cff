// Runs cramped, crowded garages of random shapes, and watches each one from outside, as a caller
// could. The checks are written from the rules in README.md and NOTES.md, and share no code with
// the simulation.

import random
import /garage { Garage, Misled, Settings }
import /src/occupancy { Car, Place }
import /src/plan { Bay, BayKind, Lane, Plan, Spot }
import /src/samples {
  bay, bays_down, can_drive, can_see, forked_plan, lane, lanes_with_no_way_back, odd_plan,
  on_floors, random_plan,
}
import /src/visit { Arrival, ParkedCar }
import ./days { Day, odd_day, random_day, rush_day }

fn any_day(seed: u64) -> Day {
  day = if seed % 2 == 0 { random_day(seed) } else { odd_day(seed) }
  day.either_way().empty_or_not()
}

fn Day.follows(self, from: Spot, to: Spot) -> Bool {
  if not @is_end(from) {
    return to == Spot { lane: from.lane, position: from.position + 1 }
  }

  to.position == 0 and @plan.lanes[to.lane].from == @plan.lanes[from.lane].to
}

// Whether a car could go from one place to the other, after `seconds` in the first.
fn Day.is_step(self, car: Int, from: Place, to: Place, seconds: Int) -> Bool {
  entrance = Spot { lane: @plan.entrance, position: 0 }
  has_driven = seconds >= @settings.seconds_per_length
  stay = @arrivals[car].stay
  match (from, to) {
    (:outside, :driving(spot)) => spot == entrance
    (:outside, :pulling_in(bay)) => @plan.bays[bay].spot == entrance
    (:driving(spot), :driving(next)) => has_driven and @follows(spot, next)
    (:driving(spot), :pulling_in(bay)) => has_driven and @follows(spot, @plan.bays[bay].spot)
    (:driving(spot), :outside) => has_driven and spot.lane == @plan.exit and @is_end(spot)
    (:pulling_in(bay), :parked(same)) => bay == same and seconds == @settings.pull_in_seconds
    (:pulling_in(bay), :backing_out(same)) => bay == same and stay == 0
    (:parked(bay), :backing_out(same)) => bay == same and seconds >= stay
    (:backing_out(bay), :driving(spot)) =>
      spot == @plan.bays[bay].spot and seconds == @settings.back_out_seconds
    else => false
  }
}

// Returns every car's place at the end of each second, until the last car has gone.
fn Day.watch(self, edit garage: Garage) -> List<List<Place>> {
  var history = List<List<Place>>()
  loop {
    garage.run_until(history.size)
    history.push(garage.places())
    summary = garage.summary()
    if summary.exits + summary.drove_away == @arrivals.size + @parked_cars.size { return history }
    if history.size > 10_000 { panic("the garage should have emptied long ago") }
  }
}

test "cars move a step at a time, and the signs and counts match what can be seen" (seed: u64) {
  day = random_day(seed)
  var garage = day.start(), entries = 0, exits = 0
  var places = List.filled(day.arrivals.size, Place.outside)
  var since = List.filled(day.arrivals.size, 0)

  for now in 0..300 {
    garage.run_until(now)
    for car, place in garage.places() {
      if place == places[car] { continue }
      expect day.is_step(car, places[car], place, now - since[car])
      if places[car] is :outside { entries += 1 }
      if place is :outside { exits += 1 }
      places[car] = place
      since[car] = now
    }

    summary = garage.summary()
    expect summary.entries == entries and summary.exits == exits
    expect summary.cars_in_street
      == day.arrivals.count(arrival => arrival.at <= now) - entries - summary.drove_away
    for floor, sign in garage.floor_signs() { expect sign == day.recount(places, floor) }
  }
}

test "a car that drives off the end of the exit lane has left, and counts as an exit" (seed: u64) {
  day = any_day(seed)
  last_spot = Spot { lane: day.plan.exit, position: day.plan.lanes[day.plan.exit].length - 1 }
  var garage = day.start(), departures = 0
  history = day.watch(edit garage)
  for now in 1..history.size {
    for car, place in history[now] {
      if history[now - 1][car] != :driving(last_spot) or place == :driving(last_spot) { continue }
      expect place == :outside and garage.visits()[car].left_at == now
      departures += 1
    }
  }

  expect garage.summary().exits == departures
}

test "no cure takes a count below 0, or above the bays with no car fully in them" (seed: u64) {
  day = random_day(seed).cured().empty_or_not()
  var garage = day.start()
  for now in 0..300 {
    garage.run_until(now)
    for floor, sign in garage.floor_signs() {
      most = day.recount(garage.places(), floor)
      expect 0 <= sign.general <= most.general and 0 <= sign.accessible <= most.accessible
    }
  }
}

test "only a permit holder ever takes the cars inside past the limit" (seed: u64) {
  day = random_day(seed).cured().empty_or_not()
  limit = day.cures.limit else return
  var garage = day.start()
  for now, places in day.watch(edit garage) {
    for car, visit in garage.visits()[..day.arrivals.size] {
      if visit.entered_at != now or day.arrivals[car].car.has_permit { continue }
      expect places.count(place => place is not :outside) <= limit
    }
  }
}

fn is_in_use(bay: Int, places: [Place]) -> Bool {
  uses: [Place; 3] = [:pulling_in(bay), :parked(bay), :backing_out(bay)]
  places.any(place => uses.has(place))
}

// Returns the vacant bays that a visitor may use, in the whole garage.
fn Day.vacancies_for(self, car: Int, places: [Place]) -> List<Bay> {
  var vacant = List<Bay>()
  for index, bay in @plan.bays {
    if @arrivals[car].car.may_use(bay.kind) and not is_in_use(index, places) { vacant.push(bay) }
  }

  vacant
}

// Whether a car that's on the road can see a vacant bay that it may use.
fn Day.sees_bay(self, car: Int, places: [Place]) -> Bool {
  :driving(spot) = places[car] else panic("the car is on the road")
  @vacancies_for(car, places).any(bay => can_see(spot, bay.spot, @plan, @settings.sight))
}

test "nobody goes on searching with their patience gone and no bay in sight" (seed: u64) {
  day = any_day(seed)
  var garage = day.start()
  history = day.watch(edit garage)
  for car, visit in garage.visits()[..day.arrivals.size] {
    entered_at = visit.entered_at else continue
    ended_at = entered_at + (visit.search_seconds else panic("every search has ended"))

    // A car that's moving may finish its car length first.
    var seconds_in_vain = 0
    for now in entered_at + day.arrivals[car].search_patience..ended_at {
      if now > 0 and history[now][car] != history[now - 1][car] { seconds_in_vain = 0 }
      seconds_in_vain = if day.sees_bay(car, history[now]) { 0 } else { seconds_in_vain + 1 }
      expect seconds_in_vain <= day.settings.seconds_per_length
    }
  }
}

// Returns the kinds of the floor's bays that were empty from the reading until the driver gave up.
// A watcher can't tell if a bay that's freed in the second of the reading was counted, so that's
// left to plain_model.tests.
fn Day.kinds_left(self, misled: Misled, history: [List<Place>]) -> List<BayKind> {
  period = history[max(misled.promise.read_at - 1, 0)..misled.gave_up_at + 1]
  left = List.filled_by(@plan.bays.size, bay => bay).filter(bay => {
    @floor_of(bay) == misled.promise.floor and not period.any(places => is_in_use(bay, places))
  })

  left.map(bay => @plan.bays[bay].kind)
}

test "a sign is never blamed while a bay that the driver could use stood empty" (seed: u64) {
  day = random_day(seed).either_way().empty_or_not()
  var garage = day.start()
  history = day.watch(edit garage)
  for misled in garage.misled() {
    car = day.arrivals[misled.visitor].car
    left = day.kinds_left(misled, history)
    expect misled.promise.spaces > 0 and not left.has(:standard)
    expect not (left.has(:accessible) and car.has_permit)
    if left.has(:compact) { expect misled.cause is :too_small }
    if misled.cause is :too_small { expect car.is_large }
  }
}

test "whoever follows a sign in, and gives up with no bay left for them, was misled" (seed: u64) {
  day = any_day(seed)

  // A signpost at the barrier could tell them that there's no way to the floor with room.
  if day.plan.lanes[day.plan.entrance].length == 1 { return }

  var garage = day.start()
  history = day.watch(edit garage)
  for car, visit in garage.visits() {
    if visit.stage is not :gave_up or visit.search_seconds == 0 { continue }
    entered_at = visit.entered_at else panic("they came in")
    ended_at = entered_at + (visit.search_seconds else panic("their search has ended"))
    last_seconds = history[ended_at - 1..ended_at + 1]
    if last_seconds.any(places => not day.vacancies_for(car, places).is_empty()) { continue }
    expect garage.misled().any(misled => misled.visitor == car)
  }
}

test "no reading is reported twice" (seed: u64) {
  var garage = any_day(seed).start()
  garage.run_to_end()
  readings = garage.misled().map(misled => (misled.visitor, misled.promise.read_at))
  expect Set.of(readings).size == readings.size
}

test "every visit ends, and the same way however the caller steps the clock" (seed: u64) {
  day = random_day(seed).either_way().empty_or_not()
  var stepped = day.start(), at_once = day.start()
  _ = day.watch(edit stepped)
  at_once.run_to_end()

  summary = at_once.summary()
  expect summary.cars_inside == 0
  expect summary.parked + summary.gave_up + summary.drove_away == day.arrivals.size
  expect stepped.summary() == summary and stepped.visits() == at_once.visits()
  expect stepped.misled() == at_once.misled() and stepped.street_queues() == at_once.street_queues()
}

test "however long new cars keep coming, those that were inside early on all get out" (seed: u64) {
  var garage = rush_day(seed, until: 1200).start()
  garage.run_until(1200)
  for visit in garage.visits() {
    if visit.entered_at is some(0..=300) { expect visit.left_at is not none }
  }
}

test "every visit ends when parking takes no time" (seed: u64) {
  day = random_day(seed).either_way().empty_or_not()
  settings = Settings { ..day.settings, pull_in_seconds: 0, back_out_seconds: 0 }
  var garage = Day { ..day, settings }.start()
  garage.run_to_end()
  expect garage.summary().cars_inside == 0
}

test "a list of parked cars is refused just if it can't fit, at the first that doesn't" (
  seed: u64,
) {
  var rng = random.new(seed), day = odd_day(seed).part_filled()
  for _ in 0..rng.below(3) {
    car = Car { has_permit: rng.chance(0.5), is_large: rng.chance(0.5) }
    extra = ParkedCar { floor: rng.between(-1, day.plan.floor_count()), car, ready_at: 0 }
    day.parked_cars.insert(rng.between(0, day.parked_cars.size), extra)
  }

  for index in 0..day.parked_cars.size {
    if day.can_place(day.parked_cars[..index + 1]) { continue }
    expect day.start() fails :no_bay_for_parked_car(named) and named == index
    return
  }

  expect day.start().summary().cars_inside == day.parked_cars.size
}

test "cars that were really parked together are accepted in any order, and get the lowest bays" (
  seed: u64,
) {
  var rng = random.new(seed), day = Day { ..random_day(seed), arrivals: [] }
  for index, bay in day.plan.bays {
    car = Car { has_permit: rng.chance(0.6), is_large: rng.chance(0.4) }
    if not car.may_use(bay.kind) { continue }
    day.parked_cars.push(ParkedCar { floor: day.floor_of(index), car, ready_at: 0 })
  }

  rng.shuffle(edit day.parked_cars)
  expect day.start().places() == day.starting_bays().map(bay => Place.parked(bay))
}

// Returns a garage whose only visitor, in a large car, has just come in or driven away.
fn with_lone_driver(plan: Plan, settings: Settings, search_patience: u32 = 500) -> Garage {
  car = Car { is_large: true }
  arrival = Arrival { at: 0, car, due: 0, stay: 0, street_patience: 0, search_patience }
  var garage = Garage(plan, [arrival], settings)
  garage.run_until(0)
  garage
}

fn on_one_floor(plan: Plan) -> Plan {
  Plan { ..plan, junctions: on_floors(plan.junctions.map(_ => 0)) }
}

test "a lone, patient driver finds a bay if there's one, and can always drive back" (seed: u64) {
  var rng = random.new(seed)
  plan = random_plan(edit rng, has_way_back: true)
  var garage = with_lone_driver(plan, Settings { seed }, search_patience: 2000)
  garage.run_to_end()
  expect (garage.visits()[0].stage is :parked) == plan.bays.any(bay => bay.kind is :standard)
}

// Whether a car could set out from a junction, pass a standard bay and come back.
fn has_bay_on_round_trip(plan: Plan, junction: Int) -> Bool {
  plan.bays.any(bay => {
    aisle = plan.lanes[bay.spot.lane]
    bay.kind is :standard
      and can_drive(plan, junction, aisle.from)
      and can_drive(plan, aisle.to, junction)
  })
}

// It's one floor, since a sign may rightly send a driver up a ramp with no way back.
test "a lone, patient driver never leaves behind a bay that they could try and come back from" (
  seed: u64,
) {
  var rng = random.new(seed)
  for _ in 0..20 {
    drawn = if rng.chance(0.5) {
      odd_plan(edit rng)
    } else {
      random_plan(edit rng, has_way_back: false)
    }

    plan = on_one_floor(drawn)
    var garage = with_lone_driver(plan, Settings { sight: u16(rng.below(3)), seed })
    var passed = Set<Int>()
    while garage.visits()[0].stage is :searching {
      if garage.places()[0] is :driving(spot) { passed.add(plan.lanes[spot.lane].to) }
      garage.run_until(garage.summary().now + 1)
    }

    if passed.any(junction => has_bay_on_round_trip(plan, junction)) {
      expect garage.visits()[0].stage == :parked
    }
  }
}

test "on one floor, a driver with no bay in sight never gives up more bays than they have to" (
  seed: u64,
) {
  var rng = random.new(seed)
  for _ in 0..20 {
    plan = on_one_floor(forked_plan(edit rng))
    var garage = with_lone_driver(plan, Settings { sight: 0, seed })
    while garage.visits()[0].stage is :searching and garage.places()[0] is :driving(spot) {
      choices = lanes_with_no_way_back(plan, plan.lanes[spot.lane].from)
      if choices.has(spot.lane) {
        most = choices.map(other => bays_down(plan, other).size).max()
        expect most == bays_down(plan, spot.lane).size
      }

      garage.run_until(garage.summary().now + 2)
    }
  }
}

// Returns a garage of two to four floors, each of which is a loop with some standard bays, or none.
// Ramps join them both ways. From any of them, a one-way road of up to three lanes leads out, with
// bays of any kind beside it. Those are too far along to see from the garage.
fn storeys_with_exit_road(edit rng: random.Rng, sight: u16) -> (Plan, Int) {
  floor_count = rng.between(2, 4)
  var floors = List.filled_by(2 * floor_count, junction => junction / 2)
  var lanes = List<Lane>(), bays = List<Bay>()
  for floor in 0..floor_count {
    (west, east) = (2 * floor, 2 * floor + 1)
    for (from, to) in [(west, east), (west, east), (east, west)] {
      if rng.chance(0.4) { bays.push(bay(lanes.size, rng.below(4))) }
      lanes.push(lane(from, to, 4))
    }

    if floor > 0 {
      lanes.push(lane(west - 1 - rng.below(2), west + rng.below(2), 2))
      lanes.push(lane(west + rng.below(2), west - 1 - rng.below(2), 2))
    }
  }

  bays_on_loops = bays.size
  var end = rng.below(floors.size)
  for _ in 0..rng.between(1, 3) {
    if rng.chance(0.6) { bays.push(bay(lanes.size, sight, BayKind.all[rng.below(3)])) }
    lanes.push(lane(end, floors.size, sight + 1))
    floors.push(floors[end])
    end = floors.size - 1
  }

  exit = lanes.size - 1
  first = rng.below(2 * floor_count)
  lanes.push(lane(floors.size, first, u16(rng.between(1, 2))))
  floors.push(floors[first])
  (Plan { junctions: on_floors(floors), lanes, bays, entrance: exit + 1, exit }, bays_on_loops)
}

test "bays beside the exit road never lose a patient visitor from a garage with room for all" (
  seed: u64,
) {
  var rng = random.new(seed)
  settings = Settings { sight: u16(rng.below(4)), seed }
  (plan, bays_on_loops) = storeys_with_exit_road(edit rng, settings.sight)
  arrivals = List.filled_by(bays_on_loops, _ => Arrival {
    at: u32(rng.below(200)),
    car: Car { is_large: rng.chance(0.5) },
    due: 0,
    stay: 100_000,
    street_patience: 10_000,
    search_patience: 10_000,
  })

  var garage = Garage(plan, arrivals, settings)
  garage.run_to_end()
  expect garage.summary().parked == arrivals.size
}
