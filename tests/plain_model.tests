// A slow, plain version of the traffic and the reports, which the library has to match exactly. It
// ticks every second, and finds things out by searching lists. It uses the real Driver and
// signposts, which have their own tests. Don't have it share any other code with the library.

import random
import /garage { Misled, Summary }
import /src/driver { Driver, Vacancy, View }
import /src/floor_signs { FloorSign, Promise }
import /src/occupancy { Place }
import /src/plan { Spot }
import /src/signposts { Signpost }
import /src/street { StreetQueue }
import /src/visit { SearchTimes, Visit }
import ./days { Day, full_loop_day, odd_day, random_day, rush_day }

type Busy { car: Int, until: Int }
type Wait { car: Int, spot: Spot, since: Int, has_seen_loop_move: Bool = false }

// A driver's setting out for a floor.
type Attempt {
  visitor: Int,
  promise: Promise,
  // The floor's bays that were vacant as they read its sign, and have stayed so.
  bays_left: List<Int>,
  is_reported: Bool = false,
}

type Model {
  day: Day,
  signposts: List<Signpost>,
  places: List<Place>,
  visits: List<Visit>,
  now: Int = -1,
  misled: List<Misled> = [],
  street: List<Int> = [],
  // The number of cars in the street at the end of each second.
  street_lengths: List<Int> = [],
  barrier_ready_at: Int = 0,
  // These two are oldest first.
  busy: List<Busy> = [],
  waits: List<Wait> = [],
  drivers: Map<Int, Driver> = Map(),
  next_spots: Map<Int, Spot?> = Map(),
  // Each driver's last attempt at each floor, oldest first.
  attempts: List<Attempt> = [],
}

fn Model.new(day: Day) -> Model {
  var model = Model {
    day,
    signposts: signposts.for_plan(day.plan),
    places: List.filled(day.arrivals.size, Place.outside),
    visits: List.filled(day.arrivals.size, Visit {}),
  }

  for index, bay in day.starting_bays() {
    model.busy.push(Busy { car: model.places.size, until: day.parked_cars[index].ready_at })
    model.places.push(:parked(bay))
    model.visits.push(Visit { stage: :parked, entered_at: 0, bay, parked_at: 0 })
  }

  model
}

fn Model.car_on(self, spot: Spot) -> Int? {
  @places.find_where(place => match place {
    :outside | :parked(_) => false
    :driving(at) => at == spot
    :pulling_in(bay) | :backing_out(bay) => @day.plan.bays[bay].spot == spot
  })
}

fn Model.vacant_bays(self) -> List<Int> {
  List.filled_by(@day.plan.bays.size, bay => bay).filter(bay => {
    uses: [Place; 3] = [:pulling_in(bay), :parked(bay), :backing_out(bay)]
    not @places.any(place => uses.has(place))
  })
}

// Given a reader, it returns the signs as they'd be without that visitor's car.
fn Model.board(self, reader: Int? = none) -> List<FloorSign> {
  top = @day.plan.junctions.map(junction => junction.floor).max() else 0
  List.filled_by(top + 1, floor => @sign(floor, reader))
}

fn Model.sign(self, floor: Int, reader: Int?) -> FloorSign {
  var sign = @day.recount(@places, floor)
  if @day.cures.signs_allow_for_searchers {
    for place in @places {
      :pulling_in(bay) = place else continue
      if @day.floor_of(bay) != floor { continue }
      if @day.plan.bays[bay].kind is :accessible { sign.accessible -= 1 } else { sign.general -= 1 }
    }

    for car, place in @places {
      :driving(spot) = place else continue
      is_on_floor = @day.plan.junctions[@day.plan.lanes[spot.lane].to].floor == floor
      if not is_on_floor or @visits[car].stage is not :searching or car == reader { continue }
      has_permit = @day.arrivals[car].car.has_permit
      if has_permit and sign.accessible > 0 { sign.accessible -= 1 } else { sign.general -= 1 }
    }
  }

  if @day.cures.reserves.get(floor) is some(reserve) { sign.general -= reserve }
  if sign.general < 0 { sign.general = 0 }
  sign
}

// Returns the vacancies in sight, lane by lane with the driver's own first, and nearest first.
fn Model.vacancies_from(self, spot: Spot) -> List<Vacancy> {
  plan = @day.plan
  var ahead = List<Vacancy>(), around_corner = List<Vacancy>()
  for bay in @vacant_bays() {
    (at, kind) = (plan.bays[bay].spot, plan.bays[bay].kind)
    if at.lane == spot.lane and at.position >= spot.position {
      ahead.push(Vacancy { bay, kind, lane: at.lane, distance: at.position - spot.position })
    }

    if @day.is_end(spot) and plan.lanes[at.lane].from == plan.lanes[spot.lane].to {
      around_corner.push(Vacancy { bay, kind, lane: at.lane, distance: at.position + 1 })
    }
  }

  ahead.sort_by(seen => seen.distance)
  around_corner.sort_by(seen => (seen.lane, seen.distance))
  (ahead + around_corner).filter(seen => seen.distance <= @day.settings.sight)
}

fn Model.tick(edit self) {
  @now += 1
  for car, arrival in @day.arrivals {
    if arrival.at != @now { continue }
    @street.push(car)
    @visits[car].stage = :in_street
  }

  loop {
    if @busy.find_where(busy => busy.until == @now) is some(index) {
      @take_step(@busy.remove(index).car)
    } else if @first_to_give_up() is some(wait) {
      @give_up_waiting(wait)
    } else if @barrier_opens() {
      @enter(@leave_street(0))
    } else {
      index = @street.find_where(car => @is_tired_of_street(car)) else break
      car = @leave_street(index)
      @visits[car].stage = :drove_away
      @visits[car].was_needlessly_turned_away = @has_bay_to_spare(car)
    }
  }

  @street_lengths.push(@street.size)
}

// Returns the wait of a searcher whose patience has ended, and who sees no bay that they may use.
// Of several, it's the one whose patience ended first, and then the one who came in first.
fn Model.first_to_give_up(self) -> Wait? {
  tired = @waits.filter(wait => {
    :driving(spot) = @places[wait.car] else return false
    if @visits[wait.car].stage is not :searching { return false }
    car = @day.arrivals[wait.car].car
    @deadline(wait.car) <= @now and not @vacancies_from(spot).any(seen => car.may_use(seen.kind))
  })

  tired.min_by(wait => (@deadline(wait.car), @day.arrivals[wait.car].at, wait.car))
}

fn Model.deadline(self, car: Int) -> Int {
  (@visits[car].entered_at else panic("the car has come in")) + @day.arrivals[car].search_patience
}

fn Model.give_up_waiting(edit self, wait: Wait) {
  car = wait.car
  @give_up(car)

  :driving(spot) = @places[car] else panic("a searcher is on the road")
  @next_spots[car] = @way_out(spot)
  if @way_out(spot) == wait.spot { return }
  @waits.retain(other => other != wait)
  @visits[car].held_up_seconds += @now - wait.since
  @take_step(car)
}

fn Model.entrance(self) -> Spot { Spot { lane: @day.plan.entrance, position: 0 } }

fn Model.barrier_opens(self) -> Bool {
  car = @street.first() else return false
  has_permit = @day.arrivals[car].car.has_permit
  inside = @places.count(place => place is not :outside)
  is_at_limit = @day.cures.limit is some(limit) and inside >= limit
  is_let_past = has_permit and @board().any(sign => sign.accessible > 0)
  @now >= @barrier_ready_at
    and (not is_at_limit or is_let_past)
    and @car_on(@entrance()) is none
    and not @waits.any(wait => wait.has_seen_loop_move)
    and @board().any(sign => sign.general > 0 or (has_permit and sign.accessible > 0))
}

fn Model.is_tired_of_street(self, car: Int) -> Bool {
  @now - @day.arrivals[car].at >= @day.arrivals[car].street_patience
}

fn Model.has_bay_to_spare(self, visitor: Int) -> Bool {
  car = @day.arrivals[visitor].car
  usable = @vacant_bays().count(bay => match @day.plan.bays[bay].kind {
    :standard => true
    :compact => not car.is_large
    :accessible => car.has_permit
  })

  usable > @visits.count(each_visit => each_visit.stage is :searching)
}

fn Model.leave_street(edit self, index: Int) -> Int {
  car = @street.remove(index)
  @visits[car].street_seconds = @now - @day.arrivals[car].at
  car
}

fn Model.enter(edit self, car: Int) {
  @barrier_ready_at = @now + @day.settings.barrier_seconds
  @visits[car].stage = :searching
  @visits[car].entered_at = @now
  rng = random.stream(@day.settings.seed, car)
  @drivers[car] = Driver(rng, @now + @day.arrivals[car].search_patience)
  @places[car] = :driving(@entrance())
  @decide(car, @entrance())
}

fn Model.way_out(self, spot: Spot) -> Spot? {
  if not @day.is_end(spot) { return Spot { lane: spot.lane, position: spot.position + 1 } }
  if spot.lane == @day.plan.exit { return none }
  Spot { lane: @signposts[@day.plan.lanes[spot.lane].to].to_exit, position: 0 }
}

fn Model.decide(edit self, car: Int, spot: Spot) {
  var next = @way_out(spot)
  if @visits[car].stage is :searching {
    match @ask_driver(car, spot) {
      :carry_on => {}
      :turn(lane) => next = Spot { lane, position: 0 }
      :give_up => @give_up(car)
      :park(vacancy) => return @park(car, vacancy.bay)
    }
  }

  @next_spots[car] = next
  @keep_busy(car, @day.settings.seconds_per_length)
}

fn Model.ask_driver(edit self, car: Int, spot: Spot) -> driver.Choice {
  plan = @day.plan
  junction = plan.lanes[spot.lane].to
  floor = plan.junctions[junction].floor
  at_ramp = @day.is_end(spot)
    and plan.lanes.any(lane => lane.from == junction and plan.junctions[lane.to].floor != floor)
  board = @board(reader: car)
  view = View {
    floor,
    vacancies: @vacancies_from(spot),
    signpost: if @day.is_end(spot) { @signposts[junction] } else { none },
    board: if at_ramp or spot == @entrance() { board } else { none },
  }

  before = @drivers[car].promise()
  choice = @drivers[car].choose(@day.arrivals[car].car, view, @now)
  after = @drivers[car].promise()
  if after != before {
    if before is some(promise) { @judge(car, promise.floor) }
    if after is some(promise) { @set_out(car, promise) }
  }

  choice
}

fn Model.set_out(edit self, visitor: Int, promise: Promise) {
  @attempts.retain(attempt => attempt.visitor != visitor or attempt.promise.floor != promise.floor)
  bays_left = @vacant_bays().filter(bay => @day.floor_of(bay) == promise.floor)
  @attempts.push(Attempt { visitor, promise, bays_left })
}

// Judges a visitor's last attempt at a floor, or with no floor given, at each.
fn Model.judge(edit self, visitor: Int, floor: Int?) {
  car = @day.arrivals[visitor].car
  for edit attempt in @attempts {
    if attempt.visitor != visitor or attempt.is_reported { continue }
    if floor is not none and floor != attempt.promise.floor { continue }
    left = attempt.bays_left.map(bay => @day.plan.bays[bay].kind)
    if left.has(:standard) or (left.has(:accessible) and car.has_permit) { continue }
    if left.has(:compact) and not car.is_large { continue }
    cause = if left.has(:compact) { floor_signs.Cause.too_small } else { :taken }
    @misled.push(Misled { visitor, promise: attempt.promise, gave_up_at: @now, cause })
    attempt.is_reported = true
  }
}

fn Model.give_up(edit self, car: Int) {
  @judge(car, none)
  @end_search(car, :gave_up)
}

fn Model.end_search(edit self, car: Int, stage: visit.Stage) {
  @visits[car].stage = stage
  @visits[car].search_seconds = @visits[car].entered_at.map(entered_at => @now - entered_at)
}

fn Model.park(edit self, car: Int, bay: Int) {
  @end_search(car, :parked)
  @visits[car].bay = bay
  @places[car] = :pulling_in(bay)
  for edit attempt in @attempts { attempt.bays_left.retain(left => left != bay) }
  @keep_busy(car, @day.settings.pull_in_seconds)
}

fn Model.keep_busy(edit self, car: Int, seconds: Int) {
  @busy.push(Busy { car, until: @now + seconds })
}

fn Model.take_step(edit self, car: Int) {
  match @places[car] {
    :driving(_) => if @next_spots[car] is some(spot) {
      @waits.push(Wait { car, spot, since: @now })
    } else {
      @places[car] = :outside
      @visits[car].left_at = @now
    }
    :pulling_in(bay) => {
      @places[car] = :parked(bay)
      @visits[car].parked_at = @now
      @visits[car].seconds_to_park = @now - @day.arrivals[car].at
      @visits[car].seconds_late = max(@now - @day.arrivals[car].due, 0)
      @keep_busy(car, @day.arrivals[car].stay)
    }
    :parked(bay) => @waits.push(Wait { car, spot: @day.plan.bays[bay].spot, since: @now })
    :backing_out(bay) => {
      @places[car] = :driving(@day.plan.bays[bay].spot)
      @decide(car, @day.plan.bays[bay].spot)
    }
    :outside => panic("a car that's outside is never busy")
  }

  while @waits.first_where(wait => @car_on(wait.spot) is none) is some(wait) { @move([wait]) }
  full_loop = @full_loop_from(car)
  if full_loop.is_empty() { return }
  @move(full_loop)
  for edit wait in @waits { wait.has_seen_loop_move = true }
}

// Returns the waits of the full loop that a car is in, starting with its own. There may be none.
fn Model.full_loop_from(self, first: Int) -> List<Wait> {
  var full_loop = List<Wait>(), car = first
  for _ in 0..@waits.size {
    wait = @waits.first_where(each_wait => each_wait.car == car) else break
    full_loop.push(wait)
    car = @car_on(wait.spot) else break
    if car == first { return full_loop }
  }

  []
}

// Gives each of these cars the spot that it's waiting for, all at once.
fn Model.move(edit self, waits: [Wait]) {
  for wait in waits {
    @waits.retain(other => other != wait)
    @visits[wait.car].held_up_seconds += @now - wait.since
    place = @places[wait.car]
    @places[wait.car] = if place is :parked(bay) { :backing_out(bay) } else { :driving(wait.spot) }
  }

  for wait in waits {
    if @places[wait.car] is :backing_out(_) {
      @keep_busy(wait.car, @day.settings.back_out_seconds)
    } else {
      @decide(wait.car, wait.spot)
    }
  }
}

fn Model.street_queues(self) -> List<StreetQueue> {
  var queues = List<StreetQueue>(), began_at = 0
  for period in @street_lengths.chunks_by(length => length > 0) {
    end = began_at + period.size
    if period.max() is some(longest) and longest > 0 {
      queues.push(StreetQueue { began_at, ended_at: if end > @now { none } else { end }, longest })
    }

    began_at = end
  }

  queues
}

// Returns the least of the times that at least `percent` of them are within.
fn covering(times: [Int], percent: Int) -> Int {
  enough = times.filter(limit => 100 * times.count(time => time <= limit) >= percent * times.size)
  enough.min() else panic("the longest covers them all")
}

fn figures(times: [Int]) -> SearchTimes? {
  longest = try times.max()
  SearchTimes { median: covering(times, 50), percentile_90: covering(times, 90), longest }
}

fn Model.summary(self) -> Summary {
  Summary {
    now: @now,
    entries: @visits.count(each_visit => each_visit.entered_at is not none),
    exits: @visits.count(each_visit => each_visit.left_at is not none),
    cars_inside: @places.count(place => place is not :outside),
    cars_in_street: @street.size,
    longest_street_queue: @street_lengths.max() else 0,
    parked: @visits.count(each_visit => each_visit.bay is not none) - @day.parked_cars.size,
    parked_late: @visits.count(each_visit => (each_visit.seconds_late else 0) > 0),
    gave_up: @visits.count(each_visit => each_visit.stage is :gave_up),
    drove_away: @visits.count(each_visit => each_visit.stage is :drove_away),
    times_misled: @misled.size,
    search_times: figures(@visits.filter_map(each_visit => each_visit.search_seconds)),
    times_to_park: figures(@visits.filter_map(each_visit => each_visit.seconds_to_park)),
    needlessly_turned_away: @visits.count(each_visit => each_visit.was_needlessly_turned_away),
  }
}

fn Model.is_over(self) -> Bool {
  @visits.all(each_visit => each_visit.left_at is not none or each_visit.stage is :drove_away)
}

fn expect_same_as_model(day: Day) {
  var garage = day.start(), model = Model(day)
  expect garage.places() == model.places and garage.visits() == model.visits
  expect garage.floor_signs() == model.board()
  while not model.is_over() {
    if model.now > 10_000 { panic("the garage should have emptied long ago") }
    model.tick()
    garage.run_until(model.now)
    expect garage.places() == model.places and garage.visits() == model.visits
    expect garage.floor_signs() == model.board()
    expect garage.misled() == model.misled
    expect garage.street_queues() == model.street_queues()
    expect garage.summary() == model.summary()
  }
}

test "the plain version agrees when a bay is freed just after a reading, in the same second" {
  expect_same_as_model(random_day(each(3862243341925020786, 9008763777830037417)))
}

test "each second, all that a caller can see is what the plain version gives" (seed: u64) {
  expect_same_as_model(random_day(seed))
}

test "the plain version agrees on odd plans, and on parking that takes no time" (seed: u64) {
  expect_same_as_model(odd_day(seed))
}

test "the plain version agrees on any mix of cures" (seed: u64) {
  expect_same_as_model(random_day(seed).cured())
  expect_same_as_model(odd_day(seed).cured())
}

test "the plain version agrees on a run that starts with cars already parked" (seed: u64) {
  expect_same_as_model(random_day(seed).part_filled().either_way())
}

test "the plain version agrees on cars that are already parked in an odd plan" (seed: u64) {
  expect_same_as_model(odd_day(seed).part_filled().either_way())
}

test "the plain version agrees on signs that are read as a full loop changes floors" (seed: u64) {
  expect_same_as_model(full_loop_day(seed))
}

test "the plain version agrees on when a full loop keeps the barrier shut" (seed: u64) {
  expect_same_as_model(rush_day(seed, until: 360))
}
