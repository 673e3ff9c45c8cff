// Moves the cars. The clock jumps from one event to the next. A car chooses its next step as it
// reaches a spot, and takes that step once it has driven the spot's length and the way is clear.
// While it waits, only giving up the search can change that choice.

part of garage

// A visitor who is looking for a bay.
type Searcher { driver: Driver, readings: Readings = Readings() }

fn Garage.run_second(edit self, second: Int) {
  // No car comes in while the limit is reached, except a permit holder to whom a sign shows an
  // accessible space.
  claim before Occupancy.enter(occupancy, car, _) {
    if is_at_limit(occupancy.places, old @cures) {
      occupancy.cars.get(car)?.has_permit == true
        and last FloorSigns.show_accessible_space returned true
    }
  }

  @now = second
  var tired = Deque<Int>()
  loop {
    while @calendar.pop_due(@now) is some(event) {
      match event {
        :reaches_street(car) => @join_street(car)
        :tires_of_street(car) => tired.push_back(car)
        :tires_of_search(car) => @out_of_patience.push(car)
        :is_ready(car) => @take_next_step(car)
        :barrier_ready => @is_barrier_ready = true
      }
    }

    // Cars that are inside have the right of way, and nobody drives away from a barrier that would
    // open for them this second.
    if @give_up_in_jam() or @admit_next() { continue }
    car = tired.pop_front() else break
    if @street.has(car) { @drive_away(car) }
  }

  @street.record(@now)
}

fn Garage.join_street(edit self, car: Int) {
  @street.join(car)
  @visits[car].stage = :in_street
  @calendar.add(@now + @arrivals[car].street_patience, :tires_of_street(car))
}

fn Garage.leave_street(edit self, car: Int) {
  @street.leave(car)
  @visits[car].street_seconds = @now - @arrivals[car].at
}

fn Garage.drive_away(edit self, car: Int) {
  @leave_street(car)
  @visits[car].stage = :drove_away
  @visits[car].was_needlessly_turned_away =
    @occupancy.vacant_bays_for(@arrivals[car].car) > @searchers.size
  @drove_away += 1
}

spec fn is_at_limit(places: [Place], cures: Cures) -> Bool {
  cures.limit is some(limit) and places.count(place => place is not :outside) >= limit
}

// Whether the barrier opens now for the first car in the street. All that can keep it shut is here.
fn Garage.may_come_in(self, car: Car) -> Bool {
  @is_barrier_ready
    and @occupancy.car_on(@layout.entrance()) is none
    // New cars could keep a loop full, and so shut in those that are waiting for it.
    and not @right_of_way.is_anyone_waiting_since_loop_moved()
    and @signs_and_limit_allow(car)
}

fn Garage.signs_and_limit_allow(self, car: Car) -> Bool {
  // The limit keeps nobody out until it's reached, and never a permit holder who is shown a space.
  spec has_own_space = car.has_permit and @floor_signs().any(sign => sign.accessible > 0)
  spec has_general_space = @floor_signs().any(sign => sign.general > 0)
  claim result == (has_own_space or (has_general_space and not is_at_limit(@places(), @cures)))

  if @cures.limit is some(limit) and @occupancy.entries - @occupancy.exits >= limit {
    return car.has_permit and @signs.show_accessible_space()
  }

  @signs.show_room_for(car)
}

// Lets in the first car in the street, and returns false if it can't.
fn Garage.admit_next(edit self) -> Bool {
  // The signs and the limit are taken as they stand at that moment.
  claim if @occupancy.entries != old @occupancy.entries {
    (old @street).first() is some(car) and (old self).signs_and_limit_allow(@arrivals[car].car)
  }

  car = @street.first() else return false
  if not @may_come_in(@arrivals[car].car) { return false }

  @leave_street(car)
  @is_barrier_ready = false
  @calendar.add(@now + @settings.barrier_seconds, :barrier_ready)
  entrance = @layout.entrance()
  @occupancy.enter(car, entrance)
  @visits[car].begin_search(@now)
  deadline = @now + @arrivals[car].search_patience
  @calendar.add(deadline, :tires_of_search(car))
  @searchers[car] = Searcher { driver: Driver(random.stream(@settings.seed, car), deadline) }
  @signs.search_began(car, @arrivals[car].car, @layout.plan.floor_of(entrance.lane))
  @reach(car, entrance)
  true
}

spec fn is_end_of_exit(spot: Spot, plan: Plan) -> Bool {
  spot.lane == plan.exit
    and plan.lanes.get(plan.exit) is some(exit)
    and spot.position == exit.length - 1
}

// Decides what a car does at a spot that it has just reached.
fn Garage.reach(edit self, car: Int, spot: Spot) {
  // No car is sent on from the end of the exit lane, so all that it can do there is park or leave.
  claim if is_end_of_exit(spot, @layout.plan) { @next_spots == old @next_spots }

  choice = @ask_driver(car, spot) else return @head_for_exit(car, spot)
  match choice {
    :carry_on => @head_for(car, spot.next())
    :turn(lane) => @head_for(car, Spot { lane, position: 0 })
    :park(vacancy) => @pull_in(car, vacancy.bay)
    :give_up => {
      @give_up(car)
      @head_for_exit(car, spot)
    }
  }
}

// The car is searching, and this is a vacant bay that it may use.
spec fn Garage.may_take(self, car: Int, bay: Int) -> Bool {
  @searchers.has(car)
    and is_allowed(@occupancy.cars[car], bay, @layout.plan)
    and @occupancy.is_vacant(bay)
}

// Returns what a car's driver chooses at a spot, or none if they aren't searching. If they give up
// on a floor whose sign misled them, that's reported.
fn Garage.ask_driver(edit self, car: Int, spot: Spot) -> Choice? {
  claim if result is some(:park(vacancy)) { @may_take(car, vacancy.bay) }

  edit searcher = @searchers.get(car) else return none
  view = sight.view_of(car, @layout, @occupancy, @signs, spot, @settings.sight)
  vehicle = @occupancy.cars[car]
  choice = searcher.driver.choose(vehicle, view, @now)
  held = searcher.driver.promise()
  if searcher.readings.follow(held, vehicle, @signs, @occupancy) is some(broken) {
    @report_misled(car, broken)
  }

  choice
}

fn Garage.pull_in(edit self, car: Int, bay: Int) {
  proved require @may_take(car, bay)

  _ = @searchers.swap_remove(car)
  @signs.search_ended(car)
  @signs.pulling_in_began(bay)
  @occupancy.start_pulling_in(car, bay)
  @visits[car].end_search(bay, @now)
  @busy_for(car, @settings.pull_in_seconds)
}

// Has a driver who is held up, and has had enough, give up where they are. Returns false if there's
// no such driver.
fn Garage.give_up_in_jam(edit self) -> Bool {
  @out_of_patience.retain(car => @searchers.has(car))
  for car in copy @out_of_patience {
    wanted = @right_of_way.wanted_by(car) else continue
    spot = @occupancy.spot_of(car) else panic("a searcher is on the road")
    vacancies = sight.vacancies(@layout, @occupancy, spot, @settings.sight)
    if not @searchers[car].driver.has_had_enough(@occupancy.cars[car], vacancies, @now) { continue }
    @give_up(car)

    // They keep their place in line if that's the way out too.
    way_out = @layout.toward_exit(spot)
    if way_out != wanted {
      @stop_waiting(car)
      @drive_on(car, spot, way_out)
    }

    return true
  }

  false
}

fn Garage.give_up(edit self, car: Int) {
  searcher = @searchers.swap_remove(car) else panic("only a searcher can give up")
  @signs.search_ended(car)
  @visits[car].end_search(none, @now)
  for broken in searcher.readings.judge_all(@occupancy.cars[car], @signs, @occupancy) {
    @report_misled(car, broken)
  }
}

fn Garage.report_misled(edit self, car: Int, broken: BrokenPromise) {
  BrokenPromise { promise, cause } = broken
  @misled.push(Misled { visitor: car, promise, gave_up_at: @now, cause })
}

fn Garage.head_for_exit(edit self, car: Int, spot: Spot) {
  @head_for(car, @layout.toward_exit(spot))
}

fn Garage.head_for(edit self, car: Int, next: Spot?) {
  if next is some(spot) { @next_spots[car] = spot }
  @busy_for(car, @settings.seconds_per_length)
}

fn Garage.busy_for(edit self, car: Int, seconds: Int) {
  @calendar.add(@now + seconds, :is_ready(car))
}

fn Garage.take_next_step(edit self, car: Int) {
  match @occupancy.places[car] {
    :driving(spot) => @drive_on(car, spot, @next_spots.swap_remove(car))
    :pulling_in(bay) => {
      @occupancy.finish_pulling_in(car)
      @signs.bay_filled(bay)
      @visits[car].parked_at = @now
      @visits[car].seconds_to_park = @now - @arrivals[car].at
      @visits[car].seconds_late = max(@now - @arrivals[car].due, 0)
      @busy_for(car, @arrivals[car].stay)
      @hand_on(@occupancy.bays[bay].spot)
    }
    :parked(bay) => @ask_for(car, @occupancy.bays[bay].spot)
    :backing_out(bay) => {
      @occupancy.finish_backing_out(car)
      @signs.bay_emptied(bay)
      @reach(car, @occupancy.bays[bay].spot)
    }
    :outside => panic("a car that's outside has no next step")
  }
}

// Sends a car from its spot to the next, or out of the exit if there's none.
fn Garage.drive_on(edit self, car: Int, spot: Spot, next: Spot?) {
  if next is some(wanted) { return @ask_for(car, wanted) }
  @occupancy.exit(car)
  @visits[car].left_at = @now
  @hand_on(spot)
}

// Moves a car onto a spot if that's clear, and otherwise has it wait its turn.
fn Garage.ask_for(edit self, car: Int, spot: Spot) {
  if @occupancy.car_on(spot) is none {
    if @move_onto(car, spot) is some(freed) { @hand_on(freed) }
  } else {
    @right_of_way.wait(car, spot, @now)
    if @right_of_way.full_loop_closed_by(car, @occupancy) is some(full_loop) {
      @move_up_together(full_loop)
    }
  }
}

// Returns the spot that the car has left, or none if it's backing out of a bay.
fn Garage.move_onto(edit self, car: Int, spot: Spot) -> Spot? {
  freed = @occupancy.spot_of(car)
  if freed is none {
    @occupancy.start_backing_out(car)
    @busy_for(car, @settings.back_out_seconds)
  } else {
    @occupancy.drive(car, spot)
    @tell_signs_of_move(car, spot)
    @reach(car, spot)
  }

  freed
}

fn Garage.tell_signs_of_move(edit self, car: Int, spot: Spot) {
  if spot.position == 0 { @signs.lane_entered(car, @layout.plan.floor_of(spot.lane)) }
}

// Gives a spot that has just cleared to the next car in line, and that car's spot to the next.
fn Garage.hand_on(edit self, cleared: Spot) {
  var spot = cleared
  while @right_of_way.next_for(spot) is some(car) {
    @stop_waiting(car)
    spot = @move_onto(car, spot) else return
  }
}

// Moves each car of a full loop onto the spot of the next, and the last onto that of the first.
fn Garage.move_up_together(edit self, cars: [Int]) {
  for index in 1..cars.size { @occupancy.exchange(cars[index - 1], cars[index]) }
  spots = cars.map(car => @occupancy.spot_of(car) else panic("the cars of a loop are on the road"))

  // They move at once, so the signs have them all on their new floors before anyone reads one.
  for index, car in cars { @tell_signs_of_move(car, spots[index]) }
  for index, car in cars {
    @stop_waiting(car)
    @reach(car, spots[index])
  }

  @right_of_way.loop_moved_up()
}

fn Garage.stop_waiting(edit self, car: Int) {
  @visits[car].held_up_seconds += @now - @right_of_way.stop_waiting(car)
}
