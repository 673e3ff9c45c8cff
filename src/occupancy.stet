// Where every car is. Only this module can move one, so the rules below hold whatever the rest of
// the simulation asks for. Cars are known by their indexes.

import ./plan { Bay, BayKind, Plan, Spot }

pub data Car {
  // Whether the driver may use an accessible bay.
  has_permit: Bool = false,
  // Whether the car is too large for a compact bay.
  is_large: Bool = false,
}

pub fn Car.may_use(self, kind: BayKind) -> Bool {
  match kind {
    :standard => true
    :compact => not @is_large
    :accessible => @has_permit
  }
}

// The plan has this bay, and the car may use it. This is written apart from `Car.may_use`, so that
// a slip in that one can't change the claims that use this.
pub spec fn is_allowed(car: Car, bay: Int, plan: Plan) -> Bool {
  0 <= bay < plan.bays.size and match plan.bays[bay].kind {
    :standard => true
    :compact => not car.is_large
    :accessible => car.has_permit
  }
}

// Where a car is. A number is a bay's index. A car that's pulling in or backing out holds both the
// bay and the spot beside it.
pub type Place = outside | driving(Spot) | pulling_in(Int) | parked(Int) | backing_out(Int)

pub spec fn bay_held(place: Place) -> Int? {
  match place {
    :outside | :driving(_) => none
    :pulling_in(bay) | :parked(bay) | :backing_out(bay) => bay
  }
}

pub spec fn blocks(place: Place, spot: Spot, bays: [Bay]) -> Bool {
  match place {
    :outside | :parked(_) => false
    :driving(at) => at == spot
    :pulling_in(bay) | :backing_out(bay) => 0 <= bay < bays.size and bays[bay].spot == spot
  }
}

pub type Occupancy {
  pub readonly bays: List<Bay>,
  pub readonly cars: List<Car>,
  pub readonly places: List<Place>,
  pub readonly entries: Int = 0,
  pub readonly exits: Int = 0,
  car_in_bay: List<Int?>,
  car_on_spot: Map<Spot, Int>,
  // How many bays of each kind are vacant, in the order of BayKind's cases.
  vacant_by_kind: [Int; 3],
}
  claim @places.size == @cars.size and @car_in_bay.size == @bays.size
  // A bay holds at most one car, since each car that's in one is the car on record for it.
  claim every car, place in @places {
    if bay_held(place) is some(bay) { 0 <= bay < @bays.size and @car_in_bay[bay] == car }
  }
  // The same goes for a spot.
  claim every car, place in @places {
    match place {
      :outside | :parked(_) => true
      :driving(spot) => @car_on_spot.get(spot) == car
      :pulling_in(bay) | :backing_out(bay) => @car_on_spot.get(@bays[bay].spot) == car
    }
  }
  // No bay or spot is held by a car that has left it.
  claim every bay, holder in @car_in_bay {
    if holder is some(car) { 0 <= car < @places.size and bay_held(@places[car]) == bay }
  }
  claim every spot, car in @car_on_spot {
    0 <= car < @places.size and blocks(@places[car], spot, @bays)
  }
  // Accessible bays go only to drivers with permits, and compact bays only to cars that fit.
  claim every car, place in @places {
    if bay_held(place) is some(bay) {
      (@bays[bay].kind is not :accessible or @cars[car].has_permit)
        and (@bays[bay].kind is not :compact or not @cars[car].is_large)
    }
  }
  // The cars inside equal entries minus exits.
  claim @places.count(place => place is not :outside) == @entries - @exits
  // The counts of vacant bays are up to date.
  claim every kind: BayKind {
    @vacant_by_kind[Int(kind)] == count_vacant(@bays, @car_in_bay, kind)
  }
  claim every method { @bays == old @bays and @cars == old @cars }

spec fn count_vacant(bays: [Bay], car_in_bay: [Int?], kind: BayKind) -> Int {
  range_list(0, bays.size).count(bay => bays.get(bay)?.kind == kind and car_in_bay[bay] is none)
}

// Taking a vacant bay, or freeing it, changes the count of its own kind by one, and no other.
proof fn count_with_holder(bays: [Bay], car_in_bay: [Int?], bay: Int, holder: Int?) {
  require 0 <= bay < bays.size and car_in_bay.size == bays.size

  spec change = Int(holder is none) - Int(car_in_bay[bay] is none)
  claim every kind: BayKind {
    count_vacant(bays, car_in_bay.with_item_at(bay, holder), kind)
      == count_vacant(bays, car_in_bay, kind) + if bays[bay].kind == kind { change } else { 0 }
  }
}

// Returns an empty garage, with every car outside.
pub fn Occupancy.new(take bays: List<Bay>, take cars: List<Car>) -> Occupancy {
  var vacant_by_kind = [0; 3]
  for kind in BayKind.all {
    vacant_by_kind[Int(kind)] = bays.count(bay => bay.kind == kind)
  }

  Occupancy {
    places: List.filled(cars.size, Place.outside),
    car_in_bay: List<Int?>.filled(bays.size, none),
    car_on_spot: Map(),
    vacant_by_kind,
    bays,
    cars,
  }
}

pub fn Occupancy.is_vacant(self, bay: Int) -> Bool {
  claim result == not @places.any(place => bay_held(place) == bay)

  @car_in_bay[bay] is none
}

// Returns how many vacant bays this car may use, in the whole garage.
pub fn Occupancy.vacant_bays_for(self, car: Car) -> Int {
  claim result == range_list(0, @bays.size).count(bay => {
    car.may_use(@bays[bay].kind) and not @places.any(place => bay_held(place) == bay)
  })

  BayKind.all.sum(kind => if car.may_use(kind) { @vacant_by_kind[Int(kind)] } else { 0 })
}

pub fn Occupancy.car_on(self, spot: Spot) -> Int? { @car_on_spot.get(spot) }

// Returns the spot that a car is blocking, if there is one.
pub fn Occupancy.spot_of(self, car: Int) -> Spot? {
  match @places[car] {
    :outside | :parked(_) => none
    :driving(spot) => spot
    :pulling_in(bay) | :backing_out(bay) => @bays[bay].spot
  }
}

// Puts a car straight into a bay. That's an entry too, since the car's leaving will be an exit.
pub fn Occupancy.start_parked(edit self, car: Int, bay: Int) {
  proved require 0 <= bay < @bays.size and 0 <= car < @cars.size
  proved require @is_vacant(bay) and @cars[car].may_use(@bays[bay].kind)
  require @places[car] is :outside

  proof count_with_holder(@bays, @car_in_bay, bay, car)
  @car_in_bay[bay] = car
  @vacant_by_kind[Int(@bays[bay].kind)] -= 1
  @places[car] = :parked(bay)
  @entries += 1
}

pub fn Occupancy.enter(edit self, car: Int, spot: Spot) {
  require @places[car] is :outside, @car_on(spot) is none

  @car_on_spot[spot] = car
  @places[car] = :driving(spot)
  @entries += 1
}

pub fn Occupancy.drive(edit self, car: Int, to: Spot) {
  require @car_on(to) is none

  :driving(from) = @places[car] else panic("only a car on the road can drive")
  _ = @car_on_spot.swap_remove(from)
  @car_on_spot[to] = car
  @places[car] = :driving(to)
}

// Exchanges two cars that are on the road. A full loop of cars moves up by a series of these.
pub fn Occupancy.exchange(edit self, first: Int, second: Int) {
  :driving(first_spot) = @places[first] else panic("only a car on the road can drive")
  :driving(second_spot) = @places[second] else panic("only a car on the road can drive")
  @car_on_spot[first_spot] = second
  @car_on_spot[second_spot] = first
  @places[first] = :driving(second_spot)
  @places[second] = :driving(first_spot)
}

pub fn Occupancy.start_pulling_in(edit self, car: Int, bay: Int) {
  proved require 0 <= bay < @bays.size and 0 <= car < @cars.size
  proved require @is_vacant(bay) and @cars[car].may_use(@bays[bay].kind)
  require @places[car] == :driving(@bays[bay].spot)

  proof count_with_holder(@bays, @car_in_bay, bay, car)
  @car_in_bay[bay] = car
  @vacant_by_kind[Int(@bays[bay].kind)] -= 1
  @places[car] = :pulling_in(bay)
}

pub fn Occupancy.finish_pulling_in(edit self, car: Int) {
  :pulling_in(bay) = @places[car] else panic("the car isn't pulling in")
  _ = @car_on_spot.swap_remove(@bays[bay].spot)
  @places[car] = :parked(bay)
}

pub fn Occupancy.start_backing_out(edit self, car: Int) {
  require @places[car] is :parked(held) and @car_on(@bays[held].spot) is none

  :parked(bay) = @places[car] else panic("the car isn't parked")
  @car_on_spot[@bays[bay].spot] = car
  @places[car] = :backing_out(bay)
}

pub fn Occupancy.finish_backing_out(edit self, car: Int) {
  :backing_out(bay) = @places[car] else panic("the car isn't backing out")
  proof count_with_holder(@bays, @car_in_bay, bay, none)
  @car_in_bay[bay] = none
  @vacant_by_kind[Int(@bays[bay].kind)] += 1
  @places[car] = :driving(@bays[bay].spot)
}

pub fn Occupancy.exit(edit self, car: Int) {
  :driving(spot) = @places[car] else panic("only a car on the road can leave")
  _ = @car_on_spot.swap_remove(spot)
  @places[car] = :outside
  @exits += 1
}
