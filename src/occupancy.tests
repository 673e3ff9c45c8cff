import ./samples { bay, spot }

test "who may use each kind of bay" {
  has_permit = each(false, true)
  is_large = each(false, true)
  car = Car { has_permit, is_large }
  expect car.may_use(:standard)
  expect car.may_use(:compact) == not is_large
  expect car.may_use(:accessible) == has_permit
}

test "a car holds its spot and its bay while it pulls in and while it backs out" {
  beside = spot(0, 1)
  var garage = Occupancy.new([bay(0, 1)], [Car {}])
  garage.enter(0, spot(0, 0))
  garage.drive(0, beside)
  expect garage.car_on(spot(0, 0)) is none and garage.is_vacant(0)

  garage.start_pulling_in(0, 0)
  expect garage.car_on(beside) == 0 and not garage.is_vacant(0)
  garage.finish_pulling_in(0)
  expect garage.car_on(beside) is none and not garage.is_vacant(0)

  garage.start_backing_out(0)
  expect garage.car_on(beside) == 0 and not garage.is_vacant(0)
  garage.finish_backing_out(0)
  expect garage.spot_of(0) == beside and garage.is_vacant(0)
  expect garage.entries == 1 and garage.exits == 0

  garage.exit(0)
  expect garage.car_on(beside) is none and garage.entries == 1 and garage.exits == 1
}

test "two cars can exchange spots" {
  var garage = Occupancy.new([], [Car {}, Car {}])
  garage.enter(0, spot(0, 0))
  garage.enter(1, spot(1, 0))
  garage.exchange(0, 1)
  expect garage.spot_of(0) == spot(1, 0) and garage.car_on(spot(0, 0)) == 1
}
