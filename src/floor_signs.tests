import ./samples { bay, spot, two_floors }

test "each floor's sign counts its empty bays, with accessible ones apart" {
  var signs = FloorSigns(two_floors([bay(1, 0, :accessible), bay(5, 0), bay(6, 0, :compact)]))
  expect signs.board == [FloorSign { accessible: 1 }, FloorSign { general: 2 }]

  signs.bay_filled(1)
  expect signs.show_room_for(Car { is_large: true })
  signs.bay_filled(2)
  expect signs.show_room_for(Car { has_permit: true }) and not signs.show_room_for(Car {})

  signs.bay_filled(0)
  signs.bay_emptied(1)
  expect signs.board == [FloorSign {}, FloorSign { general: 1 }]
}

test "a promise is broken only if no space that it counted is left for the car" {
  plan = two_floors([bay(5, 0), bay(5, 1, :compact), bay(5, 2, :accessible), bay(1, 0)])
  promise = Promise { floor: 1, spaces: 2, read_at: 50 }
  large = Car { is_large: true }
  var signs = FloorSigns(plan), garage = Occupancy.new(plan.bays, [Car {}, Car {}])

  signs.bay_filled(0)
  signs.bay_emptied(0)
  mark = signs.mark
  expect signs.why_broken(promise, mark, large, garage) is none

  // A bay that was emptied later wasn't one of those promised.
  signs.bay_filled(0)
  signs.bay_emptied(0)
  expect signs.why_broken(promise, mark, large, garage) == :too_small
  expect signs.why_broken(promise, mark, Car {}, garage) is none

  garage.enter(0, spot(5, 1))
  garage.start_pulling_in(0, 1)
  expect signs.why_broken(promise, mark, large, garage) == :taken
  expect signs.why_broken(promise, mark, Car { has_permit: true }, garage) is none
}
