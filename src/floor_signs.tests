import ./samples { bay, two_floors }

test "each floor's sign counts its empty bays, with accessible ones apart" {
  var signs = FloorSigns(two_floors([bay(1, 0, :accessible), bay(5, 0), bay(6, 0, :compact)]))
  expect signs.board == [FloorSign { accessible: 1 }, FloorSign { general: 2 }]

  signs.bay_filled(1)
  expect signs.show_room_for(Car { is_large: true })
  signs.bay_filled(2)
  expect signs.show_room_for(Car { has_permit: true }) and not signs.show_room_for(Car {})

  signs.bay_filled(0)
  signs.bay_emptied(1)
  expect signs.board == [FloorSign {}, FloorSign { general: 1 }]
}
