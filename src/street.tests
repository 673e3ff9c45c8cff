test "the line closes up when a car pulls out of it" {
  var street = Street()
  for car in [5, 3, 8] { street.join(car) }
  street.leave(3)
  expect street.first() == 5 and street.length() == 2 and not street.has(3)
  street.leave(5)
  expect street.first() == 8
  street.leave(8)
  expect street.first() is none
}
