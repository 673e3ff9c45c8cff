import ./occupancy { Car }
import ./samples { spot }

test "a spot goes to the car that has waited longest" {
  var waiting = RightOfWay()
  waiting.wait(7, spot(0, 0), 10)
  waiting.wait(3, spot(0, 0), 12)
  expect waiting.next_for(spot(0, 0)) == 7 and waiting.next_for(spot(0, 1)) is none
  expect waiting.stop_waiting(7) == 10
  expect waiting.next_for(spot(0, 0)) == 3
  expect waiting.stop_waiting(3) == 12
  expect waiting.next_for(spot(0, 0)) is none
}

test "a loop closes with its last car, and leaves out a car that's waiting to merge" {
  var garage = Occupancy.new([], List.filled(4, Car {})), waiting = RightOfWay()
  for car in 0..4 { garage.enter(car, spot(0, car)) }

  for (car, position) in [(3, 0), (0, 1), (1, 2)] {
    waiting.wait(car, spot(0, position), 0)
    expect waiting.full_loop_closed_by(car, garage) is none
  }

  waiting.wait(2, spot(0, 0), 0)
  expect waiting.full_loop_closed_by(2, garage) == some([2, 0, 1])
}
