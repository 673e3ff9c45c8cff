import ./samples { bay, one_loop, spot, two_floors }

fn Layout.distances(self, from: Spot, sight: Int) -> List<(Int, Int)> {
  @bays_in_sight(from, sight).map(ahead => (ahead.bay, ahead.distance))
}

test "a driver sees bays alongside and ahead, but not behind or too far off" {
  layout = Layout(one_loop([bay(1, 6), bay(1, 1), bay(1, 5), bay(1, 2), bay(1, 2)]))
  expect layout.distances(spot(1, 2), 3) == [(3, 0), (4, 0), (2, 3)]
  expect layout.distances(spot(1, 2), 0) == [(3, 0), (4, 0)]
}

test "a driver sees around a corner only from the end of the lane" {
  layout = Layout(two_floors([bay(5, 0), bay(6, 2), bay(6, 3)]))
  expect layout.distances(spot(4, 3), 3) == []
  expect layout.distances(spot(4, 4), 3) == [(0, 1), (1, 3)]
}

test "the way out runs along lanes, through junctions and off the end of the exit" {
  layout = Layout(one_loop([]))
  expect layout.toward_exit(spot(1, 6)) == spot(1, 7)
  expect layout.toward_exit(spot(1, 7)) == spot(3, 0)
  expect layout.toward_exit(spot(3, 1)) is none
}

test "a bad plan has no layout" { expect Layout(one_loop([bay(9, 0)])) fails :bay_off_lane(0) }
