import ./samples { bay, lane, one_loop, two_floors }

test "signposts lead to each floor's bays and to the exit" {
  signposts = for_plan(two_floors([bay(1, 0), bay(6, 0)]))
  expect signposts[1].to_floor == [:here, :along(1)]
  expect signposts[2].to_floor == [:along(2), :along(4)]
  expect signposts[5].to_floor == [:along(8), :along(7)]
  expect [1, 2, 5].map(junction => signposts[junction].to_exit) == [1, 3, 8]
}

test "nothing points to a floor that has no bays" {
  expect for_plan(two_floors([bay(1, 0)])).all(signpost => signpost.to_floor[1] is :no_way)
}

test "the way out is the shortest in car lengths, and not in lanes" {
  plan = two_floors([])
  long_way = for_plan(Plan { ..plan, lanes: plan.lanes + [lane(5, 2, 14)] })
  short_way = for_plan(Plan { ..plan, lanes: plan.lanes + [lane(5, 2, 12)] })
  expect long_way[5].to_exit == 8 and short_way[5].to_exit == 9
}

test "a lane that leads only to the exit isn't offered as a turn" {
  expect for_plan(one_loop([bay(1, 0)]))[2].turns == [Turn { lane: 2, to: 1, floor: 0 }]
  expect for_plan(one_loop([bay(3, 0)]))[2].turns.map(turn => turn.lane) == [2, 3]
}

test "there's a board wherever a ramp begins" {
  signposts = for_plan(two_floors([]))
  expect signposts.filter(signpost => signpost.has_board).map(signpost => signpost.junction)
    == [2, 5]
}
