import ./occupancy { Car }
import ./samples { bay, one_loop, spot }

test "a bay that a car is pulling into doesn't look vacant" {
  plan = one_loop([bay(1, 1), bay(1, 2, :accessible), bay(1, 7)])
  var garage = Occupancy.new(plan.bays, [Car {}])
  garage.enter(0, spot(1, 1))
  garage.start_pulling_in(0, 0)
  expect vacancies(Layout(plan), garage, spot(1, 0), 4)
    == [Vacancy { bay: 1, kind: :accessible, lane: 1, distance: 2 }]
}
