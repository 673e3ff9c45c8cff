// Small days on which cars move, hold each other up and fill a loop, as a caller sees them.

import /garage { Settings }
import /src/occupancy { Car, Place }
import /src/samples { bay, lobby, one_loop, spot }
import /src/visit { Visit }
import ./examples { finished, large, started, visitor }

test "a visitor drives in, parks, stays, backs out and leaves" {
  var garage = started(one_loop([bay(1, 3)]), [visitor(10, due: 30, stay: 1000)])
  for (time, place) in [
    (9, Place.outside),
    (10, :driving(spot(0, 0))),
    (19, :driving(spot(1, 2))),
    (20, :pulling_in(0)),
    (35, :parked(0)),
    (1035, :backing_out(0)),
    (1055, :driving(spot(1, 3))),
    (1068, :driving(spot(3, 1))),
    (1069, :outside),
  ] {
    garage.run_until(time)
    expect garage.places() == [place]
  }

  expect garage.visits()[0] == Visit {
    stage: :parked,
    street_seconds: 0,
    entered_at: 10,
    search_seconds: 10,
    bay: 0,
    parked_at: 35,
    seconds_late: 5,
    left_at: 1069,
    seconds_to_park: 25,
  }
}

test "a car that's parking holds up the ones behind it" {
  plan = one_loop([bay(1, 3), bay(1, 6), bay(1, 7)])
  arrivals = [visitor(0, stay: 1000), visitor(6, stay: 2000), visitor(12, stay: 3000)]
  visits = finished(plan, arrivals).visits()

  // The second is ready for the first one's spot at 16, and gets it at 25.
  expect visits[1].held_up_seconds == 9 and visits[1].search_seconds == 16 + 9

  // The third waits behind the second from 20 to 25, and again from 33 to 46 while that one parks.
  expect visits[2].held_up_seconds == 5 + 13
}

test "a car that's backing out holds up the next, which then takes its bay" {
  visits = finished(one_loop([bay(1, 3), bay(2, 3)]), [visitor(0, stay: 75), visitor(100)]).visits()

  // The first blocks the aisle from 100 to 120, and drives on at 122. The second is ready at 110.
  expect visits[1].held_up_seconds == 12 and visits[1].bay == 0
}

test "a loop that's full of cars keeps moving" {
  plan = one_loop([bay(1, 3, :compact)])
  arrivals = List.filled(30, visitor(0, large, street_patience: 2000, search_patience: 500))
  var garage = started(plan, arrivals, settings: Settings { barrier_seconds: 0 })
  garage.run_until(100)
  expect garage.summary().entries == 12 + 2

  before = copy garage.places()
  garage.run_until(102)
  moved = garage.places()
  expect List.filled_by(30, car => moved[car] != before[car]).count(has_moved => has_moved) == 12

  garage.run_to_end()
  expect garage.visits().all(visit => visit.stage is :gave_up and visit.left_at is not none)
}

test "a driver who is held up gives up when their patience ends" {
  // The first twelve fill the loop, and circle it for a long time. The last can't get on.
  circling = List.filled(12, visitor(0, large, search_patience: 1800))
  arrivals = circling + [visitor(0, large, search_patience: 60)]
  visits = finished(one_loop([bay(1, 3, :compact)]), arrivals).visits()
  expect visits[12].stage == :gave_up and visits[12].search_seconds == 60
}

test "the barrier waits for a car that a full loop has left waiting, and opens once it moves" {
  // The first twelve fill the loop. The next comes in, since nobody is waiting yet, and can't get
  // on.
  circling = List.filled(12, visitor(0, large))
  last = visitor(200, Car { has_permit: each(false, true) })
  plan = one_loop([bay(1, 3, :compact), bay(1, 4, :accessible)])
  var garage = started(plan, circling + [visitor(100, large), last])
  garage.run_until(200)
  expect garage.visits()[12].entered_at == 100
  while garage.places()[12] == :driving(spot(0, 1)) { garage.run_until(garage.summary().now + 1) }
  expect garage.summary().now > 600 and garage.visits()[13].entered_at == garage.summary().now
}

test "a driver who gives up at a junction stops waiting for their turn, and makes for the exit" {
  // Thirteen large cars fill the loop, which begins at the junction where the last one is waiting.
  plan = lobby([bay(2, 7, :compact)])
  circling = List.filled(13, visitor(0, large, search_patience: 1800))
  arrivals = circling + [visitor(0, large, search_patience: 60)]
  visit = finished(plan, arrivals).visits()[13]

  // It's four car lengths from the junction to the street.
  expect visit.search_seconds == 60 and visit.left_at == visit.entered_at.map(at => at + 60 + 4 * 2)
}
