// Small days on which cars wait in the street for the barrier, as a caller sees them.

import /src/samples { bay, one_loop }
import /src/street { StreetQueue }
import ./examples { finished, permit_holder, started, visitor }

test "arrivals are taken in order of time, and then of the list" {
  visits = finished(one_loop([bay(1, 7)]), [visitor(3), visitor(0), visitor(0)]).visits()
  expect visits.map(visit => visit.entered_at) == [12, 0, 6]
}

test "a queue is recorded from when a car has to wait until the street is clear" {
  arrivals = [visitor(0), visitor(50), visitor(51), visitor(52), visitor(90), visitor(90)]
  var garage = started(one_loop(List.filled(6, bay(1, 7))), arrivals)
  garage.run_until(90)
  expect garage.street_queues() == [
    StreetQueue { began_at: 51, ended_at: 62, longest: 2 },
    StreetQueue { began_at: 90, ended_at: none, longest: 1 },
  ]
  expect garage.visits().map(visit => visit.street_seconds) == [0, 0, 5, 10, 0, none]
}

test "the summary has the longest queue, wherever that comes in the day" {
  arrivals = [0, 0, 100, 100, 100, 100, 200, 200, 200].map(at => visitor(u32(at)))
  garage = finished(one_loop(List.filled(9, bay(1, 7))), arrivals)
  expect garage.street_queues().map(queue => queue.longest) == [1, 3, 2]
  expect garage.summary().longest_street_queue == 3
}

test "a driver waits in the street for exactly as long as their patience" {
  arrivals = [0, 5, 6].map(seconds => visitor(0, street_patience: u32(seconds)))
  visits = finished(one_loop(List.filled(3, bay(1, 7))), arrivals).visits()
  expect visits.map(visit => visit.stage) == [:parked, :drove_away, :parked]
  expect visits.map(visit => visit.street_seconds) == [0, 5, 6]
}

test "the barrier stays down until the signs show room" {
  visits = finished(one_loop([bay(1, 3)]), [visitor(0, stay: 75), visitor(30)]).visits()
  expect visits[1].entered_at == 120 and visits[1].street_seconds == 90
}

test "a permit holder can't pass a car in the street, but comes in when that drives away" {
  first = visitor(0, street_patience: 60)
  second = visitor(1, permit_holder)
  visits = finished(one_loop([bay(1, 3, :accessible)]), [first, second]).visits()
  expect visits[0].stage == :drove_away and visits[1].entered_at == 60 and visits[1].bay == 0
}
