// Plans and settings that are refused, and what a caller is told.

import /garage { Refusal, Settings }
import /src/plan { Bay, Plan }
import /src/samples { bay, lane, on_floors, one_loop }
import ./examples { finished, started, visitor }

test "bad input is refused with a reason" {
  instant = Settings { seconds_per_length: 0 }
  expect started(one_loop([]), [], settings: instant) fails :no_driving_time
  expect started(one_loop([bay(1, 8)]), []) fails :bad_plan(:bay_off_lane(0))
  expect Refusal.bad_plan(:bay_off_lane(0)).message() == "bay 0 isn't beside any lane"
}

// One junction stands for the street, so the exit ends where the entrance begins.
fn street_as_junction(bays: [Bay]) -> Plan {
  lanes = [lane(0, 1, 2), lane(1, 2, 8), lane(2, 1, 4), lane(2, 0, 2)]
  Plan { junctions: on_floors([0, 0, 0]), lanes, bays, entrance: 0, exit: 3 }
}

test "a plan in which a searcher could drive out and straight back in is refused" {
  plan = street_as_junction([bay(1, 3)])
  expect started(plan, [visitor(0), visitor(20)]) fails :bad_plan(:lane_after_exit(0))
}

test "any other fault of a plan is refused before a lane after the exit" {
  plan = street_as_junction([bay(1, 8)])
  expect started(plan, [visitor(0), visitor(20)]) fails :bad_plan(:bay_off_lane(0))
}

test "a loop with a gate at its side may lead back to where the entrance begins" {
  lanes = [lane(0, 1, 8), lane(1, 0, 4), lane(1, 2, 1)]
  plan = Plan { junctions: on_floors([0, 0, 0]), lanes, bays: [bay(0, 3)], entrance: 0, exit: 2 }
  visit = finished(plan, [visitor(0)]).visits()[0]
  expect visit.bay == 0 and visit.search_seconds == 6
}

test Refusal.message {
  :no_driving_time                     => "seconds_per_length has to be at least 1"
  :bad_reserves                        => "give no reserves, or one for each floor"
  :no_bay_for_parked_car(2)            => "parked car 2's floor doesn't exist, or has no bay left for it"
  :bad_plan(:junction_on_bad_floor(2)) => "junction 2's floor isn't numbered from 0 with no gaps"
  :bad_plan(:lane_without_junction(2)) => "lane 2 names a junction that doesn't exist"
  :bad_plan(:lane_without_length(2))   => "lane 2 has no length"
  :bad_plan(:bay_on_ramp(2))           => "bay 2 is on a ramp"
  :bad_plan(:no_such_entrance)         => "the entrance isn't one of the lanes"
  :bad_plan(:no_such_exit)             => "the exit isn't one of the lanes"
  :bad_plan(:lane_without_way_in(2))   => "lane 2 can't be reached from the entrance"
  :bad_plan(:lane_without_way_out(2))  => "lane 2 doesn't lead to the exit"
  :bad_plan(:lane_after_exit(2))       => "lane 2 begins where the exit ends, so end the exit at a junction of its own"
}
