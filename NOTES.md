# Notes

## Rules that must always hold
1. A bay holds at most one car, and a visit names the bay that its car really took.
2. An accessible bay goes only to a driver with a permit.
3. Drivers choose from what they have seen. A vacancy that's out of sight reaches them only as a
   number on a sign. They know what a sign showed when they read it, and not what it shows now.
   A signpost never gives away a vacancy.
4. The cars inside always equal entries minus exits. A car that drives off the end of the exit lane
   has left, and counts as an exit.
5. Nobody drives through another car, so a car that parks or backs out holds up those behind it.
6. Traffic never locks solid, and new arrivals never keep a car shut in. Every visitor parks or gives
   up, and the garage empties in the end.
7. No count on a sign is below 0, or above the bays that it covers and that have no car fully in them.
8. A sign is blamed only if it showed room, and none of its floor's bays that were vacant at the
   reading was left for the driver. Every such occasion is reported.
9. While a driver knows of a safer floor, they take a turn with no way back only for a usable bay in
   sight, or as the only way to another floor that they're making for.
10. No car comes in from the street while the limit is reached, except a permit holder to whom a
    sign shows an accessible space.
11. A list of parked cars is refused only if they can't all be put on their own floors, in bays that
    they may use.
12. A car that was already parked is never counted in the search times, the times to park, or the
    numbers who parked or were late.
13. An older planning tool still builds, and gets the results of a run with no cures and no parked
    cars. So the structs that it fills in get no new fields, and new results and refusals go last.
    Its results change only where a rule changes for all tools.

## Other rules that a user would notice
The plan
- It has one entrance and one exit.
- A plan is refused if a lane can't be reached from the entrance, or doesn't lead to the exit.
- A lane that begins where the exit ends is named only if the plan has no other fault, and it's the
  lowest-numbered such lane. A lane may end where the entrance begins.
- Any other fault is refused before a wrong number of reserves, and that before a list of parked cars.
- Bays can't be on a ramp. Give a sloping deck as an aisle followed by a short ramp.
- A bay is reached from one lane only, and parking there doesn't block the opposite lane.

Cars that are already parked
- The garage starts empty but for these, and the signs leave their bays out from the start.
- Each asks to back out at its `ready_at`, which may be 0, and then leaves as any parked car does.
  Those turns come before other moves that end in the same second, in the order of the list.
- They don't pass the barrier, so there may be more of them than the limit.
- Each has a visit whose stage is `parked`, with its bay, its delay and when it left. Its
  `entered_at` and `parked_at` are 0.

The street
- The barrier opens whenever the signs show room for the first car in the street, even if cars
  inside will get there first. Only the limit or a full loop overrules that.
- It's a single line, so a permit holder waits behind a car that the signs or the limit keep out.
- Cars that arrive in the same second line up in the order of the list.
- A car that drives straight in doesn't count as a queue. There's no barrier at the exit.

Signs and sight
- With no cure, a sign counts a bay until a car is fully in it, and again once that car has finished
  backing out. It knows nothing of the cars that are on their way. No sign has a delay.
- The counts for all floors can be read at the entrance, and wherever a ramp begins.
- Signposts at each junction show the way to each floor and to the exit, and mark exit-only lanes
  and turns with no way back. The way to a floor takes such a turn only if there's no other.
- They also give the bays that each turn leads to: all that can still be driven to, of any kind and
  on any floor.
- A driver sees bays alongside and up to `sight` car lengths ahead in their lane, and into the next
  lanes only from its end. Other cars don't block the view.

Cures
- Where signs allow for searchers, a permit holder comes off the accessible count while that's above
  0, and every other searcher off the general count.
- A car on a ramp is on the floor that the ramp leads to. One that has given up, or is leaving,
  takes nothing off.
- A driver reads those signs as they'd be without their own car. The display and the barrier get
  them with every searcher taken off.
- A reserve comes off last, for drivers and the barrier alike, and may exceed the floor's bays.
- A limit may be 0. The barrier can open in the second that a car drives off the end of the exit.
- A permit holder who is let in past the limit counts toward it, and may take any bay that they could
  otherwise.

Drivers
- They take the nearest usable bay in sight, on any floor. A permit holder prefers an accessible one.
- Of the floors whose signs they believe, those that they haven't yet given up on come first, then
  the nearest, and the lower of two. They try each lane of the floor that they pick. A part of it that
  can be reached only by way of another floor doesn't count.
- They give up on a floor when they've tried it all, see its sign at 0, or find that there's no way
  to it, or as under "Turns with no way back", but not while a usable bay is in sight. They believe
  that sign again once its count goes up. One visitor can therefore be misled several times.
- With no sign to believe, they circle the whole garage, trying lanes that they haven't yet driven.
- One who is moving gives up the search at the next spot, and one who is held up does so where they
  are, even behind a car that's backing out. They then take the shortest way out, whatever turn they
  had chosen, and pass any bays on it.

Turns with no way back
- A safer floor is judged by the driver's last reading of the signs. To reach it is to get to the
  start of one of its aisles with bays.
- While they know of one, they give up on a floor where only such turns are left, and pick the next
  when they can next read the signs. With no floor in mind, they keep to the other turns.
- They don't pick a floor that they'd give up on at once for that reason, so its sign is neither
  blamed nor doubted.
- With no safer floor, such a turn comes after the other lanes of the floor or lap, and is compared
  with those at other junctions too.
- On the way to a floor, they choose among those that lead to it, and a tie for the most bays goes to
  the shortest way. In a search, it goes to the one that's fewest lanes away, and at one junction the
  seed decides.
- As they search a floor, the turns onto it count only if they've seen them and can get back to them.
  If the best can be reached only by way of another floor, they give up on the floor rather than
  take a lesser one.

Traffic
- Lanes are single file, and ramps are driven at the same speed as aisles.
- A spot goes to the car that has waited longest for it, whether that's driving or backing out. Cars
  that are inside go before one at the barrier.
- Moves that end in the same second are taken in the order that they began.
- A full loop keeps the barrier shut to permit holders too. It can open in the second that the last
  car stops waiting, which a parked car does as it begins to back out.

Results
- A sign is judged when a driver who set out for its floor gives up on that floor. One who parks
  first wasn't misled, even if it's in a bay freed later. The report gives the count that they read.
- A usable bay that was vacant at the reading, and stayed so, excuses the sign, even if the driver
  overlooked it, it's beside the exit road or a cure took it off the count. One that's freed after
  the reading doesn't, even within the same second.
- When a driver gives up the whole search, each floor whose sign was excused the last time that they
  set out for it is judged again, by that reading. Any report is made in that second, with the cause
  as it is then. Several go in the order of their readings, so the floor that they were still trying
  comes last. No reading is reported twice.
- A search runs from the barrier until the driver starts to pull in or gives up. The summary's times
  include the searches that failed.
- The time to park ends when the car is fully in a bay, and the summary counts it only from then.
- In judging who was needlessly turned away, a bay isn't vacant while a car pulls in or backs out, and
  every searcher counts, whatever bays they could use. It's judged after the moves inside that end in
  the same second, and after any car ahead in the street has been let in.
- A visitor is late if their car is fully in its bay after `due`. The walk to the ward isn't modeled,
  and those who never park are counted apart.
