# Notes

## Rules that must always hold
1. A bay holds at most one car.
2. An accessible bay goes only to a driver with a permit.
3. Drivers choose from what they have seen. A vacancy that's out of sight reaches them only as a
   number on a sign. They know what a sign showed when they read it, and not what it shows now.
   A signpost never gives away a vacancy.
4. The cars inside always equal entries minus exits.
5. Nobody drives through another car, so a car that parks or backs out holds up those behind it.
6. A sign is blamed only if it showed room, and none of its floor's bays that were vacant at the
   reading was left for the driver. Every such occasion is reported.
7. Traffic never locks solid. Every visitor parks or gives up, and the garage empties in the end.
8. A visit's report names the bay that its car really took.
9. A car that drives off the end of the exit lane has left, and counts as an exit.
10. A driver never gambles on a turn with no way back while they know of a safer floor, unless it's
    the only way to the floor that they're making for.
11. No car comes in from the street while the limit is reached, except a permit holder to whom a
    sign shows an accessible space.
12. No count on a sign is ever below 0, or above its floor's bays of that sort with no car fully in
    them.
13. An older planning tool still builds. So the structs that it fills in get no new fields, and new
    results and refusals go last.
14. A car that was already parked is never counted in the search times, the times to park, or the
    numbers who parked or were late.
15. With no cures and an empty list of parked cars, every result is the one that an older tool gets.
    Those change only where a ticket changes a rule for all tools.
16. A list of parked cars is refused only if they can't all be put on their own floors, in bays that
    they may use.
17. New arrivals never keep a car shut in.

## Other rules that a user would notice
The plan
- It has one entrance and one exit.
- A bay is standard, compact or accessible. A large car can't use a compact one.
- A plan is refused if a lane can't be reached from the entrance, or doesn't lead to the exit.
- A plan with no other fault is refused if a lane begins at the junction where the exit ends, and
  the lowest-numbered such lane is named. A lane may end where the entrance begins.
- Bays can't be on a ramp. Give a sloping deck as an aisle followed by a short ramp.
- A bay is reached from one lane only, and parking there doesn't block the opposite lane.

Cars that are already parked
- The garage starts empty but for these. In the order of their list, each is put in the
  lowest-numbered empty bay on its floor that it may use, and that leaves room for all the cars
  after it. So a permit holder has no preference for an accessible bay here.
- They're fully parked before anything else happens, so the signs leave their bays out from the start.
- A run with no other fault is refused if a car's floor doesn't exist, or it can't be placed together
  with all those before it, however they're arranged. The first such car is named by its place in
  their list, from 0.
- They're numbered after the arrivals, in the order of their list.
- Each asks to back out at its `ready_at`, which may be 0, and then leaves as any parked car does.
  Those turns come before other moves that end in the same second, in the order of the list.
- Each counts as an entry, and as a car inside until it has left. They don't pass the barrier, so
  there may be more of them than the limit. A run to the end waits for them.
- Each has a visit whose stage is `parked`, with its bay, its delay and when it left. Its
  `entered_at` and `parked_at` are 0. It has no street wait, search, time to park or lateness.

The street
- The barrier opens whenever the signs show room for the first car in the street, even if cars
  inside will get there first, and not otherwise. Only a limit on cars inside, or a full loop as
  under "Traffic", overrules that.
- It's a single line, so a permit holder waits behind a car for which the signs show no room.
- Cars that arrive in the same second line up in the order of the list.
- A car that drives straight in doesn't count as a queue. There's no barrier at the exit.

Signs and sight
- With no cure, a sign counts each bay that has no car fully in it, as bay sensors would, and knows
  nothing of the cars that are on their way. No sign has a delay.
- The counts for all floors can be read at the entrance, and wherever a ramp begins.
- A sign shows accessible bays apart, and counts standard and compact bays together.
- A bay is counted again once its car has finished backing out.
- Signposts at each junction show the way to each floor and to the exit, and mark exit-only lanes
  and turns with no way back. The way to a floor takes such a turn only if there's no other.
- They also give the bays that each turn leads to: all that can still be driven to, of any kind and
  on any floor, vacant or not.
- A driver sees bays alongside and up to `sight` car lengths ahead in their lane, and into the next
  lanes only from its end. Other cars don't block the view.

Cures
- Each is off by default, is fixed for the run, and works with the others. Drivers and the barrier
  act on the cured counts by the usual rules.
- Signs that allow for searchers leave out a bay once a car begins to pull into it. Each searching
  car then takes a space off its floor. A permit holder takes it off the accessible count while
  that's above 0, and every other searcher off the general count.
- A car on a ramp is on the floor that the ramp leads to. One that has given up, or is leaving,
  takes nothing off.
- A driver reads those signs as they'd be without their own car. The display and the barrier get
  them with every searcher taken off.
- A floor's reserve comes off its general count last, and never off the accessible count. It may
  exceed the floor's bays. The bays stay open to any driver who sees them and may use them.
- A run with no other fault is refused unless it has no reserves, or one for each floor.
- The barrier stays shut while the cars inside are at the limit or above it. A limit may be 0. Every
  car counts until it drives off the end of the exit, and the barrier can open in that same second.
- A permit holder who is first in the street is let in past the limit if a sign shows an accessible
  space. They count toward the limit, and may take any bay that they could otherwise.

Drivers
- They take the nearest usable bay in sight, on any floor. A permit holder prefers an accessible one.
- Of the floors whose signs they believe, those that they haven't yet given up on come first, then
  the nearest, and the lower of two. They try each lane of the floor that they pick. A part of it that
  can be reached only by way of another floor doesn't count.
- They give up on a floor when they've tried it all, see its sign at 0, or find that there's no way
  to it, or as under "Turns with no way back", but not while a usable bay is in sight. They believe
  that sign again once its count goes up. One visitor can therefore be misled several times.
- With no sign to believe, they circle the whole garage, trying lanes that they haven't yet driven.
- They give up when their patience has ended and no bay is in sight, or when the only way on is the
  exit. They then take the shortest way out, and pass any bays on it.
- One who is moving gives up at the next spot, and one who is held up gives up where they are, even
  behind a car that's backing out. Otherwise they keep to their chosen turn however long they wait.
- Patience has no limit, and no value for "forever". Every second of circling is simulated.

Turns with no way back
- A driver takes one for a usable bay in sight, or as the only way to the floor that they're making
  for. Any other is a gamble, including one toward the bays of the floor that they're already on.
- A safer floor is one, other than the floor they're on, that showed them room when they last read
  the signs, whose sign they believe, and where they can get to the start of an aisle with bays
  without any such turn.
- While they know of one, they give up on a floor where only such turns are left, and pick the next
  as usual when they can next read the signs. With no floor in mind, they keep to the other turns.
- The usual rule decides whether that floor's sign misled them. A bay that it counted, and that's
  still free for them beside the exit road, excuses it.
- They don't pick a floor that they'd give up on at once for that reason, so its sign is neither
  blamed nor doubted.
- With no safer floor, they take such a turn once they've tried the other lanes of the floor or lap,
  even if they then have to leave.
- Of several, even at different junctions, they take one that leads to the most bays. On the way to a
  floor, they choose among those that lead to it, and a tie goes to the shortest way. In a search,
  it goes to the one that's fewest lanes away, and at one junction the seed decides.
- As they search a floor, they choose only among the turns onto it that they've seen and can get back
  to. If the best can be reached only by way of another floor, they give up on the floor rather than
  take a lesser one.
- A bay that's out of sight down such a turn therefore stays empty while there's a safer floor. Its
  sign goes on counting it, unless a reserve takes it off, and drivers go on searching its floor
  when the rest of that is full.

Traffic
- Lanes are single file, and ramps are driven at the same speed as aisles.
- A spot goes to the car that has waited longest for it, whether that's driving or backing out. Cars
  that are inside go before one at the barrier.
- Moves that end in the same second are taken in the order that they began.
- A loop that's completely full moves up all at once. Cars waiting to join it, or to back out into
  it, wait until a gap comes to them, since searchers don't make way.
- Whenever such a loop moves up, the barrier stays shut until every car that was waiting inside at
  that moment, anywhere in the garage, has stopped waiting. It has when it moves, begins to back out,
  or gives up and picks another lane. That holds back permit holders too, and the barrier can open in
  that same second.

Results
- A sign has misled someone when it showed room on a floor, the driver set out for that floor and
  then gave up on it, and none of the spaces that it counted was left for their car. A driver who
  overlooks a space that's still there wasn't misled.
- The report gives the count that the driver read. A usable bay that was vacant at the reading, and
  stayed so, excuses the sign even if a cure took it off the count.
- When a driver gives up the whole search, each floor whose sign was excused the last time that they
  set out for it is judged again, by that reading. Any report is made in that second, with the cause
  as it is then. Several go in the order of their readings, so the floor that they were still trying
  comes last. No reading is reported twice.
- A search runs from the barrier until the driver starts to pull in or gives up. The summary's times
  include the searches that failed.
- The time to park runs from reaching the street until the car is fully in a bay. The summary's
  figures are over the cars that have got that far.
- A visitor was needlessly turned away if, as they drove away from the street, the vacant bays that
  they could use outnumbered the cars searching inside. A bay isn't vacant while a car pulls in or
  backs out. Every searcher counts, whatever bays they could use.
- That's judged after the moves inside that end in the same second, and after any car ahead of them
  in the street has been let in.
- A visitor is late if their car is fully in its bay after `due`. The walk to the ward isn't modeled,
  and those who never park are counted apart.
- A bay that's freed after a sign was read doesn't excuse the sign, even within the same second.
- A driver who parks before giving up on a floor wasn't misled, even if it's in a bay freed later.
