# Circling the Visitor Garage
A library, called from C, that simulates drivers hunting for spaces in a hospital garage. You give it
ramps, aisles, bays, arrivals and any cars that are already parked. Its drivers know only the signs
and bays that they can see, and block the aisle as they park or back out. You get search times, street
queues, and each occasion when a floor sign misled someone, and you can try three cures. The display
is yours.

## Build it, and run the demo

    stet release garage.stet --lib c -o out
    cc -O2 -iquote out hosts/c/planner.c out/libgarage.a -pthread -o out/planner
    out/planner 400

The demo sends 400 cars to a three-floor garage with 240 bays. It draws the floors at the start of
visiting hours, and then reports on the afternoon:

    345 parked, and 8 of them were late. 55 gave up inside, and 0 in the street.
    Searches: median 102 s, 90th percentile 720 s, longest 721 s.
    Street queue from 13:45 to 13:50, of up to 10 cars.
    Street queue from 13:54 to 14:01, of up to 13 cars.
    Signs misled a driver 452 times.

It ends by running the same afternoon with each cure:

                                 Times    Gave   Drove     Of them      Seconds to park
                        Parked  misled      up    away  needlessly  median  90th  longest
    No cure                345     452      55       0           0     105   264      868
    Allow for searchers    359      28       5      36           0     105   867     1581
    Reserve 4 a floor      354      11       0      46          20     101   898     1590
    Limit of 228 cars      337      93       0      63          63     109   863     1072

Each cure means fewer drivers misled and fewer giving up inside, and each moves some of the wait to
the street. The time to park includes that wait, but covers only those who parked.

## Call it
A plan is a set of junctions joined by one-way lanes. A lane is an aisle if it stays on one floor, and
a ramp if it doesn't. Lengths are in car lengths, and times are in seconds. End the exit lane at a
junction of its own, since a plan is refused if any lane begins there.

Here the second visitor is let in while the first is still pulling into the only bay.

```c
#include <stdio.h>
#include "garage.h"

int main(void) {
  garage_Junction junctions[] = {{.floor = 0}, {.floor = 0}, {.floor = 0}, {.floor = 0}};
  garage_Lane lanes[] = {
    {.from = 0, .to = 1, .length = 2},  // The entrance.
    {.from = 1, .to = 2, .length = 8},  // An aisle.
    {.from = 2, .to = 1, .length = 4},  // The way back round.
    {.from = 2, .to = 3, .length = 2},  // The exit.
  };
  garage_Bay bays[] = {{.spot = {.lane = 1, .position = 3}, .kind = garage_BayKind_standard}};
  garage_Plan plan = {
    .junctions = {junctions, 4, 0}, .lanes = {lanes, 4, 0}, .bays = {bays, 1, 0},
    .entrance = 0, .exit = 3,
  };
  garage_Arrival arrivals[] = {
    {.at = 0, .due = 300, .stay = 3600, .street_patience = 600, .search_patience = 600},
    {.at = 20, .due = 300, .stay = 3600, .street_patience = 600, .search_patience = 600},
  };

  garage_Settings settings = garage_default_settings();
  garage_GarageOrRefusal made =
      garage_Garage_new(&plan, (garage_ArrivalSlice){arrivals, 2}, &settings);
  if (made.kind == garage_GarageOrRefusal_failed) return 1;  // garage_Refusal_message says why.

  garage_Garage_run_to_end(&made.ok);
  printf("Misled: %zu\n", garage_Garage_misled(&made.ok).size);  // Misled: 1
  garage_drop_Garage(&made.ok);
}
```

| `garage_Garage_…` | What it does |
|-|-|
| `run_until`, `run_to_end` | Moves the clock on, by a frame of your display or until everyone has gone |
| `places`, `floor_signs` | Where each car is, and what each floor's sign shows |
| `visits` | Each visitor's street wait, search time, time to park, delay behind other cars, bay and lateness, and whether they were needlessly turned away |
| `street_queues` | Each period with a queue outside, and how long the queue got |
| `misled` | Who was misled, by which floor's sign, what it showed and why it was wrong |
| `summary` | Totals, and the median, 90th percentile and longest search and time to park |

The lists belong to the garage. Don't free them, and fetch them again after each run. The header,
out/garage.h, describes every field, and [NOTES.md](NOTES.md) says how drivers and signs behave. The
default timings are guesses, so set them from your own garage. A crowded week of 70,000 visitors in a
5,000-bay garage takes about 7 seconds and 32 MB, and about that or less with cures. Give drivers a
real `search_patience`, and not UINT32_MAX for "forever", since all of their circling is simulated.

A sign is judged when the driver gives up on its floor. If a bay that's still vacant excuses it, it's
judged again should they give up the whole search, and the report's `gave_up_at` is then that second.

## When a loop is full
A loop that's completely full moves up all at once, ahead of any car that's waiting to join it or to
back out into it. **Each time that it does, the barrier stays shut until every car that was then
waiting inside has moved,** or has given up and picked another lane. So new arrivals can't keep a car
shut in, and they wait in the street meanwhile, even if another floor has room.

The rule's limit is that the cars already inside don't make way. A car can still be shut in until
their search patience has ended and they've driven out. One that's far back in a line for the loop can
wait again at each car length.

## Try a cure
Start the garage with `garage_Garage_with_cures` in place of `garage_Garage_new`. Each cure is off if
you leave it out, is fixed for the run, and works with the others.

```c
uint32_t reserves[] = {2};  // One for each floor, or none. Other sizes are refused as bad_reserves.
garage_Cures cures = {
  .signs_allow_for_searchers = true,
  .reserves = {reserves, 1, 0},
  .limit = {.is_some = true, .value = 450},
};
garage_GarageOrRefusal made =
    garage_Garage_with_cures(&plan, (garage_ArrivalSlice){arrivals, 2}, &settings, &cures);
```

| Cure | What it does |
|-|-|
| `signs_allow_for_searchers` | A sign leaves out the bays that cars are pulling into, and takes a space off for each car that's searching its floor |
| `reserves` | Takes a number off each floor's general count. The bays stay open to drivers who see them |
| `limit` | Keeps the barrier shut while that many cars or more are inside, except to a permit holder to whom a sign shows an accessible space |

A cure can look good just by moving the wait outside, so compare the summary's `times_to_park`, which
begin in the street, and `needlessly_turned_away`. That counts those who drove away while the vacant
bays that they could use outnumbered the cars searching inside.

A tool that was written before the cures needs only to be compiled again, and gets the results of a run
with no cure.

## Start with cars already parked
To study part of a day, list the cars that are there when the run starts, and give the list to
`garage_Garage_with_parked_cars`. Here the only bay is taken until its car backs out, from 100 to 120.

```c
garage_ParkedCar parked[] = {
  {.floor = 0, .car = {.has_permit = false, .is_large = true}, .ready_at = 100},
};
garage_Cures cures = {0};  // Or any of the cures above.
garage_GarageOrRefusal made = garage_Garage_with_parked_cars(
    &plan, (garage_ArrivalSlice){arrivals, 2}, &settings, &cures, (garage_ParkedCarSlice){parked, 1});
```

- In the order of the list, each is put in the lowest-numbered empty bay on its floor that it may
  use, and that leaves room for all the cars after it. So a list that fits is accepted in any order.
  A car with no permit passes over accessible bays, and a large one over compact bays. A permit holder
  has no preference for an accessible bay.
- If a car's floor doesn't exist, or it can't be placed together with all those before it, the run is
  refused as `no_bay_for_parked_car`. `made.failed.no_bay_for_parked_car` is the first such car's
  place in the list, from 0.
- They're numbered after the arrivals in `places` and `visits`, so the one above is car 2. **Both
  lists are then longer than your arrivals.**
- Each is ready to back out at its `ready_at`, which may be 0, and leaves as any parked car does.
  Until it has left it's a car inside, also toward a limit, and `run_to_end` waits for it.
- Its visit is `parked`, with its bay, its delay and when it left, and with `entered_at` and
  `parked_at` at 0. It has no street wait, search, time to park or lateness.
- The summary leaves them out of `parked`, `parked_late`, `search_times` and `times_to_park`. They do
  count in `entries` and `exits`, so that the cars inside still equal the one minus the other.

## Limits
These are guesses about what drivers do, and they make the figures less sure.

**Turns with no way back.** A driver who sees no bay down one, such as the exit road, leaves it alone
while they know of a safer floor. With no safer floor, they take it last, and of several, the one that
leads to the most bays, vacant or not. They may then have to leave with patience to spare, and are
counted as giving up.

**Bays out of sight beside the exit road** can slow the whole garage. Such a bay is counted by default,
so while it stays empty its floor's sign never shows 0, and drivers search that floor when the rest of
it is full. In the crowded week above, one of them jams the ground floor, and about 6,500 park in place
of 53,100. The remedy is a reserve on its floor, of one for each such bay. With a reserve of 1 there,
about 53,000 park. A reserve can't do that for an accessible bay, since it never touches the accessible
count.

**Bays in sight beside the exit road** lose a few drivers. They turn for one even if a car ahead will
reach it first, and then can't come back. With eight such bays added to the demo's garage, 45 drivers
gave up in 100 afternoons of 250 visitors, where none did without them.

**One-way ramps.** A floor beyond one is never a safer floor, and a driver who is searching a floor
tries its exit road before any such ramp. In three floors whose ramps only go up, one compact bay out
of sight beside that road had 120 of 200 large cars give up, with the upper floors empty. Nor does a
driver prefer a floor that they could come back from. With the entrance on the middle floor and a
one-way ramp down, 56 of 200 gave up below while the top floor stayed empty.

**Long waits at a chosen turn.** A driver keeps to the turn that they chose however long it's jammed,
even if bays are vacant down another. While one is in sight they don't give up either, so a search can
last far beyond their patience.

## What's proved
These hold for every run that's accepted, whenever you look. The proofs don't say that a run ends, or
that it never aborts.

Bays and counts:
- No two cars are in the same bay. A car holds its bay while it pulls in and backs out, too.
- A car in an accessible bay has a permit, and a car in a compact bay isn't large.
- A visit names the bay that its car is in. Once it names a bay, that never changes, and it's one
  that the car may use.
- The number of cars inside equals entries minus exits. Those are the numbers of visits that have an
  `entered_at` and a `left_at`.
- Running the garage never changes your plan, arrivals, parked cars or cures.

The road:
- No two cars are on the same car length of road, counting those that are pulling in or backing out.
  This rests on a check at every move, which would abort the run if the road weren't clear.
- No lane begins where the exit ends.

Signs and the barrier:
- No count on a sign is below 0, or above its floor's bays of that sort with no car fully in them,
  on the display or as a driver reads it. The exact counts are only tested.
- The barrier opens only if a sign shows room for the first car in the street. That it opens as soon
  as it may is only tested.
- No car comes in while the limit is reached, except a permit holder to whom a sign shows an
  accessible space.
- Whether a visitor was needlessly turned away is judged from a true count of the vacant bays that
  they could use. The rest of that judgment is only tested.

Cars that are already parked:
- They have no street wait, search, time to park or lateness. The summary's search times, times to
  park and numbers who parked or were late come from the visitors alone.
- Each starts fully parked on its own floor, in the lowest-numbered bay that it may use, that no car
  before it has, and that leaves room for all the cars after it.
- A list is refused only if there's no way to put the cars up to the one that's named on their own
  floors, in bays that they may use.
- That it names the first such car, that a list that fits never aborts the call, and when they back
  out are only tested.

Each choice that a driver makes:
- They're shown only vacant bays that are in sight, as NOTES.md defines that. The bays that are out of
  sight make no difference to which ones they're shown.
- They choose only a bay that they were shown and may use. They pass such a bay only for an
  accessible one ahead.
- They give up only if their patience has ended and they're shown no bay that they may use, or if the
  only way on is the exit. At the end of the exit lane, they can't choose to drive on.
- The counts that they remember are the ones that the signs showed when they last read them.
- While they know of a safer floor, they take a turn with no way back only for a usable bay in sight,
  or because it's signposted to another floor that they're making for. A safer floor is another one
  whose sign showed them room, that they believe, and that they can reach without such a turn.
  **If there's none, nothing proved keeps them from taking the exit road out of a garage that has
  room.** That they take the turn that leads to the most bays is only tested.

Those rules are about the choice alone. It's only tested that a driver is asked at the right moments,
with the view from their own spot, your `sight` and their own patience, and that the car then does what
they chose. It's also only tested that the signposts are right, and which signs a driver believes.

out/garage.h lists three `every method` claims on `garage_Garage` as "not proved". They are proved, as
`stet prove --list-claims` shows, and the header has them as proved on `run_until` and `run_to_end`.

## What's only tested
Random, crowded garages, with and without cures and cars already parked, are watched from outside, and
compared each second with a slow, plain version in tests/plain_model.tests. That checks:
- That a sign is blamed once on every occasion when it misled someone, with the right cause, and on no
  other, and that the signs' counts are right, for the display and as each driver reads them.
- That cars move one spot at a time, who has the right of way, and that every visit ends.
- That the barrier waits for the cars that a full loop has left waiting, and that they get out while
  new cars keep coming.
- That a car that drives off the end of the exit lane has left, and is counted as an exit.
- That a driver is shown every vacancy in sight, and the floor signs only where they can be read.
- The barrier, delays, queues, each visit's stage and times, who was needlessly turned away, and the
  rest of the summary.

The plain version uses the real drivers and signposts. Other tests check:
- That nothing else gives a vacancy away. In random garages, moving a floor's one vacancy doesn't
  change a driver's route until it comes into sight.
- Which floor and which turn a driver picks, when they give up on a floor or believe its sign again,
  and that the seed decides between equal turns.
- That on one floor, a lone driver never leaves behind a bay that they could have tried and come back
  from, and that nobody searches on with their patience gone and no bay in sight.
- That bays out of sight beside the exit road never make a patient visitor give up, in one kind of
  garage: each floor is a loop, ramps run both ways, the entrance leads straight onto a loop, and
  there's a bay for everyone.
- That signposts show the right ways, that bad plans are refused and sound ones accepted, and the
  C interface, with the demo under valgrind.
- That a wrong number of reserves is refused, that a tool from before the cures still builds, and
  that the figures of the demo and the crowded week don't change unnoticed.

## What's checked as it runs
That a car moves only onto clear road is checked on every move, and that a visitor comes in only
once, on every entry. A bay's `kind` is checked to be one of the three, and the tallies of searchers and
of cars left waiting never to go below 0. A failed check, or running out of memory, aborts the process
unless the call is inside `garage_TRY`.
