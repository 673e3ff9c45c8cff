# Circling the Visitor Garage
This library, which you call from C, shows why hospital visitors circle a garage whose signs say that
there's room. You give it ramps, aisles, bays and arrivals. Its drivers know only the signs and bays
that they can see, and block the aisle as they park or back out. You get search times, street queues,
and each occasion when a floor sign misled someone. The display is yours.

## Run a garage
A plan is a set of junctions joined by one-way lanes. A lane is an aisle if it stays on one floor, and
a ramp if it doesn't. Lengths are in car lengths, and times are in seconds. A plan is refused if any
lane begins where the exit lane ends.

Save this as example.c. Its second visitor is let in while the first is still pulling into the only
bay.

```c
#include <stdio.h>
#include "garage.h"

int main(void) {
  garage_Junction junctions[] = {{.floor = 0}, {.floor = 0}, {.floor = 0}, {.floor = 0}};
  garage_Lane lanes[] = {
    {.from = 0, .to = 1, .length = 2},  // The entrance.
    {.from = 1, .to = 2, .length = 8},  // An aisle.
    {.from = 2, .to = 1, .length = 4},  // The way back round.
    {.from = 2, .to = 3, .length = 2},  // The exit.
  };
  garage_Bay bays[] = {{.spot = {.lane = 1, .position = 3}, .kind = garage_BayKind_standard}};
  garage_Plan plan = {
    .junctions = {junctions, 4, 0}, .lanes = {lanes, 4, 0}, .bays = {bays, 1, 0},
    .entrance = 0, .exit = 3,
  };
  garage_Arrival arrivals[] = {
    {.at = 0, .due = 300, .stay = 3600, .street_patience = 600, .search_patience = 600},
    {.at = 20, .due = 300, .stay = 3600, .street_patience = 600, .search_patience = 600},
  };

  garage_Settings settings = garage_default_settings();
  garage_GarageOrRefusal made =
      garage_Garage_new(&plan, (garage_ArrivalSlice){arrivals, 2}, &settings);
  if (made.kind == garage_GarageOrRefusal_failed) return 1;  // garage_Refusal_message says why.

  garage_Garage_run_to_end(&made.ok);
  printf("Misled: %zu\n", garage_Garage_misled(&made.ok).size);
  garage_drop_Garage(&made.ok);
}
```

Build the library and run the example, which prints `Misled: 1`.

    stet release garage.stet --lib c -o out
    cc -O2 -iquote out example.c out/libgarage.a -pthread -o out/example
    out/example

| `garage_Garage_…` | What it does |
|-|-|
| `run_until`, `run_to_end` | Moves the clock on, to a given second or until everyone has gone |
| `places`, `floor_signs` | Says where each car is, and what each floor's sign shows |
| `visits` | Gives each visitor's street wait, search time, delay, bay and lateness |
| `street_queues` | Lists each period with a queue outside, and how long the queue got |
| `misled` | Says who was misled, by which floor's sign, what it showed and why it was wrong |
| `summary` | Gives totals, and the median, 90th percentile and longest times |

The lists belong to the garage. Don't free them, and fetch them again after each run. The header,
out/garage.h, describes every field, and [NOTES.md](NOTES.md) has the finer rules.

## Run the demo
The demo sends 400 cars to a three-floor garage with 240 bays.

    cc -O2 -iquote out hosts/c/planner.c out/libgarage.a -pthread -o out/planner
    out/planner 400

It draws the floors at the start of visiting hours, and then reports on the afternoon:

    345 parked, and 8 of them were late. 55 gave up inside, and 0 in the street.
    Searches: median 102 s, 90th percentile 720 s, longest 721 s.
    Street queue from 13:45 to 13:50, of up to 10 cars.
    Street queue from 13:54 to 14:01, of up to 13 cars.
    Signs misled a driver 452 times.

## Try a cure
A cure is a change to the signs or the barrier that's meant to stop the circling. There are three. Each
is off if you leave it out, is fixed for the run, and works with the others.

| Cure | What it does |
|-|-|
| `signs_allow_for_searchers` | Has a sign leave out the bays that cars are pulling into, and take a space off for each car that's searching its floor |
| `reserves` | Takes a number off each floor's general count, which covers standard and compact bays, and never off its accessible count. The bays stay open to drivers who see them |
| `limit` | Keeps the barrier shut while that many cars or more are inside, except to a permit holder to whom a sign shows an accessible space |

To try them, start the example's garage like this:

```c
uint32_t reserves[] = {2};  // One for each floor, or none. Other sizes are refused as bad_reserves.
garage_Cures cures = {
  .signs_allow_for_searchers = true,
  .reserves = {reserves, 1, 0},
  .limit = {.is_some = true, .value = 450},
};
garage_GarageOrRefusal made =
    garage_Garage_with_cures(&plan, (garage_ArrivalSlice){arrivals, 2}, &settings, &cures);
```

The demo ends by running its afternoon with each cure:

                                 Times    Gave   Drove     Of them      Seconds to park
                        Parked  misled      up    away  needlessly  median  90th  longest
    No cure                345     452      55       0           0     105   264      868
    Allow for searchers    359      28       5      36           0     105   867     1581
    Reserve 4 a floor      354      11       0      46          20     101   898     1590
    Limit of 228 cars      337      93       0      63          63     109   863     1072

A cure can look good just by moving the wait to the street. So compare the summary's `times_to_park`,
which include that wait but cover only those who parked, and `needlessly_turned_away`. That counts
those who drove away while the vacant bays that they could use outnumbered the cars searching inside.

## Start with cars already parked
To study part of a day, list the cars that are there when the run starts. Here the example's only bay
is taken until its car backs out, from 100 to 120.

```c
garage_ParkedCar parked[] = {
  {.floor = 0, .car = {.has_permit = false, .is_large = true}, .ready_at = 100},
};
garage_Cures cures = {0};  // Or any of the cures above.
garage_GarageOrRefusal made = garage_Garage_with_parked_cars(
    &plan, (garage_ArrivalSlice){arrivals, 2}, &settings, &cures, (garage_ParkedCarSlice){parked, 1});
```

- In the order of the list, each gets the lowest-numbered empty bay on its floor that it may use, and
  that leaves room for all the cars after it. So a list that fits is accepted in any order, and a
  permit holder has no preference for an accessible bay.
- If a car's floor doesn't exist, or it can't be placed together with all those before it, the run is
  refused. `made.failed.no_bay_for_parked_car` is the first such car's place in the list, from 0.
- They're numbered after the arrivals, so **`places` and `visits` are longer than your arrivals.**
- Each counts as an entry, and as a car inside until it has left, so `run_to_end` waits for it. The
  summary leaves them out of `parked`, `parked_late`, `search_times` and `times_to_park`.

## When a loop is full
A loop that's completely full moves up all at once, ahead of any car that's waiting to join it or to
back out into it. **Each time that it does, the barrier stays shut until every car that was then
waiting inside has moved,** or has given up and picked another lane. So new arrivals can't keep a car
shut in, and they wait in the street meanwhile, even if another floor has room.

The cars already inside don't make way. A car can still be shut in until their search patience has
ended and they've driven out, and one that's far back in a line can wait again at each car length.

## Limits
A crowded week of 70,000 visitors in a 5,000-bay garage takes about 7 seconds and 32 MB. All circling
is simulated, so give drivers a real `search_patience`, and not UINT32_MAX for "forever".

The default timings are guesses, so set them from your own garage. What drivers do is a guess too, and
these habits make the figures less sure.

**A turn with no way back,** such as the exit road, can end a search early. A driver who sees no bay
down one leaves it alone while they know of a *safer floor*. That's another floor whose sign showed
them room, that they believe, and that they can reach without such a turn. With none, they take it
last, and of several, the one that leads to the most bays, vacant or not. If they then have to leave
with patience to spare, they count as giving up.

**A bay out of sight beside the exit road** can slow the whole garage. While it stays empty its floor's
sign never shows 0, so drivers search that floor when the rest of it is full. With one in the crowded
week, about 6,500 park in place of 53,100. The remedy is a reserve of one for each such bay, and then
about 53,000 park. That doesn't work for an accessible bay.

**Bays in sight beside the exit road** lose a few drivers, who turn for one even if a car ahead will
reach it first. With eight added to the demo's garage, 45 drivers gave up in 100 afternoons of 250
visitors, where none did without them.

**A one-way ramp** never leads to a safer floor. A driver who is searching a floor chooses only among
the turns onto it, so they try its exit road before such a ramp. Where the ramps only went up, one
compact bay out of sight beside that road had 120 of 200 large cars give up, with the upper floors
empty. Nor does a driver prefer a floor that they could come back from. With the entrance on the middle
floor and a one-way ramp down, 56 of 200 gave up below while the top floor stayed empty.

**A driver keeps to a chosen turn** however long it's jammed, even if bays are vacant down another.
While one is in sight they don't give up either, so a search can last far beyond their patience.

## What's proved
These hold for every run that's accepted, whenever you look.

**Bays and roads**
- No two cars are in the same bay, counting those that are pulling in or backing out.
- A car in an accessible bay has a permit, and a car in a compact bay isn't large.
- A visit names the bay that its car is in. That never changes, and it's one that the car may use.
- The cars inside equal entries minus exits, and those totals agree with the visits.
- No lane begins where the exit ends.
- A run never changes your plan, arrivals, parked cars or cures.

**Signs and the barrier**
- No count on a sign is below 0, or above the bays that it covers and that have no car fully in them.
- The barrier opens only if a sign shows room for the first car in the street. At the limit, it opens
  only to a permit holder to whom a sign shows an accessible space.
- The count of usable vacant bays that goes into `needlessly_turned_away` is right.

**Cars that are already parked**
- Each starts fully parked, in the bay that the rule above gives it.
- A list is refused only if there's no way to place the cars up to the one that's named.
- They have no street wait, search, time to park or lateness, and the summary leaves them out as above.

**Each choice that a driver makes**
- They're shown only vacant bays in sight, and those out of sight make no difference to which.
- They choose only a bay that they were shown and may use, and pass one only for an accessible bay ahead.
- They give up only if their patience has ended and they're shown no bay that they may use, or if the
  only way on is the exit. They can't choose to drive on from the end of the exit lane.
- The counts that they remember are the ones that the signs showed when they last read them.
- While they know of a safer floor, they take a turn with no way back only for a usable bay in sight,
  or because it's signposted to another floor that they're making for.

out/garage.h lists three `every method` claims as "not proved". They are proved, as
`stet prove --list-claims` shows.

## What the proofs don't cover
They don't say that a run ends, or that it never aborts. Those about a driver cover the choice alone,
and not what leads to it or follows it. **If a driver knows of no safer floor, nothing proved keeps
them from taking the exit road out of a garage that has room.**

Some rules are checked as the library runs. Every move has to be onto clear road, so no two cars share
a car length. A visitor can come in only once, a bay's `kind` has to be one of the three, and the
tallies of searchers and of waiting cars can't go below 0. A failed check, or running out of memory,
aborts the process unless the call is inside `garage_TRY`.

## What's only tested
Random, crowded garages are watched from outside, and compared each second with a slow, plain version
of the library. That tests:
- The signs' exact counts, and that a sign is blamed once each time that it misled someone, with the
  right cause, and never otherwise.
- That cars move one spot at a time, keep the right of way, back out when they should and leave at the
  end of the exit lane, and that every visit ends.
- That the barrier opens as soon as it may, and the rule for a full loop.
- That a driver is asked at the right moments, with their own patience, every vacancy in `sight` and
  just the signs that they can read, and that the car then does what they chose.
- Delays, queues, each visit's stage and times, the rest of `needlessly_turned_away`, and the rest of
  the summary.

The plain version uses the real drivers and signposts. Other tests cover:
- That signposts are right, and that moving a floor's one vacancy doesn't change a driver's route until
  it comes into sight.
- Which signs a driver believes, which floor and turn they pick, when they give up on a floor, and that
  the seed decides between equal turns.
- That on one floor, a lone driver never leaves behind a bay that they could try and come back from,
  and that nobody searches on with their patience gone and no bay in sight.
- That bays out of sight beside the exit road never make a patient visitor give up, if each floor is a
  loop, ramps run both ways, the entrance leads straight onto a loop, and there's a bay for everyone.
- That bad plans and reserves are refused, that sound plans and lists of parked cars are accepted, and
  that a refusal names the first car that doesn't fit.
- The C interface, the first example above, and the figures of the demo and the crowded week.

`stet prove` checks the proofs, and `stet test --scripts` runs the tests.
