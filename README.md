# Circling the Visitor Garage
A library, called from C, that simulates drivers hunting for spaces in a hospital garage. You give it
ramps, aisles, bays and arrivals. Its drivers know only the signs and bays that they can see, and
block the aisle as they park or back out. You get search times, street queues, and each occasion when
a floor sign misled someone. The display is yours.

## Build it, and run the demo

    stet release garage.stet --lib c -o out
    cc -O2 -iquote out hosts/c/planner.c out/libgarage.a -pthread -o out/planner
    out/planner 400

The demo sends 400 cars to a three-floor garage with 240 bays. It draws the floors at the start of
visiting hours, and then reports on the afternoon:

    347 parked, and 11 of them were late. 53 gave up inside, and 0 in the street.
    Searches: median 102 s, 90th percentile 720 s, longest 746 s.
    Street queue from 13:45 to 13:50, of up to 10 cars.
    Street queue from 13:52 to 14:01, of up to 14 cars.
    Signs misled a driver 455 times.

## Call it
A plan is a set of junctions joined by one-way lanes. A lane is an aisle if it stays on one floor, and
a ramp if it doesn't. Lengths are in car lengths, and times are in seconds. Here the second visitor
is let in while the first is still pulling into the only bay.

```c
#include <stdio.h>
#include "garage.h"

int main(void) {
  garage_Junction junctions[] = {{.floor = 0}, {.floor = 0}, {.floor = 0}, {.floor = 0}};
  garage_Lane lanes[] = {
    {.from = 0, .to = 1, .length = 2},  // The entrance.
    {.from = 1, .to = 2, .length = 8},  // An aisle.
    {.from = 2, .to = 1, .length = 4},  // The way back round.
    {.from = 2, .to = 3, .length = 2},  // The exit.
  };
  garage_Bay bays[] = {{.spot = {.lane = 1, .position = 3}, .kind = garage_BayKind_standard}};
  garage_Plan plan = {
    .junctions = {junctions, 4, 0}, .lanes = {lanes, 4, 0}, .bays = {bays, 1, 0},
    .entrance = 0, .exit = 3,
  };
  garage_Arrival arrivals[] = {
    {.at = 0, .due = 300, .stay = 3600, .street_patience = 600, .search_patience = 600},
    {.at = 20, .due = 300, .stay = 3600, .street_patience = 600, .search_patience = 600},
  };

  garage_Settings settings = garage_default_settings();
  garage_GarageOrRefusal made =
      garage_Garage_new(&plan, (garage_ArrivalSlice){arrivals, 2}, &settings);
  if (made.kind == garage_GarageOrRefusal_failed) return 1;  // garage_Refusal_message says why.

  garage_Garage_run_to_end(&made.ok);
  printf("Misled: %zu\n", garage_Garage_misled(&made.ok).size);  // Misled: 1
  garage_drop_Garage(&made.ok);
}
```

| `garage_Garage_…` | What it does |
|-|-|
| `run_until`, `run_to_end` | Moves the clock on, by a frame of your display or until everyone has gone |
| `places`, `floor_signs` | Where each car is, and what each floor's sign shows |
| `visits` | Each visitor's street wait, search time, delay behind other cars, bay and lateness |
| `street_queues` | Each period with a queue outside, and how long the queue got |
| `misled` | Who was misled, by which floor's sign, what it showed and why it was wrong |
| `summary` | Totals, and the median, 90th percentile and longest search |

The lists belong to the garage. Don't free them, and fetch them again after each run. The header,
out/garage.h, describes every field, and [NOTES.md](NOTES.md) says how drivers and signs behave. The
default timings are guesses, so set them from your own garage. A crowded week of 70,000 visitors in a
5,000-bay garage takes about 10 seconds and 30 MB.

## What's proved
For every plan and list of arrivals, whenever you look:
- No two cars are in the same bay, or on the same car length of road. A car that's pulling in or
  backing out counts as being on both.
- A car in an accessible bay has a permit, and a car in a compact bay isn't large.
- The number of cars inside equals entries minus exits.
- A driver chooses a bay only from the vacant ones that they were shown, and what they're shown of
  bays doesn't depend on those out of sight. Which bays count as in sight is only tested.

## What's only tested
- That nothing else gives a vacancy away. In random garages, moving a floor's one vacancy doesn't
  change a driver's route until it comes into sight.
- That cars move one spot at a time, that the signs' counts are right, that a sign isn't blamed while
  a usable bay stood empty, and that every visit ends. These are checked in random, crowded garages.
- Routes, delays, queues, the reported times, the refusal of bad plans, and the C interface.

That a car moves only onto clear road is also checked on every move. A failed check, or running out
of memory, aborts the process unless the call is inside `garage_TRY`.
