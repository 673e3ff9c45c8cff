# Reviews

## 2027-01-07, at 97dc6d1
Lanes are given as from→to (length), and numbered from 0. Unless it says otherwise, a case has the
default settings, small cars without permits, and 600 s for each patience.

### Bug: at a fork on the way in, drivers take the exit road first and leave an empty garage
**Input.** Six junctions on floor 0. The lanes are 0→1 (2), the entrance; 1→2 (4); 2→3 (12); 3→2 (4);
3→4 (2); 1→4 (2), a short cut to the exit road; and 4→5 (8), the exit. Bay 0 is standard, beside
lane 2 at position 3. Bay 1 is accessible, beside the exit lane at position 6. One visitor comes at 0.

**Right answer.** They park in bay 0, as they do after 18 s if bay 1 is left out. The sign's one
general space is bay 0, and they see no bay down the short cut. README.md says that with no safer
floor a driver takes a road like the exit road "last", and NOTES.md says "once they've tried the
other lanes of the floor". Lane 1 has no way back either, but it leads to the loop and then to the
same exit road, so it loses them nothing.

**What it did.** They drive lanes 0, 5 and 6, and give up after 22 s, with each of 100 seeds. They
never enter the loop, and no sign is blamed.

- If bay 1 is beside the short cut, made 8 long, at position 6, they give up with 53 seeds of 100.
- At full size, take the demo's 240-bay garage. Let the entrance (3) end at a fork, with a lane (6) to
  the ground floor's west end and a short cut (3) to the start of the exit (10), which a lane (6) from
  the east end also leads to. Send 100 visitors, one a minute, to stay two hours. All 100 park. Add
  one accessible bay beside the exit at position 6, and **none parks, and all 100 give up after 30 s**.
  With a standard bay there, 1 parks and 99 give up, even with README.md's remedy of a reserve.

### For the owner to decide
Each of these follows the written rules, but could give a planner a false picture.

1. **A list of parked cars that fits is often refused.** With a standard bay 0 and a compact bay 1, a
   small car and then a large one are refused. I ran 100 afternoons like the demo's to 13:00, and gave
   back the cars that were parked then, on their own floors and in the order of their numbers. 54
   lists were refused. README.md says how to sort the list. Also, a permit holder who gets a standard
   bay leaves the sign with one general space too few and one accessible too many, if they were really
   in an accessible bay. Should the library find a placing that fits?
2. **Signs that allow for searchers send drivers back to floors that they've just tried.** A count
   goes up when another searcher leaves that floor, so the sign is believed again. In the demo's
   garage, fill the standard bays of floors 0 and 1, and send 8 large cars 30 s apart, with 720 s of
   patience. With no cure, all park on floor 2 within 280 s. With this cure, 5 give up, though floor 2
   is nearly empty. In 4 of 30,000 small random garages with a bay for everyone and a way back from
   every turn to one, a driver searched for all of 20,000 s. None did without the cure. Should a
   searcher's leaving count as the sign going up?
3. **Where the ramps only go up, no floor is ever "safer".** Take three floors of 80 standard bays, each
   a loop, with ramps up and a lane from each floor to the exit road. Send 200 large cars 30 s apart,
   to stay all day. All park. Add one compact bay out of sight beside the exit road, and 120 give up
   there after about 150 s, while the signs show 160 spaces upstairs. Should a ramp to a floor
   that shows room come before the exit road?
4. **A driver who keeps to their chosen turn can wait for over an hour in sight of vacant bays.** In
   the C tests' crowded week with no cure, visitor 56104 stands at one junction for over 80 minutes,
   waiting to enter a jammed aisle, while bays are vacant at the start of other aisles. The bays in
   sight keep them from giving up, so the longest search is 6,502 s where everyone's patience is
   1,800 s. Should they change their turn?

### What else was tried, with no bug found
All of it was through C, against a release build.
- 300,000 random accepted plans, with self-loops, one-length lanes, one-way ramps, zero timings, the
  largest sight, reserves and limit, any mix of cures, and parked cars. None aborted or hung, and each
  visit's times added up. Stepping the clock, also backward and to INT64_MAX, gave the same stages,
  delays and number misled as one run. 1,500 of them ran clean under valgrind, with the caller's
  junctions, lanes and reserves overwritten after the start.
- The crowded week takes 12 s, and 19 s with every aisle cut into one-length lanes. README.md's figures
  for a hidden bay and its reserve hold (6,407 and 48,921 park), but with no such bay 48,333 park, and
  not its "48,600".
- README.md's three C examples and the demo's figures.
