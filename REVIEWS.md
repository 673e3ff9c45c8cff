# Reviews

## 2027-01-07, at 97dc6d1
Lanes are given as from→to (length), and numbered from 0. Unless it says otherwise, a case has the
default settings, small cars without permits, and 600 s for each patience.

### Bug: at a fork on the way in, drivers take the exit road first and leave an empty garage
**Input.** Six junctions on floor 0. The lanes are 0→1 (2), the entrance; 1→2 (4); 2→3 (12); 3→2 (4);
3→4 (2); 1→4 (2), a short cut to the exit road; and 4→5 (8), the exit. Bay 0 is standard, beside
lane 2 at position 3. Bay 1 is accessible, beside the exit lane at position 6. One visitor comes at 0.

**Right answer.** They park in bay 0, as they do after 18 s if bay 1 is left out. The sign's one
general space is bay 0, and they see no bay down the short cut. README.md says that with no safer
floor a driver takes a road like the exit road "last", and NOTES.md says "once they've tried the
other lanes of the floor". Lane 1 has no way back either, but it leads to the loop and then to the
same exit road, so it loses them nothing.

**What it did.** They drive lanes 0, 5 and 6, and give up after 22 s, with each of 100 seeds. They
never enter the loop, and no sign is blamed.

- If bay 1 is beside the short cut, made 8 long, at position 6, they give up with 53 seeds of 100.
- At full size, take the demo's 240-bay garage. Let the entrance (3) end at a fork, with a lane (6) to
  the ground floor's west end and a short cut (3) to the start of the exit (10), which a lane (6) from
  the east end also leads to. Send 100 visitors, one a minute, to stay two hours. All 100 park. Add
  one accessible bay beside the exit at position 6, and **none parks, and all 100 give up after 30 s**.
  With a standard bay there, 1 parks and 99 give up, even with README.md's remedy of a reserve.

### For the owner to decide
Each of these follows the written rules, but could give a planner a false picture.

1. **A list of parked cars that fits is often refused.** With a standard bay 0 and a compact bay 1, a
   small car and then a large one are refused. I ran 100 afternoons like the demo's to 13:00, and gave
   back the cars that were parked then, on their own floors and in the order of their numbers. 54
   lists were refused. README.md says how to sort the list. Also, a permit holder who gets a standard
   bay leaves the sign with one general space too few and one accessible too many, if they were really
   in an accessible bay. Should the library find a placing that fits?
2. **Signs that allow for searchers send drivers back to floors that they've just tried.** A count
   goes up when another searcher leaves that floor, so the sign is believed again. In the demo's
   garage, fill the standard bays of floors 0 and 1, and send 8 large cars 30 s apart, with 720 s of
   patience. With no cure, all park on floor 2 within 280 s. With this cure, 5 give up, though floor 2
   is nearly empty. In 4 of 30,000 small random garages with a bay for everyone and a way back from
   every turn to one, a driver searched for all of 20,000 s. None did without the cure. Should a
   searcher's leaving count as the sign going up?
3. **Where the ramps only go up, no floor is ever "safer".** Take three floors of 80 standard bays, each
   a loop, with ramps up and a lane from each floor to the exit road. Send 200 large cars 30 s apart,
   to stay all day. All park. Add one compact bay out of sight beside the exit road, and 120 give up
   there after about 150 s, while the signs show 160 spaces upstairs. Should a ramp to a floor
   that shows room come before the exit road?
4. **A driver who keeps to their chosen turn can wait for over an hour in sight of vacant bays.** In
   the C tests' crowded week with no cure, visitor 56104 stands at one junction for over 80 minutes,
   waiting to enter a jammed aisle, while bays are vacant at the start of other aisles. The bays in
   sight keep them from giving up, so the longest search is 6,502 s where everyone's patience is
   1,800 s. Should they change their turn?

### What else was tried, with no bug found
All of it was through C, against a release build.
- 300,000 random accepted plans, with self-loops, one-length lanes, one-way ramps, zero timings, the
  largest sight, reserves and limit, any mix of cures, and parked cars. None aborted or hung, and each
  visit's times added up. Stepping the clock, also backward and to INT64_MAX, gave the same stages,
  delays and number misled as one run. 1,500 of them ran clean under valgrind, with the caller's
  junctions, lanes and reserves overwritten after the start.
- The crowded week takes 12 s, and 19 s with every aisle cut into one-length lanes. README.md's figures
  for a hidden bay and its reserve hold (6,407 and 48,921 park), but with no such bay 48,333 park, and
  not its "48,600".
- README.md's three C examples and the demo's figures.

## 2027-01-07, a second review, at 1a68760
The code hasn't changed, so the bug above is still open. Cases are written as above, bays are standard
unless it says otherwise, and in the two small cases a visitor stays 3600 s.

### Bug: where a floor has two parts, a sign misleads drivers and none of it is reported
**Input.** One road goes up a floor and comes back down. Junctions 3 and 4 are on floor 1, and the
rest of 0 to 7 on floor 0. The lanes are 0→1 (2), the entrance; 1→2 (20); 2→3 (2); 3→4 (20); 4→5 (2);
5→6 (20); and 6→7 (2), the exit. Bay 0 is beside lane 1 at position 10, and holds a parked car that's
ready at 3600. Bay 1 is beside lane 5 at position 19. Eight visitors come, at 0, 10, … 70.

**Right answer.** 7 were misled. Floor 0's sign shows 1 to all eight, the first takes that bay, and the
other seven drive to it, find it taken and leave. That's SPEC.md's sign that counts a space which
another is about to take, and rule 6 in NOTES.md has every such occasion reported. Nobody overlooked
a bay. The library does report 7 if bay 0, with its car, is moved to lane 5, or if every junction is
on floor 0.

**What it did.** 1 parked, 7 gave up, and **0 were misled**.

- This is the shape of a double helix. Take three floors, each with an aisle (20) of 40 bays on the way
  up and another on the way down, joined only at the top. Fill all but the last bay on the way down,
  and send 20 visitors 10 s apart. 19 give up, and 0 are misled. With a lane back to the start, the 19
  circle for all of their 600 s, and it's still 0.
- NOTES.md lets a driver give up on a floor without trying a part that's reached by way of another
  floor, so the letter of its rules allows this. I call it a bug since the planner is told that the
  signs misled nobody, in just the case that the library is for.

### Bug: a parked car is shut in for hours, far beyond the searchers' patience
**Input.** Plan L of the ticket: 0→1 (2), the entrance; 1→2 (12); 2→1 (4); and 2→3 (2), the exit. Bay 0
is beside lane 2 at position 1, and holds a parked car that's ready at 1000. Bay 1 is compact, beside
lane 1 at position 3. A large car comes every 15 s from 0, for four hours (960 cars).

**Right answer.** It begins to back out by about 1600. NOTES.md says that cars waiting to back into a
full loop "wait until one leaves it", and "can be shut in for as long as the searchers' patience",
which is 600 s. With bay 0 beside lane 1 instead, it begins at 1218.

**What it did.** It began at **15,230, almost four hours late**. While it waited, 416 cars left and
414 came in from the street. With eight hours of arrivals it waits until 29,408, and only 1 visitor
ever parks.

It takes a loop that stays full. In a loop of two aisles (20), each with 36 standard bays and then 4
compact, and a large car every 10 s for six hours, 17 cars were shut in for longer than the 720 s of
search patience, one for over 1,100 s. I didn't see it with 30% large cars, or in the demo's garage.

### For the owner to decide
1. **Signs that allow for searchers can look better than they are.** In the demo's garage, park 80, 80
   and 79 permit holders all day, and send 20 visitors 10 s apart. With no cure, 17 are let in for the
   one space and give up, and 17 are misled. With the cure, 10 are let in for it and give up after
   600 s, and **0 are misled**. Over 100 seeds, 1,005 gave up with the cure and 2 were misled. A driver
   who sees the sign fall to 0 while the car ahead is still on its way to the bay doesn't count. Should
   they? "Times misled" is the figure on which README.md's table shows this cure doing so well.
2. **README.md's order for a full floor doesn't place a large car with a permit.** It says "permit
   holders last and large cars first". Take that car and a small one with no permit. Listed last, it's
   refused with a standard bay 0 and a compact bay 1. Listed first, it has the other refused if bay 1
   is accessible. Of 100 lists taken at 14:00 from afternoons like the demo's, 32 were refused with all
   permit holders last, and 2 with all large cars first. This adds to the first review's question 1.
3. **Drivers take a one-way ramp down though a safer floor is just as near.** Take three floors like the
   demo's, with no accessible bays. The entrance is on floor 1, ramps run both ways to floor 2, and one
   runs down to floor 0, which has the exit. Send 200 large cars 30 s apart, to stay all day. 56 go down
   for the 8 compact bays and give up there, and floor 2 stays empty. With a ramp back up, all park.
   Should a floor with a way back come before the lower of two?
4. **Bays in sight beside the exit road lose drivers too.** README.md dwells on those out of sight. Make
   the demo's exit 6 long, with two bays at each of positions 0 to 3. In 100 afternoons of 250 visitors,
   45 gave up, each within 230 s of their 720, while the signs showed 45 spaces or more. Without those
   bays, none did. Should a driver turn for a bay that a car ahead will reach first?

### What else was tried, with no bug found
All of it was through C, against a release build.
- A known answer: a lone, patient driver in 189,000 random plans of up to four floors, with a usable
  bay and a way back from every turn. All parked. With a bay added out of sight beside the exit, 2,052
  left without parking. The seven that I read each had a floor in two parts, as in the first bug.
- 300 afternoons with parked cars gave the same visits, queues and misleadings on four threads at
  once, with every time moved up near UINT32_MAX, with zero reserves and a limit that's never reached,
  and with the caller's bays overwritten after the start.
- Memory stayed flat over those runs and 20,000 refusals. `garage_TRY` catches a bad bay kind, and the
  next run is right. The header builds as C++.
- Two-way grids, helixes with crossovers, and `sight` from 0 to 65,535. A start with 40,000 parked
  cars takes 0.3 s, and a run in which 5,000 are all ready at 0 takes 0.1 s.
