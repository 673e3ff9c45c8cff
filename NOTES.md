# Notes

## Open questions
The spec is a short brief, so these were decided here. The owner may want them otherwise.

- **When has a sign misled someone?** Here, when it showed room on a floor, the driver set out for
  that floor and then gave up on it, and none of the spaces that it counted was left for their car.
  A driver who overlooks a space that's still there wasn't misled.
- **What does a sign count?** Here, each bay that has no car fully in it, as bay sensors would. It
  has no delay, and knows nothing of the cars that are on their way.
- **Does the barrier let cars into a full garage?** Here it opens whenever the signs show room for
  the first car in the street, even if cars inside will get there first, and not otherwise.
- **Which bay types are there?** The spec names only accessible bays. There are also standard ones,
  and compact ones that a large car can't use.
- **Is one entrance and one exit enough?** That's all that a plan can have.

## Rules that must always hold
1. A bay holds at most one car.
2. An accessible bay goes only to a driver with a permit.
3. Drivers choose from what they have seen. A vacancy that's out of sight reaches them only as a
   number on a sign.
4. The cars inside always equal entries minus exits.
5. Nobody drives through another car, so a car that parks or backs out holds up those behind it.
6. A sign is blamed only if it showed room, and none of that room was left for the driver.
7. Traffic never locks solid. Every visitor parks or gives up, and the garage empties in the end.
