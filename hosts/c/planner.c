// A small planning tool. It describes a three-floor garage and an afternoon's visitors, draws the
// garage at the start of visiting hours, and prints what the library found. Then it runs the same
// afternoon with each cure, and compares them.
//
// Usage: planner [VISITORS]
#include <inttypes.h>
#include <stdio.h>
#include <stdlib.h>
#include <string.h>
#include "garage.h"

enum { MINUTE = 60, HOUR = 60 * MINUTE, VISITING_STARTS = 14 * HOUR };
enum { FLOORS = 3, AISLES = 2, AISLE_LENGTH = 20 };

static garage_Junction junctions[2 + 2 * FLOORS];
static garage_Lane lanes[2 + FLOORS * (AISLES + 3)];
static garage_Bay bays[FLOORS * AISLES * AISLE_LENGTH * 2];
static int64_t aisles[FLOORS][AISLES];

static int64_t add_junction(garage_Plan *plan, int64_t floor) {
  plan->junctions.data[plan->junctions.size] = (garage_Junction){.floor = floor};
  return plan->junctions.size++;
}

static int64_t add_lane(garage_Plan *plan, int64_t from, int64_t to, uint16_t length) {
  plan->lanes.data[plan->lanes.size] = (garage_Lane){.from = from, .to = to, .length = length};
  return plan->lanes.size++;
}

// Each spot has a bay on either side, so a bay's index is even on the left and odd on the right.
// The ground floor's first bays are accessible, and the last of every aisle are compact.
static void add_bays(garage_Plan *plan, int64_t aisle, int floor) {
  for (int position = 0; position < AISLE_LENGTH; position++) {
    garage_Bay bay = {.spot = {aisle, position}, .kind = garage_BayKind_standard};
    if (floor == 0 && position < 3) bay.kind = garage_BayKind_accessible;
    if (position >= AISLE_LENGTH - 2) bay.kind = garage_BayKind_compact;
    plan->bays.data[plan->bays.size++] = bay;
    plan->bays.data[plan->bays.size++] = bay;
  }
}

// Each floor's aisles run west to east, and a lane leads back. The ramps begin at the east end.
static garage_Plan describe_garage(void) {
  garage_Plan plan = {
    .junctions = {.data = junctions}, .lanes = {.data = lanes}, .bays = {.data = bays},
  };
  int64_t west[FLOORS], east[FLOORS];
  for (int floor = 0; floor < FLOORS; floor++) {
    west[floor] = add_junction(&plan, floor);
    east[floor] = add_junction(&plan, floor);
    for (int row = 0; row < AISLES; row++) {
      aisles[floor][row] = add_lane(&plan, west[floor], east[floor], AISLE_LENGTH);
      add_bays(&plan, aisles[floor][row], floor);
    }
    add_lane(&plan, east[floor], west[floor], AISLE_LENGTH);
    if (floor > 0) {
      add_lane(&plan, east[floor - 1], west[floor], 8);
      add_lane(&plan, east[floor], east[floor - 1], 8);
    }
  }
  plan.entrance = add_lane(&plan, add_junction(&plan, 0), west[0], 3);
  plan.exit = add_lane(&plan, east[0], add_junction(&plan, 0), 3);
  return plan;
}

// The same numbers on every machine, which rand() wouldn't give.
static uint32_t random_below(uint32_t limit) {
  static uint64_t state = 1;
  state = state * 6364136223846793005u + 1442695040888963407u;
  return (uint32_t)(state >> 33) % limit;
}

// Outpatients come in the hours before visiting starts, and visitors in the last 40 minutes.
static garage_Arrival random_arrival(void) {
  garage_Arrival arrival = {.street_patience = 15 * MINUTE, .search_patience = 12 * MINUTE};
  arrival.car.has_permit = random_below(100) < 6;
  arrival.car.is_large = random_below(100) < 30;
  arrival.stay = 45 * MINUTE + random_below(2 * HOUR);
  if (random_below(100) < 60) {
    arrival.at = VISITING_STARTS - 3 * HOUR + random_below(3 * HOUR);
    arrival.due = arrival.at + 20 * MINUTE;
  } else {
    arrival.at = VISITING_STARTS - 43 * MINUTE + random_below(40 * MINUTE);
    arrival.due = VISITING_STARTS;
  }
  return arrival;
}

static void print_time(const char *before, int64_t time, const char *after) {
  printf("%s%02" PRId64 ":%02" PRId64 "%s", before, time / HOUR, time / MINUTE % 60, after);
}

static void draw_aisle(const garage_Plan *plan, garage_PlaceSlice places, int64_t aisle) {
  char sides[2][AISLE_LENGTH], road[AISLE_LENGTH];
  memset(road, ' ', sizeof road);
  for (size_t index = 0; index < plan->bays.size; index++) {
    garage_Bay bay = plan->bays.data[index];
    if (bay.spot.lane == aisle) sides[index % 2][bay.spot.position] = ".ca"[bay.kind];
  }

  for (size_t car = 0; car < places.size; car++) {
    garage_Place place = places.data[car];
    int64_t bay;
    char in_road = 0;
    switch (place.kind) {
      case garage_Place_driving:
        if (place.driving.lane == aisle) road[place.driving.position] = '>';
        continue;
      case garage_Place_pulling_in: bay = place.pulling_in, in_road = 'P'; break;
      case garage_Place_backing_out: bay = place.backing_out, in_road = 'R'; break;
      case garage_Place_parked: bay = place.parked; break;
      default: continue;
    }
    garage_Spot spot = plan->bays.data[bay].spot;
    if (spot.lane != aisle) continue;
    sides[bay % 2][spot.position] = '#';
    if (in_road) road[spot.position] = in_road;
  }
  printf("  |%.*s|\n", AISLE_LENGTH, sides[0]);
  printf("   %.*s\n", AISLE_LENGTH, road);
  printf("  |%.*s|\n", AISLE_LENGTH, sides[1]);
}

static void draw(const garage_Plan *plan, const garage_Garage *garage) {
  garage_Summary summary = garage_Garage_summary(garage);
  print_time("At ", summary.now, ", ");
  printf("%" PRId64 " cars are inside and %" PRId64 " are in the street.\n", summary.cars_inside,
         summary.cars_in_street);
  puts("# taken   . c a vacant (standard, compact, accessible)   > driving  P parking  R reversing");

  for (int floor = FLOORS - 1; floor >= 0; floor--) {
    garage_FloorSign sign = garage_Garage_floor_signs(garage).data[floor];
    printf("\nFloor %d: the sign shows %" PRId64 ", and %" PRId64 " accessible\n", floor,
           sign.general, sign.accessible);
    for (int row = 0; row < AISLES; row++) {
      draw_aisle(plan, garage_Garage_places(garage), aisles[floor][row]);
    }
  }
}

static void report(const garage_Garage *garage) {
  garage_Summary summary = garage_Garage_summary(garage);
  printf("\n%" PRId64 " parked, and %" PRId64 " of them were late. ", summary.parked,
         summary.parked_late);
  printf("%" PRId64 " gave up inside, and %" PRId64 " in the street.\n", summary.gave_up,
         summary.drove_away);

  if (summary.search_times.is_some) {
    garage_SearchTimes times = summary.search_times.value;
    printf("Searches: median %" PRId64 " s, 90th percentile %" PRId64 " s, longest %" PRId64 " s.\n",
           times.median, times.percentile_90, times.longest);
  }

  garage_StreetQueueSlice queues = garage_Garage_street_queues(garage);
  for (size_t index = 0; index < queues.size; index++) {
    garage_StreetQueue queue = queues.data[index];
    if (queue.longest < 5) continue;
    print_time("Street queue from ", queue.began_at, "");
    print_time(" to ", queue.ended_at.value, "");
    printf(", of up to %" PRId64 " cars.\n", queue.longest);
  }

  garage_MisledSlice misled = garage_Garage_misled(garage);
  printf("Signs misled a driver %zu times.\n", misled.size);
  for (size_t index = 0; index < misled.size && index < 3; index++) {
    garage_Misled occasion = misled.data[index];
    print_time("  At ", occasion.promise.read_at, ", ");
    printf("floor %" PRId64 " showed %" PRId64 " to visitor %" PRId64 ", but %s.\n",
           occasion.promise.floor, occasion.promise.spaces, occasion.visitor,
           occasion.cause == garage_Cause_taken ? "others got there first" : "the car didn't fit");
  }
}

// Starts the afternoon, or says why it can't and exits.
static garage_Garage start(const garage_Plan *plan, garage_ArrivalSlice arrivals,
                           garage_Cures cures) {
  garage_Settings settings = garage_default_settings();
  garage_GarageOrRefusal made = garage_Garage_with_cures(plan, arrivals, &settings, &cures);
  if (made.kind == garage_GarageOrRefusal_ok) return made.ok;

  garage_Text message = garage_Refusal_message(&made.failed);
  fprintf(stderr, "planner: %.*s\n", (int)message.size, message.data);
  garage_drop_Text(&message);
  exit(1);
}

static void print_row(const char *name, garage_Summary summary) {
  printf("%-20s%6" PRId64 "%8" PRId64 "%8" PRId64 "%8" PRId64 "%12" PRId64, name, summary.parked,
         summary.times_misled, summary.gave_up, summary.drove_away, summary.needlessly_turned_away);
  if (summary.times_to_park.is_some) {
    garage_SearchTimes times = summary.times_to_park.value;
    printf("%8" PRId64 "%6" PRId64 "%9" PRId64, times.median, times.percentile_90, times.longest);
  }
  putchar('\n');
}

static void compare_cures(const garage_Plan *plan, garage_ArrivalSlice arrivals) {
  uint32_t reserves[FLOORS] = {4, 4, 4};
  struct {
    const char *name;
    garage_Cures cures;
  } trials[] = {
    {"No cure", {0}},
    {"Allow for searchers", {.signs_allow_for_searchers = true}},
    {"Reserve 4 a floor", {.reserves = {reserves, FLOORS, 0}}},
    {"Limit of 228 cars", {.limit = {.is_some = true, .value = 228}}},
  };

  puts("\n                             Times    Gave   Drove     Of them      Seconds to park");
  puts("                    Parked  misled      up    away  needlessly  median  90th  longest");
  for (size_t index = 0; index < sizeof trials / sizeof *trials; index++) {
    garage_Garage garage = start(plan, arrivals, trials[index].cures);
    garage_Garage_run_to_end(&garage);
    print_row(trials[index].name, garage_Garage_summary(&garage));
    garage_drop_Garage(&garage);
  }
}

int main(int argc, char **argv) {
  char *rest = "";
  long count = argc > 1 ? strtol(argv[1], &rest, 10) : 400;
  if (argc > 2 || count < 1 || *rest) {
    fputs("Usage: planner [VISITORS]\n", stderr);
    return 2;
  }

  garage_Arrival *arrivals = calloc(count, sizeof *arrivals);
  if (!arrivals) {
    perror("planner");
    return 1;
  }
  for (long index = 0; index < count; index++) arrivals[index] = random_arrival();

  garage_Plan plan = describe_garage();
  garage_ArrivalSlice afternoon = {arrivals, count};
  garage_Garage garage = start(&plan, afternoon, (garage_Cures){0});
  garage_Garage_run_until(&garage, VISITING_STARTS);
  draw(&plan, &garage);
  garage_Garage_run_to_end(&garage);
  report(&garage);
  garage_drop_Garage(&garage);

  compare_cures(&plan, afternoon);
  free(arrivals);
}
