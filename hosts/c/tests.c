// Tests the library through its C interface. The model's own tests are in the .tests files.
#include <stdio.h>
#include <stdlib.h>
#include <string.h>
#include "garage.h"

#define COUNT(array) (sizeof(array) / sizeof *(array))
#define LIST(array) {array, COUNT(array), 0}
#define EXPECT(condition) expect(condition, #condition, __LINE__)

static void expect(bool is_true, const char *text, int line) {
  if (is_true) return;
  fprintf(stderr, "tests.c:%d: expected %s\n", line, text);
  exit(1);
}

static bool is(garage_IntOrNone number, int64_t value) {
  return number.is_some && number.value == value;
}

// Lane 0 comes in, lane 1 is an aisle, lane 2 leads back to its start, and lane 3 goes out.
static garage_Junction junctions[] = {{0}, {0}, {0}, {0}};
static garage_Lane lanes[] = {
  {.from = 0, .to = 1, .length = 2},
  {.from = 1, .to = 2, .length = 8},
  {.from = 2, .to = 1, .length = 4},
  {.from = 2, .to = 3, .length = 2},
};
static garage_Bay bays[] = {
  {.spot = {.lane = 1, .position = 1}, .kind = garage_BayKind_accessible},
  {.spot = {.lane = 1, .position = 3}, .kind = garage_BayKind_standard},
};
static const garage_Plan loop = {
  .junctions = LIST(junctions), .lanes = LIST(lanes), .bays = LIST(bays), .entrance = 0, .exit = 3,
};

static garage_Arrival visitor(uint32_t at, bool has_permit) {
  return (garage_Arrival){
    .at = at, .car = {.has_permit = has_permit}, .due = 30, .stay = 1000,
    .street_patience = 2000, .search_patience = 100,
  };
}

static garage_Garage start(const garage_Plan *plan, const garage_Arrival *arrivals, size_t count) {
  garage_Settings settings = garage_default_settings();
  garage_ArrivalSlice slice = {arrivals, count};
  garage_GarageOrRefusal made = garage_Garage_new(plan, slice, &settings);
  EXPECT(made.kind == garage_GarageOrRefusal_ok);
  return made.ok;
}

static garage_Garage start_with(const garage_Cures *cures, const garage_Plan *plan,
                                const garage_Arrival *arrivals, size_t count) {
  garage_Settings settings = garage_default_settings();
  garage_ArrivalSlice slice = {arrivals, count};
  garage_GarageOrRefusal made = garage_Garage_with_cures(plan, slice, &settings, cures);
  EXPECT(made.kind == garage_GarageOrRefusal_ok);
  return made.ok;
}

static garage_Garage start_with_parked(garage_ParkedCarSlice parked, const garage_Cures *cures,
                                       const garage_Plan *plan, garage_ArrivalSlice arrivals) {
  garage_Settings settings = garage_default_settings();
  garage_GarageOrRefusal made =
      garage_Garage_with_parked_cars(plan, arrivals, &settings, cures, parked);
  EXPECT(made.kind == garage_GarageOrRefusal_ok);
  return made.ok;
}

static void test_only_a_permit_holder_gets_the_accessible_bay(void) {
  garage_Arrival arrivals[] = {visitor(0, false), visitor(6, true)};
  garage_Garage garage = start(&loop, arrivals, COUNT(arrivals));
  memset(arrivals, 0, sizeof arrivals);  // The library has its own copy.

  garage_Garage_run_until(&garage, 10);
  garage_PlaceSlice places = garage_Garage_places(&garage);
  EXPECT(places.size == 2);
  EXPECT(places.data[0].kind == garage_Place_pulling_in && places.data[0].pulling_in == 1);
  EXPECT(places.data[1].kind == garage_Place_driving && places.data[1].driving.lane == 1);

  garage_Garage_run_to_end(&garage);
  const garage_Visit *visits = garage_Garage_visits(&garage).data;
  EXPECT(is(visits[0].bay, 1) && is(visits[0].search_seconds, 10));
  EXPECT(is(visits[1].bay, 0) && is(visits[1].search_seconds, 6) && visits[1].left_at.is_some);
  garage_drop_Garage(&garage);
}

static void test_a_sign_counts_a_bay_that_is_being_taken(void) {
  garage_Arrival arrivals[] = {visitor(0, false), visitor(20, false), visitor(30, false)};
  garage_Garage garage = start(&loop, arrivals, COUNT(arrivals));

  garage_Garage_run_until(&garage, 20);
  EXPECT(garage_Garage_floor_signs(&garage).data[0].general == 1);
  garage_Garage_run_until(&garage, 60);
  EXPECT(garage_Garage_floor_signs(&garage).data[0].general == 0);

  garage_MisledSlice misled = garage_Garage_misled(&garage);
  EXPECT(misled.size == 1 && misled.data[0].visitor == 1);
  EXPECT(misled.data[0].promise.read_at == 20 && misled.data[0].cause == garage_Cause_taken);

  garage_StreetQueueSlice queues = garage_Garage_street_queues(&garage);
  EXPECT(queues.size == 1 && queues.data[0].began_at == 30 && !queues.data[0].ended_at.is_some);

  garage_Summary summary = garage_Garage_summary(&garage);
  EXPECT(summary.entries == 2 && summary.cars_inside == 2 && summary.cars_in_street == 1);

  garage_Garage_run_to_end(&garage);
  summary = garage_Garage_summary(&garage);
  EXPECT(summary.exits == 3 && summary.cars_inside == 0 && summary.gave_up == 1);
  EXPECT(summary.parked == 2 && summary.parked_late == 1);
  garage_drop_Garage(&garage);
}

// A caller's results depend on these, so a change to one should be deliberate.
static void test_the_default_settings(void) {
  garage_Settings settings = garage_default_settings();
  EXPECT(settings.seconds_per_length == 2 && settings.barrier_seconds == 6);
  EXPECT(settings.pull_in_seconds == 15 && settings.back_out_seconds == 20);
  EXPECT(settings.sight == 4 && settings.seed == 0);
}

// A tool may fill in every field by position, and then a new field would fail its build under
// -Wextra -Werror, as it would here.
static void test_a_tool_that_lists_every_field_still_builds(void) {
  garage_Settings settings = {2, 15, 20, 6, 4, 0};
  garage_Plan plan = {LIST(junctions), LIST(lanes), LIST(bays), 0, 3};
  garage_Arrival arrival = {0, {false, false}, 30, 1000, 2000, 100};
  garage_GarageOrRefusal made =
      garage_Garage_new(&plan, (garage_ArrivalSlice){&arrival, 1}, &settings);
  EXPECT(made.kind == garage_GarageOrRefusal_ok);
  EXPECT(garage_Refusal_bad_plan == 0 && garage_Refusal_no_driving_time == 1);
  EXPECT(garage_Refusal_bad_reserves == 2);

  garage_Garage_run_to_end(&made.ok);
  EXPECT(is(garage_Garage_visits(&made.ok).data[0].parked_at, 25));
  garage_drop_Garage(&made.ok);
}

static void test_a_day_with_no_visitors(void) {
  garage_Garage garage = start(&loop, NULL, 0);
  garage_Garage_run_until(&garage, INT64_MAX);
  garage_Garage_run_to_end(&garage);
  garage_Summary summary = garage_Garage_summary(&garage);
  EXPECT(summary.entries == 0 && !summary.search_times.is_some);
  garage_drop_Garage(&garage);
}

static void test_a_bad_plan_is_refused_with_a_message(void) {
  garage_Bay stray[] = {{.spot = {.lane = 1, .position = 8}}};
  garage_Plan plan = loop;
  plan.bays = (garage_BayList)LIST(stray);
  garage_Settings settings = garage_default_settings();

  garage_GarageOrRefusal made = garage_Garage_new(&plan, (garage_ArrivalSlice){0}, &settings);
  EXPECT(made.kind == garage_GarageOrRefusal_failed);
  EXPECT(made.failed.kind == garage_Refusal_bad_plan);
  EXPECT(made.failed.bad_plan.kind == garage_BadPlan_bay_off_lane);

  const char *wanted = "bay 0 isn't beside any lane";
  garage_Text message = garage_Refusal_message(&made.failed);
  EXPECT(message.size == strlen(wanted) && memcmp(message.data, wanted, message.size) == 0);
  garage_drop_Text(&message);
}

static void test_an_exit_that_ends_where_the_entrance_begins_is_refused(void) {
  garage_Lane roads[] = {{0, 1, 2}, {1, 2, 8}, {2, 1, 4}, {2, 0, 2}};
  garage_Plan plan = loop;
  plan.lanes = (garage_LaneList)LIST(roads);
  garage_Settings settings = garage_default_settings();

  garage_GarageOrRefusal made = garage_Garage_new(&plan, (garage_ArrivalSlice){0}, &settings);
  EXPECT(made.kind == garage_GarageOrRefusal_failed);
  EXPECT(made.failed.kind == garage_Refusal_bad_plan);
  EXPECT(made.failed.bad_plan.kind == garage_BadPlan_lane_after_exit);
  EXPECT(made.failed.bad_plan.lane_after_exit == 0);
}

static void test_the_cures_work_together(void) {
  uint32_t reserves[] = {1};
  garage_Cures cures = {
    .signs_allow_for_searchers = true, .reserves = LIST(reserves), .limit = {true, 0},
  };
  garage_Arrival arrivals[] = {visitor(0, true), visitor(20, false)};
  garage_Garage garage = start_with(&cures, &loop, arrivals, COUNT(arrivals));
  reserves[0] = 0;  // The library has its own copy.

  garage_Garage_run_until(&garage, 0);
  garage_FloorSign sign = garage_Garage_floor_signs(&garage).data[0];
  EXPECT(sign.general == 0 && sign.accessible == 0);

  garage_Garage_run_to_end(&garage);
  const garage_Visit *visits = garage_Garage_visits(&garage).data;
  EXPECT(is(visits[0].seconds_to_park, 21) && visits[1].was_needlessly_turned_away);
  garage_Summary summary = garage_Garage_summary(&garage);
  EXPECT(summary.times_to_park.is_some && summary.times_to_park.value.longest == 21);
  EXPECT(summary.needlessly_turned_away == 1);
  garage_drop_Garage(&garage);
}

static void test_too_many_reserves_are_refused(void) {
  uint32_t reserves[] = {0, 0};
  garage_Cures cures = {.reserves = LIST(reserves)};
  garage_Settings settings = garage_default_settings();
  garage_GarageOrRefusal made =
      garage_Garage_with_cures(&loop, (garage_ArrivalSlice){0}, &settings, &cures);
  EXPECT(made.kind == garage_GarageOrRefusal_failed);
  EXPECT(made.failed.kind == garage_Refusal_bad_reserves);
}

static void test_a_run_starts_with_cars_already_parked(void) {
  garage_ParkedCar parked[] = {{.ready_at = 100}, {.car = {.has_permit = true}, .ready_at = 5000}};
  garage_Arrival arrival = visitor(0, false);
  garage_Garage garage = start_with_parked((garage_ParkedCarSlice){parked, COUNT(parked)},
                                           &(garage_Cures){0}, &loop,
                                           (garage_ArrivalSlice){&arrival, 1});
  memset(parked, 0, sizeof parked);  // The library has its own copy.

  // The first has no permit, so it passes over bay 0.
  garage_PlaceSlice places = garage_Garage_places(&garage);
  EXPECT(places.size == 3 && places.data[0].kind == garage_Place_outside);
  EXPECT(places.data[1].kind == garage_Place_parked && places.data[1].parked == 1);
  EXPECT(places.data[2].kind == garage_Place_parked && places.data[2].parked == 0);

  garage_Garage_run_to_end(&garage);
  const garage_Visit *visits = garage_Garage_visits(&garage).data;
  EXPECT(is(visits[0].entered_at, 120) && is(visits[1].left_at, 134));
  EXPECT(visits[1].stage == garage_Stage_parked && !visits[1].search_seconds.is_some);
  garage_Summary summary = garage_Garage_summary(&garage);
  EXPECT(summary.parked == 1 && summary.entries == 3 && summary.exits == 3 && summary.now == 5038);
  garage_drop_Garage(&garage);
}

static void test_a_parked_car_with_no_bay_is_refused(void) {
  garage_ParkedCar parked[] = {{.floor = 0}, {.floor = 0}};
  garage_Settings settings = garage_default_settings();
  garage_GarageOrRefusal made =
      garage_Garage_with_parked_cars(&loop, (garage_ArrivalSlice){0}, &settings, &(garage_Cures){0},
                                     (garage_ParkedCarSlice){parked, COUNT(parked)});
  EXPECT(made.kind == garage_GarageOrRefusal_failed);
  EXPECT(made.failed.kind == garage_Refusal_no_bay_for_parked_car);
  EXPECT(made.failed.no_bay_for_parked_car == 1);
}

// Ten floors of ten aisles, with 5,000 bays, and more visitors in a week than they can hold.
static garage_Summary run_a_crowded_week(garage_Cures cures, bool starts_full) {
  enum { FLOORS = 10, AISLES = 10, LENGTH = 25, BAYS = FLOORS * AISLES * LENGTH * 2 };
  enum { VISITORS = 70000, DAY = 24 * 3600 };
  static garage_Junction floors[2 * FLOORS + 2];
  static garage_Lane roads[FLOORS * (AISLES + 3)];
  static garage_Bay spaces[BAYS];
  static garage_Arrival arrivals[VISITORS];
  static garage_ParkedCar residents[BAYS];

  int lane = 0, bay = 0;
  for (int floor = 0; floor < FLOORS; floor++) {
    int west = 2 * floor, east = west + 1;
    floors[west].floor = floors[east].floor = floor;
    for (int aisle = 0; aisle < AISLES; aisle++, lane++) {
      roads[lane] = (garage_Lane){west, east, LENGTH};
      for (int index = 0; index < 2 * LENGTH; index++, bay++) {
        spaces[bay].spot = (garage_Spot){lane, index / 2};
        spaces[bay].kind = bay % 20 == 0 ? garage_BayKind_accessible : garage_BayKind_standard;
      }
    }
    roads[lane++] = (garage_Lane){east, west, LENGTH};
    roads[lane++] = floor ? (garage_Lane){east - 2, west, 8} : (garage_Lane){2 * FLOORS, west, 3};
    roads[lane++] = (garage_Lane){east, floor ? east - 2 : 2 * FLOORS + 1, 8};
  }
  for (int index = 0; index < VISITORS; index++) {
    uint32_t at = index % 7 * DAY + index / 7 * 6;
    arrivals[index] = (garage_Arrival){
      .at = at, .car = {.has_permit = index % 19 == 0}, .due = at + 900,
      .stay = 36000 + index % 1009 * 20, .street_patience = 1800, .search_patience = 1800,
    };
  }

  // Each floor's permit holders come first, and have to leave its standard bays for the rest.
  for (int index = 0; index < BAYS; index++) {
    residents[index] = (garage_ParkedCar){
      .floor = index % FLOORS, .car = {.has_permit = index < BAYS / 20},
      .ready_at = index % 1013 * 40,
    };
  }

  garage_Plan plan = {LIST(floors), LIST(roads), LIST(spaces), AISLES + 1, AISLES + 2};
  garage_ParkedCarSlice parked = {residents, starts_full ? BAYS : 0};
  garage_Garage garage =
      start_with_parked(parked, &cures, &plan, (garage_ArrivalSlice){arrivals, VISITORS});
  EXPECT(garage_Garage_summary(&garage).cars_inside == (int64_t)parked.size);
  int64_t most_inside = 0;
  for (int64_t now = 0; now < 7 * DAY; now += 3600) {
    garage_Garage_run_until(&garage, now);
    garage_Summary summary = garage_Garage_summary(&garage);
    EXPECT(summary.cars_inside == summary.entries - summary.exits);
    if (summary.cars_inside > most_inside) most_inside = summary.cars_inside;

    bool is_taken[BAYS] = {false};
    garage_PlaceSlice places = garage_Garage_places(&garage);
    for (size_t car = 0; car < places.size; car++) {
      if (places.data[car].kind != garage_Place_parked) continue;
      int64_t held = places.data[car].parked;
      EXPECT(!is_taken[held]);
      garage_Car given = car < VISITORS ? arrivals[car].car : residents[car - VISITORS].car;
      EXPECT(spaces[held].kind != garage_BayKind_accessible || given.has_permit);
      is_taken[held] = true;
    }
  }

  garage_Garage_run_to_end(&garage);
  garage_Summary summary = garage_Garage_summary(&garage);
  EXPECT(most_inside > BAYS * 9 / 10 && summary.cars_inside == 0);
  EXPECT(summary.parked + summary.gave_up + summary.drove_away == VISITORS);
  garage_drop_Garage(&garage);
  return summary;
}

static void test_a_crowded_week_in_a_large_garage(void) {
  garage_Summary summary = run_a_crowded_week((garage_Cures){0}, false);

  // These should change only with a rule in NOTES.md.
  EXPECT(summary.parked == 53060 && summary.gave_up == 9420 && summary.times_misled == 240372);
  EXPECT(summary.search_times.value.median == 721 && summary.now == 636880);
}

static void test_the_same_week_with_every_cure(void) {
  uint32_t reserves[] = {5, 5, 5, 5, 5, 5, 5, 5, 5, 5};
  garage_Summary summary = run_a_crowded_week((garage_Cures){
    .signs_allow_for_searchers = true, .reserves = LIST(reserves), .limit = {true, 4800},
  }, false);
  EXPECT(summary.gave_up < 100 && summary.times_misled < 100);
  EXPECT(summary.needlessly_turned_away > 0);
}

static void test_the_same_week_with_every_bay_taken_at_the_start(void) {
  garage_Summary summary = run_a_crowded_week((garage_Cures){.limit = {true, 4700}}, true);
  EXPECT(summary.exits == summary.parked + summary.gave_up + 5000);
}

int main(void) {
  test_only_a_permit_holder_gets_the_accessible_bay();
  test_a_sign_counts_a_bay_that_is_being_taken();
  test_the_default_settings();
  test_a_tool_that_lists_every_field_still_builds();
  test_a_day_with_no_visitors();
  test_a_bad_plan_is_refused_with_a_message();
  test_an_exit_that_ends_where_the_entrance_begins_is_refused();
  test_the_cures_work_together();
  test_too_many_reserves_are_refused();
  test_a_run_starts_with_cars_already_parked();
  test_a_parked_car_with_no_bay_is_refused();
  test_a_crowded_week_in_a_large_garage();
  test_the_same_week_with_every_cure();
  test_the_same_week_with_every_bay_taken_at_the_start();
  puts("The C tests passed.");
}
