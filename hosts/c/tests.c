// Tests the library through its header. The answers are worked out by hand.

#include "pour.h"

#undef NDEBUG
#include <assert.h>
#include <string.h>

enum { hour = 3600 };
static const int64_t cubic_meter = 1000000000;

// It stiffens steadily until it sets at 4 hours.
static pour_StiffeningPoint stiff = {.age = 4 * hour, .share = 0};
static pour_WarmthPoint mild = {.temperature = 20, .pace = 1000};
static pour_Mix mix = {
    .unit_weight = 25000,
    .stiffening = {.data = &stiff, .size = 1},
    .warmth = {.data = &mild, .size = 1},
    .workable_for = 3 * hour,
    .sets_after = 4 * hour,
};

static pour_Delivery truckload(int64_t truck, int64_t cubic_meters, int64_t time) {
  return (pour_Delivery){
      .truck = truck,
      .volume = cubic_meters * cubic_meter,
      .temperature = 20,
      .mixed_at = time,
      .arrives_at = time,
  };
}

// A wall 3 m tall, whose layers are a meter deep, hold a cubic meter and take 6 minutes to pump.
// Each call resets the arrays that the job points to.
static pour_Job small_job(void) {
  static pour_Section section;
  static pour_Tie ties[2];
  static pour_Delivery deliveries[2];

  section = (pour_Section){.top = 3000, .length = 4000, .thickness = 250};
  ties[0] = (pour_Tie){.top = 1000, .width = 1000, .capacity = 30000};
  ties[1] = (pour_Tie){.bottom = 1000, .top = 3000, .width = 1000, .capacity = 90000};
  deliveries[0] = truckload(7, 2, 0);
  deliveries[1] = truckload(9, 2, 5 * hour);
  return (pour_Job){
      .sections = {.data = &section, .size = 1},
      .ties = {.data = ties, .size = 2},
      .mixes = {.data = &mix, .size = 1},
      .deliveries = {.data = deliveries, .size = 2},
      .crew = {.max_layer_depth = 1000, .pump_rate = 10000},
  };
}

static pour_Plan plan_of(const pour_Job *job) {
  pour_PlanOrProblem result = pour_Plan_new(job);
  assert(result.kind == pour_PlanOrProblem_ok);
  return result.ok;
}

static bool is_described_as(pour_Problem problem, const char *words) {
  pour_Text why = pour_describe(&problem);
  bool is_same = why.size == strlen(words) && memcmp(why.data, words, why.size) == 0;
  pour_drop_Text(&why);
  return is_same;
}

static void a_plan_has_its_layers_pauses_seams_and_leftovers(void) {
  pour_Job job = small_job();
  pour_Plan plan = plan_of(&job);
  assert(pour_Plan_ending(&plan).kind == pour_Ending_full);

  pour_LayerSlice layers = pour_Plan_layers(&plan);
  assert(layers.size == 3);
  assert(layers.data[1].truck == 7 && layers.data[1].mixed_at == 0);
  assert(layers.data[2].truck == 9 && layers.data[2].mixed_at == 5 * hour);

  pour_PauseSlice pauses = pour_Plan_pauses(&plan);
  assert(pauses.size == 1 && pauses.data[0].from == 360 && pauses.data[0].until == 3240);

  pour_SeamSlice seams = pour_Plan_seams(&plan);
  assert(seams.size == 1 && seams.data[0].height == 2000 && seams.data[0].set_at == 4 * hour);

  pour_Leftover left = pour_Plan_leftovers(&plan).data[1];
  assert(left.volume == cubic_meter && left.reason.kind == pour_Departure_form_full);

  pour_Peak peak = pour_Plan_peaks(&plan).data[0];
  assert(peak.load == 30000 && peak.layer.is_some && peak.layer.value == 1);
  pour_drop_Plan(&plan);
}

static void a_plan_is_unaffected_by_later_changes_to_its_job(void) {
  pour_Job job = small_job();
  pour_Plan plan = plan_of(&job);
  job.ties.data[0].width = 1;

  pour_IntList loads = pour_Plan_loads_at(&plan, 0);
  assert(loads.size == 2 && loads.data[0] == 12500 && loads.data[1] == 0);
  pour_drop_IntList(&loads);
  pour_drop_Plan(&plan);
}

static void a_weak_tie_halts_the_pour(void) {
  pour_Job job = small_job();
  job.ties.data[1].capacity = 12499;

  pour_Plan plan = plan_of(&job);
  pour_Ending ending = pour_Plan_ending(&plan);
  assert(ending.kind == pour_Ending_halted && ending.halted == 1);
  assert(pour_Plan_unfilled(&plan) == 2 * cubic_meter);
  pour_drop_Plan(&plan);
}

_Static_assert(pour_Ending_full == 0 && pour_Ending_out_of_concrete == 1 &&
                   pour_Ending_halted == 2 && pour_Ending_sent_back == 3,
               "callers rely on the endings' numbers");

static void a_stale_load_is_sent_back_unless_too_little_was_ordered(void) {
  pour_Job job = small_job();
  job.deliveries.data[1].mixed_at = 0;

  pour_Plan plan = plan_of(&job);
  pour_Ending ending = pour_Plan_ending(&plan);
  assert(ending.kind == pour_Ending_sent_back && ending.sent_back == 1);
  pour_drop_Plan(&plan);

  job.deliveries.data[1].volume = cubic_meter - 1;
  plan = plan_of(&job);
  assert(pour_Plan_ending(&plan).kind == pour_Ending_out_of_concrete);
  pour_drop_Plan(&plan);
}

// The delivery book keeps its liters in an int, as a caller's is likely to.
static void a_full_truckload_given_in_liters_is_all_accounted_for(void) {
  volatile int liters = 6000;
  pour_Job job = small_job();
  job.deliveries.size = 1;
  job.deliveries.data[0].volume = pour_from_liters(liters);

  pour_Plan plan = plan_of(&job);
  assert(pour_Plan_ending(&plan).kind == pour_Ending_full);
  assert(pour_Plan_leftovers(&plan).data[0].volume == 3 * cubic_meter);
  pour_drop_Plan(&plan);
}

static void a_bad_job_is_refused_with_a_reason(void) {
  pour_Job job = small_job();
  job.ties.size = 1;

  pour_PlanOrProblem result = pour_Plan_new(&job);
  assert(result.kind == pour_PlanOrProblem_failed);
  assert(result.failed.kind == pour_Problem_gap_in_ties && result.failed.gap_in_ties == 1000);

  assert(is_described_as(result.failed, "no tie holds the form just above 1000 mm"));
}

static void a_number_out_of_range_stops_just_the_call(void) {
  pour_Job job = small_job();
  job.deliveries.data[0].volume = -1;
  assert(pour_TRY(NULL, pour_Plan_new(&job)) != pour_RETURNED);
  assert(strstr(pour_stopped(), "Volume") != NULL);

  job.deliveries.data[0].volume = pour_from_liters(-1);
  assert(pour_TRY(NULL, pour_Plan_new(&job)) != pour_RETURNED);
}

// Returns when the second of two trucks that come together starts.
static int64_t second_start(pour_Job job) {
  job.ties.data[0].capacity = 90000;
  job.deliveries.data[0] = truckload(7, 1, 0);
  job.deliveries.data[1] = truckload(9, 1, 0);

  pour_Plan plan = plan_of(&job);
  pour_LayerSlice layers = pour_Plan_layers(&plan);
  assert(layers.size == 2 && pour_Plan_pauses(&plan).size == 0);
  int64_t start = layers.data[1].starts_at;
  pour_drop_Plan(&plan);
  return start;
}

static void the_next_truck_waits_for_a_changeover_unless_it_is_left_out(void) {
  pour_Job job = small_job();
  assert(second_start(job) == 360);

  job.crew.changeover = 300;
  assert(second_start(job) == 660);
}

// A wall 100 m tall, 100 m long and a meter thick, with a tie for each square meter.
static void a_huge_wall_is_filled_within_its_ties(void) {
  enum { tie_count = 10000, truck_count = 1000 };
  static pour_Tie ties[tie_count];
  static pour_Delivery deliveries[truck_count];

  for (int at = 0; at < tie_count; at++) {
    int bottom = at / 100 * 1000;
    ties[at] = (pour_Tie){.bottom = bottom, .top = bottom + 1000, .width = 1000, .capacity = 62000};
  }

  // They come twenty at a time, so the pour has to be slowed down.
  for (int at = 0; at < truck_count; at++) deliveries[at] = truckload(at, 10, at / 20 * hour);

  pour_Section section = {.top = 100000, .length = 100000, .thickness = 1000};
  pour_Plan plan = plan_of(&(pour_Job){
      .sections = {.data = &section, .size = 1},
      .ties = {.data = ties, .size = tie_count},
      .mixes = {.data = &mix, .size = 1},
      .deliveries = {.data = deliveries, .size = truck_count},
      .crew = {.max_layer_depth = 500, .pump_rate = 1000000, .vibrator_reach = 150},
  });

  assert(pour_Plan_ending(&plan).kind == pour_Ending_full);
  assert(pour_Plan_layers(&plan).size == truck_count);
  assert(pour_Plan_pauses(&plan).size > 0 && pour_Plan_seams(&plan).size == 0);
  for (int at = 0; at < tie_count; at++) assert(pour_Plan_peaks(&plan).data[at].load <= 62000);
  pour_drop_Plan(&plan);
}

// One truck, which holds two of the small job's layers.
static pour_Supply small_supply(void) {
  static int64_t truck = 5;
  return (pour_Supply){
      .temperature = 20,
      .trucks = {.data = &truck, .size = 1},
      .truck_volume = 2 * cubic_meter,
      .step = cubic_meter / 4,
      .drive = 600,
      .return_trip = 900,
      .closes_at = 10 * hour,
  };
}

static void an_order_follows_the_jobs_deliveries_and_its_plan_outlives_it(void) {
  pour_Job job = small_job();
  job.deliveries.size = 1;
  job.deliveries.data[0].volume = cubic_meter;
  pour_Supply supply = small_supply();

  pour_OrderOrProblem order = pour_Order_new(&job, &supply);
  assert(order.kind == pour_OrderOrProblem_ok);
  assert(pour_Order_ending(&order.ok).kind == pour_OrderEnding_complete);
  assert(job.deliveries.size == 1);

  pour_LoadSlice loads = pour_Order_loads(&order.ok);
  assert(loads.size == 1);
  pour_Load load = loads.data[0];
  assert(load.delivery.truck == 5 && load.delivery.volume == 2 * cubic_meter);
  assert(load.delivery.mixed_at == 2640 && load.delivery.arrives_at == 3240);
  assert(load.held_by.kind == pour_Constraint_tie && load.held_by.tie == 0);

  pour_Plan plan;
  pour_Order_plan(&order.ok, &plan);
  pour_drop_Order(&order.ok);

  pour_LayerSlice layers = pour_Plan_layers(&plan);
  assert(layers.size == 3 && layers.data[1].delivery == 1 && layers.data[1].starts_at == 3240);
  pour_drop_Plan(&plan);
}

_Static_assert(pour_Problem_arrives_before_mixed == 10, "callers rely on the problems' numbers");

static void a_bad_supply_is_refused_with_a_reason_or_stops_the_call(void) {
  pour_Job job = small_job();
  pour_Supply supply = small_supply();
  supply.step = 1;

  pour_OrderOrProblem result = pour_Order_new(&job, &supply);
  assert(result.kind == pour_OrderOrProblem_failed);
  assert(result.failed.kind == pour_Problem_truck_too_large);

  assert(is_described_as(result.failed, "a truck holds more than 1000 steps"));

  supply.step = 0;
  assert(pour_TRY(NULL, pour_Order_new(&job, &supply)) != pour_RETURNED);
  assert(strstr(pour_stopped(), "Step") != NULL);
}

static void a_changeover_out_of_range_stops_a_plan_or_an_order(void) {
  pour_Job job = small_job();
  pour_Supply supply = small_supply();
  int64_t changeovers[] = {-1, 100000001};
  for (int at = 0; at < 2; at++) {
    job.crew.changeover = changeovers[at];
    assert(pour_TRY(NULL, pour_Plan_new(&job)) != pour_RETURNED);
    assert(strstr(pour_stopped(), "Seconds") != NULL);
    assert(pour_TRY(NULL, pour_Order_new(&job, &supply)) != pour_RETURNED);
    assert(strstr(pour_stopped(), "Seconds") != NULL);
  }

  job.crew.changeover = 100000000;
  pour_Plan plan = plan_of(&job);
  assert(pour_Plan_leftovers(&plan).data[1].reason.kind == pour_Departure_too_old);
  pour_drop_Plan(&plan);
}

int main(void) {
  a_plan_has_its_layers_pauses_seams_and_leftovers();
  a_plan_is_unaffected_by_later_changes_to_its_job();
  a_weak_tie_halts_the_pour();
  a_stale_load_is_sent_back_unless_too_little_was_ordered();
  a_full_truckload_given_in_liters_is_all_accounted_for();
  a_bad_job_is_refused_with_a_reason();
  a_number_out_of_range_stops_just_the_call();
  the_next_truck_waits_for_a_changeover_unless_it_is_left_out();
  a_huge_wall_is_filled_within_its_ties();
  an_order_follows_the_jobs_deliveries_and_its_plan_outlives_it();
  a_bad_supply_is_refused_with_a_reason_or_stops_the_call();
  a_changeover_out_of_range_stops_a_plan_or_an_order();
}
