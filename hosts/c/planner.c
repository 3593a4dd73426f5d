// Prints the pour sheet for a wall 6 m tall. Give the concrete's temperature in °C, or it's 20.
// With --order, it works out the deliveries too, and first prints them for the plant.

#include "pour.h"

#include <inttypes.h>
#include <stdio.h>
#include <stdlib.h>
#include <string.h>

#define COUNT(array) (sizeof(array) / sizeof *(array))
#define LIST(array) {.data = (array), .size = COUNT(array)}

enum { minute = 60, hour = 3600, tie_rows = 8, tie_spacing = 750, drive = 25 * minute };

static void print_time(int64_t time) {
  printf("%02d:%02d:%02d", (int)(time / hour), (int)(time / minute % 60), (int)(time % 60));
}

static double cubic_meters(int64_t volume) { return (double)volume / pour_from_liters(1000); }

static void print_timeline(const pour_Plan *plan) {
  pour_LayerSlice layers = pour_Plan_layers(plan);
  pour_PauseSlice pauses = pour_Plan_pauses(plan);
  pour_SeamSlice seams = pour_Plan_seams(plan);
  size_t next_pause = 0, next_seam = 0;

  for (int64_t at = 0; at < (int64_t)layers.size; at++) {
    if (next_pause < pauses.size && pauses.data[next_pause].before_layer == at) {
      pour_Pause pause = pauses.data[next_pause++];
      print_time(pause.from);
      printf("  PAUSE %.1f min for tie %" PRId64 "\n", (pause.until - pause.from) / 60.0, pause.tie);
    }

    if (next_seam < seams.size && seams.data[next_seam].upper_layer == at) {
      pour_Seam seam = seams.data[next_seam++];
      print_time(seam.set_at);
      printf("  SEAM at %" PRId64 " mm, which sets %.1f min before it's covered\n", seam.height,
             (seam.covered_at - seam.set_at) / 60.0);
    }

    pour_Layer layer = layers.data[at];
    print_time(layer.starts_at);
    printf("  fill to %4" PRId64 " mm with %.2f m3 from truck %" PRId64 ", mixed ", layer.top,
           cubic_meters(layer.volume), layer.truck);
    print_time(layer.mixed_at);
    putchar('\n');
  }
}

static void print_ending(const pour_Job *job, const pour_Plan *plan) {
  pour_Ending ending = pour_Plan_ending(plan);
  double unfilled = cubic_meters(pour_Plan_unfilled(plan));
  switch (ending.kind) {
  case pour_Ending_full:
    puts("The form is full.");
    break;
  case pour_Ending_out_of_concrete:
    printf("The concrete runs out %.2f m3 short.\n", unfilled);
    break;
  case pour_Ending_halted:
    printf("HALT %.2f m3 short, or tie %" PRId64 " would be overloaded.\n", unfilled, ending.halted);
    break;
  case pour_Ending_sent_back:
    printf("The wall is %.2f m3 short, though enough was ordered. Truck %" PRId64
           " was the first to take concrete back.\n",
           unfilled, job->deliveries.data[ending.sent_back].truck);
    break;
  }
}

static void print_leftovers(const pour_Job *job, const pour_Plan *plan) {
  static const char *const reasons[] = {
      [pour_Departure_form_full] = "the form is full",
      [pour_Departure_too_old] = "it's too old",
      [pour_Departure_would_overload] = "it can't wait for the ties",
  };

  pour_LeftoverSlice leftovers = pour_Plan_leftovers(plan);
  for (size_t at = 0; at < leftovers.size; at++) {
    pour_Leftover left = leftovers.data[at];
    if (left.reason.kind == pour_Departure_emptied) continue;
    printf("Truck %" PRId64 " takes back %.2f m3, as %s.\n", job->deliveries.data[at].truck,
           cubic_meters(left.volume), reasons[left.reason.kind]);
  }
}

static void print_ties(const pour_Job *job, const pour_Plan *plan) {
  pour_PeakSlice peaks = pour_Plan_peaks(plan);
  puts("\nPeak loads:");
  for (size_t at = peaks.size; at-- > 0;) {
    pour_Tie tie = job->ties.data[at];
    int64_t load = peaks.data[at].load;
    printf("tie %zu  %4" PRId64 "-%4" PRId64 " mm  [%-20.*s] %.1f of %.1f kN\n", at, tie.bottom,
           tie.top, (int)(20 * load / tie.capacity), "####################", load / 1000.0,
           tie.capacity / 1000.0);
  }
}

static void print_plan(const pour_Job *job, const pour_Plan *plan) {
  print_timeline(plan);
  print_ending(job, plan);
  print_leftovers(job, plan);
  print_ties(job, plan);
}

static int report_stop(void) {
  fprintf(stderr, "%s\n", pour_stopped());
  return 1;
}

static int report_problem(const pour_Problem *problem) {
  pour_Text why = pour_describe(problem);
  fprintf(stderr, "%.*s\n", (int)why.size, why.data);
  pour_drop_Text(&why);
  return 1;
}

static int print_sheet(const pour_Job *job) {
  // Without pour_TRY, a number that's outside its range would abort the program.
  pour_PlanOrProblem result;
  if (pour_TRY(NULL, result = pour_Plan_new(job)) != pour_RETURNED) return report_stop();
  if (result.kind == pour_PlanOrProblem_failed) return report_problem(&result.failed);

  print_plan(job, &result.ok);
  pour_drop_Plan(&result.ok);
  return 0;
}

static void print_loads(const pour_Supply *supply, pour_LoadSlice loads) {
  static const char *const constraints[] = {
      [pour_Constraint_pump] = "the pump",
      [pour_Constraint_truck] = "a truck",
      [pour_Constraint_plant] = "the plant",
  };

  int64_t total = 0;
  for (size_t at = 0; at < loads.size; at++) total += loads.data[at].delivery.volume;
  printf("Order %.2f m3 of mix %" PRId64 " at %" PRId64 " C:\n", cubic_meters(total), supply->mix,
         supply->temperature);

  for (size_t at = 0; at < loads.size; at++) {
    pour_Load load = loads.data[at];
    print_time(load.delivery.mixed_at);
    printf("  mix %.2f m3 for truck %" PRId64 ", on site ", cubic_meters(load.delivery.volume),
           load.delivery.truck);
    print_time(load.delivery.arrives_at);
    if (load.held_by.kind == pour_Constraint_tie) {
      printf(" (no sooner, for tie %" PRId64 ")\n", load.held_by.tie);
    } else {
      printf(" (no sooner, for %s)\n", constraints[load.held_by.kind]);
    }
  }
}

static void print_order_ending(pour_OrderEnding ending) {
  switch (ending.kind) {
  case pour_OrderEnding_complete:
    puts("The order is complete.");
    break;
  case pour_OrderEnding_closed:
    puts("INCOMPLETE: the plant closes too soon for another load.");
    break;
  case pour_OrderEnding_too_old:
    puts("INCOMPLETE: even the smallest load would be too old to place.");
    break;
  case pour_OrderEnding_halted:
    printf("INCOMPLETE: tie %" PRId64 " stops even the smallest load.\n", ending.halted);
    break;
  }
}

// Prints an order and its pour sheet, for a job that has no deliveries of its own.
static int print_order(const pour_Job *job, const pour_Supply *supply) {
  pour_OrderOrProblem result;
  if (pour_TRY(NULL, result = pour_Order_new(job, supply)) != pour_RETURNED) return report_stop();
  if (result.kind == pour_OrderOrProblem_failed) return report_problem(&result.failed);

  pour_LoadSlice loads = pour_Order_loads(&result.ok);
  print_loads(supply, loads);
  print_order_ending(pour_Order_ending(&result.ok));

  // The plan refers to the loads by their positions as deliveries.
  pour_Delivery *deliveries = calloc(loads.size, sizeof *deliveries);
  if (deliveries == NULL && loads.size > 0) abort();
  for (size_t at = 0; at < loads.size; at++) deliveries[at] = loads.data[at].delivery;
  pour_Job ordered = *job;
  ordered.deliveries = (pour_DeliveryList){.data = deliveries, .size = loads.size};

  pour_Plan plan;
  pour_Order_plan(&result.ok, &plan);
  puts("\nPour sheet:");
  print_plan(&ordered, &plan);

  pour_drop_Plan(&plan);
  free(deliveries);
  pour_drop_Order(&result.ok);
  return 0;
}

static int plan_wall(int64_t temperature, bool wants_order) {
  pour_Section sections[] = {
      {.bottom = 0, .top = 3000, .length = 18000, .thickness = 400},
      {.bottom = 3000, .top = 6000, .length = 18000, .thickness = 300},
  };

  // The ties in a row are alike, so one stands for them all.
  pour_Tie ties[tie_rows];
  for (int row = 0; row < tie_rows; row++) {
    ties[row] = (pour_Tie){
        .bottom = row * tie_spacing, .top = (row + 1) * tie_spacing, .width = 1200, .capacity = 60000};
  }

  // These curves are made up. Real ones come from tests of the mix.
  pour_StiffeningPoint stiffening[] = {
      {.age = 20 * minute, .share = 900},
      {.age = 90 * minute, .share = 400},
      {.age = 3 * hour, .share = 100},
  };
  pour_WarmthPoint warmth[] = {
      {.temperature = 2, .pace = 350},
      {.temperature = 20, .pace = 1000},
      {.temperature = 35, .pace = 1900},
  };
  pour_Mix mixes[] = {{
      .unit_weight = 24000,
      .stiffening = LIST(stiffening),
      .warmth = LIST(warmth),
      .workable_for = 90 * minute,
      .sets_after = 3 * hour,
  }};

  pour_Job job = {
      .sections = LIST(sections),
      .ties = LIST(ties),
      .mixes = LIST(mixes),
      .crew = {.max_layer_depth = 600, .pump_rate = 40000, .vibrator_reach = 150},
  };

  int64_t trucks[] = {41, 42, 43, 44};
  pour_Supply supply = {
      .mix = 0,
      .temperature = temperature,
      .trucks = LIST(trucks),
      .truck_volume = pour_from_liters(8000),
      .step = pour_from_liters(250),
      .drive = drive,
      .return_trip = 35 * minute,
      .opens_at = 7 * hour - drive,
      .closes_at = 16 * hour,
      .gap = 5 * minute,
  };
  if (wants_order) return print_order(&job, &supply);

  // Four trucks come close together, and the first returns with a last load.
  int minutes_after_seven[] = {0, 15, 30, 45, 150};
  pour_Delivery deliveries[COUNT(minutes_after_seven)];
  for (size_t at = 0; at < COUNT(deliveries); at++) {
    int64_t arrival = 7 * hour + minutes_after_seven[at] * minute;
    deliveries[at] = (pour_Delivery){
        .truck = 41 + at % 4,
        .mix = 0,
        .volume = pour_from_liters(8000),
        .temperature = temperature,
        .mixed_at = arrival - drive,
        .arrives_at = arrival,
    };
  }

  job.deliveries = (pour_DeliveryList)LIST(deliveries);
  return print_sheet(&job);
}

int main(int argc, char **argv) {
  bool wants_order = argc > 1 && strcmp(argv[1], "--order") == 0;
  int next = wants_order ? 2 : 1;
  if (argc == next) return plan_wall(20, wants_order);

  char *end;
  long temperature = strtol(argv[next], &end, 10);
  if (argc > next + 1 || end == argv[next] || *end != '\0') {
    fputs("usage: planner [--order] [CELSIUS]\n", stderr);
    return 2;
  }

  return plan_wall(temperature, wants_order);
}
