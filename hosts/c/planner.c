// Prints the pour sheet for a wall 6 m tall. Give the concrete's temperature in °C, or it's 20.

#include "pour.h"

#include <inttypes.h>
#include <stdio.h>
#include <stdlib.h>

#define COUNT(array) (sizeof(array) / sizeof *(array))
#define LIST(array) {.data = (array), .size = COUNT(array)}

enum { minute = 60, hour = 3600, tie_rows = 8, tie_spacing = 750, drive = 25 * minute };

static void print_time(int64_t time) {
  printf("%02d:%02d:%02d", (int)(time / hour), (int)(time / minute % 60), (int)(time % 60));
}

static double cubic_meters(int64_t volume) { return (double)volume / pour_from_liters(1000); }

static void print_timeline(const pour_Plan *plan) {
  pour_LayerSlice layers = pour_Plan_layers(plan);
  pour_PauseSlice pauses = pour_Plan_pauses(plan);
  pour_SeamSlice seams = pour_Plan_seams(plan);
  size_t next_pause = 0, next_seam = 0;

  for (int64_t at = 0; at < (int64_t)layers.size; at++) {
    if (next_pause < pauses.size && pauses.data[next_pause].before_layer == at) {
      pour_Pause pause = pauses.data[next_pause++];
      print_time(pause.from);
      printf("  PAUSE %.1f min for tie %" PRId64 "\n", (pause.until - pause.from) / 60.0, pause.tie);
    }

    if (next_seam < seams.size && seams.data[next_seam].upper_layer == at) {
      pour_Seam seam = seams.data[next_seam++];
      print_time(seam.set_at);
      printf("  SEAM at %" PRId64 " mm, which sets %.1f min before it's covered\n", seam.height,
             (seam.covered_at - seam.set_at) / 60.0);
    }

    pour_Layer layer = layers.data[at];
    print_time(layer.starts_at);
    printf("  fill to %4" PRId64 " mm with %.2f m3 from truck %" PRId64 ", mixed ", layer.top,
           cubic_meters(layer.volume), layer.truck);
    print_time(layer.mixed_at);
    putchar('\n');
  }
}

static void print_ending(const pour_Job *job, const pour_Plan *plan) {
  pour_Ending ending = pour_Plan_ending(plan);
  double unfilled = cubic_meters(pour_Plan_unfilled(plan));
  switch (ending.kind) {
  case pour_Ending_full:
    puts("The form is full.");
    break;
  case pour_Ending_out_of_concrete:
    printf("The concrete runs out %.2f m3 short.\n", unfilled);
    break;
  case pour_Ending_halted:
    printf("HALT %.2f m3 short, or tie %" PRId64 " would be overloaded.\n", unfilled, ending.halted);
    break;
  case pour_Ending_sent_back:
    printf("The wall is %.2f m3 short, though enough was ordered. Truck %" PRId64
           " was the first to take concrete back.\n",
           unfilled, job->deliveries.data[ending.sent_back].truck);
    break;
  }
}

static void print_leftovers(const pour_Job *job, const pour_Plan *plan) {
  static const char *const reasons[] = {
      [pour_Departure_form_full] = "the form is full",
      [pour_Departure_too_old] = "it's too old",
      [pour_Departure_would_overload] = "it can't wait for the ties",
  };

  pour_LeftoverSlice leftovers = pour_Plan_leftovers(plan);
  for (size_t at = 0; at < leftovers.size; at++) {
    pour_Leftover left = leftovers.data[at];
    if (left.reason.kind == pour_Departure_emptied) continue;
    printf("Truck %" PRId64 " takes back %.2f m3, as %s.\n", job->deliveries.data[at].truck,
           cubic_meters(left.volume), reasons[left.reason.kind]);
  }
}

static void print_ties(const pour_Job *job, const pour_Plan *plan) {
  pour_PeakSlice peaks = pour_Plan_peaks(plan);
  puts("\nPeak loads:");
  for (size_t at = peaks.size; at-- > 0;) {
    pour_Tie tie = job->ties.data[at];
    int64_t load = peaks.data[at].load;
    printf("tie %zu  %4" PRId64 "-%4" PRId64 " mm  [%-20.*s] %.1f of %.1f kN\n", at, tie.bottom,
           tie.top, (int)(20 * load / tie.capacity), "####################", load / 1000.0,
           tie.capacity / 1000.0);
  }
}

static int print_sheet(const pour_Job *job) {
  // Without pour_TRY, a number that's outside its range would abort the program.
  pour_PlanOrProblem result;
  if (pour_TRY(NULL, result = pour_Plan_new(job)) != pour_RETURNED) {
    fprintf(stderr, "%s\n", pour_stopped());
    return 1;
  }

  if (result.kind == pour_PlanOrProblem_failed) {
    pour_Text why = pour_describe(&result.failed);
    fprintf(stderr, "%.*s\n", (int)why.size, why.data);
    pour_drop_Text(&why);
    return 1;
  }

  print_timeline(&result.ok);
  print_ending(job, &result.ok);
  print_leftovers(job, &result.ok);
  print_ties(job, &result.ok);
  pour_drop_Plan(&result.ok);
  return 0;
}

static int plan_wall(int64_t temperature) {
  pour_Section sections[] = {
      {.bottom = 0, .top = 3000, .length = 18000, .thickness = 400},
      {.bottom = 3000, .top = 6000, .length = 18000, .thickness = 300},
  };

  // The ties in a row are alike, so one stands for them all.
  pour_Tie ties[tie_rows];
  for (int row = 0; row < tie_rows; row++) {
    ties[row] = (pour_Tie){
        .bottom = row * tie_spacing, .top = (row + 1) * tie_spacing, .width = 1200, .capacity = 60000};
  }

  // These curves are made up. Real ones come from tests of the mix.
  pour_StiffeningPoint stiffening[] = {
      {.age = 20 * minute, .share = 900},
      {.age = 90 * minute, .share = 400},
      {.age = 3 * hour, .share = 100},
  };
  pour_WarmthPoint warmth[] = {
      {.temperature = 2, .pace = 350},
      {.temperature = 20, .pace = 1000},
      {.temperature = 35, .pace = 1900},
  };
  pour_Mix mixes[] = {{
      .unit_weight = 24000,
      .stiffening = LIST(stiffening),
      .warmth = LIST(warmth),
      .workable_for = 90 * minute,
      .sets_after = 3 * hour,
  }};

  // Four trucks come close together, and the first returns with a last load.
  int minutes_after_seven[] = {0, 15, 30, 45, 150};
  pour_Delivery deliveries[COUNT(minutes_after_seven)];
  for (size_t at = 0; at < COUNT(deliveries); at++) {
    int64_t arrival = 7 * hour + minutes_after_seven[at] * minute;
    deliveries[at] = (pour_Delivery){
        .truck = 41 + at % 4,
        .mix = 0,
        .volume = pour_from_liters(8000),
        .temperature = temperature,
        .mixed_at = arrival - drive,
        .arrives_at = arrival,
    };
  }

  return print_sheet(&(pour_Job){
      .sections = LIST(sections),
      .ties = LIST(ties),
      .mixes = LIST(mixes),
      .deliveries = LIST(deliveries),
      .crew = {.max_layer_depth = 600, .pump_rate = 40000, .vibrator_reach = 150},
  });
}

int main(int argc, char **argv) {
  if (argc == 1) return plan_wall(20);

  char *end;
  long temperature = strtol(argv[1], &end, 10);
  if (argc > 2 || end == argv[1] || *end != '\0') {
    fputs("usage: planner [CELSIUS]\n", stderr);
    return 2;
  }

  return plan_wall(temperature);
}
