// Prints the sample planner's sheets for what its own wall never has: a load that goes back, and
// each way that an order can fall short.

#define main planner_main
#include "planner.c"
#undef main

int main(void) {
  pour_Section sections[] = {{.top = 2000, .length = 4000, .thickness = 250}};
  pour_Tie ties[] = {{.top = 2000, .width = 1000, .capacity = 50000}};
  pour_WarmthPoint warmth[] = {{.temperature = 20, .pace = 1000}};
  pour_Mix mixes[] = {
      {.unit_weight = 25000, .warmth = LIST(warmth), .workable_for = hour, .sets_after = 4 * hour},
  };
  pour_Delivery deliveries[] = {
      {.truck = 7, .volume = pour_from_liters(1500), .temperature = 20},
      {.truck = 9, .volume = pour_from_liters(1000), .temperature = 20, .arrives_at = 2 * hour},
  };

  pour_Job job = {
      .sections = LIST(sections),
      .ties = LIST(ties),
      .mixes = LIST(mixes),
      .deliveries = LIST(deliveries),
      .crew = {.max_layer_depth = 1000, .pump_rate = 10000},
  };
  int status = print_sheet(&job);

  int64_t trucks[] = {7};
  pour_Supply supply = {
      .temperature = 20,
      .trucks = LIST(trucks),
      .truck_volume = pour_from_liters(1000),
      .step = pour_from_liters(250),
  };
  job.deliveries.size = 0;
  status |= print_order(&job, &supply);

  ties[0].capacity = 1;
  status |= print_order(&job, &supply);

  supply.drive = hour;
  return status | print_order(&job, &supply);
}
