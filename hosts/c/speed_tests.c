// Times orders that have many loads, or whose stiffening curves have many points, as a logger's do.

#include "pour.h"

#undef NDEBUG
#include <assert.h>
#include <math.h>
#include <stdio.h>
#include <stdlib.h>
#include <time.h>

enum { hour = 3600, day = 24 * hour };

static pour_WarmthPoint mild = {.temperature = 20, .pace = 1000};

// A wall 9 m tall, with up to 13 columns of ties, and a point on its curve every so many seconds.
// Each call resets the arrays that the job points to.
static pour_Job logged_wall(int interval, int columns) {
  static pour_Section section = {.top = 9000, .length = 15000, .thickness = 450};
  static pour_Tie ties[13 * 8];
  static pour_StiffeningPoint curve[day];
  static pour_Mix mix;

  for (int at = 0; at < columns * 8; at++) {
    int foot = at % 8 * 1200, width = 1140 + 5 * (at / 8);
    ties[at] = (pour_Tie){.bottom = foot, .top = foot + 1200, .width = width, .capacity = 75000};
  }

  for (int at = 0; at < day / interval; at++) {
    int age = (at + 1) * interval;
    curve[at] = (pour_StiffeningPoint){.age = age, .share = 200 + (int)(800 * exp(-age / 20000.0))};
  }

  mix = (pour_Mix){
      .unit_weight = 24000,
      .stiffening = {.data = curve, .size = day / interval},
      .warmth = {.data = &mild, .size = 1},
      .workable_for = hour,
      .sets_after = 16000,
  };

  return (pour_Job){
      .sections = {.data = &section, .size = 1},
      .ties = {.data = ties, .size = columns * 8},
      .mixes = {.data = &mix, .size = 1},
      .crew = {.max_layer_depth = 150,
               .pump_rate = 60000,
               .vibrator_reach = 100,
               .changeover = 120},
  };
}

static pour_Supply three_trucks(int step_liters) {
  static int64_t trucks[] = {1, 2, 3};
  return (pour_Supply){
      .temperature = 20,
      .trucks = {.data = trucks, .size = 3},
      .truck_volume = pour_from_liters(8000),
      .step = pour_from_liters(step_liters),
      .drive = 2100,
      .return_trip = 1200,
      .opens_at = 6 * hour,
      .closes_at = day,
  };
}

// `seconds` is the processor's time, so other work on the machine doesn't count.
typedef struct {
  pour_Order order;
  double seconds;
} TimedOrder;

static TimedOrder timed_order(pour_Job job, pour_Supply supply) {
  clock_t start = clock();
  pour_OrderOrProblem result = pour_Order_new(&job, &supply);
  assert(result.kind == pour_OrderOrProblem_ok);
  return (TimedOrder){result.ok, (double)(clock() - start) / CLOCKS_PER_SEC};
}

// The ties only allow four steps at a time, so each load is found after 28 larger sizes have failed.
static void an_order_of_a_hundred_loads_takes_under_a_second(void) {
  static pour_Tie ties[100];
  for (int row = 0; row < 100; row++) {
    ties[row] =
        (pour_Tie){.bottom = row * 1000, .top = (row + 1) * 1000, .width = 1000, .capacity = 15000};
  }

  pour_Section section = {.top = 100000, .length = 4000, .thickness = 250};
  pour_StiffeningPoint stiff = {.age = 4 * hour, .share = 0};
  pour_Mix mix = {
      .unit_weight = 25000,
      .stiffening = {.data = &stiff, .size = 1},
      .warmth = {.data = &mild, .size = 1},
      .workable_for = 5400,
      .sets_after = 4 * hour,
  };

  pour_Job job = {
      .sections = {.data = &section, .size = 1},
      .ties = {.data = ties, .size = 100},
      .mixes = {.data = &mix, .size = 1},
      .crew = {.max_layer_depth = 500, .pump_rate = 10000},
  };

  int64_t truck = 5;
  pour_Supply supply = {
      .temperature = 20,
      .trucks = {.data = &truck, .size = 1},
      .truck_volume = pour_from_liters(8000),
      .step = pour_from_liters(250),
      .drive = 600,
      .return_trip = 900,
      .closes_at = 1000 * hour,
  };

  TimedOrder timed = timed_order(job, supply);
  assert(timed.seconds < 1);
  assert(pour_Order_ending(&timed.order).kind == pour_OrderEnding_complete);
  assert(pour_Order_loads(&timed.order).size == 100);
  pour_drop_Order(&timed.order);
}

static bool is_load(pour_Load load, int liters, int mixed_at) {
  return load.delivery.volume == pour_from_liters(liters) && load.delivery.mixed_at == mixed_at;
}

static void an_order_with_a_loggers_curve_takes_under_ten_seconds(void) {
  struct {
    int interval, columns, step, loads, third_liters, last_liters, last_mixed_at;
  } cases[] = {
      {10, 13, 10, 24, 4110, 310, 74172},
      {1, 13, 250, 24, 4000, 1250, 73197},
      {1, 1, 10, 23, 4950, 890, 69966},
  };

  for (int at = 0; at < 3; at++) {
    pour_Job job = logged_wall(cases[at].interval, cases[at].columns);
    TimedOrder timed = timed_order(job, three_trucks(cases[at].step));
    fprintf(stderr, "logger's curve %d: %.2f s\n", at, timed.seconds);

    pour_LoadSlice loads = pour_Order_loads(&timed.order);
    assert(loads.size == (size_t)cases[at].loads);
    assert(is_load(loads.data[2], cases[at].third_liters, 22803));
    assert(is_load(loads.data[loads.size - 1], cases[at].last_liters, cases[at].last_mixed_at));
    assert(pour_Order_ending(&timed.order).kind == pour_OrderEnding_complete);

    pour_Plan plan;
    pour_Order_plan(&timed.order, &plan);
    assert(pour_Plan_seams(&plan).size == 0);
    assert(timed.seconds < 10);
    pour_drop_Plan(&plan);
    pour_drop_Order(&timed.order);
  }
}

// Returns the same curve, with a point for every second of its first three days. Each call resets
// the array that it points to.
static pour_StiffeningPointList at_every_second(pour_StiffeningPointList curve) {
  static pour_StiffeningPoint points[3 * day];

  pour_StiffeningPoint before = {.age = 0, .share = 1000};
  size_t next = 0;
  for (int age = 1; age <= 3 * day; age++) {
    int64_t share = before.share;
    if (next < curve.size) {
      pour_StiffeningPoint after = curve.data[next];
      share -= (before.share - after.share) * (age - before.age) / (after.age - before.age);
      if (age == after.age) before = curve.data[next++];
    }

    points[age - 1] = (pour_StiffeningPoint){.age = age, .share = share};
  }

  return (pour_StiffeningPointList){.data = points, .size = 3 * day};
}

// Each order is worked out with a curve of four points, and again with a quarter of a million. The
// second may take a little longer, to check the curves and to keep a copy of them.
static void more_points_on_the_same_curve_change_no_load_and_add_little_time(void) {
  for (unsigned seed = 1; seed <= 8; seed++) {
    srand(seed);
    pour_StiffeningPoint curve[4], point = {.age = 0, .share = 1000};
    for (int at = 0; at < 4; at++) {
      point.age += 1 + rand() % (4 * hour);
      point.share -= rand() % 250;
      curve[at] = point;
    }

    // The order only uses the first mix.
    pour_Job job = logged_wall(hour, 1 + rand() % 3);
    pour_Mix mixes[2] = {job.mixes.data[0], job.mixes.data[0]};
    pour_StiffeningPointList sparse = {.data = curve, .size = 4};
    mixes[0].stiffening = mixes[1].stiffening = sparse;
    job.mixes = (pour_MixList){.data = mixes, .size = 2};
    job.crew.vibrator_reach = rand() % 2 * 100;

    pour_Supply supply = three_trucks(20 + rand() % 30);
    supply.closes_at = (12 + rand() % 24) * hour;

    TimedOrder few = timed_order(job, supply);
    mixes[0].stiffening = mixes[1].stiffening = at_every_second(sparse);
    TimedOrder many = timed_order(job, supply);
    fprintf(stderr, "seed %u: %.2f s with few points, %.2f s with many\n", seed, few.seconds,
            many.seconds);

    pour_LoadSlice expected = pour_Order_loads(&few.order), loads = pour_Order_loads(&many.order);
    assert(loads.size == expected.size && loads.size > 1);
    for (size_t at = 0; at < loads.size; at++) {
      assert(loads.data[at].delivery.volume == expected.data[at].delivery.volume);
      assert(loads.data[at].delivery.mixed_at == expected.data[at].delivery.mixed_at);
    }

    assert(pour_Order_ending(&many.order).kind == pour_Order_ending(&few.order).kind);
    assert(many.seconds < 4 * few.seconds + 0.5);
    pour_drop_Order(&few.order);
    pour_drop_Order(&many.order);
  }
}

int main(void) {
  an_order_of_a_hundred_loads_takes_under_a_second();
  more_points_on_the_same_curve_change_no_load_and_add_little_time();
  an_order_with_a_loggers_curve_takes_under_ten_seconds();
}
