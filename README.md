# pour
A library that plans the pour of a tall concrete wall, for a planning program in C. You give it the wall's sections, its ties, each mix's setting curves and the deliveries. It places each truckload in layers, as early as the ties allow, and returns the tie loads, the pauses, and the seams where a layer set before it was covered. It can also work out the deliveries for you, as an order for the plant.

Its answers are only as good as the curves, and don't replace a formwork design. NOTES.md lists what the model assumes. It has these limits:
- The vibrator counts as loosening every layer within its reach, even one that has set. So loads are overstated where the layer below is really hard, as on a second day's pour.
- A section that ends below its neighbor needs a lid. An open step would spill.
- For deliveries that you give, nothing checks that a truck is back before its next load is mixed.

## Build it and try it

    stet build --lib c pour.stet -o dist/c
    cc -O2 -iquote dist/c hosts/c/planner.c dist/c/libpour.a -pthread -o dist/planner
    dist/planner 3            # concrete at 3 °C needs six pauses
    dist/planner 32           # at 32 °C it needs none, but a late truck leaves a seam
    dist/planner --order 3    # what to order at 3 °C, and its pour sheet

To ship it, write `stet release` for `stet build`. That proves the claims first, and until then the header lists them as not proved.

## Call it
This builds in the same way. Lengths are in millimeters, volumes in cubic millimeters, loads in newtons and times in seconds. A truckload of cubic millimeters overflows an `int`, so convert it with `pour_from_liters`. dist/c/pour.h describes the types, and gives each field's range.

```c
#include "pour.h"
#include <stdio.h>

#define ONE(item) {.data = &(item), .size = 1}

int main(void) {
  pour_Section wall = {.bottom = 0, .top = 2000, .length = 4000, .thickness = 250};
  pour_Tie tie = {.bottom = 0, .top = 2000, .width = 1000, .capacity = 42500};

  // At 20 °C, this mix goes from a liquid to no sideways pressure in 4 hours.
  pour_StiffeningPoint stiff = {.age = 4 * 3600, .share = 0};
  pour_WarmthPoint mild = {.temperature = 20, .pace = 1000};
  pour_Mix mix = {.unit_weight = 25000, .stiffening = ONE(stiff), .warmth = ONE(mild),
                  .workable_for = 90 * 60, .sets_after = 4 * 3600};
  pour_Delivery delivery = {.truck = 7, .mix = 0, .volume = pour_from_liters(2000),
                            .temperature = 20, .mixed_at = 0, .arrives_at = 20 * 60};

  pour_Job job = {.sections = ONE(wall), .ties = ONE(tie), .mixes = ONE(mix),
                  .deliveries = ONE(delivery),
                  .crew = {.max_layer_depth = 1000, .pump_rate = 10000, .vibrator_reach = 0}};

  pour_PlanOrProblem plan;
  if (pour_TRY(NULL, plan = pour_Plan_new(&job)) != pour_RETURNED) return 1;
  if (plan.kind == pour_PlanOrProblem_failed) return 1;

  pour_PauseSlice pauses = pour_Plan_pauses(&plan.ok);
  for (size_t at = 0; at < pauses.size; at++) {
    printf("Wait %g minutes\n", (pauses.data[at].until - pauses.data[at].from) / 60.0);  // 48
  }

  pour_drop_Plan(&plan.ok);
}
```

| Call | It returns |
|-|-|
| `pour_Plan_ending` | The first of these that applies: the form is `full`, a tie `halted` the pour, too little was ordered (`out_of_concrete`), or enough was and some was `sent_back`. That names the first delivery to take any back, by its position in the job's list |
| `pour_Plan_layers` | Each layer's truck, mixing time, volume, heights and times |
| `pour_Plan_pauses` | Each wait, and the tie that needs it |
| `pour_Plan_seams` | Each joint whose lower layer had already set |
| `pour_Plan_peaks` | Each tie's greatest load |
| `pour_Plan_loads_at` | Each tie's load at any time. Free it with `pour_drop_IntList` |
| `pour_Plan_leftovers` | What each truck takes back, and why |
| `pour_Plan_unfilled` | The room that's left in the form |

Slices last until their plan is dropped. A plan only holds for its own times and temperatures, so make a new one when a truck comes early, late or cold. **Move a late truck down the list,** behind those that will now arrive before it. Deliveries are poured as they're listed, so a load that's already on site would wait for it, and could go back as too old.

The crew's `changeover` is the time that it takes one truck to pull out and the next to back up to the pump, from 0 to 100,000,000 seconds. It's 0 if you leave it out, as above, and `.changeover = 300` allows five minutes. A layer can't start until that long after a layer from another delivery has ended, even if both came in the same truck. It runs whether or not the next truck has arrived, so one that comes late enough loses no time. It isn't listed as a pause, but the concrete goes on aging, so it can shorten a pause, leave a seam or send a load back as too old.

A job that doesn't make sense, such as one with a band of wall that no tie holds, fails with a `pour_Problem`, which `pour_describe` puts into words. A number outside its range stops the call, and `pour_stopped()` says why. **Without `pour_TRY`, that aborts the program.**

A wall of 1,000 layers and 10,000 ties takes about 2 seconds and 14 MB. The time grows faster than the layers do, so 10,000 of them take over a minute.

## Work out an order
`pour_Order_new` takes a job and a supply, and adds loads until the form is full. Each is mixed as early as it can be without waiting on site to start, so it arrives no sooner than the changeover ends. Of the sizes that will go in, it's the largest that leaves no seam under it, or the largest of all if they all do. Loads are chosen one at a time, so **an order may fall short where one with a seam would have filled the form.** NOTES.md has the exact rules.

The job's own deliveries come first, so to reorder in mid-pour, list those that are already mixed. A canceled one can stay in the list with a volume of 0. **Also set `opens_at` to the present time, if that's later than the plant's opening.** The library doesn't know what time it is, and could otherwise ask for a load in the past. If the plant has closed by then, the supply is refused.

```c
#include "pour.h"
#include <stdio.h>

#define ONE(item) {.data = &(item), .size = 1}

int main(void) {
  pour_Section wall = {.bottom = 0, .top = 2000, .length = 4000, .thickness = 250};
  pour_Tie tie = {.bottom = 0, .top = 2000, .width = 1000, .capacity = 42500};
  pour_StiffeningPoint stiff = {.age = 4 * 3600, .share = 0};
  pour_WarmthPoint mild = {.temperature = 20, .pace = 1000};
  pour_Mix mix = {.unit_weight = 25000, .stiffening = ONE(stiff), .warmth = ONE(mild),
                  .workable_for = 90 * 60, .sets_after = 4 * 3600};
  pour_Job job = {.sections = ONE(wall), .ties = ONE(tie), .mixes = ONE(mix),
                  .crew = {.max_layer_depth = 1000, .pump_rate = 10000, .vibrator_reach = 0}};

  int64_t trucks[] = {7, 8};
  pour_Supply supply = {.mix = 0, .temperature = 20, .trucks = {.data = trucks, .size = 2},
                        .truck_volume = pour_from_liters(1000), .step = pour_from_liters(250),
                        .drive = 10 * 60, .return_trip = 15 * 60,
                        .opens_at = 0, .closes_at = 10 * 3600, .gap = 2 * 60};

  pour_OrderOrProblem order;
  if (pour_TRY(NULL, order = pour_Order_new(&job, &supply)) != pour_RETURNED) return 1;
  if (order.kind == pour_OrderOrProblem_failed) return 1;
  if (pour_Order_ending(&order.ok).kind != pour_OrderEnding_complete) puts("This falls short!");

  pour_LoadSlice loads = pour_Order_loads(&order.ok);
  for (size_t at = 0; at < loads.size; at++) {
    pour_Delivery load = loads.data[at].delivery;
    printf("Mix %g liters at minute %g\n", load.volume / 1e6, load.mixed_at / 60.0);  // 0 and 54
  }

  pour_drop_Order(&order.ok);
}
```

| Call | It returns |
|-|-|
| `pour_Order_loads` | Each load's `delivery`, and in `held_by`, what keeps it from being mixed a second sooner: the `pump` with its changeover, a `truck`, the `plant` or a `tie`. The slice lasts until the order is dropped |
| `pour_Order_ending` | The first of these that applies: the order is `complete`, the plant `closed` too soon for another load, a load of one step would be `too_old` whatever the ties could take, or a tie `halted` it. The loads so far are kept |
| `pour_Order_plan` | The plan of the job with the loads after its own deliveries. Call it as `pour_Order_plan(&order.ok, &plan)`, and free that copy with `pour_drop_Plan` |

A supply that doesn't make sense fails with a `pour_Problem`, as a job does. A number outside these ranges stops the call:

| Field | Range |
|-|-|
| `step` | At least 1 mm³ |
| `truck_volume` | Not negative. It's refused unless it's from 1 to 1,000 steps |
| `drive`, `return_trip`, `gap` | 0 to 100,000,000 s |
| `opens_at`, `closes_at` | Within 99,900,000,000 s of 0, so Unix time will do |
| `mix`, `temperature`, `trucks` | As for a delivery: a position in the job's mixes, −100 to 100 °C, and any numbers |

An order's time grows with the steps to a truck, the number of ties, the layers and the square of the loads. These are for walls where most sizes have to be tried, because the ties can't take the larger ones or they'd leave a seam:

| Loads | Ties | Steps to a truck | Seconds |
|-|-|-|-|
| 100 | 100 | 32 | 0.1 |
| 100 | 100 | 1,000 | 2 |
| 100 | 1,000 | 1,000 | 8 |
| 100 | 10,000 | 1,000 | 50 |
| 1,000 | 1,000 | 32 | 7 |

Tall ties cost more too: if all 100 hold the whole of a wall of 200 layers, the first of those orders can take up to 3 seconds.

The points on a stiffening curve count for little. A 9 m wall of 24 loads, with 104 ties and 800 steps to a truck, takes about 2 seconds with a point every hour, and 3 with one every second for a day.

## What's proved
If its numbers are in range, a job or a supply is refused just when it breaks a condition in src/validity.stet. Making a plan, reading its tie loads and working out an order can't overflow, crash or loop forever, though a large enough job could run out of memory.

These hold for every plan that's returned, as long as the pour keeps to the plan's times.
- **No tie is overloaded,** at any second during or after the pour. A load is what src/physics.stet defines from the supplied curves, and `pour_Plan_loads_at` returns exactly that.
- **A peak is the greatest load that its tie takes at any second,** and its layer is the one whose start first brings that load.
- **No concrete lies at a height that no tie holds.** Whether the ties also cover the wall's length isn't checked.
- **Every layer keeps its truck and its mixing time.** It ages and sets at the pace that the warmth curve gives for its truck's temperature.
- **Volumes add up exactly.** Each delivery equals its layers plus its leftover, each layer's top is where the concrete so far comes up to, and the layers never add up to more than the form holds.
- **A seam is flagged wherever the lower layer had set when the next was started, and nowhere else.** Even the thinnest layer counts as covering the one below.
- **No pause is longer than a tie needs.** Starting its layer at any second of the pause would overload the tie that it names. A pause begins when the truck is there, the pump is free and any changeover is over. A layer with no pause starts at that moment.
- **No layer starts sooner than the changeover** after any layer from another delivery has ended.
- **A truck is only sent away if its next layer can't go in.** Either the form is full, or that layer can't be finished while it's workable, or it would overload the named tie at every second when it could start.
- The unfilled room is the form's volume less what was placed. A plan ends as full just when no room is left.
- A plan that isn't full ends as halted just when a truck was sent away for a tie, and no later one placed a layer.
- **You're never told that the concrete ran out if you ordered enough.** A plan that's neither full nor halted ends as out of concrete just when the deliveries add up to less than the form holds. Otherwise it ends as sent back, and names the first delivery that took any concrete back.
- Deliveries are poured in the order that they're listed. Each pause and seam is listed once, from the bottom up.
- **The vibrator loosens every layer within its reach, whether or not it has set,** and no other. Concrete pushes like a liquid for as long as it's being pumped or vibrated.
- No layer is empty or deeper than the crew's limit, and each takes as long as the pump needs for its volume.
- No layer starts before its truck arrives or the last layer ends, and none ends after its concrete stops being workable.

Pauses and halts are judged one layer at a time, so the plan isn't proved to be the best one. Thinner layers, another order of trucks or a later start for an earlier layer might avoid them.

These hold for every order that's returned. Here a load is a truckload that the order adds. The job's own deliveries are taken as given, so they may still wait, go back, or clash over a truck or the plant.
- **The order's plan is the one that `pour_Plan_new` gives** for the job with the loads added at the end, so all of the above holds for it.
- **Each load starts on arrival and all goes in,** though it may pause between layers. The one that fills the form may have less than a step left over.
- **No load is mixed before its truck is back** from every earlier trip, whether that was for the order or for one of the job's own deliveries. A delivery with no concrete isn't a trip.
- **No load is mixed when the plant can't mix it:** before opening, after closing, or sooner than the gap after any earlier delivery with concrete in it was mixed.
- Each load is a whole number of steps that fits in one of the supply's trucks. It has the supply's mix and temperature, and arrives one drive after it's mixed.
- **An order is complete just when it fills the form.** Its plan may still have seams.

This is proved of the step that chooses each load:
- **It only chooses a load that leaves a seam if every size that could be ordered would leave one,** and only gives up if no size could be. Each size is taken at the time that the library works out for it. That this is its earliest, and that no size is wrongly ruled out as it's timed, are only tested.

Why an order falls short is only tested. Loads are chosen one at a time, so other sizes for the earlier ones might fill the form, finish sooner or avoid a later seam.

## What's only tested
- That whole plans match a slow model that tries every second (tests/model.tests).
- That an order has every load that it could, each of the size that the rules choose and as early as they allow, on the first truck that's back. The same goes for what holds each load back, and which ending an incomplete order gets. They all match a slow model that tries every size at every second (tests/order_model.tests).
- That a delivery with no concrete makes no difference to an order's loads or its ending. No claim compares two orders.
- That a changeover of 0 gives the answers that the library gave before it had one. The tests from then still run, and the models try each job both with and without one.
- That for the same deliveries, other setting times give the same tie loads, pauses and halts. No claim compares two plans.
- That a truckload goes into the fewest layers, of equal depth. The proofs only show that each layer follows the formula in src/rules.stet.
- Which problem a refusal names, and which tie is named when several would be overloaded.
- The C interface, `pour_from_liters`, the examples above, an order's speed and the sample planner (hosts/c/tests.c, hosts/c/speed_tests.c, hosts/c/planner_tests.c and test/hosts.sh).

The ranges of numbers from C are checked on every call.
