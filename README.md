# pour
This library plans the pour of a tall concrete wall, for a planning program in C. You give it the wall's sections, its ties, each mix's setting curves and the deliveries. It places each truckload in layers, as early as the ties allow, and returns the tie loads, the pauses, and the seams where a layer set before it was covered. It can also work out the deliveries for you, as an order for the plant.

Its answers are only as good as the curves, and don't replace a formwork design, so read [its limits](#limits). NOTES.md has its exact rules, and AGENTS.md has a map of the code.

## Build it and try it
These commands build the library and a sample planner, and print three pour sheets.

    stet build --lib c pour.stet -o dist/c
    cc -O2 -iquote dist/c hosts/c/planner.c dist/c/libpour.a -pthread -o dist/planner
    dist/planner 3            # concrete at 3 °C needs six pauses
    dist/planner 32           # at 32 °C it needs none, but a late truck leaves a seam
    dist/planner --order 3    # what to order at 3 °C, and its pour sheet

The examples below build in the same way. To ship the library, write `stet release` for `stet build`, which proves its claims first.

## Plan a pour
Lengths are in millimeters, volumes in cubic millimeters, loads in newtons and times in seconds, so Unix time will do. A truckload's volume overflows an `int`, so convert it with `pour_from_liters`. The header, dist/c/pour.h, describes each field and gives its range.

This program plans one truckload, and prints `Wait 48 minutes`.

```c
#include "pour.h"
#include <stdio.h>

#define ONE(item) {.data = &(item), .size = 1}

int main(void) {
  pour_Section wall = {.bottom = 0, .top = 2000, .length = 4000, .thickness = 250};
  pour_Tie tie = {.bottom = 0, .top = 2000, .width = 1000, .capacity = 42500};

  // At 20 °C, this mix goes from a liquid to no sideways pressure in 4 hours.
  pour_StiffeningPoint stiff = {.age = 4 * 3600, .share = 0};
  pour_WarmthPoint mild = {.temperature = 20, .pace = 1000};
  pour_Mix mix = {.unit_weight = 25000, .stiffening = ONE(stiff), .warmth = ONE(mild),
                  .workable_for = 90 * 60, .sets_after = 4 * 3600};
  pour_Delivery delivery = {.truck = 7, .mix = 0, .volume = pour_from_liters(2000),
                            .temperature = 20, .mixed_at = 0, .arrives_at = 20 * 60};

  pour_Job job = {.sections = ONE(wall), .ties = ONE(tie), .mixes = ONE(mix),
                  .deliveries = ONE(delivery),
                  .crew = {.max_layer_depth = 1000, .pump_rate = 10000, .vibrator_reach = 0}};

  pour_PlanOrProblem plan;
  if (pour_TRY(NULL, plan = pour_Plan_new(&job)) != pour_RETURNED) return 1;
  if (plan.kind == pour_PlanOrProblem_failed) return 1;

  pour_PauseSlice pauses = pour_Plan_pauses(&plan.ok);
  for (size_t at = 0; at < pauses.size; at++) {
    printf("Wait %g minutes\n", (pauses.data[at].until - pauses.data[at].from) / 60.0);
  }

  pour_drop_Plan(&plan.ok);
}
```

| Call | What it returns |
|-|-|
| `pour_Plan_ending` | The first of these that applies: the form is `full`, a tie `halted` the pour, too little was ordered (`out_of_concrete`), or enough was and some was `sent_back` |
| `pour_Plan_layers` | Each layer's truck, mixing time, volume, heights and times |
| `pour_Plan_pauses` | Each wait, and the tie that needs it |
| `pour_Plan_seams` | Each joint whose lower layer had already set |
| `pour_Plan_peaks` | Each tie's greatest load |
| `pour_Plan_loads_at` | Each tie's load at any time, in a list that you free with `pour_drop_IntList` |
| `pour_Plan_leftovers` | What each truck takes back, and why |
| `pour_Plan_unfilled` | The room that's left in the form |

The crew can also have a `changeover`, which is the time that it takes to change trucks at the pump, and is 0 if you leave it out. It runs from the end of the last layer, whether or not the next truck has arrived. It isn't listed as a pause, but the concrete goes on aging, so it can shorten a pause, leave a seam or send a load back as too old.

## Work out an order
`pour_Order_new` takes a job and a supply, and adds loads after the job's own deliveries until the form is full. Each load is mixed as early as it can be without waiting on site to start. Of the sizes that will go in, it's the largest that leaves no seam under it, or the largest of all if they all do.

This program orders two loads of 1,000 liters, to be mixed at minutes 0 and 54.

```c
#include "pour.h"
#include <stdio.h>

#define ONE(item) {.data = &(item), .size = 1}

int main(void) {
  pour_Section wall = {.bottom = 0, .top = 2000, .length = 4000, .thickness = 250};
  pour_Tie tie = {.bottom = 0, .top = 2000, .width = 1000, .capacity = 42500};
  pour_StiffeningPoint stiff = {.age = 4 * 3600, .share = 0};
  pour_WarmthPoint mild = {.temperature = 20, .pace = 1000};
  pour_Mix mix = {.unit_weight = 25000, .stiffening = ONE(stiff), .warmth = ONE(mild),
                  .workable_for = 90 * 60, .sets_after = 4 * 3600};
  pour_Job job = {.sections = ONE(wall), .ties = ONE(tie), .mixes = ONE(mix),
                  .crew = {.max_layer_depth = 1000, .pump_rate = 10000, .vibrator_reach = 0}};

  int64_t trucks[] = {7, 8};
  pour_Supply supply = {.mix = 0, .temperature = 20, .trucks = {.data = trucks, .size = 2},
                        .truck_volume = pour_from_liters(1000), .step = pour_from_liters(250),
                        .drive = 10 * 60, .return_trip = 15 * 60,
                        .opens_at = 0, .closes_at = 10 * 3600, .gap = 2 * 60};

  pour_OrderOrProblem order;
  if (pour_TRY(NULL, order = pour_Order_new(&job, &supply)) != pour_RETURNED) return 1;
  if (order.kind == pour_OrderOrProblem_failed) return 1;
  if (pour_Order_ending(&order.ok).kind != pour_OrderEnding_complete) puts("This falls short!");

  pour_LoadSlice loads = pour_Order_loads(&order.ok);
  for (size_t at = 0; at < loads.size; at++) {
    pour_Delivery load = loads.data[at].delivery;
    printf("Mix %g liters at minute %g\n", load.volume / 1e6, load.mixed_at / 60.0);
  }

  pour_drop_Order(&order.ok);
}
```

| Call | What it returns |
|-|-|
| `pour_Order_loads` | Each load's `delivery`, and in `held_by`, what keeps it from being mixed a second sooner: the `pump` with its changeover, a `truck`, the `plant` or a `tie` |
| `pour_Order_ending` | The first of these that applies: the order is `complete`, the plant `closed` too soon for another load, a load of one step would be `too_old` whatever the ties could take, or a tie `halted` it |
| `pour_Order_plan` | The plan of the job with the loads added. Call it as `pour_Order_plan(&order.ok, &plan)`, and free that copy with `pour_drop_Plan` |

An order that falls short keeps the loads that it has. A slice lasts until its plan or its order is dropped.

## Late trucks and reordering
A plan only holds for its own times and temperatures, so make a new one when a truck comes early, late or cold.

**Move a late truck down the list,** behind those that will now arrive before it. Deliveries are poured one at a time as they're listed, so a load that's already on site would wait for it, and could go back as too old.

**To reorder in mid-pour, list the deliveries that are already mixed, and set `opens_at` to the present time** if that's later than the plant's opening. The library doesn't know what time it is, and could otherwise ask for a load in the past. If the plant has closed by then, the supply is refused. A canceled delivery can stay in the list with a volume of 0.

## Bad input
A job or a supply that doesn't make sense fails with a `pour_Problem`, which `pour_describe` puts into words. For example, every band of the wall needs a tie, and a truck has to hold from 1 to 1,000 steps.

The ranges of numbers are checked on every call. One that's out of range stops the call, and `pour_stopped()` says why. **Without `pour_TRY`, that aborts the program.**

## Limits
### Plans
- The vibrator counts as loosening every layer within its reach, even one that has set, which overstates the loads on hard concrete. So **a second day's pour can halt on old concrete, if the vibrator reaches it.**
- Pauses and halts are judged one layer at a time. Thinner layers, another order of trucks or a later start for an earlier layer might avoid them.
- A section that ends below its neighbor needs a lid, since an open step would spill.
- Nothing checks that the ties cover the wall's length.
- The deliveries that you list are taken as given, even if a truck isn't back before its next load is mixed.

### Orders
- Loads are chosen one at a time, so other sizes for the earlier ones might fill the form, finish sooner or avoid a later seam. An order may even fall short where one with a seam would have filled the form.
- **A smaller `truck_volume` may fill a wall whose order halts.**
- A halted order's plan can end as `out_of_concrete`, so **read the order's ending before you send for more.**

### Speed
A plan of 1,000 layers and 10,000 ties takes about 2 seconds and 14 MB, and one of 10,000 layers takes over a minute. Ties that hold the whole height of the wall can make a plan or an order many times slower. The number of points on a stiffening curve counts for little.

An order's time grows with the steps to a truck, the ties, the layers and the square of the loads. These times are for walls where most sizes have to be tried.

| Loads | Ties | Steps to a truck | Seconds |
|-|-|-|-|
| 100 | 100 | 32 | 0.1 |
| 100 | 100 | 1,000 | 2 |
| 100 | 1,000 | 1,000 | 8 |
| 100 | 10,000 | 1,000 | 50 |
| 1,000 | 1,000 | 32 | 7 |

## What's proved
If its numbers are in range, a job or a supply is refused just when it breaks a condition in src/validity.stet. Making a plan, reading its tie loads and working out an order can't overflow, crash or loop forever, though a large enough job could run out of memory.

### Plans
These hold for every plan, as long as the pour keeps to its times.
- **No tie is overloaded** at any second during or after the pour, and no concrete lies at a height that no tie holds. A tie's load is what src/physics.stet defines from the supplied curves, and `pour_Plan_loads_at` returns exactly that.
- **A peak is its tie's greatest load at any second,** and names the layer whose start first brings it.
- **The vibrator loosens every layer within its reach,** and no other. Concrete pushes like a liquid while it's being pumped or vibrated.
- **Every layer keeps its truck and its mixing time,** and ages and sets at the pace for its truck's temperature.
- **Volumes add up exactly.** Each delivery equals its layers plus its leftover, and each layer's top is where the concrete so far comes up to. The form never overflows, and the unfilled room is its volume less what was placed.
- **A seam is flagged wherever the lower layer had set when the next was started,** and nowhere else. Seams and pauses are each listed once, from the bottom up.
- **Layers go in as the deliveries are listed.** None is empty or deeper than the crew's limit, each takes as long as the pump needs, and none ends after its concrete stops being workable.
- **A layer starts as soon as its truck is there, the pump is free and any changeover is over,** unless a pause begins then. Starting it at any second of that pause would overload the tie that the pause names.
- **A truck is only sent away if its next layer can't go in.** Either the form is full, or that layer can't be finished while it's workable, or it would overload the named tie at every second when it could start.
- **A plan's ending is true.** It's `full` just when no room is left. Otherwise it's `halted` just when a truck was sent away for a tie and no later one placed a layer. Failing that, it's `out_of_concrete` if the deliveries add up to less than the form holds, or else `sent_back`, with the position of the first delivery that took any back.

### Orders
These hold for the loads that an order adds. The job's own deliveries may still wait, go back, or clash over a truck or the plant.
- **The order's plan is the one that `pour_Plan_new` gives** for the job with the loads at its end, so all of the above holds for it.
- **Each load starts on arrival and all goes in,** though it may pause between layers. The one that fills the form may have less than a step left over.
- **No load is mixed before its truck is back** from every earlier delivery that brought concrete. Nor is one mixed before opening, after closing, or sooner than the gap after any such delivery was mixed.
- **Each load is a whole number of steps that fits in one of the supply's trucks.** It has the supply's mix and temperature, and arrives one drive after it's mixed.
- **An order is `complete` just when it fills the form.** Its plan may still have seams.
- **The step that chooses a load only leaves a seam if every size that could be ordered would,** and only gives up if no size could be. This takes each size at the time that the library works out for it.

## What's only tested
- Whole plans match a slow model that tries every second (tests/model.tests).
- Whole orders match a slow model that tries every size at every second (tests/order_model.tests). Only that shows that each load is as early and as large as the rules allow, that no size is wrongly ruled out as it's timed, and that the first truck that's back takes it. The same goes for what holds a load back, and why an order falls short.
- A delivery with no concrete makes no difference to an order's loads or its ending.
- For the same deliveries, other setting times give the same tie loads, pauses and halts.
- A truckload goes into the fewest layers, of equal depth. The proofs only show that each layer follows the formula in src/rules.stet.
- A refusal names the right problem, and the first tie is named when several would be overloaded.
- The C interface, `pour_from_liters`, the examples above and the sample planner work as described, and some large orders finish in time (test/hosts.sh).
