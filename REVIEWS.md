# Reviews

## 2027-01-08, of 46951d7
**No bug was found.**

### What was tried
All of it went through the C library.
- 20,000 random plans and 20,000 orders matched a separate model of NOTES.md's rules in every field. They had stepped walls, overlapping and repeated ties, several mixes, empty and unsorted deliveries, changeovers, and times near the ends of their ranges. Every ending came up.
- Each number of a job and a supply was set in turn to 18 extreme values. Each call stopped, was refused with a reason, or gave an answer. Those of under 60 layers were compared with the model, and matched.
- The caller's arrays were overwritten and freed before each answer was read, and eight threads gave the same answers as one. Valgrind found no bad access or leak in the sample planner, or in the C tests with their time limit raised.
- Large walls, stiffening curves of 10,800 points, 3,000 sections and 1,000 trucks. Walls of up to 30 m took under 6 s, even with 1,000 steps to a truck.

### For the owner to decide
These follow the rules as they're written, but could hurt a user. Each starts from the wall of the changeover ticket: 2,000 mm tall, a liter to a millimeter, two ties of 50,000 N, layers of up to 1,000 mm, a reach of 0 and a changeover of 300 s. The mix stiffens fully in 3,600 s and sets after 14,400. An order has trucks 7 and 8 of 1,000 liters, a step of 250, a drive of 600 s, a return of 900, a gap of 120, and a plant that's open from 0 to 36,000.

1. **An order can halt on a wall that smaller loads would fill.** With no deliveries, ties of 10,000 N and a reach of 150, it orders 750 liters and ends as `halted`, 1,250 liters short. If the trucks hold only 500 liters, it's `complete` in five loads. Nothing in the answer suggests trying that.
2. **An order can cause a seam by waiting for a larger load.** With no deliveries, ties of 8,000 N and a mix that stiffens in 18,000 s, the second load is held until 16,506 so that it can be 1,000 liters. The order is `complete`, and its plan has a seam at 750 mm. Trucks of 500 liters fill the wall with no seam, 14 minutes later.
3. **A reorder in mid-pour can be for a time that has passed.** Truck 7 brings 1,000 liters, mixed at 0 and arriving at 600. Truck 8's 1,000, mixed at 120, turn up too old at 6,000. Listing both, as README.md says to, gives a load to be mixed at 1,860. Setting `opens_at` to the present time avoids that, but README.md doesn't say so.
4. **An order is slow when it has both many steps and many ties.** On a wall 100 m tall whose ties limit most loads, 55 loads with 1,000 steps to a truck took 1.4 s for 100 ties, 5 s for 1,000 and 43 s for 10,000. README.md doesn't say that the number of ties counts. Tall ties slow plans too: 1,000 layers and 10,000 ties took 1.4 s in rows, and 56 s when each held the whole wall. None of these is a likely wall.
5. **The changeover can send a load back without being named.** If the mix is workable for 1,500 s, and two loads of 1,000 liters are mixed at 0 and arrive at 600, the second goes back as `too_old`. It had time to go in but for the changeover.

The owner has already accepted these, and each still behaves as NOTES.md says:
- One liter, placed at 10,600 between loads at 600 and 20,600, hides their seam. There's also no seam if the upper layer starts a second before the lower one sets.
- A tie's width that's typed as 1 for 1,000 is accepted. Its peak is then 35 N, where it would be 34,388.
- Two ties of 10,000 N halt the pour with an empty form, though layers of 250 mm would fill it.
- One truck can be listed as bringing two loads at the same time, and a section can end below its neighbor.

## 2027-01-08, of 1419801
**One bug was found: an order can take minutes.** No answer was wrong.

### The bug: an order for an ordinary wall takes minutes if the stiffening curve has many points
**The input** is a 9 m wall, with a day of readings from a logger as its curve:
- One section from 0 to 9,000 mm, 15,000 long and 450 thick, and no deliveries.
- Eight rows of ties, each 1,200 tall from the foot up, with a capacity of 75,000 N. There are 13 columns, listed one after another, and column `c` (from 0) is `1140 + 5 * c` wide. "8 ties" below means just the first column.
- One mix of unit weight 24,000, with a pace of 1,000 at 20 °C. It's workable for 3,600 s and sets after 16,000. Its curve has a point every N seconds, from N to 86,400, with a share of `200 + (int)(800 * exp(-age / 20000.0))`.
- Layers of up to 150 mm, a pump of 60,000 liters an hour, a reach of 100 and a changeover of 120.
- Trucks 1, 2 and 3 of 8,000 liters at 20 °C, a drive of 2,100 s, a return of 1,200, no gap, and a plant that's open from 21,600 to 86,400.

**What it did.** Each order is `complete` in 23 or 24 loads, but `pour_Order_new` took this long:

| A point every | Ties | Step | Time |
|-|-|-|-|
| 10 s | 104 | 10 liters | **118 s** |
| 1 s | 104 | 250 liters | **54 s** |
| 1 s | 8 | 10 liters | **216 s** |
| 60 s | 104 | 10 liters | 25 s |
| 3,600 s | 104 | 10 liters | 2 s |

**The right answer** is the same order in seconds. README.md gives 0.2 s for 100 loads and 100 rows of ties with 32 steps to a truck, and 3 s with 1,000 steps. It sets no limit on a curve's points, and doesn't say that they count. Seconds would do: without the points that lie between two others of the same share, the curve is exactly the same, and the second and third rows give the same loads in 2.5 s and 11 s. Planning any of these orders' loads as deliveries takes under 2 s. A curve of a few points isn't affected.

### What else was tried
It went through the C library, mostly as `stet release` builds it.
- 6,000 likely walls, with footings, openings and tapers, were each planned and ordered for. With a changeover of 0, every field matched the library from before the changeover (d14c3b3).
- Those answers changed only as they should when the clock was moved to Unix time or below 0, the sections were split and shuffled, the ties were doubled and shuffled, the setting times were changed, or later deliveries were dropped. An order that was resumed from its own first loads gave the rest of them.
- On 600 of the walls, tie loads were worked out again with nothing rounded. The worst was 0.05% over its capacity, at 36,019 N for 36,000.
- Lists with junk in `capacity`, an order moved by `memcpy` and read by four threads, stopped calls on those threads, 4,000 limits on the heap, and each problem's words. Valgrind and Helgrind found nothing.
- The sample planner at every temperature from −101 to 101 °C, with and without `--order`. It and the C tests were built as C99, with link-time optimization, statically and with sanitizers. A caller in C++ works too.

### For the owner to decide
These follow the written rules, and start from the same wall and supply as the last review's list, which is still open.

1. **A second day's pour halts on concrete that's a day old.** With ties of 30,000 N and any reach above 0, truck 7 places 1,000 liters at 600. Truck 8's 1,000, mixed at 86,400 and arriving at 87,000, are sent away for tie 0, however long they wait. With a reach of 0 the wall fills, and no peak is over 12,500. README.md says that such loads are overstated, but not that the pour may halt.
2. **One late truck can waste a load that's waiting on site.** Truck 7 is listed first, mixed at 5,000 and arriving at 5,600. Truck 8 is mixed at 0 and arrives at 600, but waits its turn and goes back as `too_old`, leaving the wall half empty. Listed the other way round, they fill it. README.md says to plan again when a truck is late, but not to move it down the list.
3. **A canceled delivery that's left in the list delays an order.** Truck 7 brings 1,000 liters at 600. If truck 8 is also listed with no concrete, mixed at 20,000 and arriving at 20,600, the next load is mixed at 20,120 and leaves a seam. Without that entry it's mixed at 660, with no seam.
4. **A halted order's plan says that the concrete ran out.** In the last review's first case, the order is `halted` by tie 0 and its plan ends as `out_of_concrete`. Someone who sees only the pour sheet would send for more concrete, which the tie can't take.
