# Reviews

## 2027-01-08, of 46951d7
**No bug was found.**

### What was tried
All of it went through the C library.
- 20,000 random plans and 20,000 orders matched a separate model of NOTES.md's rules in every field. They had stepped walls, overlapping and repeated ties, several mixes, empty and unsorted deliveries, changeovers, and times near the ends of their ranges. Every ending came up.
- Each number of a job and a supply was set in turn to 18 extreme values. Each call stopped, was refused with a reason, or gave an answer. Those of under 60 layers were compared with the model, and matched.
- The caller's arrays were overwritten and freed before each answer was read, and eight threads gave the same answers as one. Valgrind found no bad access or leak in the sample planner, or in the C tests with their time limit raised.
- Large walls, stiffening curves of 10,800 points, 3,000 sections and 1,000 trucks. Walls of up to 30 m took under 6 s, even with 1,000 steps to a truck.

### For the owner to decide
These follow the rules as they're written, but could hurt a user. Each starts from the wall of the changeover ticket: 2,000 mm tall, a liter to a millimeter, two ties of 50,000 N, layers of up to 1,000 mm, a reach of 0 and a changeover of 300 s. The mix stiffens fully in 3,600 s and sets after 14,400. An order has trucks 7 and 8 of 1,000 liters, a step of 250, a drive of 600 s, a return of 900, a gap of 120, and a plant that's open from 0 to 36,000.

1. **An order can halt on a wall that smaller loads would fill.** With no deliveries, ties of 10,000 N and a reach of 150, it orders 750 liters and ends as `halted`, 1,250 liters short. If the trucks hold only 500 liters, it's `complete` in five loads. Nothing in the answer suggests trying that.
2. **An order can cause a seam by waiting for a larger load.** With no deliveries, ties of 8,000 N and a mix that stiffens in 18,000 s, the second load is held until 16,506 so that it can be 1,000 liters. The order is `complete`, and its plan has a seam at 750 mm. Trucks of 500 liters fill the wall with no seam, 14 minutes later.
3. **A reorder in mid-pour can be for a time that has passed.** Truck 7 brings 1,000 liters, mixed at 0 and arriving at 600. Truck 8's 1,000, mixed at 120, turn up too old at 6,000. Listing both, as README.md says to, gives a load to be mixed at 1,860. Setting `opens_at` to the present time avoids that, but README.md doesn't say so.
4. **An order is slow when it has both many steps and many ties.** On a wall 100 m tall whose ties limit most loads, 55 loads with 1,000 steps to a truck took 1.4 s for 100 ties, 5 s for 1,000 and 43 s for 10,000. README.md doesn't say that the number of ties counts. Tall ties slow plans too: 1,000 layers and 10,000 ties took 1.4 s in rows, and 56 s when each held the whole wall. None of these is a likely wall.
5. **The changeover can send a load back without being named.** If the mix is workable for 1,500 s, and two loads of 1,000 liters are mixed at 0 and arrive at 600, the second goes back as `too_old`. It had time to go in but for the changeover.

The owner has already accepted these, and each still behaves as NOTES.md says:
- One liter, placed at 10,600 between loads at 600 and 20,600, hides their seam. There's also no seam if the upper layer starts a second before the lower one sets.
- A tie's width that's typed as 1 for 1,000 is accepted. Its peak is then 35 N, where it would be 34,388.
- Two ties of 10,000 N halt the pour with an empty form, though layers of 250 mm would fill it.
- One truck can be listed as bringing two loads at the same time, and a section can end below its neighbor.
