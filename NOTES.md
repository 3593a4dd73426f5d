# Notes

## Open questions
None.

## Rules that must always hold
1. No tie is ever overloaded, at any moment of the suggested pour or after it, and no concrete lies at a height that no tie holds.
2. Every layer keeps its truck and its mixing time.
3. No concrete is lost or invented: what's placed and what's left of each truckload add up to it exactly, and the form never overflows.
4. A seam is flagged wherever the lower layer had already set, and nowhere else.
5. The crew is never told to pause or halt unless a tie needs it.
6. No layer is placed before its truck arrives, before the layer below is finished, or after its concrete stops being workable.
7. No layer is empty or deeper than the crew's limit, and each takes as long as the pump needs.
8. A tie's peak is the greatest load that it takes at any second.
9. For the same deliveries, no tie's load, and no pause or halt, depends on when a layer sets.
10. Nobody who ordered enough to fill the form is told that the concrete ran out.
11. Planned as ordinary deliveries, ordered loads start on arrival and all go in, except under a step once the form is full.
12. No ordered load is mixed before its truck is back, or when the plant can't mix it.
13. An order is `complete` just when it fills the form.
14. No layer starts sooner than the changeover after a layer from another delivery has ended, even if both came in the same truck. There's no changeover at any other time, so a delivery that places nothing adds none.
15. No ordered load leaves a seam under it if another size could have been ordered in its place without one. The layer below counts whether it's from the order or from one of the job's own deliveries.
16. A delivery with no concrete keeps neither the plant nor its truck busy, and makes no difference to an order's loads or its ending.

## Other rules
### The job
- Sections are parts of one form, and fill to a common level. Forms with a bulkhead between them are separate jobs.
- A job is refused if any height of the wall has no section or no tie. One tie can stand for its row, and its width is taken as given.
- A stiffening curve starts at a liquid's pressure, so a point at age 0 with a share under 1000 is refused. A measured first share can go at age 1, and then counts once the layer has been pumped.

### Tie loads
- Concrete pushes sideways with a share of the weight above it, and the supplied curve gives that share. There's no allowance for friction, impact or wind, and no safety factor, so a tie's capacity has to be its safe working load.
- A layer's whole weight counts from the second that it starts, and it only begins to stiffen when it ends.
- The vibrator only runs while a layer is being pumped. It undoes all the stiffening of the whole of each layer that it gets into, so the curve is read from the last vibration, and not from mixing.
- Concrete keeps its delivery's temperature. Neither the weather nor its own heat is modeled.
- A layer that has set goes on pushing as its stiffening curve says. A mix with no stiffening points stays liquid.
- Heights, shares, loads, pumping times and setting times are rounded up. Paces, ages and working times are rounded down.
- A load that equals a tie's capacity isn't an overload. If several ties would be overloaded, the first in the list is named.

### Layers, pauses and halts
- A truckload is split into the fewest layers that are no deeper than `max_layer_depth`, and of equal depth to within a millimeter.
- A layer has no least depth. One that's less than a millimeter deep may have the same top and bottom.
- A layer is never made thinner to get it past a tie or in before a deadline, and an earlier one is never held back for its sake. So rule 5 is judged by the even split, with each layer as early as it can be.
- The pour pauses if waiting makes a layer safe while its concrete is still workable. Otherwise the rest of that truckload is sent away at once, and the next truck is tried.
- A truck that leaves as too old doesn't halt the pour, even if a pause used up its time.

### Seams
- A set is counted from mixing, and vibration doesn't delay it.
- A seam is judged at the upper layer's start, so there's none if the lower layer sets while the upper one is being pumped.
- Only the layer just below counts, so even a film between two truckloads can hide their seam.

### Orders
- The job's own deliveries are planned as if there were no order.
- Sizes are whole steps, from one up to what a truck holds, and never more than the fewest that would fill the form.
- A load of a given size is mixed at the earliest second when the last layer and the changeover after it will have ended by its arrival, one of the supply's trucks is back, the plant can mix it, and its first layer can start on arrival without overloading a tie. The first listed truck that's back at that second takes it.
- A size can be ordered if, mixed at its own time, it all goes in or fills the form. It's never mixed later for the sake of any layer but its first.
- The plant can mix from opening to closing, both included, and at least the gap after every earlier delivery was mixed. That includes the job's own, whatever their trucks.
- A truck leaves at the later of its arrival and the end of the last layer from its own or an earlier delivery, even if it placed nothing. It's back once it has returned from all of its trips, and one with none is always back.
- A truck that holds more than 1,000 steps is refused, even if it's only by part of a step.
- `closed` is judged with the loads so far kept, though a later closing time might have changed them too.
- Only closing times in their range count as later ones. A tie that would hold a load up past the end of that range halts the order. If the pump, the trucks or the gap would, it's `closed`, unless it's `too_old`.
- If the first layer of a load of one step can never start, `halted` names the first tie that no wait would satisfy. Otherwise it names the tie that the load would be sent away for, or if it pauses and then gets too old, the tie of its last pause.
