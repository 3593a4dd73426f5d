# Notes

## Open questions
- **How is pressure worked out?** SPEC.md names no formula. Here concrete pushes sideways with a share of the weight above it, and the supplied curve gives that share. There's no allowance for friction, impact or wind, and no safety factor, so a tie's capacity has to be its safe working load.
- **Should the ties have to cover the wall's length?** Here only its height is checked, so that one tie can stand for its row. A width that's typed as 1 for 1,000 mm is accepted, and gives a thousandth of the load. Checking would need every tie, with its place along the wall.
- **How much does a vibrator loosen?** Here it undoes all the stiffening of every layer that it touches, so the curve is read from the last vibration and not from mixing. That errs toward higher loads. It doesn't delay the set, which is counted from mixing.
- **May a stiffening curve start below a liquid's pressure?** Here it may not, since that could hide the whole push of fresh concrete. A point at age 0 with a share under 1000 is refused. A measured first share can go at age 1, and then counts once the layer has been pumped.
- **Does "halts" mean for good?** Here the pour pauses if waiting makes the layer safe while its concrete is still workable. Otherwise the rest of that truckload is sent away, and the next truck is tried.
- **Should a thinner layer, or a later start for an earlier one, be tried before a truck is sent away?** Here neither is, so rule 5 is judged by the even split below, with each layer as early as it can be. A job that halts with an empty form at a `max_layer_depth` of 1,000 can fill it at 500, and a layer that would end a second late isn't started at all.
- **Should a truck's next load wait for it to get back?** Here each delivery's times are taken as given, even if a pause keeps that truck on site until after its next load is mixed. The alternative is to report the clash.
- **Is it a seam if the lower layer sets while the upper one is being pumped?** Here it isn't, since it hadn't "already set". Each layer gives its times, so that a caller can warn of a near miss. A layer that takes an hour to pump has no seam if it starts a second before the set.
- **Is there a least depth that counts as a layer?** Here there's none. 50 liters spread 7 mm deep between two truckloads hides their seam. The alternative is to look through layers that are thinner than a given depth.
- **Are a wall's sections separate forms?** Here they're parts of one form, which fill to a common level. Forms with a bulkhead between them are separate jobs. A section that ends below its neighbor is taken to have a lid, so an open step in the wall's top would spill.

## Rules that must always hold
1. No tie is ever overloaded, at any moment of the suggested pour or after it, and no concrete lies at a height that no tie holds.
2. Every layer keeps its truck and its mixing time.
3. No concrete is lost or invented: what's placed and what's left of each truckload add up to it exactly, and the form never overflows.
4. A seam is flagged wherever the lower layer had already set, and nowhere else.
5. The crew is never told to pause or halt unless a tie needs it.
6. No layer is placed before its truck arrives, before the layer below is finished, or after its concrete stops being workable.
7. No layer is empty or deeper than the crew's limit, and each takes as long as the pump needs.
8. A tie's peak is the greatest load that it takes at any second.
9. No tie's load, and no pause or halt, depends on when a layer sets.
10. Nobody who ordered enough to fill the form is told that the concrete ran out.

## Other rules
- Deliveries are poured one at a time in the order that they're listed, even if a later one arrives first.
- A truckload is split into the fewest layers that are no deeper than `max_layer_depth`, and of equal depth to within a millimeter. A layer is never made thinner to get it past a tie or in before a deadline.
- A layer's whole weight counts from the second that it starts, and it only begins to stiffen when it ends.
- A truck that can't place its next layer leaves at once, and doesn't hold up the next truck.
- A plan ends as `halted` if the form isn't full, a truck was sent away for a tie's sake, and no layer was placed after that. A truck that left as too old doesn't count, even if a pause used up its time.
- A layer that's less than a millimeter deep may have the same top and bottom.
- The vibrator loosens the whole of each layer that it gets into, whether or not that layer has set.
- Concrete keeps its delivery's temperature. Neither the weather nor its own heat is modeled.
- A layer that has set goes on pushing as its stiffening curve says. A mix with no stiffening points stays liquid.
- Heights, shares, loads, pumping times and setting times are rounded up. Paces, ages and working times are rounded down.
- A load that equals a tie's capacity isn't an overload. If several ties would be overloaded, the first in the list is named.
- A job is refused if any height of the wall has no section or no tie.
