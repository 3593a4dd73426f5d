# Notes

## Open questions
- **How is pressure worked out?** SPEC.md names no formula. Here concrete pushes sideways with a share of the weight above it, and the supplied curve gives that share. There's no allowance for friction, impact or wind, and no safety factor, so a tie's capacity has to be its safe working load.
- **How much does a vibrator loosen?** Here it undoes all the stiffening of every layer that it touches, so the curve is read from the last vibration and not from mixing. That errs toward higher loads. It doesn't delay the set, which is counted from mixing.
- **Does "halts" mean for good?** Here the pour pauses if waiting makes the layer safe while its concrete is still workable. Otherwise the rest of that truckload is sent away, and the next truck is tried.
- **Is it a seam if the lower layer sets while the upper one is being pumped?** Here it isn't, since it hadn't "already set". Each layer gives its times, so that a caller can warn of a near miss.
- **Are a wall's sections separate forms?** Here they're parts of one form, which fill to a common level. Forms with a bulkhead between them are separate jobs.

## Rules that must always hold
1. No tie is ever overloaded, at any moment of the suggested pour or after it.
2. Every layer keeps its truck and its mixing time.
3. No concrete is lost or invented: what's placed and what's left of each truckload add up to it exactly, and the form never overflows.
4. A seam is flagged wherever the lower layer had already set, and nowhere else.
5. The crew is never told to pause or halt unless a tie needs it.
6. No layer is placed before its truck arrives, before the layer below is finished, or after its concrete stops being workable.
