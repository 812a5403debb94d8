# Notes

## Open questions
- **What does the lab's trace look like?** SPEC.md gives no format, so the program has its own, with
  one call on each line and Linux's meaning for each call.
- **Is a thread's order a dependency?** Taken as no, since one thread's reads would then depend on
  each other. But a replay isn't realistic if one thread makes all its calls at once, so the replay
  makes a call wait for its thread, as it waits for a place in the device's queue.

## Rules that must always hold
1. Every replayed call returns what it returned in the original order.
2. A replay leaves the same files, with the same contents, as the original order.
3. Reads of the same file never depend on one another.
4. The limiting chain's durations add up exactly to its stated total, which is the run's time.
5. Calls don't depend on each other just because they share a folder, a file or a handle's number.
6. A device never serves more calls at once than its queue depth, or moves bytes faster than its rate.
7. A trace that's damaged, or that contradicts itself, is refused with its line, and is never timed.
