# Notes

## Open questions
SPEC.md is a brief, so these were decided here. The owner may want another answer.
- **What is "touching"?** Sharing a side on a square grid. A corner doesn't count.
- **When is a particle lost?** When it leaves the bounds, is released onto a cell that isn't free, has another particle attach in its cell, or outlives its kind's lifetime.
- **Does "no cell holds two" cover walkers?** No, only the cluster. Walkers pass through each other.
- **What is an arrival time?** The number of moves that all walkers had made by then. A long jump is one move, so times give the order of arrival, and aren't physical time.
- **Are seeds "released" or "attached"?** Neither. They are in the cluster from time 0, and have no parent.

## Rules that must always hold
1. Every attached particle touches its recorded parent, which arrived earlier.
2. No cell holds two particles, and no particle sits on a barrier or outside the bounds.
3. A long jump never passes through the cluster or a barrier.
4. Released particles always equal those attached, lost and still walking.
5. Long jumps only save time: a particle ends up where it would have by single steps, with the same odds.
6. The same setup and the same random numbers grow the same cluster.
