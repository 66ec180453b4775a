# Notes

## Open questions
SPEC.md is a brief, so these were decided here. The owner may want another answer.
- **What is "touching"?** Sharing a side on a square grid. A corner doesn't count.
- **When is a particle lost?** When it leaves the bounds, is released onto a cell that isn't free, has another particle attach in its cell, or outlives its kind's lifetime.
- **Does "no cell holds two" cover walkers?** No, only the cluster. Walkers pass through each other.
- **What is an arrival time?** The number of moves that all walkers had made by then. A long jump is one move, so times give the order of arrival, and aren't physical time.
- **Should a long jump use up as many moves as the steps that it stands for?** For now it uses one, as the owner asked, so rule 5 has exceptions. The ticket named the lifetime. A crowd and `grow`'s patience have the same cause, and were left as they are too.
- **Are seeds "released" or "attached"?** Neither. They are in the cluster from time 0, and have no parent.
- **Which neighbor becomes the parent, if several catch a walker at once?** One coin picks the row or the column, and another picks the side. So two neighbors share evenly, but of three, the middle one gets half and the others a quarter each. Even thirds would change the branch sizes, and not the odds of any shape.
- **Should a dimension above 2 be given?** It is now, though no flat shape has one. A tree that fills in as it grows reads high: about 2.3 for 3,000 particles in a crowd of 3,000, and 3.2 for one that grows out of a narrow channel. It could be none instead, or be measured from the final shape alone.
- **Should a row of seeds have one dimension for all of its trees?** Now only the largest tree counts, so 5,000 particles on a row of 2,001 seeds get none.
- **Should the patience grow with the crowd?** Now the crowd shares it. So 10,000 walkers that each need 2,000 moves stall at the default before any arrives, where a lone one wouldn't. Another call carries on.
- **Should a ring that starts wholly outside the bounds be refused, as a release point is?** Now it's accepted, and `grow` stalls with every release blocked. The default ring does that in `Bounds.square(3)`.

## Rules that must always hold
1. Every attached particle touches its recorded parent, which arrived earlier.
2. No cell holds two particles, and no particle sits on a barrier or outside the bounds.
3. A long jump never passes through the cluster or a barrier.
4. Released particles always equal those attached, lost and still walking.
5. Long jumps only save time: a particle ends up where it would have by single steps, with the same odds. That holds for a walker that's alone, and whose lifetime wouldn't have run out by single steps. It stops there because a jump counts as one move:
   - With jumps, a walker gets farther before it expires, and before `grow` runs out of patience.
   - In a crowd, jumps change who arrives first, and so the cluster that the others meet.

   Also, a jump of more than 256 cells lands on one of 2,044 evenly spaced cells, and not on any cell of its square's edge.
6. The same setup and the same random numbers grow the same cluster.

## Other rules
- Seeds come first in the cluster, in the order listed. One that is listed twice counts once, unless the kinds differ, which is refused.
- Seeds, barriers and release points outside the bounds are refused, and so is a seed on a barrier.
- A release onto a barrier, into the cluster or from a part of a ring that is out of bounds counts as released and lost.
- Rings are centered on the middle of the smallest rectangle that holds the seeds.
- Walkers move in rounds, once each, in the order of the list. One that's released during a round waits for the next. When one leaves, the last in the list takes its place.
- In `grow`, a move follows each blocked release, if anything is walking. So a crowd thins out when nearly all releases are blocked, and drains when they all are.
- A walker tries to stick before it steps, so it attaches in the cell where its move began. If it steps toward something solid, it stays where it is.
- A buried or expired walker counts as walking until its next turn, which is a move like any other.
- There is no dimension for a largest tree of fewer than 128 particles, or one that didn't spread as it grew. An estimate isn't held between 1 and 2.
