# Notes

## Open questions
None.

## Rules that must always hold
1. Every attached particle touches its recorded parent, which arrived earlier.
2. No cell holds two particles, and no particle sits on a barrier or outside the bounds.
3. A long jump never passes through the cluster or a barrier.
4. Released particles always equal those attached, lost and still walking.
5. Long jumps only save time: a particle ends up where it would have by single steps, with the same odds. That holds for a walker that's alone, and whose lifetime wouldn't have run out by single steps. It stops there because a jump counts as one move:
   - With jumps, a walker gets farther before it expires, and before `grow` runs out of patience.
   - In a crowd, jumps change who arrives first, and so the cluster that the others meet.

   Also, a jump of more than 256 cells lands on one of 2,044 evenly spaced cells, and not on any cell of its square's edge.
6. The same setup and the same random numbers grow the same cluster.
7. Neighbors that have the same chance of catching a walker are equally likely to be its parent, wherever they are. The choice has 32 random bits, so their chances are equal to within 1e-8.
8. A dimension that's given is from 1 to 2.

## Other rules
- Touching is sharing a side. A corner doesn't count.
- A particle is lost when it leaves the bounds, is released onto a cell that isn't free, has another particle attach in its cell, or outlives its kind's lifetime.
- Walkers pass through each other, so rule 2 is only about the cluster.
- An arrival time is the number of moves that all walkers had made by then. A long jump is one move, so times give the order of arrival, and aren't physical time.
- Seeds count as neither released nor attached. They are in the cluster from time 0, and have no parent.
- Seeds come first in the cluster, in the order listed. One that is listed twice counts once, unless the kinds differ, which is refused.
- Seeds, barriers and release points outside the bounds are refused, and so is a seed on a barrier.
- A release onto a barrier, into the cluster or from a part of a ring that is out of bounds counts as released and lost.
- A ring that starts outside the bounds is accepted, since someone who releases every walker by hand never uses it. Every release from the part that's outside is blocked, so `grow` may stall.
- Rings are centered on the middle of the smallest rectangle that holds the seeds.
- Walkers move in rounds, once each, in the order of the list. One that's released during a round waits for the next. When one leaves, the last in the list takes its place.
- In `grow`, a move follows each blocked release, if anything is walking. So a crowd thins out when nearly all releases are blocked, and drains when they all are.
- A crowd shares the patience, so that the patience bounds the work that's spent on one particle.
- A walker tries to stick before it steps, so it attaches in the cell where its move began. If it steps toward something solid, it stays where it is.
- A buried or expired walker counts as walking until its next turn, which is a move like any other.
- The dimension is that of the largest tree alone, so a long row of seeds may get none.
