# Notes

## Open questions
None.

## Rules that must always hold
1. Every attached particle touches its recorded parent, which arrived earlier.
2. No cell holds two particles, and no particle sits on a barrier or outside the bounds.
3. A long jump never passes through the cluster or a barrier, on either side of a seam.
4. Released particles always equal those attached, lost and still walking.
5. Long jumps only save time: a particle ends up where it would have by single steps, with the same odds. That holds for a walker that's alone, and whose lifetime wouldn't have run out by single steps. It stops there because a jump counts as one move:
   - With jumps, a walker gets farther before it expires, and before `grow` runs out of patience.
   - In a crowd, jumps change who arrives first, and so the cluster that the others meet. In a large one, they can favor one side of a symmetric scene.
   - If a seed is planted partway through a walk, the walker has got farther by then with jumps. From where it is, the odds are those of single steps again.

   Also, a jump of more than 256 cells lands on one of 2,044 evenly spaced cells, and not on any cell of its square's edge.
6. The same setup and the same random numbers grow the same cluster, if the same seeds are planted at the same points.
7. Neighbors that have the same chance of catching a walker are equally likely to be its parent, wherever they are. The choice has 32 random bits, so their chances are equal to within 1e-8.
8. A dimension that's given is from 1 to 2.
9. A seam can't be seen. Sliding the cluster, the barriers and a walker together along a wrapped direction changes neither the odds of where that walker ends among them, nor the dimension.
10. Nothing escapes through a wall or a wrapped edge, and every cell that's reported for a walker or a particle is inside the bounds.
11. A setup with open edges and no front grows what it did before there were others: the same cluster, parents, times and tally for the same random numbers, as fast. Rule 15 says where this and rule 13 stop.
12. Planting leaves the particles that were already there with their ids, cells, kinds, parents and arrival times. A seed that's refused changes nothing.
13. A growth in which nothing is planted is what it was before seeds could be planted, for the same random numbers, and as fast.
14. A source's release onto a free cell is blocked exactly when its chamber has no cell on an open edge, and no particle for which its kind's chance is above 0. README.md says what a chamber is.
15. A growth in which rule 14 blocks no release, and no ring runs out of room, is what it would be without those two rules, for the same random numbers, and as fast.
16. Wide, empty bounds cost next to nothing to set up.
17. Sources that can't release don't slow the growth, wherever they're listed.

## Other rules
- Touching is sharing a side. A corner doesn't count. The two end cells of a wrapped row or column share a side, for every rule.
- A wall acts as a line of barriers just outside the bounds would.
- A wrapped edge is refused if its opposite isn't wrapped, or if that direction is fewer than 3 cells across.
- Walkers jump across a seam. They jump right beside a wall too, unless they drift toward or away from it.
- A jump of more than 256 cells is never more than half the bounds' shorter side, even among walls and seams. So a walker is slow to cross a very long, narrow tank.
- A particle is lost when it steps over an open edge, is released onto a cell that isn't free or is blocked by rule 14, has another particle attach or a seed planted in its cell, or outlives its kind's lifetime.
- Walkers pass through each other, so rule 2 is only about the cluster.
- An arrival time is the number of moves that all walkers had made by then. A long jump is one move, so times give the order of arrival, and aren't physical time.
- Seeds count as neither released nor attached. They have no parent, whether they're the setup's or planted.
- The setup's seeds are in the cluster from time 0, and come first, in the order listed. One that is listed twice counts once, unless the kinds differ, which is refused.
- A planted seed takes the next id. Planting isn't a move and uses no random numbers, so the seed's arrival time is the number of moves so far, which it may share with the particle before it.
- Planting is refused outside the bounds (even beyond a seam), with an unknown kind, on a barrier, or in a cell that the cluster has, even for a seed of the same kind. The reason given is the first of those that applies.
- A walker doesn't stop a seed from being planted in its cell, and is buried by it. A seed that's planted beside the cluster still starts a tree of its own.
- Seeds, barriers and release points outside the bounds are refused, and so is a seed on a barrier.
- A release onto a barrier, into the cluster or from a part of a ring that is out of bounds counts as released and lost.
- A ring that starts outside the bounds is accepted, since someone who releases every walker by hand never uses it. Every release from the part that's outside is blocked.
- Rings are centered on the middle of the smallest rectangle that holds the setup's seeds. A planted seed widens them as any particle does, and doesn't move their center. They ignore wrapping.
- A front releases evenly along the whole line that's its gap beyond the cluster's outermost particle on its side, seeds included. The release is blocked if that line is outside the bounds.
- A front from a wrapped side is refused, even with a weight of 0. One that starts outside the bounds is accepted.
- A ring has room exactly while some release from it could land inside the bounds, on a free cell or not. It releases at 2^32 evenly spaced angles, so in the widest bounds it can run out while its circle still clips a corner.
- There's no room once every source with a weight above 0 is a front whose line is outside, or a ring without room. `grow` then releases no more, and moves the walkers that are left. If it's short of its count when they're gone or the patience is spent, it has run out of room, and hasn't stalled.
- While another source has room, a front or a ring without any is still picked by its weight, and its releases are blocked.
- A front with a gap of 0 never leaves the bounds, so with one `grow` may stall, but never runs out of room.
- Walkers move in rounds, once each, in the order of the list. One that's released during a round waits for the next. When one leaves, the last in the list takes its place.
- In `grow`, a move follows each blocked release, if anything is walking. So a crowd thins out when nearly all releases are blocked, and drains when they all are.
- A crowd shares the patience, so that the patience bounds the work that's spent on one particle.
- A walker tries to stick before it steps, so it attaches in the cell where its move began. If it steps toward something solid, it stays where it is.
- A buried or expired walker counts as walking until its next turn, which is a move like any other.
- A seed's unrolled position is its cell. Any other particle's is one step from its parent's, in the direction in which it touches its parent.
- The dimension is measured on unrolled positions. It's that of the largest tree alone, so a long row of seeds may get none.
