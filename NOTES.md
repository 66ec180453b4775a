# Notes

## Rules that must always hold
1. Every attached particle touches its recorded parent, which arrived earlier.
2. No cell holds two particles of the cluster, and no particle sits on a barrier.
3. Every cell that's reported for a walker or a particle is inside the bounds, and nothing escapes through a wall or a wrapped edge.
4. A long jump never passes through the cluster or a barrier, on either side of a seam.
5. Released particles always equal those attached, lost and still walking.
6. Long jumps only save time: a particle ends up where it would have by single steps, with the same odds. That holds for a walker that's alone, and whose lifetime wouldn't have run out by single steps, apart from the evenly spaced landings of a jump of more than 256 cells. If a seed is planted partway through a walk, it holds again from where the walker then is.
7. The same setup and the same random numbers grow the same cluster, if the same seeds are planted at the same points.
8. Neighbors that have the same chance of catching a walker are equally likely to be its parent, wherever they are. The choice has 32 random bits, so their chances are equal to within 1e-8.
9. A dimension that's given is from 1 to 2.
10. A seam can't be seen. Sliding the cluster, the barriers and a walker together along a wrapped direction changes neither the odds of where that walker ends among them, nor the dimension.
11. Planting leaves the particles that were already there with their ids, cells, kinds, parents and arrival times. A seed that's refused changes nothing.
12. A source's release onto a free cell is blocked exactly when its chamber has no cell on an open edge, and no particle for which its kind's chance is above 0.
13. Wide, empty bounds cost next to nothing to set up.
14. Sources without room, which include those with a weight of 0, don't slow the growth, wherever they're listed.

## Other rules
The setup:
- Seeds, barriers and release points outside the bounds are refused, and so is a seed on a barrier. A seed that's listed twice counts once, unless the kinds differ, which is refused.
- A wrapped edge is refused if its opposite isn't wrapped, or if that direction is fewer than 3 cells across. The two end cells of a wrapped row or column share a side, for every rule.
- A wall acts as a line of barriers just outside the bounds would.
- A front from a wrapped side is refused even with a weight of 0. A front or a ring that starts outside the bounds is accepted, since someone who releases every walker by hand never uses it.

Releases and room:
- Rings are centered on the middle of the smallest rectangle that holds the setup's seeds. Rings and fronts stay beyond a planted seed too, but it doesn't move that center.
- A ring releases at 2^32 evenly spaced angles, so in the widest bounds it can run out of room while its circle still clips a corner.
- A source whose releases could land inside the bounds has room even if they're all blocked, and `grow` may then stall. A front with a gap of 0 always has room.
- While another source has room, a front or a ring without any is still picked by its weight, and its releases are blocked.
- Once no source has room, `grow` releases no more, and moves the walkers that are left, within the patience. It still succeeds if they make up its count.
- Two cells without barriers are in the same chamber if they share a side. The cluster divides no chamber, and drift plays no part. A chamber is judged again at each release, and `release_at` ignores it.
- In `grow`, a move follows each blocked release, if anything is walking. So a crowd thins out when nearly all releases are blocked, and drains when they all are.

Moves:
- Walkers pass through each other. They move in rounds, in the order of the list, and one that's released during a round waits for the next. When one leaves, the last in the list takes its place.
- A walker tries to stick before it steps, so it attaches in the cell where its move began. If it steps toward something solid, it stays where it is.
- A buried or expired walker counts as walking until its next turn, which is a move like any other.
- A jump may cross a seam. It may cross a wall too, and is mirrored back, unless the walker drifts toward or away from that wall. A jump of more than 256 cells is never more than half the bounds' shorter side.

Seeds:
- Seeds count as neither released nor attached. The setup's arrive at time 0.
- A planted seed takes the next id. Planting isn't a move and uses no random numbers, so the seed arrives at the current time, which it may share with the particle before it.
- Planting is refused outside the bounds (even beyond a seam), with an unknown kind, on a barrier, or in a cell that the cluster has, even for a seed of the same kind. The reason given is the first of those that applies.
- A planted seed buries any walker in its cell, and starts a tree of its own even if it's beside the cluster.

Reading the cluster:
- A seed's unrolled position is its cell. Any other particle's is one step from its parent's, in the direction in which they touch, so it may be outside the bounds.
- The dimension is fitted on unrolled positions. A fit below 1 is given as 1, and one above 2 and up to 2.5 as 2. There's none if the fit is above 2.5, or if the tree didn't spread as it grew.
