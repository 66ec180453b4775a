# Notes

## Rules that must always hold
1. Every attached particle touches its recorded parent, which arrived earlier.
2. No cell holds two particles of the cluster, and no particle sits on a barrier.
3. Every cell that's reported for a walker or a particle is inside the bounds, and nothing escapes through a wall or a wrapped edge.
4. A long jump never passes through the cluster or a barrier, on either side of a seam.
5. Released particles always equal those attached, lost and still walking.
6. Long jumps only save time: a particle ends up where it would have by single steps, with the same odds. That holds for a walker that's alone, and whose lifetime wouldn't have run out by single steps, apart from the evenly spaced landings of a jump of more than 256 cells. If a seed is planted partway through a walk, it holds again from where the walker then is.
7. The same setup and the same random numbers grow the same cluster, if the same seeds are planted at the same points.
8. Neighbors that have the same chance of catching a walker are equally likely to be its parent, wherever they are. The choice has 32 random bits, so their chances are equal to within 1e-8.
9. A dimension that's given is from 1 to 2.
10. A seam can't be seen. Sliding the cluster, the barriers and a walker together along a wrapped direction changes neither the odds of where that walker ends among them, nor the dimension.
11. Planting leaves the particles that were already there with their ids, cells, kinds, parents and arrival times. A seed that's refused changes nothing.
12. A source's release onto a free cell is blocked exactly when its chamber has no cell on an open edge, and no particle for which its kind's chance is above 0. README.md says what a chamber is.
13. Wide, empty bounds cost next to nothing to set up.
14. Sources without room, which include those with a weight of 0, don't slow the growth, wherever they're listed.

## Other rules
- Seeds, barriers and release points outside the bounds are refused, and so is a seed on a barrier. A seed that's listed twice counts once, unless the kinds differ, which is refused.
- A front from a wrapped side is refused even with a weight of 0. A front or a ring that starts outside the bounds is accepted, since someone who releases every walker by hand never uses it.
- Rings are centered on the middle of the smallest rectangle that holds the setup's seeds.
- A ring releases at 2^32 evenly spaced angles, so in the widest bounds it can run out of room while its circle still clips a corner.
- While another source has room, a front or a ring without any is still picked by its weight, and its releases are blocked.
- Planting is refused outside the bounds (even beyond a seam), with an unknown kind, on a barrier, or in a cell that the cluster has, even for a seed of the same kind. The reason given is the first of those that applies.
- A seed that's planted beside the cluster still starts a tree of its own.
- Walkers pass through each other. They move in rounds, once each, in the order of the list. One that's released during a round waits for the next.
- In `grow`, a move follows each blocked release, if anything is walking. So a crowd thins out when nearly all releases are blocked, and drains when they all are.
- A walker tries to stick before it steps, so it attaches in the cell where its move began. If it steps toward something solid, it stays where it is.
- A buried or expired walker counts as walking until its next turn, which is a move like any other.
- A jump of more than 256 cells is never more than half the bounds' shorter side, even among walls and seams. So a walker is slow to cross a very long, narrow tank.
- An arrival time is the number of moves that all walkers had made by then, and is 0 for the setup's seeds. A long jump is one move, so times give the order of arrival, and aren't physical time.
- A front with a gap of 0 never leaves the bounds, so with one `grow` may stall, but never runs out of room.
