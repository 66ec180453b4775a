# frost

A Stet package that grows feathery clusters, like frost, soot or coral. Particles wander over a square grid until they stick to the cluster or are lost (diffusion-limited aggregation). You supply the seeds, barriers, release points, kinds of particle and random numbers. You get the cluster as a family tree.

## Start here
Add it to your project with `stet add PATH/TO/frost local/frost`, and then:

```stet
import local/frost { Bounds, Cell, Growth, Seed, Setup }
import random

fn main() {
  setup = Setup { bounds: Bounds.square(2000), seeds: [Seed { cell: Cell { x: 0, y: 0 } }] }
  var growth = Growth.new(setup), rng = random.new(1)
  growth.grow(10_000, () => rng.next())

  cluster = growth.cluster()
  sizes = cluster.branch_sizes()
  for id in cluster.children()[0] {
    Console.print("a branch of {sizes[id]} began at time {cluster.particles[id].arrived}")
  }

  if cluster.fractal_dimension() is some(dimension) {
    Console.print("the dimension is about {dimension.to_fixed(2)}")
  }
}
```

The demo draws five scenes as SVG: `frost`, `coral`, `soot`, `stain` and `sill`. Their setups, in demo/scenes.stet, show barriers, drift, kinds, edges and a front.

    stet build demo/main.stet -o tmp/demo
    tmp/demo coral > tmp/coral.svg
    tmp/demo frost 100000 7 > tmp/frost.svg   # 100,000 particles, from random seed 7

## The setup
| Field | What it is | Default |
|-|-|-|
| `bounds` | The rectangle that everything is in, up to 2^30 cells from (0, 0). y grows downward. Empty space takes no memory. | |
| `edges` | What each edge of the bounds is, as `Edges { left, top, right, bottom }`: `:open`, `:wall` or `:wrapped`. | All open |
| `seeds` | The particles that the cluster starts from, each with a cell and a kind. More can be planted later. | |
| `barriers` | Cells that walkers can't enter and don't stick to. `frost.line(from, to)` makes a line of them. | None |
| `sources` | Each has a kind, a weight and a place. That's `:points(cells)`, `:ring(gap)` for a circle that stays `gap` cells outside the cluster, or `:front(side, gap)` for a line that stays `gap` cells beyond it. | `:ring(5)` |
| `kinds` | A kind is named by its position in this list. | One, with the defaults below |
| `long_jumps` | Whether walkers may cross empty space in one move. | `true` |

| A kind's field | What it is | Default |
|-|-|-|
| `sticks_to` | A chance from 0 to 1 for each kind. On each move, every particle that shares a side with the walker has that chance of catching it, independently of the others. Its parent is equally likely to be any one of those that catch it. | `[1.0]` |
| `drift` | The average step, as `Drift { x, y }`. The sizes of the two may add up to 1. | None |
| `lifetime` | The number of moves after which a walker is lost. | 1,000,000 |

`Growth.new` fails with a `SetupError` that says what's wrong with a faulty setup.

## Growing on a surface
This grows frost from a sill, on a pane whose sides are joined, until it nears the top:

```stet
import local/frost { Bounds, Cell, Edges, Growth, OutOfRoom, Seed, Setup, Source }
import random

fn main() {
  var growth = Growth.new(Setup {
    bounds: Bounds { left: 0, top: 0, right: 799, bottom: 400 },
    edges: Edges { left: :wrapped, top: :wall, right: :wrapped },
    seeds: frost.line(Cell { x: 0, y: 400 }, Cell { x: 799, y: 400 }).map(cell => Seed { cell }),
    sources: [Source { place: :front(:top, 5) }],
  })

  var rng = random.new(1)
  growth.grow(40_000, () => rng.next()) catch OutOfRoom(_) {
    Console.print("the pane is full, with {growth.tally().attached} particles")
  }
}
```

| Edge | What it does |
|-|-|
| `:open` | A walker that steps over it is lost. |
| `:wall` | It acts as a line of barriers just outside the bounds would. A step toward it is a bump, and nothing sticks to it. |
| `:wrapped` | A seam joins it to the opposite edge, which has to be wrapped too, with at least 3 cells across. The two end cells of a row or column then share a side, for every rule. |

A front from the `:top` releases evenly across the whole width, on the row that's `gap` above the highest particle or seed. The `:bottom`, `:left` and `:right` work likewise, but not a side that's wrapped. A release is blocked if its cell isn't free, if the line is outside the bounds, or if its chamber would trap it, as below.

A front has no room once its line is outside the bounds. A ring has none once it's wholly outside, so that no release from it could land inside. With any part inside it has room, and may still stall. Once every source with a weight is a front or a ring without room, `grow` releases no more, and lets the walkers finish, within the patience. If it's then short of its count, it fails with `OutOfRoom`, and keeps what has grown.

Every cell that's reported is inside the bounds, so use `cluster().unrolled()` to draw or measure a tree that crosses a seam. Rings ignore wrapping. A cluster that crosses a seam has particles at both ends, which can push a whole ring out of the bounds, so use a front or points with one.

## Trapped walkers
Barriers and walls divide the bounds into chambers. Two cells without barriers are in the same chamber if they share a side, across a seam too. The cluster divides nothing, and drift plays no part.

A source's release is blocked if its chamber has no cell on an open edge, and no particle for which its kind's chance is above 0. So an obstacle can be just an outline, and a kind can wait between walls for its seed. That's judged at each release, so it stops once such a particle is planted or attaches there. `release_at` starts a walker in any free cell, whatever its chamber.

A walker that's trapped in any other way walks for its whole `lifetime`. The cluster may have shut it in or covered all that it could stick to, its drift may pin it against a wall or a barrier, or you may have released it by hand. Such walkers slow the growth, and can fill a crowd until `grow` stalls. If you expect them, shorten the `lifetime`, and keep the `patience` well above `crowd` times `lifetime`.

## Growing
| Call | What it does |
|-|-|
| `grow(count, roll, crowd: 1, patience: 10_000_000)` | Attaches `count` more particles, with `crowd` walking at once. `roll` returns 64 random bits. It fails with `Stalled` if `patience` moves and releases in a row attach nothing, or with `OutOfRoom` as above, and keeps what has grown. The whole crowd shares that patience, so raise it for a large one. |
| `release(bits)`, `release_at(cell, kind)` | Starts one walker, from a source or in a cell of your choice. |
| `advance(bits)` | Moves the next walker, and returns what happened, as an animation would need. |
| `plant(cell, kind)` | Adds a seed between any two other calls, and returns its id. It fails with a `PlantError`, and changes nothing, if the seed is `:outside_bounds`, of an `:unknown_kind`, `:on_barrier` or in a cell that's `:occupied` by the cluster. |
| `tally()`, `losses`, `walkers`, `time` | How many were released, attached, lost and are walking, why they were lost, where the walkers are, and how many moves have been made. |
| `cluster().particles` | Each one's `cell`, `kind`, `parent` and `arrived` time, in order of arrival. A particle's id is its position here. |
| `cluster().at(cell)`, `children()`, `roots()`, `branch_sizes()` | The particle in a cell, and each particle's children, seed and branch size (itself included). |
| `cluster().unrolled()` | Each particle's position with its tree in one piece. A seed's is its cell. Any other's is one step from its parent's, in the direction in which they touch, so it may be outside the bounds. |
| `cluster().fractal_dimension()` | How the largest tree's radius grew with its size. It's from 1 to 2, or none, as below. |

A planted seed takes the next id and has no parent, so only the setup's seeds are sure to come first. Planting isn't a move and uses no random numbers. The seed's arrival time is the number of moves so far, which it may share with the particle before it. From then on it's a seed like any other, and isn't counted in the tally. A walker that's in its cell is buried.

Fronts and rings stay beyond a planted seed, and rings keep the center that the setup's seeds gave them. So a seed that's planted near an edge can push a front out of the bounds, or some or all of a ring.

## The dimension
The dimension comes from a fit of the largest tree's size against its radius, as it grew, measured on unrolled positions. For classic frost it averages 1.7, give or take 0.1 at 1,000 particles and 0.05 at 50,000.

| The fit | The dimension that's given |
|-|-|
| Below 1 | 1 |
| From 1 to 2 | The fit itself |
| Above 2, up to and including 2.5 | 2, since that's how dense patches read |
| Above 2.5 | None |

A tree of fewer than 128 particles, or one that didn't spread as it grew, has no fit and gets none.

The number comes from how the tree grew, and not from its final shape. So among barriers or in a crowd it can still read too high, and a 2 may be a capped reading.

## Long jumps and speed
A layered map says how large an empty square surrounds a walker. The walker then jumps to that square's edge, with the odds that single steps would have had, including drift. Beyond a radius of 256, it lands on one of 2,044 evenly spaced cells of the edge.

The square may cross a seam. It may cross a wall too, and the landing is then mirrored back, unless the walker drifts toward or away from that wall. So walls are far faster than barriers: 30,000 particles on a bed 999 cells wide take 4.4 million moves between walls or seams, and 361 million between barriers.

A jump counts as one move, so the odds are those of single steps only for a walker that's alone and has time to spare. With one seed at (0, 0), bounds of radius 200 and a `lifetime` of 200, 7,038 of 20,000 separate walkers from (30, 0) attached with long jumps, and 13 without. Even the default lifetime runs out by single steps on walks of about 1,000 cells. In the same way, `patience` goes further with jumps, in a `crowd` they change which walker arrives first, and a walker has got farther by the time that a seed is planted.

**In a large crowd, long jumps can favor one side of a symmetric scene.** The length of a jump depends on where the walker is on the grid, so one side can be fewer moves away, and the crowd's first arrivals go there. Take seeds at (40, 0) and (160, 0), a release point at (100, 0), and bounds that reach 300 from it. Of the first 100 particles, the left seed gets 5% with a crowd of 10,000, and 41% with 1,000. Where the shares matter, use a smaller crowd or set `long_jumps: false`. It gets 49% with a crowd of 100, and 52% with 10,000 and no long jumps.

A million particles of classic frost take about 11 seconds on one core, and 130 MB. Walkers move slowly beside anything that they don't stick to, so low chances cost more, and so do long barriers: a walker that reaches one spends about as many moves as the barrier has cells, or more. Drift limits the length of a jump, so with drift keep the bounds fairly close, or the walkers that miss will use up the patience.

## What's proved
These hold for any setup and any random numbers, in every call that doesn't panic.

The start:
- `Growth.new` refuses a setup exactly when it's faulty, as `Setup.is_valid` in setup.stet defines that. Which error it gives is only tested.
- A new cluster is the setup's seeds, with their cells and kinds, in the order listed and each once. The bounds, edges, barriers, sources and kinds are the setup's, and never change.

The cluster:
- Every attached particle shares a side with its recorded parent, perhaps across a seam, and that parent arrived earlier. Only seeds have no parent. Particles are listed in order of arrival time, and only a seed can share its time with an earlier one.
- A particle never changes once it has arrived, whichever method is called.
- No cell holds two particles of the cluster, and none is on a barrier or outside the bounds.
- `children` and `roots` follow the recorded parents, and a branch's size is one more than the number of its particle's descendants.
- A seed's unrolled position is its cell, and any other's is one step from its parent's, in the direction in which they touch. If nothing wraps, each is the particle's cell.
- A dimension that's given is from 1 to 2, because a fit outside that range is capped or withheld. Its value, and when there is none, are only tested.

Planting:
- `plant` succeeds exactly when the kind is known and the cell is inside the bounds, with no barrier or particle in it. Otherwise nothing changes, and the reason that it gives is true. Which of several it gives is only tested.
- The seed has the next id, its cell and kind, no parent, and the current time. The time, the tally, the losses, the walkers and their turns stay as they were. No other call adds a seed.
- The rules for the cluster, a move and the counts cover planted seeds too.

A move by `advance` (that `grow` makes the same moves is only tested):
- A long jump never passes through the cluster or a barrier: it ends on a free cell, within a square around its start that's empty on both sides of any seam and crosses no open edge. If that square is inside the bounds, it ends on the square's edge. A step goes to a free cell beside the walker, so every walker is inside the bounds.
- A walker never attaches to a kind for which its chance is 0. Beside a particle for which its chance is 1, it attaches on that move, though perhaps to another neighbor, unless it has expired or been buried.
- Neighbors with the same chance should be equally likely to become the parent, and just one part of that is proved. The parent is picked by asking the four sides in a random order, and two sides with the same chance are treated alike, apart from their places in that order. That the order is fair, and that a move makes this pick with each neighbor's own chance, is only tested.
- An attached particle has its walker's cell and kind, and the time of that move.
- Walkers take turns: all who are walking when a round begins move once, before anyone else does.
- `advance` reports the move that it made, and leaves the other walkers as they were, except that the last takes the place of one that leaves.
- On its turn, a walker expires exactly when it has used up its lifetime, and is otherwise buried exactly when a particle has its cell.
- A walker only escapes by a step over an open edge, so never through a wall or a seam. It only bumps by a step toward a wall, or beside something solid. That the step was toward that obstacle is only tested.

The counts:
- Released particles always equal those attached, lost and still walking. Each loss is counted once, under the cause that's reported.
- `release_at` starts a walker of that kind in that cell if it's free, and otherwise counts it as blocked. `release` does the same for the cell and kind that it picks, except that it's also blocked exactly if the cell's chamber is closed, and has no particle for which that kind's chance is above 0. Its pick is only tested, and so is finding the chambers and which of them are closed.
- `grow` ends, if `roll` does. It attaches exactly `count`, or fewer if it stalls or runs out of room.
- `grow` only says that it stalled if some source with a weight could still release inside the bounds. It only says that it ran out of room if every source with a weight is a ring, or a front that the cluster has pushed out of the bounds. That those rings are wholly outside is only tested.
- When it runs out of room, the walkers have all finished, or it has made at least `patience` moves. A call that starts without room releases nothing. That releases also stop partway through a call is only tested.
- `grow` only stalls after at least `patience` moves and releases in that call. Releases can't use all of that up while an earlier call's walker waits: if one is still walking, there were at least (`patience` - `crowd`) / 3 moves. That the patience starts again with each particle, and that the `crowd` is kept full, is only tested.

The rules for `grow` hold whatever numbers `roll` returns (see proved.stet). The compiler also checks that growing reads no clock, file or random numbers of its own.

## What's only tested
- All odds, apart from sticking chances of 0 and 1: those of steps, jumps, sticking, the choice of parent and sources. That includes following the right kind's drift, and taking long jumps at all, across seams and beside walls too.
- That those who catch a walker share it evenly. The counts are compared exactly with a plain model, for chances in quarters.
- That long jumps keep the odds of single steps. One jump is compared with a plain step-by-step calculation to within 1e-9 up to a radius of 64, and by its averages beyond that. Whole walks of a lone walker are compared with a plain model by their last cell and their parent, with jumps and without, around seeds and around a cluster that has grown. With jumps, they're also compared among walls and seams.
- That a seam can't be seen. Sliding a whole setup along a wrapped direction, with any planted seed, gives the same particles, slid, for the same random numbers. Frost that's rebuilt across a seam keeps its dimension.
- Where that stops: tests/jumps_as_moves.tests shows a lifetime, a crowd and a patience each giving other results with jumps than without, and test/lopsided_crowd.stet shows a large crowd favoring one side.
- That the chambers are found rightly. In drawn scenes, a release of each kind in each cell is compared with a plain flood fill, in the largest bounds too.
- That sources that can't release don't slow the growth. Two scripts in test/ time it with and without them.
- That a ring keeps its room while any release from it could land inside. That's compared with a search of all its angles, in drawn bounds up to the largest.
- Where the rings are and where a front releases, before and after planting. Also `line`, and the dimension's fit and what's given for each fit.
- That the same numbers grow the same cluster, by `grow` or by `release` and `advance`. tests/regrowing.tests records the cells, kinds and times of three growths, and the parents of two, so that a change to the package can't alter them unnoticed.
- That a sill whose seeds are planted grows just what it does with them in the setup.

Nothing is proved about panics. Indexes and arithmetic are checked at run time, and a `crowd` of 0, or an unknown kind in `release_at`, panics.
