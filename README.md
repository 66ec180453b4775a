# frost

This Stet package grows feathery clusters, like frost, soot or coral, for programs that draw, animate or study them. Particles wander over a square grid until they stick to the cluster or are lost, which is known as diffusion-limited aggregation. You supply the scene and the random numbers, and you get the cluster as a family tree. The same scene and numbers always grow the same cluster.

## Grow a cluster
Add the package to your project with `stet add PATH/TO/frost local/frost`. This program grows 10,000 particles on one seed, and then reads the result:

```stet
import local/frost { Bounds, Cell, Growth, Seed, Setup }
import random

fn main() {
  setup = Setup { bounds: Bounds.square(2000), seeds: [Seed { cell: Cell { x: 0, y: 0 } }] }
  var growth = Growth.new(setup), rng = random.new(1)
  growth.grow(10_000, () => rng.next())

  cluster = growth.cluster()
  sizes = cluster.branch_sizes()
  for id in cluster.children()[0] {
    Console.print("a branch of {sizes[id]} began at time {cluster.particles[id].arrived}")
  }

  if cluster.fractal_dimension() is some(dimension) {
    Console.print("the dimension is about {dimension.to_fixed(2)}")
  }
}
```

It prints:

```text
a branch of 6921 began at time 121
a branch of 3079 began at time 2644
the dimension is about 1.72
```

A *source* releases each particle as a *walker*. On each *move*, the walker either sticks to a particle that shares a side with it, which becomes its *parent*, or walks on. Far from everything, it takes one long jump in place of many steps. Time is the number of moves so far.

To see some clusters, run the demo in this folder. It draws `frost`, `coral`, `soot`, `stain` or `sill` from demo/scenes.stet, and can also be given a number of particles and a random seed.

    stet build demo/main.stet -o tmp/demo
    tmp/demo coral > tmp/coral.svg

## The calls
| Call | What it does |
|-|-|
| `Growth.new(setup)` | It starts a growth, or fails with a `SetupError` that says what's wrong. |
| `grow(count, roll, crowd: 1, patience: 10_000_000)` | It attaches `count` more particles, with `crowd` walking at once. `roll` returns 64 random bits. |
| `release(bits)`, `release_at(cell, kind)` | They start one walker, from a source or in a cell of your choice. |
| `advance(bits)` | It moves the next walker and returns what happened, as an animation needs. |
| `plant(cell, kind)` | It adds a seed between any two other calls and returns its id, or fails with a `PlantError`. |
| `tally()`, `losses`, `walkers`, `time` | They say how many particles were released, attached and lost, why they were lost, where the walkers are, and what the time is. |

`grow` can stop short in two ways, and keeps what has grown in both. It fails with `Stalled` if `patience` moves and releases in a row attach nothing. It fails with `OutOfRoom` once no source has room and the last walkers have finished or used up the patience. A source *has room* if its weight is above 0 and some release from it could land inside the bounds.

A particle is lost if it *escapes* over an open edge, is *blocked* as it's released, is *buried* by another particle in its cell, or *expires* at the end of its lifetime.

`growth.cluster()` returns the family tree:

| Call | What it gives |
|-|-|
| `particles` | It lists each one's `cell`, `kind`, `parent` and `arrived` time, in order of arrival. A particle's id is its position here. A seed has no parent. |
| `at(cell)` | It gives the id of the particle in a cell, if there is one. |
| `children()`, `roots()`, `branch_sizes()` | They give each particle's children, its seed, and the size of its branch, itself included. |
| `unrolled()` | It gives each particle's position with its tree in one piece. Use it to draw a tree that crosses a seam. |
| `fractal_dimension()` | It estimates how the largest tree's size grew with its radius. That's 1 for a needle, 2 for a solid patch and about 1.7 for classic frost. |

## Describe a scene
| A setup's field | What it is | Default |
|-|-|-|
| `bounds` | Everything is in this rectangle, where y grows downward. Empty space takes no memory. | |
| `seeds` | The cluster starts from these particles, each with a cell and a kind. | |
| `edges` | Each edge is `:open`, a `:wall` that walkers bump against, or `:wrapped`, so that a *seam* joins it to the opposite edge. | All open |
| `barriers` | Walkers can't enter these cells, and don't stick to them. `frost.line(from, to)` makes a line of them. | None |
| `sources` | Each has a place, a kind and a weight, and is picked in proportion to its weight. | One `:ring(5)` |
| `kinds` | A kind of particle is named by its position in this list. | One kind |
| `long_jumps` | If this is false, walkers only take single steps. | `true` |

| A source's place | Where it releases |
|-|-|
| `:points(cells)` | It releases in any one of these cells. |
| `:ring(gap)` | It releases on a circle that stays `gap` cells outside the cluster. |
| `:front(side, gap)` | It releases evenly along the row or column that stays `gap` cells beyond the cluster on that side, which can't be a wrapped one. |

| A kind's field | What it is | Default |
|-|-|-|
| `sticks_to` | It has a chance from 0 to 1 for each kind. On each move, each neighbor has that chance of catching the walker, independently of the others. Any that does is equally likely to be its parent. | `[1.0]` |
| `drift` | This is the average step, as `Drift { x, y }`. The sizes of the two may add up to 1. | None |
| `lifetime` | A walker expires after this many moves. | 1,000,000 |

A release is blocked if its cell is taken, on a barrier or outside the bounds. Barriers and walls also divide the bounds into *chambers*, and a source's release is blocked in a chamber that has no open edge and no particle that its kind can stick to. So an obstacle can be just an outline, and a kind can wait between walls until its seed is planted.

This program grows frost from a sill, on a pane whose sides are joined, and prints `the pane is full, with 26369 particles`:

```stet
import local/frost { Bounds, Cell, Edges, Growth, OutOfRoom, Seed, Setup, Source }
import random

fn main() {
  var growth = Growth.new(Setup {
    bounds: Bounds { left: 0, top: 0, right: 799, bottom: 400 },
    edges: Edges { left: :wrapped, top: :wall, right: :wrapped },
    seeds: frost.line(Cell { x: 0, y: 400 }, Cell { x: 799, y: 400 }).map(cell => Seed { cell }),
    sources: [Source { place: :front(:top, 5) }],
  })

  var rng = random.new(1)
  growth.grow(40_000, () => rng.next()) catch OutOfRoom(_) {
    Console.print("the pane is full, with {growth.tally().attached} particles")
  }
}
```

NOTES.md has the finer rules.

## Limits
The bounds can reach 2^30 cells from (0, 0). A `crowd` of 0 panics, and so does an unknown kind in `release_at`.

**Some scenes stop early.**
- A cluster that crosses a seam, or a seed near an edge, can push a whole ring or front out of the bounds. Rings ignore wrapping, so use a front or points with a seam.
- A front with a gap of 0 on a full row grows nothing, since every release is blocked.
- A walker uses its whole lifetime if the cluster shuts it in or covers all that it could stick to, if its drift pins it against something, or if you release it by hand where it's trapped. Such walkers can fill a crowd until `grow` stalls. Shorten the `lifetime`, and keep the `patience`, which the crowd shares, well above `crowd` times `lifetime`.

**Some scenes are slow.** A million particles of classic frost take about 130 MB, and from 11 to 30 seconds on one core, depending on the machine.
- Walkers move slowly beside anything that they don't stick to, so low chances and long barriers cost more. On a bed 999 cells wide, 30,000 particles take 4.4 million moves between walls or seams, and 361 million between barriers.
- Two kinds on one sill are slow for the same reason. With half of the sill for each, and each sticking only to its own, the pane above takes about 45 seconds to fill, and not a fraction of one.
- Drift shortens the jumps, so keep the bounds fairly close, or the walkers that miss will use up the patience.
- Even a faint drift toward a wall is slow, since walkers then can't jump beside it. With walls around `Bounds.square(100_000)`, a drift of 0.000001 makes 10,000 particles take 300 times as many moves.
- A walker is slow to cross a very long, narrow tank.
- Many scattered barriers cost far more in very wide bounds. A million take `Growth.new` about 2 seconds and 170 MB over `Bounds.square(2000)`, and 20 seconds and 2.3 GB over the largest bounds.

**Long jumps can change the odds.** They keep those of single steps only for a walker that's alone and has time to spare, since a jump counts as one move. Where that matters, set `long_jumps: false`.
- With jumps, a walker gets farther within its lifetime or the patience, and before a seed is planted. Of 20,000 walkers that start 30 cells from a seed and live for 200 moves, 7,038 attach with jumps, and 13 without. By single steps, even the default lifetime runs out on walks of about 1,000 cells.
- In a crowd, jumps change who arrives first, and a large crowd can favor one side of a symmetric scene. With seeds at (40, 0) and (160, 0) and a release point midway, the left seed gets 5% of the first 100 particles with a crowd of 10,000, and 41% with 1,000. It gets 49% with a crowd of 100, and 52% with 10,000 and no jumps.
- A jump of more than 256 cells lands on one of 2,044 evenly spaced cells, and that can show. Of the walkers that start 1,025 cells above a long row of seeds and attach, half do so in every fourth column. From 1,030 cells above, a quarter do, as they should.

**The dimension is an estimate.** For classic frost it's good to about 0.1 at 1,000 particles, and 0.05 at 50,000. It comes from how the tree grew, so among barriers or in a crowd it can read too high, and a 2 may be a capped reading. A tree of fewer than 128 particles gets none, and so may one that grew oddly.

## What's proved
These rules hold for any setup and any random numbers, in every call that doesn't panic. Nothing is proved about panics.

- **The start.** `Growth.new` refuses a setup exactly when it's faulty, as `Setup.is_valid` defines that. The cluster starts as the seeds, in order and each once, and the scene never changes.
- **The tree.** Every attached particle shares a side with its parent, which arrived earlier. Only seeds have no parent. Particles are listed in order of arrival, and never change. No cell holds two, and none is on a barrier or outside the bounds.
- **Reading it.** `children`, `roots`, `branch_sizes` and `unrolled` follow the recorded parents. A dimension that's given is from 1 to 2, because any other is capped or withheld.
- **Planting.** `plant` succeeds exactly when the kind is known and the cell is free, and then adds just that seed. Otherwise it changes nothing, and gives a true reason.
- **Walking.** A long jump never passes through the cluster or a barrier, even across a seam, and a step goes to a free cell beside the walker. A walker only escapes over an open edge, and only bumps at a wall or beside something solid. On its turn, it expires exactly when it has used up its lifetime, and is otherwise buried exactly when a particle has its cell.
- **Sticking.** A walker never attaches to a kind for which its chance is 0. Beside a particle for which its chance is 1, it attaches on that move, unless it has expired or been buried. In the pick of a parent, two sides with the same chance differ only by their places in a random order.
- **Turns.** All who are walking when a round begins move once, before anyone else does. `advance` reports the move that it made, and moves no other walker.
- **Counts.** Released particles always equal those attached, lost and still walking. Each loss is counted once, under the cause that's reported.
- **Releases.** A release is blocked exactly when its cell isn't free, or it's from a source and the chamber that was found for it would trap it.
- **Growing.** `grow` ends, if `roll` does, and attaches exactly `count` unless it fails. It only stalls after `patience` moves and releases. If a walker from an earlier call is still walking then, at least (`patience` - `crowd`) / 3 of them were moves.
- **Room.** `grow` only stalls while some source has room, and a call that starts without room releases nothing. It only fails with `OutOfRoom` when every source that isn't a ring lacks room, and the walkers have finished or had `patience` moves.

The compiler also checks that growing reads no clock, file or random numbers of its own.

## What's only tested
- All odds are only tested, apart from sticking chances of 0 and 1. That covers steps, drift, jumps, sticking, and the fair choice of a parent and of a source. Single jumps, whole walks and the shares of parents are compared with plain models.
- When `grow` fails with `OutOfRoom`, the rings should lack room too. That's compared with a search of all of a ring's angles. Tests also show where the sources release, and that releases stop if room runs out partway through a call.
- Finding the chambers, and which of them have no open edge, is compared with a plain flood fill.
- Tests show that `grow` makes the moves that `release` and `advance` would, keeps its crowd full, and starts its patience again with each particle.
- Tests show that a seam can't be seen, that a planted seed grows what one in the setup would, and that the same numbers grow what they always have.
- The dimension's value, when there is none, `line`, which of several errors is given, and that a bump was toward the obstacle are only tested.
- Speed is only tested: that walkers take long jumps at all, across seams and beside walls too, and that sources without room don't slow a growth.

The files in tests/ and the scripts in test/ are named for what they check. Run them with `stet test --scripts`, and the proofs with `stet prove`.
