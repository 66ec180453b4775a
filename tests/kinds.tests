// Each kind of particle has its own sticking chances, drift and lifetime.

import frost { Bounds, Cell, Drift, Growth, Kind, Seed, Setup, Source }
import random
import ./helpers { grown, one_seed }

test "kinds that only stick to their own grow separate trees" {
  setup = Setup {
    bounds: Bounds.square(30),
    seeds: [Seed { cell: Cell { x: -3, y: 0 } }, Seed { cell: Cell { x: 3, y: 0 }, kind: 1 }],
    sources: [Source { place: :ring(3) }, Source { place: :ring(3), kind: 1 }],
    kinds: [Kind { sticks_to: [1.0, 0.0] }, Kind { sticks_to: [0.0, 0.5] }],
  }

  growth = grown(setup, 80, crowd: 4)
  particles = growth.cluster().particles
  expect particles.all(p => p.parent is none or particles[p.parent else 0].kind == p.kind)
  expect particles.count(p => p.kind == 0) > 10 and particles.count(p => p.kind == 1) > 10
}

test "each walker follows the drift and lifetime of its own kind" {
  kinds = [
    Kind { sticks_to: [1.0, 1.0], drift: Drift { x: 1.0 } },
    Kind { sticks_to: [1.0, 1.0], drift: Drift { y: -1.0 }, lifetime: 3 },
  ]

  var growth = Growth.new(Setup { ..one_seed(Bounds.square(20)), kinds }), rng = random.new(1)
  for kind in 0..2 { growth.release_at(Cell { x: 5, y: 5 }, kind) }
  for _ in 0..6 { _ = growth.advance(rng.next()) }
  expect growth.walkers.map(walker => walker.cell) == [Cell { x: 8, y: 5 }, Cell { x: 5, y: 2 }]
  for _ in 0..2 { _ = growth.advance(rng.next()) }
  expect growth.walkers.map(walker => walker.kind) == [0] and growth.losses.expired == 1
}
