// Grows whole clusters, using only what a program that imports the package can see.

import frost { Bounds, Cell, Drift, Growth, Kind, Seed, Setup, Source, Stalled }
import random
import ./helpers { grown, one_seed }

fn length(cell: Cell) -> F64 { F64(cell.x).hypot(F64(cell.y)) }

test "grow attaches as many as it's asked to, and leaves the rest of the crowd walking" {
  crowd: Size = each(1, 8)
  growth = grown(one_seed(Bounds.square(30)), 40, crowd)
  tally = growth.tally()
  expect tally.attached == 40 and tally.walking == crowd - 1
  expect tally.released == 40 + tally.lost + crowd - 1
  expect growth.cluster().branch_sizes()[0] == 41
}

test "the same numbers grow the same cluster, in one call or in several" {
  var growth = Growth.new(one_seed(Bounds.square(30))), rng = random.new(1)
  for count in [0, 1, 25, 14] { growth.grow(count, () => rng.next(), crowd: 3) }
  expect growth.cluster().particles
    == grown(one_seed(Bounds.square(30)), 40, crowd: 3).cluster().particles
  expect growth.cluster().particles
    != grown(one_seed(Bounds.square(30)), 40, crowd: 3, random_seed: 2).cluster().particles
}

test "grow does what release and advance would, with the same numbers" {
  crowd: Size = each(1, 5)
  var by_hand = Growth.new(one_seed(Bounds.square(30))), rng = random.new(1)
  while by_hand.tally().attached < 100 {
    if by_hand.walkers.size < crowd {
      by_hand.release(rng.next())
    } else {
      _ = by_hand.advance(rng.next())
    }
  }

  growth = grown(one_seed(Bounds.square(30)), 100, crowd)
  expect growth.cluster().particles == by_hand.cluster().particles
  expect growth.walkers == by_hand.walkers and growth.losses == by_hand.losses
}

test "a ring stays its gap beyond the farthest particle, as the cluster grows" {
  growth = grown(one_seed(Bounds.square(100)), each(0, 10, 200))
  reach = growth.cluster().particles.map(particle => length(particle.cell)).max() else 0.0
  var released = copy growth
  for sixteenth in 0..16 { released.release(u64(sixteenth) << 28) }
  expect released.walkers.size == 16

  // Rounding to a cell moves a point by up to half of a diagonal.
  expect released.walkers.all(walker => length(walker.cell).is_near(reach + 5.0, 0.71))
}

test "growth stalls once the cluster covers its source, and keeps what it has" {
  setup = Setup {
    ..one_seed(Bounds.square(10)),
    sources: [Source { place: :points([Cell { x: 0, y: -4 }]) }],
    kinds: [Kind { drift: Drift { y: 1.0 } }],
  }

  var growth = Growth.new(setup)
  expect growth.grow(9, () => 0, patience: 50) fails Stalled { patience: 50 }
  expect growth.tally().attached == 4 and growth.losses.blocked == 50
}

test "the rest of a crowd still arrives once the cluster covers its source" {
  var growth = Growth.new(Setup {
    ..one_seed(Bounds.square(10)),
    sources: [Source { place: :points([Cell { x: 0, y: -1 }]) }],
    kinds: [Kind { drift: Drift { y: 1.0 } }],
  })

  // A first particle covers the source, while this one is still far above it.
  growth.release_at(Cell { x: 0, y: -9 })
  expect growth.grow(2, () => 0, crowd: 2, patience: 1000) succeeds
  expect growth.cluster().at(Cell { x: 0, y: -2 }) == 2
}

test "stalls change nothing that grows, however often releases are blocked" {
  setup = Setup { ..one_seed(Bounds.square(8)), sources: [Source { place: :ring(6) }] }
  var growth = Growth.new(setup), rng = random.new(1)
  patience: Size = each(1, 2, 7)
  while growth.tally().attached < 12 {
    growth.grow(1, () => rng.next(), crowd: 4, patience: patience) catch _ {}
  }

  expect growth.losses.blocked > 20
  expect growth.cluster().particles == grown(setup, 12, crowd: 4).cluster().particles
}

test "the patience starts again with each particle" {
  var growth = Growth.new(Setup {
    ..one_seed(Bounds.square(10)),
    sources: [Source { place: :points([Cell { x: 0, y: -4 }]) }],
    kinds: [Kind { drift: Drift { y: 1.0 } }],
  })

  // The first and longest walk is a release, three steps and the move that attaches.
  expect growth.grow(4, () => 0, patience: 5) succeeds
}

test "a walker gets its turns in a crowd whose other members escape on their first move" {
  var growth = Growth.new(Setup {
    ..one_seed(Bounds.square(10)),
    sources: [Source { place: :points([Cell { x: 5, y: 10 }]) }],
    kinds: [Kind { drift: Drift { y: 1.0 } }],
  })

  growth.release_at(Cell { x: 0, y: -4 })
  expect growth.grow(1, () => 0, crowd: 2, patience: 1000) succeeds
}

test "growth stalls if nothing can stick" {
  var growth =
    Growth.new(Setup { ..one_seed(Bounds.square(10)), kinds: [Kind { sticks_to: [0.0] }] })
  var rng = random.new(1)
  expect growth.grow(1, () => rng.next(), patience: 5000) fails Stalled { .. }
  expect growth.cluster().particles.size == 1
}

test "kinds that only stick to their own grow separate trees" {
  setup = Setup {
    bounds: Bounds.square(30),
    seeds: [Seed { cell: Cell { x: -3, y: 0 } }, Seed { cell: Cell { x: 3, y: 0 }, kind: 1 }],
    sources: [Source { place: :ring(3) }, Source { place: :ring(3), kind: 1 }],
    kinds: [Kind { sticks_to: [1.0, 0.0] }, Kind { sticks_to: [0.0, 0.5] }],
  }

  growth = grown(setup, 80, crowd: 4)
  particles = growth.cluster().particles
  expect particles.all(p => p.parent is none or particles[p.parent else 0].kind == p.kind)
  expect particles.count(p => p.kind == 0) > 10 and particles.count(p => p.kind == 1) > 10
}

test "a walker far from everything crosses the largest bounds in a few long jumps" {
  var growth = Growth.new(one_seed(Bounds.square(1 << 30))), rng = random.new(1)
  growth.release_at(Cell { x: 1 << 29, y: 0 })
  expect growth.advance(rng.next()) is some(move)
    and move.outcome is :jumped(to)
    and max((to.x - (1 << 29)).abs(), to.y.abs()) == 1 << 28

  while growth.advance(rng.next()) is not none {}
  expect growth.time < 1000
}

test "without long jumps, a walker only steps" {
  var growth = Growth.new(Setup { ..one_seed(Bounds.square(100)), long_jumps: false })
  var rng = random.new(1)
  growth.release_at(Cell { x: 50, y: 50 })
  for _ in 0..40 {
    expect growth.advance(rng.next())?.outcome is some(:stepped(_))
  }
}

test "nothing gets through a closed barrier, even a thin and slanted one" {
  corners = [
    Cell { x: -40, y: 0 },
    Cell { x: 0, y: -25 },
    Cell { x: 40, y: 0 },
    Cell { x: 0, y: 40 },
  ]
  barriers = [0, 1, 2, 3].flat_map(i => frost.line(corners[i], corners[(i + 1) % 4]))
  var growth = Growth.new(Setup {
    ..one_seed(Bounds.square(300)),
    barriers,
    sources: [Source { place: :ring(60) }],
  })

  var rng = random.new(1)
  expect growth.grow(1, () => rng.next(), patience: 200_000) fails Stalled { .. }
  expect growth.losses.escaped > 100
}

// One cluster of this size is off by about 0.08, so the mean of 12 is off by about 0.02.
test "classic frost has a dimension near 1.71" {
  set_time_limit(120s)
  var total = 0.0
  for seed in 0..12 {
    total += grown(one_seed(Bounds.square(1000)), 2000, random_seed: seed)
        .cluster()
        .fractal_dimension()
      else panic("too small")
  }

  expect (total / 12.0).is_near(1.71, 0.06)
}

test "frost that grows out of a narrow channel gets no dimension" {
  set_time_limit(120s)
  banks = [-1, 1].flat_map(x => frost.line(Cell { x, y: -30 }, Cell { x, y: 1 }))
  setup = Setup { ..one_seed(Bounds.square(2000)), barriers: banks + [Cell { x: 0, y: 1 }] }
  expect grown(setup, 3000).cluster().fractal_dimension() is none
}

test "the patch that a dense crowd grows has a dimension of 2" {
  set_time_limit(120s)
  expect grown(one_seed(Bounds.square(2000)), 3000, crowd: 3000).cluster().fractal_dimension()
    == 2.0
}

test "the patch that a low sticking chance grows has a dimension of 2" {
  set_time_limit(120s)
  setup = Setup { ..one_seed(Bounds.square(2000)), kinds: [Kind { sticks_to: [0.01] }] }
  expect grown(setup, 3000).cluster().fractal_dimension() == 2.0
}

test "a straight needle has a dimension of 1" {
  setup = Setup {
    ..one_seed(Bounds.square(2000)),
    sources: [Source { place: :points([Cell { x: 0, y: -1500 }]) }],
    kinds: [Kind { drift: Drift { y: 1.0 } }],
  }

  expect grown(setup, 300).cluster().fractal_dimension() == 1.0
}

test "classic frost from random seed 1 keeps its dimension, its tally and its time" {
  growth = grown(one_seed(Bounds.square(2000)), 3000)
  expect growth.cluster().fractal_dimension()?.to_fixed(6) == "1.731388"
  expect growth.tally().released == 3298 and growth.losses == frost.Losses { escaped: 298 }
  expect growth.time == 240_259
}

test "each walker follows the drift and lifetime of its own kind" {
  kinds = [
    Kind { sticks_to: [1.0, 1.0], drift: Drift { x: 1.0 } },
    Kind { sticks_to: [1.0, 1.0], drift: Drift { y: -1.0 }, lifetime: 3 },
  ]

  var growth = Growth.new(Setup { ..one_seed(Bounds.square(20)), kinds }), rng = random.new(1)
  for kind in 0..2 { growth.release_at(Cell { x: 5, y: 5 }, kind) }
  for _ in 0..6 { _ = growth.advance(rng.next()) }
  expect growth.walkers.map(walker => walker.cell) == [Cell { x: 8, y: 5 }, Cell { x: 5, y: 2 }]
  for _ in 0..2 { _ = growth.advance(rng.next()) }
  expect growth.walkers.map(walker => walker.kind) == [0] and growth.losses.expired == 1
}

// Proofs say nothing about a call that panics, and the jumps' odds come from delicate floats.
test "any allowed drift works, however faint or close to the limit" (
  halvings: u8,
  share: u8,
  is_strong: Bool,
) {
  set_time_limit(120s)
  faint = F64(0.5).powi(Int(halvings) % 64)
  strength = if is_strong { 1.0 - faint } else { faint }
  x = strength * F64(share) / 255.0
  drift = Drift { x, y: x - strength }
  var growth = Growth.new(Setup { ..one_seed(Bounds.square(1 << 30)), kinds: [Kind { drift }] })
  var rng = random.new(1)
  growth.release_at(Cell { x: 1 << 29, y: 0 })
  for roll in [0, ~u64(0), rng.next()] { expect growth.advance(roll) is not none }
}
