// When `grow` gives up for lack of patience, and when it mustn't.

import frost { Bounds, Cell, Drift, Growth, Kind, Setup, Source, Stalled }
import random
import ./helpers { grown, one_seed }

test "growth stalls once the cluster covers its source, and keeps what it has" {
  setup = Setup {
    ..one_seed(Bounds.square(10)),
    sources: [Source { place: :points([Cell { x: 0, y: -4 }]) }],
    kinds: [Kind { drift: Drift { y: 1.0 } }],
  }

  var growth = Growth.new(setup)
  expect growth.grow(9, () => 0, patience: 50) fails Stalled { patience: 50 }
  expect growth.tally().attached == 4 and growth.losses.blocked == 50
}

test "growth stalls if nothing can stick" {
  var growth =
    Growth.new(Setup { ..one_seed(Bounds.square(10)), kinds: [Kind { sticks_to: [0.0] }] })
  var rng = random.new(1)
  expect growth.grow(1, () => rng.next(), patience: 5000) fails Stalled { .. }
  expect growth.cluster().particles.size == 1
}

test "the patience starts again with each particle" {
  var growth = Growth.new(Setup {
    ..one_seed(Bounds.square(10)),
    sources: [Source { place: :points([Cell { x: 0, y: -4 }]) }],
    kinds: [Kind { drift: Drift { y: 1.0 } }],
  })

  // The first and longest walk is a release, three steps and the move that attaches.
  expect growth.grow(4, () => 0, patience: 5) succeeds
}

test "the rest of a crowd still arrives once the cluster covers its source" {
  var growth = Growth.new(Setup {
    ..one_seed(Bounds.square(10)),
    sources: [Source { place: :points([Cell { x: 0, y: -1 }]) }],
    kinds: [Kind { drift: Drift { y: 1.0 } }],
  })

  // A first particle covers the source, while this one is still far above it.
  growth.release_at(Cell { x: 0, y: -9 })
  expect growth.grow(2, () => 0, crowd: 2, patience: 1000) succeeds
  expect growth.cluster().at(Cell { x: 0, y: -2 }) == 2
}

test "stalls change nothing that grows, however often releases are blocked" {
  setup = Setup { ..one_seed(Bounds.square(8)), sources: [Source { place: :ring(6) }] }
  var growth = Growth.new(setup), rng = random.new(1)
  patience: Size = each(1, 2, 7)
  while growth.tally().attached < 12 {
    growth.grow(1, () => rng.next(), crowd: 4, patience: patience) catch _ {}
  }

  expect growth.losses.blocked > 20
  expect growth.cluster().particles == grown(setup, 12, crowd: 4).cluster().particles
}
