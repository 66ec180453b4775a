// Checks the README's figures for a large crowd that long jumps send to one side, and for its two
// remedies.

import frost { Bounds, Cell, Growth, Seed, Setup, Source }
import random

// Of the first 100 particles from each of 40 random seeds, how many go to the left one of two seeds
// that are equally far from the source.
fn leftward(long_jumps: Bool, crowd: Size) -> Int {
  fresh = Growth.new(Setup {
    bounds: Bounds { left: -200, top: -300, right: 400, bottom: 300 },
    seeds: [40, 160].map(x => Seed { cell: Cell { x, y: 0 } }),
    sources: [Source { place: :points([Cell { x: 100, y: 0 }]) }],
    long_jumps,
  })

  var count = 0
  for seed in 0..40 {
    var growth = copy fresh, rng = random.new(seed)
    growth.grow(100, () => rng.next(), crowd)
    count += growth.cluster().branch_sizes()[0] - 1
  }

  count
}

fn main() {
  counts = [
    leftward(long_jumps: true, crowd: 10_000),
    leftward(long_jumps: true, crowd: 1000),
    leftward(long_jumps: true, crowd: 100),
    leftward(long_jumps: false, crowd: 10_000),
  ]

  Console.print("of 4,000 particles, the left seed got {counts}")
  if counts != [210, 1645, 1976, 2075] { panic("the shares have changed") }
}
