// Lists many sources that can't release inside the bounds, of each sort and in each position, and
// checks that the growth takes about as long as without them.

import frost { Bounds, Cell, Growth, Seed, Setup, Source }
import random

const idle_count = 400_000

// This outweighs the idle sources by so much that they are hardly ever picked.
const working = Source { place: :ring(5), weight: 0xffff_ffff }

fn time_to_grow(sources: [Source]) -> Duration {
  seeds = [Seed { cell: Cell { x: 0, y: 0 } }]
  var growth = Growth.new(Setup { bounds: Bounds.square(1000), seeds, sources })
  var rng = random.new(1)
  start = Clock.monotonic()
  growth.grow(20_000, () => rng.next())
  Clock.monotonic() - start
}

fn main() {
  alone = time_to_grow([working, working])
  for (name, idle) in [
    ("weightless points", Source { place: :points([Cell { x: 9, y: 9 }]), weight: 0 }),
    ("weightless rings", Source { place: :ring(5), weight: 0 }),
    ("weightless fronts", Source { place: :front(:top, 5), weight: 0 }),
    ("rings that are outside", Source { place: :ring(5000) }),
    ("fronts that are outside", Source { place: :front(:top, 5000) }),
  ] {
    for before in 0..=2 {
      sources = List.filled(before, working)
        + List.filled(idle_count, idle)
        + List.filled(2 - before, working)
      time = time_to_grow(sources)
      Console.print("{time} with {name} after {before} of the 2 others, and {alone} without")

      // The margin is for a busy machine.
      if time > alone * 3 + 2s { panic("sources that can't release slowed the growth") }
    }
  }
}
