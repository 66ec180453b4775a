// Plants many seeds between the particles of a large growth in the largest bounds, and then in its
// corners, and checks the trees and the tally.

import frost { Bounds, Cell, Growth, Seed, Setup }
import random

const rounds = 20_000
const far = 1 << 30

fn main() {
  setup = Setup { bounds: Bounds.square(far), seeds: [Seed { cell: Cell { x: 0, y: 0 } }] }
  var growth = Growth.new(setup), rng = random.new(1), seeds: List<Size> = [0]
  for _ in 0..rounds {
    growth.grow(3, () => rng.next(), crowd: 20)
    cell = Cell { x: rng.below(2001) - 1000, y: rng.below(2001) - 1000 }
    seeds.push(growth.plant(cell) catch :occupied(_) { continue })
  }

  for x in [-far, far] {
    for y in [-far, far] { seeds.push(growth.plant(Cell { x, y })) }
  }

  cluster = growth.cluster()
  sizes = cluster.branch_sizes()
  if growth.tally().attached != 3 * rounds { panic("the tally is off") }
  if Set.of(cluster.roots()) != Set.of(seeds) { panic("the roots aren't the seeds") }
  if seeds.sum(id => sizes[id]) != seeds.size + 3 * rounds { panic("the trees don't add up") }
  Console.print("{seeds.size} seeds, and {growth.tally()} in {growth.time} moves")
}
