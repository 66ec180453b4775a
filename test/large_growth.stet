// Grows a large cluster in the largest bounds, with a crowd and a barrier in its way, and checks
// it.

import frost { Bounds, Cell, Growth, Seed, Setup }
import random

const count = 50_000

fn main() {
  barriers = frost.line(Cell { x: -100, y: 300 }, Cell { x: 100, y: 340 })
  origin = Cell { x: 0, y: 0 }
  setup = Setup { bounds: Bounds.square(1 << 30), seeds: [Seed { cell: origin }], barriers }
  var growth = Growth.new(setup), rng = random.new(1)
  growth.grow(count, () => rng.next(), crowd: 20)

  cluster = growth.cluster()
  tally = growth.tally()
  if tally.released != count + tally.lost + 19 { panic("the tally is off") }
  if cluster.branch_sizes()[0] != count + 1 { panic("the seed's branch isn't the whole cluster") }
  dimension = cluster.fractal_dimension() else panic("there is no dimension")
  if not 1.55 < dimension < 1.85 { panic("the dimension isn't that of frost") }
  Console.print("{tally} in {growth.time} moves, dimension {dimension}")
}
