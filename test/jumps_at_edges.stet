// Grows coral on a bed 999 cells wide, between walls and between seams, in few moves. With a column
// of barriers at each side, it takes 361 million.

import frost { Bounds, Cell, Edge, Edges, Growth, Seed, Setup, Source }
import random

fn row(y: Int) -> List<Cell> { frost.line(Cell { x: 1, y }, Cell { x: 999, y }) }

fn main() {
  for sides in [Edge.wall, :wrapped] {
    var growth = Growth.new(Setup {
      bounds: Bounds { left: 1, top: 0, right: 999, bottom: 1500 },
      edges: Edges { left: sides, right: sides },
      seeds: row(1500).map(cell => Seed { cell }),
      sources: [Source { place: :points(row(700)) }],
    })

    var rng = random.new(1)
    growth.grow(30_000, () => rng.next())
    if growth.time >= 36_000_000 { panic("it took too many moves") }
    Console.print("{sides.name}: {growth.tally()} in {growth.time} moves")
  }
}
