// Lists many sources without room, of each sort and in each position, and checks that the growth
// takes about as long as without them.

import frost { Cell, Source }
import ./timing { is_slowed, time_to_grow }

const particles = 20_000
const copies = 400_000

// This outweighs the sources without room by so much that they are hardly ever picked.
const working = Source { place: :ring(5), weight: 0xffff_ffff }

fn main() {
  (alone, _) = time_to_grow([working, working], particles)
  for (name, source) in [
    ("weightless points", Source { place: :points([Cell { x: 9, y: 9 }]), weight: 0 }),
    ("weightless rings", Source { place: :ring(5), weight: 0 }),
    ("weightless fronts", Source { place: :front(:top, 5), weight: 0 }),
    ("rings that are outside", Source { place: :ring(5000) }),
    ("fronts that are outside", Source { place: :front(:top, 5000) }),
  ] {
    for before in 0..=2 {
      sources = List.filled(before, working)
        + List.filled(copies, source)
        + List.filled(2 - before, working)
      (time, _) = time_to_grow(sources, particles)
      Console.print("{time} with {name} after {before} of the 2 others, and {alone} without")
      if is_slowed(time, alone) { panic("sources without room slowed the growth") }
    }
  }
}
