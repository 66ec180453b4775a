// Where a ring releases its walkers, as the cluster grows. room.tests has what happens once it's
// outside the bounds.

import frost { Bounds, Cell, Growth }
import ./helpers { cell, grown, one_seed }

fn length(cell: Cell) -> F64 { F64(cell.x).hypot(F64(cell.y)) }

test "a ring stays its gap beyond the farthest particle, as the cluster grows" {
  growth = grown(one_seed(Bounds.square(100)), each(0, 10, 200))
  reach = growth.cluster().particles.map(particle => length(particle.cell)).max() else 0.0
  var released = copy growth
  for sixteenth in 0..16 { released.release(u64(sixteenth) << 28) }
  expect released.walkers.size == 16

  // Rounding to a cell moves a point by up to half of a diagonal.
  expect released.walkers.all(walker => length(walker.cell).is_near(reach + 5.0, 0.71))
}

test "a ring stays beyond a planted seed, and keeps its center" {
  var growth = Growth.new(one_seed(Bounds.square(1000)))
  expect growth.plant(cell(30, 40)) == 1
  for spot in 0..1024 { growth.release(u64(spot) << 22) }
  expect growth.walkers.size == 1024
  expect growth.walkers.all(walker => 54.0 <= length(walker.cell) <= 56.0)
}
