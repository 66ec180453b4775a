// Trees that cross a seam are drawn and measured in one piece.

import frost { Bounds, Cell, Edges, Growth, Setup }
import random
import ./helpers { both_ways, cell, first_move, pane, seeds_at, sideways }

fn tank(bounds: Bounds, edges: Edges, seeds: [Cell]) -> Growth {
  Growth.new(Setup { bounds, edges, seeds: seeds_at(seeds) })
}

// Returns the parent that a walker in this cell gets on its first move.
fn attach(edit growth: Growth, at: Cell, roll: u64) -> Size {
  :attached(parent) = first_move(edit growth, at, roll) else panic("the walker didn't attach")
  parent
}

test "a particle is unrolled to the side on which it touches its own parent" {
  var lone = tank(pane, sideways, [cell(0, 5)])
  expect attach(edit lone, cell(9, 5), 0) == 0
  expect lone.cluster().unrolled() == [cell(0, 5), cell(-1, 5)]

  var positions = Map<Size, Cell>()
  for high in 0..16 {
    var growth = tank(pane, sideways, [cell(0, 5), cell(8, 5)])
    parent = attach(edit growth, cell(9, 5), u64(high) << 60)
    positions[parent] = growth.cluster().unrolled()[2]
  }

  expect positions.get(0) == cell(-1, 5) and positions.get(1) == cell(9, 5)
}

test "a staircase unrolls over both seams of the smallest tank, and again on its second lap" {
  var growth = tank(Bounds { left: 0, top: 0, right: 2, bottom: 8 }, both_ways, [cell(2, 1)])
  stairs = List.filled_by(11, i => cell(2 + (i + 1) / 2, 1 - i / 2))
  for step in stairs[1..] {
    _ = attach(edit growth, cell(step.x.floor_mod(3), step.y.floor_mod(9)), 0)
  }

  expect growth.cluster().unrolled() == stairs
}

test "classic frost that's rebuilt across a seam keeps its shape and its dimension" {
  set_time_limit(120s)
  var flat = tank(Bounds.square(2000), Edges {}, [cell(0, 0)]), rng = random.new(1)
  flat.grow(3000, () => rng.next())
  cells = flat.cluster().particles.map(particle => particle.cell)

  var growth = tank(Bounds { left: 0, top: -200, right: 399, bottom: 200 }, sideways, [cell(0, 0)])
  for Cell { x, y } in cells[1..] {
    _ = attach(edit growth, cell(if x < 0 { x + 400 } else { x }, y), rng.next())
  }

  expect growth.cluster().unrolled() == cells
  expect growth.cluster().fractal_dimension()?.to_fixed(6) == "1.731388"
  expect growth.cluster().fractal_dimension() == flat.cluster().fractal_dimension()
}
