// A set of cells that keeps each tile of 8 by 8 in one word.
//
// A walker asks about cells that are close together, and a Set<Cell> would scatter those across
// memory.

import ./grid { Cell }

internal type CellSet { tiles: Map<Cell, u64> = Map() }

internal fn CellSet.new() -> CellSet {
  claim every cell: Cell { not result.has(cell) }

  CellSet {}
}

internal fn CellSet.has(self, cell: Cell) -> Bool {
  @tiles.get(tile_of(cell)) is some(bits) and (bits & bit_of(cell)) != 0
}

internal fn CellSet.add(edit self, cell: Cell) {
  claim every other: Cell { @has(other) == (other == cell or (old self).has(other)) }

  @tiles.get_or_insert(tile_of(cell), 0) |= bit_of(cell)
}

fn tile_of(cell: Cell) -> Cell { Cell { x: cell.x >> 3, y: cell.y >> 3 } }

fn bit_of(cell: Cell) -> u64 { u64(1) << (8 * (cell.y & 7) + (cell.x & 7)) }
