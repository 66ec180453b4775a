// A layered map of empty space, which says how far a cell is from anything solid.
//
// Layer k divides the plane into blocks with sides of 2^k cells, and marks each block that holds a
// solid cell along with the eight blocks around it. So everything within 2^k of a cell in an
// unmarked block is empty. Only marked blocks are stored, so empty space takes no memory.

import ./cell_set { CellSet }
import ./grid { Cell, distance }

internal const top_level = 30

// A level stands for a distance of 2^level cells.
internal type Level = Int where 0 <= it <= top_level

// The highest level whose distance is at most `radius`, or 0 if there is none.
internal fn level_within(radius: Int) -> Level {
  claim result == 0 or (1 << result) <= radius

  if radius < 2 { 0 } else { min(radius.bit_width() - 1, top_level) }
}

// The blocks of a layer form a coarser grid, so they're named by Cells too.
type Layer { occupied: CellSet = CellSet.new(), marked: CellSet = CellSet.new() }
  claim every block: Cell {
    every other: Cell {
      if @occupied.has(block) and distance(block, other) <= 1 { @marked.has(other) }
    }
  }

internal type Space { layers: List<Layer> }
  claim 1 <= @layers.size <= top_level + 1

// Makes a map that can vouch for distances of up to 2^highest.
internal fn Space.new(highest: Level) -> Space {
  Space { layers: List.filled(highest + 1, Layer {}) }
}

// True of every cell that has been filled.
internal spec fn Space.is_solid(self, cell: Cell) -> Bool {
  every level, layer in @layers { layer.occupied.has(block_of(cell, level)) }
}

internal fn Space.fill(edit self, cell: Cell) {
  claim @is_solid(cell)
  claim every other: Cell {
    if (old self).is_solid(other) { @is_solid(other) }
  }

  for level in 0..@layers.size { @layers[level].occupy(block_of(cell, level)) }
}

fn Layer.occupy(edit self, block: Cell) {
  claim @occupied.has(block)
  claim every other: Cell {
    if (old @occupied).has(other) { @occupied.has(other) }
  }

  if @occupied.has(block) { return }
  for x in block.x - 1..block.x + 2 {
    for y in block.y - 1..block.y + 2 { @marked.add(Cell { x, y }) }
  }

  @occupied.add(block)
}

// Returns the highest level, up to `limit`, at which the map shows nothing solid around the cell.
// It's none if something solid is right beside the cell, or in it. The search starts at `guess`,
// which only affects how long it takes.
internal fn Space.clearance(self, cell: Cell, limit: Level, guess: Level) -> Level? {
  claim if result is some(level) {
    level <= limit and every other: Cell {
      if @is_solid(other) { distance(cell, other) > 1 << level }
    }
  }

  highest = min(limit, @layers.size - 1)
  var level: Level = min(guess, highest)
  if @is_clear(cell, level) {
    while level < highest and @is_clear(cell, level + 1) { level += 1 }
    return level
  }

  while level > 0 {
    level -= 1
    if @is_clear(cell, level) { return level }
  }

  none
}

fn Space.is_clear(self, cell: Cell, level: Level) -> Bool {
  require level < @layers.size
  claim if result {
    every other: Cell {
      if @is_solid(other) { distance(cell, other) > 1 << level }
    }
  }

  not @layers[level].marked.has(block_of(cell, level))
}

fn block_of(cell: Cell, level: Level) -> Cell { Cell { x: cell.x >> level, y: cell.y >> level } }
