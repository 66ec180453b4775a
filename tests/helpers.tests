// The scenes and steps that several files of tests share.

import frost { Bounds, Cell, Edges, Seed, Setup, Source }
import ../demo/scenes { Scene }

pub const origin = Cell { x: 0, y: 0 }
pub const pane = Bounds { left: 0, top: 0, right: 9, bottom: 9 }

pub const walls = Edges { left: :wall, top: :wall, right: :wall, bottom: :wall }
pub const sideways = Edges { left: :wrapped, right: :wrapped }
pub const both_ways = Edges { ..sideways, top: :wrapped, bottom: :wrapped }

pub fn cell(x: Int, y: Int) -> Cell { Cell { x, y } }

pub fn seeds_at(cells: [Cell]) -> List<Seed> { cells.map(at => Seed { cell: at }) }

pub fn filled(rectangle: Bounds) -> List<Cell> {
  Bounds { left, top, right, bottom } = rectangle
  frost.line(cell(left, top), cell(left, bottom)).flat_map(at => frost.line(at, cell(right, at.y)))
}

pub fn outlined(rectangle: Bounds) -> List<Cell> {
  Bounds { left, top, right, bottom } = rectangle
  filled(rectangle).filter(at => at.x == left or at.x == right or at.y == top or at.y == bottom)
}

// A seed at (0, 0), and the defaults for all else.
pub fn one_seed(bounds: Bounds) -> Setup { Setup { bounds, seeds: [Seed { cell: origin }] } }

// The README's sill, which is also the demo's.
pub fn sill() -> Setup { Scene.sill.setup() }

// A row of 10 seeds with 20 empty rows above it, and a front from the top.
pub fn small_sill(gap: u32) -> Setup {
  Setup {
    bounds: Bounds { left: 0, top: 0, right: 9, bottom: 20 },
    seeds: seeds_at(frost.line(cell(0, 20), cell(9, 20))),
    sources: [Source { place: :front(:top, gap) }],
  }
}
