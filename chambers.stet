// Finds the chambers that barriers and walls close off from every open edge, and says which of them
// would trap a walker.
//
// The cells without barriers are cut into rectangles, and those that share a side are joined. So
// the cost follows the number of barriers, however wide the bounds are.

import graph { UnionFind }
import ./area { Area }
import ./cluster { Particle }
import ./grid { Bounds, Cell, Side }
import ./setup { Kind }

// A rectangle of cells, and the number of the chamber that it's in.
internal data Patch { cells: Bounds, chamber: Size }

internal type Chambers {
  pub readonly patches: List<Patch>,  // The closed chambers', in the order that `cut_up` gives.
  kinds_in: Map<Size, List<Size>> = Map(),  // The kinds of particle in each closed chamber.
}

// The barriers have to be inside the bounds.
internal fn Chambers.new(area: Area, barriers: [Cell]) -> Chambers {
  claim result.knows_kinds_of([])

  // Each patch starts as a chamber of its own, and one more stands for all beyond the open edges.
  var patches = List<Patch>(), joined = UnionFind.new()
  for chamber, cells in cut_up(area.bounds, barriers) { patches.push(Patch { cells, chamber }) }
  outside = patches.size

  // Where two patches meet, one of them has its first cell on that side against the other.
  for Patch { cells, chamber } in patches {
    for side in Side.all {
      first = first_cell_on(cells, side)

      // Short of the bounds, only a barrier can be to the left or right, which saves a search.
      if side.dx != 0 and area.bounds.has(first.neighbor(side)) { continue }
      next = area.neighbor(first, side)
      if area.bounds.has(next) {
        if chamber_at(patches, next) is some(other) { _ = joined.union(chamber, other) }
      } else if area.edges.at(side) == :open {
        _ = joined.union(chamber, outside)
      }
    }
  }

  for edit patch in patches { patch.chamber = joined.find(patch.chamber) }
  way_out = joined.find(outside)
  Chambers { patches: patches.filter(patch => patch.chamber != way_out) }
}

// The number of the cell's chamber. It's none if that has a cell on an open edge, or if this one is
// on a barrier or outside the bounds.
internal fn Chambers.closed_at(self, cell: Cell) -> Size? { chamber_at(@patches, cell) }

internal fn Chambers.add_particle(edit self, particle: Particle) {
  if @closed_at(particle.cell) is some(chamber) {
    @kinds_in.get_or_insert(chamber, []).push_unique(particle.kind)
  }
}

// Whether the cell's chamber has no open edge, and nothing that a walker of this kind can stick to.
internal fn Chambers.would_trap(self, cell: Cell, kind: Kind) -> Bool {
  chamber = @closed_at(cell) else return false
  present = @kinds_in.get(chamber) else return true
  not present.any(other => kind.sticks_to[other] > 0.0)
}

// The rule that `would_trap` has to follow, in terms of the particles themselves. `Growth.release`
// claims that it does.
internal spec fn Chambers.is_trap(self, cell: Cell, kind: Kind, particles: [Particle]) -> Bool {
  @closed_at(cell) is some(chamber) and not any particle in particles {
    @closed_at(particle.cell) == chamber
      and kind.sticks_to.get(particle.kind) is some(chance)
      and chance > 0.0
  }
}

// Whether each closed chamber's list has the kinds of those particles that are in it, and no
// others.
internal spec fn Chambers.knows_kinds_of(self, particles: [Particle]) -> Bool {
  (every particle in particles {
    if @closed_at(particle.cell) is some(chamber) {
      @kinds_in.get(chamber) is some(kinds) and kinds.has(particle.kind)
    }
  })
    and every chamber, kinds in @kinds_in {
      every kind in kinds {
        any particle in particles {
          particle.kind == kind and @closed_at(particle.cell) == chamber
        }
      }
    }
}

// Covers the cells without barriers, from the top down and then from left to right. A row with
// barriers has a rectangle for each gap, and the empty rows between two such rows share one.
fn cut_up(bounds: Bounds, barriers: [Cell]) -> List<Bounds> {
  var sorted = copy barriers, rectangles = List<Bounds>(), top = bounds.top
  sorted.sort_by_int(cell => cell.y * (1 << 32) + cell.x)
  for row in sorted.chunks_by(cell => cell.y) {
    y = row[0].y
    if top < y { rectangles.push(Bounds { ..bounds, top, bottom: y - 1 }) }
    var left = bounds.left
    for Cell { x, .. } in row {
      if left < x {
        rectangles.push(Bounds { left, top: y, right: x - 1, bottom: y })
      }

      left = x + 1
    }

    if left <= bounds.right {
      rectangles.push(Bounds { ..bounds, left, top: y, bottom: y })
    }

    top = y + 1
  }

  if top <= bounds.bottom { rectangles.push(Bounds { ..bounds, top }) }
  rectangles
}

// The leftmost or topmost of the cells along one side of a rectangle.
fn first_cell_on(cells: Bounds, side: Side) -> Cell {
  Cell {
    x: if side == :right { cells.right } else { cells.left },
    y: if side == :bottom { cells.bottom } else { cells.top },
  }
}

fn chamber_at(patches: [Patch], cell: Cell) -> Size? {
  before = patches.partition_point(
    patch => patch.cells.bottom < cell.y
      or (patch.cells.top <= cell.y and patch.cells.right < cell.x)
  )

  patch = try patches.get(before)
  if patch.cells.has(cell) { patch.chamber } else { none }
}
