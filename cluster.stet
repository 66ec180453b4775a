// The cluster as a family tree. A particle is known by its position in the order of arrival.

import ./area { Area }
import ./dimension
import ./grid { Cell, Side }

// A seed has no parent. It arrived when it was planted, or at time 0 if it was in the setup.
pub data Particle { cell: Cell, kind: Size, parent: Size?, arrived: Int }

pub type Cluster {
  internal readonly area: Area,
  pub readonly particles: List<Particle> = [],
  by_cell: Map<Cell, Size> = Map(),
}
  // Every attached particle touches its recorded parent, which arrived earlier.
  claim every id, particle in @particles {
    if particle.parent is some(parent) {
      parent < id
        and @area.touches(particle.cell, @particles[parent].cell)
        and @particles[parent].arrived < particle.arrived
    } else {
      particle.arrived >= 0
    }
  }

  claim every particle in @particles { @area.bounds.has(particle.cell) }

  // No cell holds two.
  claim every a in 0..@particles.size {
    every b in 0..a { @particles[a].cell != @particles[b].cell }
  }

  claim every id, particle in @particles { @by_cell.get(particle.cell) == id }
  claim every cell, id in @by_cell { id < @particles.size and @particles[id].cell == cell }

internal fn Cluster.new(area: Area) -> Cluster {
  claim result.area == area and result.particles.is_empty()

  Cluster { area }
}

// Returns the id of the particle in this cell, if there is one.
pub fn Cluster.at(self, cell: Cell) -> Size? {
  claim if result is some(id) {
    id < @particles.size and @particles[id].cell == cell
  } else {
    every particle in @particles { particle.cell != cell }
  }

  @by_cell.get(cell)
}

internal fn Cluster.add(edit self, particle: Particle) {
  proved require @can_add(particle)
  claim @area == old @area and @particles == old @particles + [particle]

  @by_cell[particle.cell] = @particles.size
  @particles.push(particle)
}

internal spec fn Cluster.can_add(self, particle: Particle) -> Bool {
  @area.bounds.has(particle.cell)
    and @at(particle.cell) is none
    and if particle.parent is some(parent) {
      parent < @particles.size
        and @area.touches(particle.cell, @particles[parent].cell)
        and @particles[parent].arrived < particle.arrived
    } else {
      particle.arrived >= 0
    }
}

// For each particle, the ids of those that attached to it, earliest first.
pub fn Cluster.children(self) -> List<List<Size>> {
  claim result.size == @particles.size
  claim every parent, ids in result {
    ids == range_list(0, @particles.size).filter(id => @particles[id].parent == parent)
  }

  var children = List.filled(@particles.size, List<Size>())
  for id, particle in @particles {
    invariant every parent, ids in children {
      ids == range_list(0, id).filter(child => @particles[child].parent == parent)
    }

    if particle.parent is some(parent) { children[parent].push(id) }
  }

  children
}

// For each particle, the size of the branch that starts there: itself and all its descendants.
pub fn Cluster.branch_sizes(self) -> List<Int> {
  claim result.size == @particles.size
  claim every id, size in result { size == 1 + @descendants(id, id + 1) }

  var sizes = List.filled(@particles.size, 1)

  // Children come after their parents, so a branch is complete before it's added to its parent's.
  for id, particle in reverse @particles {
    invariant every other, size in sizes { size == 1 + @descendants(other, max(id, other + 1)) }

    if particle.parent is some(parent) { sizes[parent] += sizes[id] }
  }

  sizes
}

// Counts the children of `ancestor` whose ids are at least `first`, and all that descend from them.
pub spec fn Cluster.descendants(self, ancestor: Int, first: Int) -> Int {
  decreases max(@particles.size - first, 0)

  if not 0 <= first < @particles.size { return 0 }
  is_child = @particles[first].parent is some(parent) and parent == ancestor
  @descendants(ancestor, first + 1) + if is_child { 1 + @descendants(first, first + 1) } else { 0 }
}

// For each particle, the id of the seed that it descends from. A seed's is its own.
pub fn Cluster.roots(self) -> List<Size> {
  claim result.size == @particles.size
  claim every id, root in result {
    root == if @particles[id].parent is some(parent) { result[parent] } else { id }
  }

  claim every root in result { root < @particles.size and @particles[root].parent is none }

  var roots = List<Size>()
  for id, particle in @particles {
    roots.push(if particle.parent is some(parent) { roots[parent] } else { id })
  }

  roots
}

// For each particle, where it would be if its tree were laid out in one piece, with no seams. A
// seed's position is its cell. Any other's may be outside the bounds.
pub fn Cluster.unrolled(self) -> List<Cell> {
  claim result.size == @particles.size
  claim every id, position in result {
    if @particles[id].parent is some(parent) {
      any side: Side {
        @particles[id].cell == @area.neighbor(@particles[parent].cell, side)
          and position == result[parent].neighbor(side)
      }
    } else {
      position == @particles[id].cell
    }
  }

  // Without a seam, unrolling moves nothing.
  claim if not @area.x_axis().wraps() and not @area.y_axis().wraps() {
    every id, position in result { position == @particles[id].cell }
  }

  var positions = List<Cell>()
  for particle in @particles {
    positions.push(
      if particle.parent is some(parent) {
        positions[parent].neighbor(@area.side_toward(@particles[parent].cell, particle.cell))
      } else {
        particle.cell
      }
    )
  }

  positions
}

// Estimates the fractal dimension of the largest tree, from how its radius grew with its size: 1
// for a needle, 2 for a solid patch and about 1.7 for classic frost. A fit below 1 is given as 1,
// and one above 2 and up to 2.5 as 2. It's none if the fit is above 2.5, or if that tree has fewer
// than 128 particles or didn't spread as it grew. Barriers or a crowd can make it too high.
// The tree is measured unrolled, so a seam doesn't tear it.
pub fn Cluster.fractal_dimension(self) -> F64? {
  // No connected shape on a flat grid has any other dimension.
  claim if result is some(found) { 1.0 <= found <= 2.0 }

  largest = try @branch_sizes().find_max_by(size => size)
  positions = @unrolled()
  var cells = List<Cell>()
  for id, root in @roots() {
    if root == largest { cells.push(positions[id]) }
  }

  dimension.estimate(cells)
}
