// Adds seeds to a growth that has begun.

part of growth

// Why a seed can't be planted.
pub type PlantError = outside_bounds(Cell) | unknown_kind(Size) | on_barrier(Cell) | occupied(Cell)

PlantError is Shown {
  fn text(self) -> Text {
    match self {
      :outside_bounds(cell) => "({cell.x}, {cell.y}) is outside the bounds"
      :unknown_kind(kind) => "there is no kind {kind}"
      :on_barrier(cell) => "({cell.x}, {cell.y}) is on a barrier"
      :occupied(cell) => "({cell.x}, {cell.y}) is already in the cluster"
    }
  }
}

// Adds a seed to the cluster, and returns its id. This isn't a move, so the seed arrives at the
// current time. A walker that's in its cell is buried. If the seed is refused, nothing changes.
pub fn Growth.plant(edit self, cell: Cell, kind: Size = 0) -> Size fails PlantError uses nothing {
  claim succeeds == ((old @world).is_free(cell) and kind < @kinds.size)
  claim if fails { identical(self, old self) }

  // The reason that's given is true.
  spec before = old @world.cluster.particles
  claim if fails PlantError(reason) {
    match reason {
      :outside_bounds(at) => at == cell and not @world.area.bounds.has(cell)
      :unknown_kind(unknown) => unknown == kind and kind >= @kinds.size
      :on_barrier(at) => at == cell and @world.barriers.has(cell)
      :occupied(at) => at == cell and any particle in before { particle.cell == cell }
    }
  }

  claim if succeeds {
    result == before.size
      and @world.cluster.particles
        == before + [Particle { cell, kind, parent: none, arrived: @time }]
  }

  // It isn't a move or a release, and it takes no walker's turn.
  claim @time == old @time and @tally() == (old self).tally() and @losses == old @losses
  claim @walkers == old @walkers and @due() == (old self).due()

  if not @world.area.bounds.has(cell) { fail :outside_bounds(cell) }
  if kind >= @kinds.size { fail :unknown_kind(kind) }
  if @world.barriers.has(cell) { fail :on_barrier(cell) }
  if @world.cluster.at(cell) is not none { fail :occupied(cell) }

  id = @world.cluster.particles.size
  add_particle(edit @world, edit @sources, Particle { cell, kind, parent: none, arrived: @time })
  @seed_count += 1
  id
}
