// Starts walkers, from the sources or by hand.

part of growth

// Starts a walker from one of the sources, as 64 random bits decide. The particle is lost at once
// if its cell isn't free, or is in a chamber with no open edge and nothing that it can stick to.
pub fn Growth.release(edit self, roll: u64) uses nothing {
  spec picked = (old @sources).pick(roll)
  spec before = old @world
  spec is_trap = before.chambers.is_trap(picked.0, (old @kinds)[picked.1], before.cluster.particles)
  claim @has_released(old self, picked.0, picked.1, before.is_free(picked.0) and not is_trap)

  (cell, kind) = @sources.pick(roll)
  starts = not @world.chambers.would_trap(cell, @kinds[kind]) and @world.is_free(cell)
  @start_or_block(cell, kind, starts)
}

// Starts a walker in this cell. If the cell isn't free, the particle is lost at once.
pub fn Growth.release_at(edit self, cell: Cell, kind: Size = 0) uses nothing {
  require kind < @kinds.size
  claim @has_released(old self, cell, kind, (old @world).is_free(cell))

  @start_or_block(cell, kind, @world.is_free(cell))
}

fn Growth.start_or_block(edit self, cell: Cell, kind: Size, starts: Bool) {
  proved require kind < @kinds.size and if starts { @world.is_free(cell) }
  claim @has_released(old self, cell, kind, starts)

  if starts { @walkers.push(Walker { id: @released, cell, kind }) } else { @losses.count(:blocked) }
  @released += 1
}

// Whether one more particle has been released, which is walking in this cell if it `starts`, and is
// otherwise lost as blocked.
spec fn Growth.has_released(self, earlier: Growth, cell: Cell, kind: Size, starts: Bool) -> Bool {
  newcomers: [Walker] = if starts { [Walker { id: earlier.released, cell, kind }] } else { [] }
  @released == earlier.released + 1
    and @walkers == earlier.walkers + newcomers
    and (every cause: Loss {
      @losses.of(cause) == earlier.losses.of(cause) + Int(cause == :blocked and not starts)
    })
    and identical(@world, earlier.world)
    and identical(@sources, earlier.sources)
    and @time == earlier.time
    and @due() == earlier.due()
}
