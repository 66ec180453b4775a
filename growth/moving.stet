// Moves the walkers, one turn at a time.

part of growth

// The id counts the particles that were released before this one.
pub type Walker {
  pub readonly id: Int,
  pub readonly cell: Cell,
  pub readonly kind: Size,
  pub readonly moves: Int = 0,
  level: Level = 0,
}

// What one walker did in its turn.
pub data Move { walker: Int, from: Cell, outcome: Outcome }

// The walkers that have yet to move in this round.
spec fn Growth.due(self) -> [Walker] { @walkers[@turn..@round_end] }

// Moves the walker whose turn it is, as 64 random bits decide. Returns none if nothing is walking.
pub fn Growth.advance(edit self, roll: u64) -> Move? uses nothing {
  claim (result is none) == (old @walkers).is_empty()
  claim @released == old @released
  claim if result is none { identical(self, old self) } else { @time == old @time + 1 }

  // The move that's reported is the one that was made, and no other walker is touched.
  spec mover = if old @turn < old @round_end { old @turn } else { 0 }
  spec waiting = old @walkers
  claim if result is some(move) {
    move.walker == waiting[mover].id and move.from == waiting[mover].cell and match move.outcome {
      :stepped(to) | :jumped(to) => @has_moved(waiting, mover, to)
      :bumped => @has_moved(waiting, mover, move.from)
      :attached(_) | :lost(_) => @has_removed(waiting, mover)
    }
  }

  // No walker waits forever. A round begins with all of them, and each move takes just the walker
  // that made it off the round's list.
  spec round = if (old self).due().is_empty() { waiting[..] } else { (old self).due() }
  claim if result is some(move) {
    move.walker == round[0].id
      and @due().size == round.size - 1
      and every at in 1..round.size { @due().has(round[at]) }
  }

  // A loss is counted once, under the cause that's reported.
  claim every cause: Loss {
    @losses.of(cause) == (old @losses).of(cause) + Int(result?.outcome == Outcome.lost(cause))
  }

  // The cause is the true one, and a walker that's too old or has been buried gets no further.
  claim if result is some(move) {
    is_too_old = waiting[mover].moves >= @kinds[waiting[mover].kind].lifetime
    is_covered = (old @world).cluster.at(move.from) is not none
    match move.outcome {
      :lost(:expired) => is_too_old
      :lost(:buried) => is_covered and not is_too_old
      :lost(:blocked) => false
      else => not is_too_old and not is_covered
    }
  }

  // It only escapes by a step over an open edge, and a bump has a cause.
  claim if result is some(move) {
    heading = @motions[waiting[mover].kind].step(u32(roll >> 32))
    match move.outcome {
      :lost(:escaped) => @world.area.meets(move.from, heading, :open)
      :bumped => @world.is_beside_solid(move.from) or @world.area.meets(move.from, heading, :wall)
      else => true
    }
  }

  claim if result is some(move) and move.outcome is :stepped(to) {
    @world.area.touches(move.from, to) and @world.is_free(to)
  }

  // A long jump never passes through the cluster or a barrier, whatever path it stands for.
  claim if result is some(move) and move.outcome is :jumped(to) {
    any radius: Int { @world.is_safe_jump(move.from, to, radius) }
  }

  // A walker never attaches to a kind for which its chance is 0.
  claim if result is some(move) and move.outcome is :attached(parent) {
    @kinds[waiting[mover].kind].sticks_to[@world.cluster.particles[parent].kind] > 0.0
  }

  // Beside a particle for which its chance is 1, it attaches unless it has expired or been buried.
  claim if result is some(move) and move.outcome is not (:attached(_) | :lost(:expired | :buried)) {
    not @world.is_sure_to_catch(move.from, @kinds[waiting[mover].kind])
  }

  // The cluster only changes by gaining the walker that attached.
  spec before = old @world.cluster.particles
  claim if result is some(move) and move.outcome is :attached(parent) {
    @world.cluster.particles
      == before + [Particle { cell: move.from, kind: waiting[mover].kind, parent, arrived: @time }]
  } else {
    @world.cluster.particles == before and identical(@sources, old @sources)
  }

  // Room never comes back.
  claim if @sources.has_room() { (old @sources).has_room() }

  if @walkers.is_empty() { return none }
  if @turn == @round_end { (@turn, @round_end) = (0, @walkers.size) }
  Walker { id, cell, kind, moves, .. } = @walkers[@turn]
  outcome: Outcome = if moves >= @kinds[kind].lifetime {
    :lost(:expired)
  } else {
    @world.next_move(cell, edit @walkers[@turn].level, @kinds[kind], @motions[kind], roll)
  }

  @time += 1

  match outcome {
    :stepped(to) | :jumped(to) => {
      @walkers[@turn].cell = to
      @walkers[@turn].moves += 1
    }
    :bumped => @walkers[@turn].moves += 1
    :attached(parent) => {
      add_particle(edit @world, edit @sources, Particle { cell, kind, parent, arrived: @time })
      _ = @walkers.swap_remove(@turn)
    }
    :lost(loss) => {
      @losses.count(loss)
      _ = @walkers.swap_remove(@turn)
    }
  }

  // A walker that left has given its place to the last one. That gets its turn too, unless it's a
  // newcomer.
  if @round_end > @walkers.size { @round_end -= 1 } else { @turn += 1 }

  Move { walker: id, from: cell, outcome }
}

// Whether the walker at `mover` has used one move to get to this cell, while the others are as they
// were.
spec fn Growth.has_moved(self, earlier: [Walker], mover: Int, to: Cell) -> Bool {
  @walkers.size == earlier.size and every at, walker in @walkers {
    if at == mover {
      walker.id == earlier[at].id
        and walker.kind == earlier[at].kind
        and walker.cell == to
        and walker.moves == earlier[at].moves + 1
    } else {
      walker == earlier[at]
    }
  }
}

// Whether the walker at `mover` is gone and the last one has its place, while the others are as
// they were.
spec fn Growth.has_removed(self, earlier: [Walker], mover: Int) -> Bool {
  @walkers.size == earlier.size - 1 and every at, walker in @walkers {
    walker == earlier[if at == mover { earlier.size - 1 } else { at }]
  }
}
