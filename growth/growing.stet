// Releases and moves walkers for the caller, until enough have attached or it has to give up.

part of growth

// Nothing attached for this many moves and releases in a row.
pub data Stalled { patience: Size }

Stalled is Shown {
  fn text(self) -> Text {
    "nothing attached within a patience of {@patience} moves and releases"
  }
}

// Every source with a weight above 0 is a front or a ring that is wholly outside the bounds.
pub data OutOfRoom {}

OutOfRoom is Shown {
  fn text(self) -> Text {
    "ran out of room, since every front or ring is outside the bounds"
  }
}

// Releases and moves walkers until `count` more have attached. Each call of `roll` has to return 64
// random bits. `crowd` walkers are kept going at once, and any that are left carry on next time.
//
// It gives up after `patience` moves and releases in a row that attach nothing, as happens once the
// cluster has covered its sources. Once its only sources are fronts and rings that have left the
// bounds, it releases no more, and fails with OutOfRoom if the last walkers don't make up the count
// within the patience. Either way, what has grown is kept.
pub fn Growth.grow(
  edit self,
  count: Size,
  roll: fn() -> u64,
  crowd: Size = 1,
  patience: Size = 10_000_000,
) fails Stalled | OutOfRoom uses nothing {
  require crowd >= 1
  spec goal = old @world.cluster.particles.size + count
  claim if succeeds {
    @world.cluster.particles.size == goal
  } else {
    @world.cluster.particles.size < goal
  }

  claim if fails Stalled(_) {
    not @is_out_of_room() and @has_used_up(old self, patience, crowd)
  }

  claim if fails OutOfRoom(_) {
    @is_out_of_room_ignoring_rings() and @has_let_finish(old self, patience)
  }

  claim if (old self).is_out_of_room() {
    @is_out_of_room_ignoring_rings() and @released == old @released and not fails Stalled(_)
  }

  claim terminates

  for _ in 0..count {
    invariant if not (old @sources).has_room() {
      not @sources.has_room() and @released == old @released
    }

    if @attach_one(roll, crowd, patience) { continue }
    if @sources.has_room() { fail Stalled { patience } }
    fail OutOfRoom {}
  }
}

// `simd` lets this loop use a newer processor's instructions, which saves a few percent.
simd fn Growth.attach_one(edit self, roll: fn() -> u64, crowd: Size, patience: Size) -> Bool {
  require crowd >= 1
  claim @world.cluster.particles.size == old @world.cluster.particles.size + Int(result)
  claim if not result {
    if @sources.has_room() {
      @has_used_up(old self, patience, crowd)
    } else {
      @has_let_finish(old self, patience)
    }
  }

  claim if not (old @sources).has_room() { not @sources.has_room() and @released == old @released }
  claim @time >= old @time and @released >= old @released

  // This can't change until a particle attaches.
  has_room = @sources.has_room()
  for spent in 0..patience {
    invariant @time >= old @time and @released >= old @released
    invariant has_room == @sources.has_room()
    invariant if not has_room { @released == old @released }
    invariant every walker in @walkers {
      if walker.id < old @released {
        spent < 3 * (@time - old @time) + min(@walkers.size, crowd) + Int(@was_blocked)
      }
    }

    // A move follows each blocked release, since a covered source would never fill the crowd.
    walking = @walkers.size
    if has_room and (walking == 0 or (walking < crowd and not @was_blocked)) {
      @release(roll())
      @was_blocked = @walkers.size == walking
    } else if walking == 0 {
      return false
    } else {
      @was_blocked = false
      if @advance(roll()) is some(move) and move.outcome is :attached(_) { return true }
    }
  }

  false
}

// Whether all of this patience has been spent since `earlier`, without neglecting the walkers that
// it had. While any of them remains, moves get at least a third of the patience that's left after
// filling the crowd.
pub spec fn Growth.has_used_up(self, earlier: Growth, patience: Size, crowd: Size) -> Bool {
  moves = @time - earlier.time
  moves + (@released - earlier.released) >= patience and every walker in @walkers {
    if walker.id < earlier.released { 3 * moves >= patience - crowd }
  }
}

// Whether every walker has finished, or else all of this patience has gone to moves since
// `earlier`.
pub spec fn Growth.has_let_finish(self, earlier: Growth, patience: Size) -> Bool {
  @walkers.is_empty() or @time - earlier.time >= patience
}

// Whether no release from any source could land inside the bounds. room.stet has the details.
pub spec fn Growth.is_out_of_room(self) -> Bool { @sources.is_out_of_room() }

// The same, but it says nothing about the rings, if there are any.
pub spec fn Growth.is_out_of_room_ignoring_rings(self) -> Bool {
  @sources.is_out_of_room_ignoring_rings()
}

// That function's earlier name, which an importer's claims may still use.
pub spec fn Growth.has_only_rings_left(self) -> Bool { @is_out_of_room_ignoring_rings() }
