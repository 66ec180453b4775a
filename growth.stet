// A growing cluster, with the walkers that are on their way to it.

import ./cluster { Cluster, Particle }
import ./grid { Cell }
import ./motion { Motion }
import ./setup { Kind, Setup, SetupError }
import ./sources { Sources }
import ./space { Level }
import ./world { Loss, Outcome, World }

// The id counts the particles that were released before this one.
pub type Walker {
  pub readonly id: Int,
  pub readonly cell: Cell,
  pub readonly kind: Size,
  pub readonly moves: Int = 0,
  level: Level = 0,
}

// What one walker did in its turn.
pub data Move { walker: Int, from: Cell, outcome: Outcome }

// Seeds aren't counted.
pub data Tally { released: Int, attached: Int, lost: Int, walking: Int }

// How many particles were lost, by cause.
pub data Losses { escaped: Int = 0, blocked: Int = 0, buried: Int = 0, expired: Int = 0 }

// Nothing attached for this many moves and releases in a row.
pub data Stalled { patience: Size }

Stalled is Shown {
  fn text(self) -> Text {
    "nothing attached within a patience of {@patience} moves and releases"
  }
}

// Every source with a weight above 0 is a front or a ring that is wholly outside the bounds.
pub data OutOfRoom {}

OutOfRoom is Shown {
  fn text(self) -> Text {
    "ran out of room, since every front or ring is outside the bounds"
  }
}

// Why a seed can't be planted.
pub type PlantError = outside_bounds(Cell) | unknown_kind(Size) | on_barrier(Cell) | occupied(Cell)

PlantError is Shown {
  fn text(self) -> Text {
    match self {
      :outside_bounds(cell) => "({cell.x}, {cell.y}) is outside the bounds"
      :unknown_kind(kind) => "there is no kind {kind}"
      :on_barrier(cell) => "({cell.x}, {cell.y}) is on a barrier"
      :occupied(cell) => "({cell.x}, {cell.y}) is already in the cluster"
    }
  }
}

// Its methods say `uses nothing`, so that only the setup and the calls can decide what grows.
pub type Growth {
  world: World,
  sources: Sources,
  kinds: List<Kind>,
  motions: List<Motion>,  // There's one for each kind.
  seed_count: Size,       // The setup's, and those that have been planted.
  released: Int = 0,
  // The walkers from `turn` up to `round_end` have yet to move in this round. Newcomers wait for
  // the next, or a stream of them could keep it from ending.
  turn: Size = 0,
  round_end: Size = 0,
  was_blocked: Bool = false,  // Whether `grow` spent its last roll on a release that was blocked.
  pub readonly walkers: List<Walker> = [],
  pub readonly losses: Losses = Losses {},
  pub readonly time: Int = 0,  // The number of moves that have been made.
}
  // Released particles always equal those attached, lost and still walking.
  claim @released == @world.cluster.particles.size - @seed_count + @losses.total() + @walkers.size

  // Only seeds have no parent, and only planting adds one.
  claim @seed_count == @world.cluster.particles.count(particle => particle.parent is none)
  claim every method except [plant] { @seed_count == old @seed_count }

  claim every particle in @world.cluster.particles { particle.arrived <= @time }
  claim @time >= 0
  claim @turn <= @round_end <= @walkers.size
  claim every walker in @walkers { @world.is_open(walker.cell) and walker.kind < @kinds.size }
  claim every particle in @world.cluster.particles { particle.kind < @kinds.size }
  claim every kind in @kinds { kind.is_valid(@kinds.size) }
  claim @motions.size == @kinds.size

  // No particle hangs from a kind that it can't stick to.
  claim every particle in @world.cluster.particles {
    if particle.parent is some(parent) {
      @kinds[particle.kind].sticks_to[@world.cluster.particles[parent].kind] > 0.0
    }
  }

  // Ids and arrival times give the same order. Only a seed can share its time with an earlier
  // particle.
  claim every id, later in @world.cluster.particles {
    every earlier in @world.cluster.particles[..id] {
      earlier.arrived < later.arrived or (later.parent is none and earlier.arrived == later.arrived)
    }
  }

  // The sources know how far the cluster reaches.
  claim @sources.bounds == @world.area.bounds and @sources.is_room_up_to_date()
  claim every particle in @world.cluster.particles { @sources.extent.has(particle.cell) }
  claim any particle in @world.cluster.particles { particle.cell.x == @sources.extent.left }
  claim any particle in @world.cluster.particles { particle.cell.y == @sources.extent.top }
  claim any particle in @world.cluster.particles { particle.cell.x == @sources.extent.right }
  claim any particle in @world.cluster.particles { particle.cell.y == @sources.extent.bottom }

  // A particle never changes once it has arrived, and nor does the setup.
  claim every method { @continues(old self) }

// Whether this has the same setup as `earlier`, and all of its particles just as they were.
pub spec fn Growth.continues(self, earlier: Growth) -> Bool {
  before = earlier.world.cluster.particles
  before.size <= @world.cluster.particles.size
    and @world.cluster.particles[..before.size] == before
    and @world.area == earlier.world.area
    and identical(@world.barriers, earlier.world.barriers)
    and @world.chambers == earlier.world.chambers
    and @sources.list == earlier.sources.list
    and identical(@kinds, earlier.kinds)
    and identical(@motions, earlier.motions)
}

pub fn Growth.new(setup: Setup) -> Growth fails SetupError uses nothing {
  claim succeeds == setup.is_valid()
  claim if succeeds {
    result.tally() == Tally { released: 0, attached: 0, lost: 0, walking: 0 }
  }

  claim if succeeds { result.time == 0 and result.losses == Losses {} }

  // It has the setup's bounds, edges, barriers, sources and kinds, and no others.
  claim if succeeds {
    result.world.area.bounds == setup.bounds
      and result.world.area.edges == setup.edges
      and result.sources.list == setup.sources
      and identical(result.kinds, setup.kinds)
      and every cell: Cell { result.world.barriers.has(cell) == setup.barriers.has(cell) }
  }

  // Its cluster is the seeds, and no seed loses its cell or its kind to another listing.
  claim if succeeds {
    result.cluster().particles == world.listed_particles(setup.seeds)
  }

  claim if succeeds {
    every seed in setup.seeds {
      result.cluster().at(seed.cell) is some(id)
        and result.cluster().particles[id].kind == seed.kind
    }
  }

  setup.check()
  highest = world.highest_level(setup)
  start = World.new(setup)
  Growth {
    seed_count: start.cluster.particles.size,
    world: start,
    sources: Sources.new(setup.sources, setup.seeds, setup.bounds),
    kinds: setup.kinds,
    motions: setup.kinds.map(kind => Motion.new(kind.drift, highest)),
  }
}

// The cluster as it stands.
pub fn Growth.cluster(self) -> read Cluster { @world.cluster }

pub fn Growth.tally(self) -> Tally {
  claim result.released == result.attached + result.lost + result.walking
  claim result.attached == @world.cluster.particles.count(particle => particle.parent is not none)
  claim result.lost == @losses.escaped + @losses.blocked + @losses.buried + @losses.expired
  claim result.released == @released and result.walking == @walkers.size

  Tally {
    released: @released,
    attached: @world.cluster.particles.size - @seed_count,
    lost: @losses.total(),
    walking: @walkers.size,
  }
}

// Adds a seed to the cluster, and returns its id. This isn't a move, so the seed arrives at the
// current time. A walker that's in its cell is buried. If the seed is refused, nothing changes.
pub fn Growth.plant(edit self, cell: Cell, kind: Size = 0) -> Size fails PlantError uses nothing {
  claim succeeds == ((old @world).is_free(cell) and kind < @kinds.size)
  claim if fails { identical(self, old self) }

  // The reason that's given is true.
  spec before = old @world.cluster.particles
  claim if fails PlantError(reason) {
    match reason {
      :outside_bounds(at) => at == cell and not @world.area.bounds.has(cell)
      :unknown_kind(unknown) => unknown == kind and kind >= @kinds.size
      :on_barrier(at) => at == cell and @world.barriers.has(cell)
      :occupied(at) => at == cell and any particle in before { particle.cell == cell }
    }
  }

  claim if succeeds {
    result == before.size
      and @world.cluster.particles
        == before + [Particle { cell, kind, parent: none, arrived: @time }]
  }

  // It isn't a move or a release, and it takes no walker's turn.
  claim @time == old @time and @tally() == (old self).tally() and @losses == old @losses
  claim @walkers == old @walkers and @due() == (old self).due()

  if not @world.area.bounds.has(cell) { fail :outside_bounds(cell) }
  if kind >= @kinds.size { fail :unknown_kind(kind) }
  if @world.barriers.has(cell) { fail :on_barrier(cell) }
  if @world.cluster.at(cell) is not none { fail :occupied(cell) }

  id = @world.cluster.particles.size
  @world.add(Particle { cell, kind, parent: none, arrived: @time })
  @sources.add_particle(cell)
  @seed_count += 1
  id
}

// Releases and moves walkers until `count` more have attached. Each call of `roll` has to return 64
// random bits. `crowd` walkers are kept going at once, and any that are left carry on next time.
//
// It gives up after `patience` moves and releases in a row that attach nothing, as happens once the
// cluster has covered its sources. Once its only sources are fronts and rings that have left the
// bounds, it releases no more, and fails with OutOfRoom if the last walkers don't make up the count
// within the patience. Either way, what has grown is kept.
pub fn Growth.grow(
  edit self,
  count: Size,
  roll: fn() -> u64,
  crowd: Size = 1,
  patience: Size = 10_000_000,
) fails Stalled | OutOfRoom uses nothing {
  require crowd >= 1
  spec goal = old @world.cluster.particles.size + count
  claim if succeeds {
    @world.cluster.particles.size == goal
  } else {
    @world.cluster.particles.size < goal
  }

  claim if fails Stalled(_) {
    not @is_out_of_room() and @has_used_up(old self, patience, crowd)
  }

  claim if fails OutOfRoom(_) {
    @is_out_of_room_ignoring_rings() and @has_let_finish(old self, patience)
  }

  claim if (old self).is_out_of_room() {
    @is_out_of_room_ignoring_rings() and @released == old @released and not fails Stalled(_)
  }

  claim terminates

  for _ in 0..count {
    invariant if not (old @sources).has_room() {
      not @sources.has_room() and @released == old @released
    }

    if @attach_one(roll, crowd, patience) { continue }
    if @sources.has_room() { fail Stalled { patience } }
    fail OutOfRoom {}
  }
}

// `simd` lets this loop use a newer processor's instructions, which saves a few percent.
simd fn Growth.attach_one(edit self, roll: fn() -> u64, crowd: Size, patience: Size) -> Bool {
  require crowd >= 1
  claim @world.cluster.particles.size == old @world.cluster.particles.size + Int(result)
  claim if not result {
    if @sources.has_room() {
      @has_used_up(old self, patience, crowd)
    } else {
      @has_let_finish(old self, patience)
    }
  }

  claim if not (old @sources).has_room() { not @sources.has_room() and @released == old @released }
  claim @time >= old @time and @released >= old @released

  // This can't change until a particle attaches.
  has_room = @sources.has_room()
  for spent in 0..patience {
    invariant @time >= old @time and @released >= old @released
    invariant has_room == @sources.has_room()
    invariant if not has_room { @released == old @released }
    invariant every walker in @walkers {
      if walker.id < old @released {
        spent < 3 * (@time - old @time) + min(@walkers.size, crowd) + Int(@was_blocked)
      }
    }

    // A move follows each blocked release, since a covered source would never fill the crowd.
    walking = @walkers.size
    if has_room and (walking == 0 or (walking < crowd and not @was_blocked)) {
      @release(roll())
      @was_blocked = @walkers.size == walking
    } else if walking == 0 {
      return false
    } else {
      @was_blocked = false
      if @advance(roll()) is some(move) and move.outcome is :attached(_) { return true }
    }
  }

  false
}

// Whether all of this patience has been spent since `earlier`, without neglecting the walkers that
// it had. While any of them remains, moves get at least a third of the patience that's left after
// filling the crowd.
pub spec fn Growth.has_used_up(self, earlier: Growth, patience: Size, crowd: Size) -> Bool {
  moves = @time - earlier.time
  moves + (@released - earlier.released) >= patience and every walker in @walkers {
    if walker.id < earlier.released { 3 * moves >= patience - crowd }
  }
}

// Whether no release from any source could land inside the bounds. room.stet has the details.
pub spec fn Growth.is_out_of_room(self) -> Bool { @sources.is_out_of_room() }

// The same, but it says nothing about the rings, if there are any.
pub spec fn Growth.is_out_of_room_ignoring_rings(self) -> Bool {
  @sources.is_out_of_room_ignoring_rings()
}

// That function's earlier name, which an importer's claims may still use.
pub spec fn Growth.has_only_rings_left(self) -> Bool { @is_out_of_room_ignoring_rings() }

// Whether every walker has finished, or else all of this patience has gone to moves since
// `earlier`.
pub spec fn Growth.has_let_finish(self, earlier: Growth, patience: Size) -> Bool {
  @walkers.is_empty() or @time - earlier.time >= patience
}

// Starts a walker from one of the sources, as 64 random bits decide. The particle is lost at once
// if its cell isn't free, or is in a chamber with no open edge and nothing that it can stick to.
pub fn Growth.release(edit self, roll: u64) uses nothing {
  spec picked = (old @sources).pick(roll)
  spec is_trap = (old @world).would_trap(picked.0, (old @kinds)[picked.1])
  claim @has_released(old self, picked.0, picked.1, (old @world).is_free(picked.0) and not is_trap)

  (cell, kind) = @sources.pick(roll)
  if @world.would_trap(cell, @kinds[kind]) {
    @losses.count(:blocked)
    @released += 1
  } else {
    @release_at(cell, kind)
  }
}

// Starts a walker in this cell. If the cell isn't free, the particle is lost at once.
pub fn Growth.release_at(edit self, cell: Cell, kind: Size = 0) uses nothing {
  require kind < @kinds.size
  claim @has_released(old self, cell, kind, (old @world).is_free(cell))

  if @world.is_free(cell) {
    @walkers.push(Walker { id: @released, cell, kind })
  } else {
    @losses.count(:blocked)
  }

  @released += 1
}

// Whether one more particle has been released, which is walking in this cell if it `starts`, and is
// otherwise lost as blocked.
spec fn Growth.has_released(self, earlier: Growth, cell: Cell, kind: Size, starts: Bool) -> Bool {
  newcomers: [Walker] = if starts { [Walker { id: earlier.released, cell, kind }] } else { [] }
  @released == earlier.released + 1
    and @walkers == earlier.walkers + newcomers
    and (every cause: Loss {
      @losses.of(cause) == earlier.losses.of(cause) + Int(cause == :blocked and not starts)
    })
    and identical(@world, earlier.world)
    and identical(@sources, earlier.sources)
    and @time == earlier.time
    and @due() == earlier.due()
}

// The walkers that have yet to move in this round.
spec fn Growth.due(self) -> [Walker] { @walkers[@turn..@round_end] }

// Moves the walker whose turn it is, as 64 random bits decide. Returns none if nothing is walking.
pub fn Growth.advance(edit self, roll: u64) -> Move? uses nothing {
  claim (result is none) == (old @walkers).is_empty()
  claim @released == old @released
  claim if result is none { identical(self, old self) } else { @time == old @time + 1 }

  // The move that's reported is the one that was made, and no other walker is touched.
  spec mover = if old @turn < old @round_end { old @turn } else { 0 }
  spec waiting = old @walkers
  claim if result is some(move) {
    move.walker == waiting[mover].id and move.from == waiting[mover].cell and match move.outcome {
      :stepped(to) | :jumped(to) => @has_moved(waiting, mover, to)
      :bumped => @has_moved(waiting, mover, move.from)
      :attached(_) | :lost(_) => @has_removed(waiting, mover)
    }
  }

  // No walker waits forever. A round begins with all of them, and each move takes just the walker
  // that made it off the round's list.
  spec round = if (old self).due().is_empty() { waiting[..] } else { (old self).due() }
  claim if result is some(move) {
    move.walker == round[0].id
      and @due().size == round.size - 1
      and every at in 1..round.size { @due().has(round[at]) }
  }

  // A loss is counted once, under the cause that's reported.
  claim every cause: Loss {
    @losses.of(cause) == (old @losses).of(cause) + Int(result?.outcome == Outcome.lost(cause))
  }

  // The cause is the true one, and a walker that's too old or has been buried gets no further.
  claim if result is some(move) {
    is_too_old = waiting[mover].moves >= @kinds[waiting[mover].kind].lifetime
    is_covered = (old @world).cluster.at(move.from) is not none
    match move.outcome {
      :lost(:expired) => is_too_old
      :lost(:buried) => is_covered and not is_too_old
      :lost(:blocked) => false
      else => not is_too_old and not is_covered
    }
  }

  // It only escapes by a step over an open edge, and a bump has a cause.
  claim if result is some(move) {
    heading = @motions[waiting[mover].kind].step(u32(roll >> 32))
    match move.outcome {
      :lost(:escaped) => @world.area.meets(move.from, heading, :open)
      :bumped => @world.is_beside_solid(move.from) or @world.area.meets(move.from, heading, :wall)
      else => true
    }
  }

  claim if result is some(move) and move.outcome is :stepped(to) {
    @world.area.touches(move.from, to) and @world.is_free(to)
  }

  // A long jump never passes through the cluster or a barrier, whatever path it stands for.
  claim if result is some(move) and move.outcome is :jumped(to) {
    any radius: Int { @world.is_safe_jump(move.from, to, radius) }
  }

  // A walker never attaches to a kind for which its chance is 0.
  claim if result is some(move) and move.outcome is :attached(parent) {
    @kinds[waiting[mover].kind].sticks_to[@world.cluster.particles[parent].kind] > 0.0
  }

  // Beside a particle for which its chance is 1, it attaches unless it has expired or been buried.
  claim if result is some(move) and move.outcome is not (:attached(_) | :lost(:expired | :buried)) {
    not @world.is_sure_to_catch(move.from, @kinds[waiting[mover].kind])
  }

  // The cluster only changes by gaining the walker that attached.
  spec before = old @world.cluster.particles
  claim if result is some(move) and move.outcome is :attached(parent) {
    @world.cluster.particles
      == before + [Particle { cell: move.from, kind: waiting[mover].kind, parent, arrived: @time }]
  } else {
    @world.cluster.particles == before and identical(@sources, old @sources)
  }

  // Room never comes back.
  claim if @sources.has_room() { (old @sources).has_room() }

  if @walkers.is_empty() { return none }
  if @turn == @round_end { (@turn, @round_end) = (0, @walkers.size) }
  Walker { id, cell, kind, moves, .. } = @walkers[@turn]
  outcome: Outcome = if moves >= @kinds[kind].lifetime {
    :lost(:expired)
  } else {
    @world.next_move(cell, edit @walkers[@turn].level, @kinds[kind], @motions[kind], roll)
  }

  @time += 1

  match outcome {
    :stepped(to) | :jumped(to) => {
      @walkers[@turn].cell = to
      @walkers[@turn].moves += 1
    }
    :bumped => @walkers[@turn].moves += 1
    :attached(parent) => {
      @world.add(Particle { cell, kind, parent, arrived: @time })
      @sources.add_particle(cell)
      _ = @walkers.swap_remove(@turn)
    }
    :lost(loss) => {
      @losses.count(loss)
      _ = @walkers.swap_remove(@turn)
    }
  }

  // A walker that left has given its place to the last one. That gets its turn too, unless it's a
  // newcomer.
  if @round_end > @walkers.size { @round_end -= 1 } else { @turn += 1 }

  Move { walker: id, from: cell, outcome }
}

// Whether the walker at `mover` has used one move to get to this cell, while the others are as they
// were.
spec fn Growth.has_moved(self, earlier: [Walker], mover: Int, to: Cell) -> Bool {
  @walkers.size == earlier.size and every at, walker in @walkers {
    if at == mover {
      walker.id == earlier[at].id
        and walker.kind == earlier[at].kind
        and walker.cell == to
        and walker.moves == earlier[at].moves + 1
    } else {
      walker == earlier[at]
    }
  }
}

// Whether the walker at `mover` is gone and the last one has its place, while the others are as
// they were.
spec fn Growth.has_removed(self, earlier: [Walker], mover: Int) -> Bool {
  @walkers.size == earlier.size - 1 and every at, walker in @walkers {
    walker == earlier[if at == mover { earlier.size - 1 } else { at }]
  }
}

pub spec fn Losses.of(self, cause: Loss) -> Int {
  match cause {
    :escaped => @escaped
    :blocked => @blocked
    :buried => @buried
    :expired => @expired
  }
}

fn Losses.total(self) -> Int { @escaped + @blocked + @buried + @expired }

fn Losses.count(edit self, loss: Loss) {
  match loss {
    :escaped => @escaped += 1
    :blocked => @blocked += 1
    :buried => @buried += 1
    :expired => @expired += 1
  }
}
