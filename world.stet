// Everything that stands still, and the rules for what it does to a walker.

import ./area { Area, Edges }
import ./chambers { Chambers }
import ./chart { Chart }
import ./cluster { Cluster, Particle }
import ./exits { finest_radius }
import ./grid { Bounds, Cell, Side, distance }
import ./motion { Motion }
import ./setup { Kind, Seed, Setup }
import ./space { Level }
import ./sticking

// What happens to a walker in one move.
pub type Outcome =
  | stepped(Cell)
  | jumped(Cell)
  | bumped  // It tried to step into a wall, a barrier or the cluster, and stayed where it was.
  | attached(Size)  // It stuck where it was, to the particle with this id.
  | lost(Loss)

pub type Loss =
  | escaped  // It stepped over an open edge.
  | blocked  // Its cell wasn't free, or its source chose a chamber that would have trapped it.
  | buried   // Another particle attached in its cell, or a seed was planted there.
  | expired  // It used up its kind's lifetime.

internal type World {
  pub readonly area: Area,
  pub readonly barriers: Set<Cell>,
  pub readonly cluster: Cluster,
  pub readonly chambers: Chambers,
  pub readonly highest_level: Level,  // That of the longest jump that the chart can vouch for.
  chart: Chart,
}
  claim @cluster.area == @area and @chart.area == @area

  // No particle sits on a barrier or outside the bounds.
  claim every particle in @cluster.particles {
    @area.bounds.has(particle.cell) and not @barriers.has(particle.cell)
  }

  // The chart of empty space misses nothing.
  claim every particle in @cluster.particles { @chart.is_solid(particle.cell) }
  claim every barrier in @barriers { @area.bounds.has(barrier) and @chart.is_solid(barrier) }

  claim @chambers.knows_kinds_of(@cluster.particles)

// The level of the longest jump that the setup has any use for.
fn highest_useful_level(setup: Setup) -> Level {
  Bounds { left, top, right, bottom } = setup.bounds
  if not setup.long_jumps { return 0 }
  fitting = min(right - left, bottom - top) / 2
  if setup.edges == Edges {} { return space.level_within(fitting) }

  // A square that's wider than the bounds can fold into them, but only if every cell of its edge is
  // an exit. Evenly spaced exits could all fold onto a few columns.
  folding = min(max(right - left, bottom - top), finest_radius)
  space.level_within(max(fitting, folding))
}

// The setup has to have passed its check.
internal fn World.new(setup: Setup) -> World {
  proved require every cell in setup.barriers { setup.bounds.has(cell) }
  claim result.area.bounds == setup.bounds and result.area.edges == setup.edges
  claim every cell: Cell { result.barriers.has(cell) == setup.barriers.has(cell) }
  claim result.cluster.particles == listed_particles(setup.seeds)

  area = Area.new(setup.bounds, setup.edges)
  highest_level = highest_useful_level(setup)
  var chart = Chart.new(area, setup.seeds[0].cell, highest_level)
  for at, cell in setup.barriers {
    invariant chart.area == area
      and every barrier in setup.barriers[..at] { chart.is_solid(barrier) }

    chart.fill(cell)
  }

  var world = World {
    area,
    barriers: Set.of(setup.barriers),
    cluster: Cluster.new(area),
    chambers: Chambers.new(area, setup.barriers),
    highest_level,
    chart,
  }

  for seed in setup.seeds {
    if not world.is_passable(seed.cell) {
      panic("a checked setup has each seed on a passable cell")
    }

    if world.cluster.at(seed.cell) is none {
      world.add(Particle { cell: seed.cell, kind: seed.kind, parent: none, arrived: 0 })
    }
  }

  world
}

// The particles that these seeds become, in the order listed. A cell's first listing is its only
// one.
pub spec fn listed_particles(seeds: [Seed]) -> [Particle] {
  claim every particle in result {
    particle.parent is none
      and particle.arrived == 0
      and any seed in seeds { seed.cell == particle.cell and seed.kind == particle.kind }
  }

  claim every seed in seeds {
    any particle in result { particle.cell == seed.cell }
  }

  last = seeds.last() else return []
  earlier = listed_particles(seeds[..seeds.size - 1])
  if any particle in earlier { particle.cell == last.cell } { return earlier }
  earlier + [Particle { cell: last.cell, kind: last.kind, parent: none, arrived: 0 }]
}

// Whether a walker could enter this cell, if the cluster weren't there.
internal fn World.is_passable(self, cell: Cell) -> Bool {
  @area.bounds.has(cell) and not @barriers.has(cell)
}

// Whether a particle could enter this cell now.
internal fn World.is_free(self, cell: Cell) -> Bool {
  claim result
    == (@area.bounds.has(cell)
      and not @barriers.has(cell)
      and every particle in @cluster.particles { particle.cell != cell })

  @is_passable(cell) and @cluster.at(cell) is none
}

internal fn World.add(edit self, particle: Particle) {
  proved require @is_passable(particle.cell) and @cluster.can_add(particle)
  claim @cluster.particles == old @cluster.particles + [particle]
  claim @area == old @area and identical(@barriers, old @barriers)
  claim @chambers.patches == old @chambers.patches

  @cluster.add(particle)
  @chart.fill(particle.cell)
  @chambers.add_particle(particle)
}

// Whether the square around the cell crosses no open edge, and holds no particle and no barrier on
// either side of a seam.
internal spec fn World.is_empty_around(self, cell: Cell, radius: Int) -> Bool {
  @area.encloses(cell, radius)
    and (every particle in @cluster.particles { @area.distance(cell, particle.cell) > radius })
    and every barrier in @barriers { @area.distance(cell, barrier) > radius }
}

// Whether a jump between these cells stands for a walk in the empty square of this radius. It ends
// on the square's edge, unless a seam or a wall has folded that inward.
internal spec fn World.is_safe_jump(self, from: Cell, to: Cell, radius: Int) -> Bool {
  radius >= 2
    and @is_empty_around(from, radius)
    and @is_free(to)
    and @area.distance(from, to) <= radius
    and if @area.bounds.margin(from) >= radius { distance(from, to) == radius }
}

// Whether a particle beside the cell has a chance of 1 of catching a walker of this kind.
internal spec fn World.is_sure_to_catch(self, cell: Cell, kind: Kind) -> Bool {
  any particle in @cluster.particles {
    @area.touches(cell, particle.cell) and kind.sticks_to.get(particle.kind) == 1.0
  }
}

// Whether a barrier or a particle shares a side with the cell.
internal spec fn World.is_beside_solid(self, cell: Cell) -> Bool {
  (any barrier in @barriers { @area.touches(cell, barrier) })
    or any particle in @cluster.particles { @area.touches(cell, particle.cell) }
}

// Decides the next move of a walker in this cell. The roll's low half decides whether it sticks.
// Its high half picks the parent if it does, and otherwise steers it. `level` remembers the
// walker's clearance from last time, which only speeds up the search.
internal inline fn World.next_move(
  self,
  cell: Cell,
  edit level: Level,
  kind: Kind,
  motion: Motion,
  roll: u64,
) -> Outcome {
  proved require @is_passable(cell)
  proved require every chance in kind.sticks_to { 0.0 <= chance <= 1.0 }
  spec heading = motion.step(u32(roll >> 32))
  claim match result {
    :stepped(to) => @area.touches(cell, to) and @is_free(to)
    :jumped(to) => @is_safe_jump(cell, to, 1 << level)
    :attached(parent) => @cluster.at(cell) is none
      and parent < @cluster.particles.size
      and @area.touches(cell, @cluster.particles[parent].cell)
      and kind.sticks_to.get(@cluster.particles[parent].kind) is some(chance)
      and chance > 0.0
    :bumped => @is_beside_solid(cell) or @area.meets(cell, heading, :wall)
    :lost(:escaped) => @area.meets(cell, heading, :open)
    :lost(:buried) => true
    :lost(:blocked | :expired) => false
  }

  claim (result is :lost(:buried)) == (@cluster.at(cell) is not none)

  claim if @is_sure_to_catch(cell, kind) { result is :attached(_) | :lost(:buried) }

  steering = u32(roll >> 32)
  longest = @area.longest_jump(cell, kind.drift.x, kind.drift.y)
  limit = min(motion.highest_level(), space.level_within(longest))
  clearance = @chart.clearance(cell, limit, level)
  level = clearance else 0
  if level > 0 {
    return :jumped(@area.fold(motion.jump(cell, level, steering)))
  }

  // The chart saves looking at the cells themselves, unless something solid is right here.
  is_crowded = clearance is none
  if is_crowded {
    if @cluster.at(cell) is not none { return :lost(:buried) }
    if @find_parent(cell, kind, roll) is some(parent) { return :attached(parent) }
  }

  side = motion.step(steering)
  to = @area.neighbor(cell, side)
  if not @area.bounds.has(to) {
    return if @area.edges.at(side) == :wall { :bumped } else { :lost(:escaped) }
  }

  if is_crowded and not @is_free(to) { :bumped } else { :stepped(to) }
}

// Gives each particle beside the cell its own chance to catch the walker, and returns one of those
// that do.
fn World.find_parent(self, cell: Cell, kind: Kind, roll: u64) -> Size? {
  proved require @area.bounds.has(cell)
  proved require every chance in kind.sticks_to { 0.0 <= chance <= 1.0 }
  claim if result is some(parent) {
    parent < @cluster.particles.size
      and @area.touches(cell, @cluster.particles[parent].cell)
      and kind.sticks_to.get(@cluster.particles[parent].kind) is some(chance)
      and chance > 0.0
  }

  claim if @is_sure_to_catch(cell, kind) { result is not none }

  // A loop over the sides takes a few percent longer.
  chances = [
    @chance_of_catching(@area.neighbor(cell, :left), kind),
    @chance_of_catching(@area.neighbor(cell, :right), kind),
    @chance_of_catching(@area.neighbor(cell, :top), kind),
    @chance_of_catching(@area.neighbor(cell, :bottom), kind),
  ]

  @cluster.at(@area.neighbor(cell, try sticking.parent_side(chances, roll)))
}

// The chance that what's in this cell catches a walker of this kind that's beside it.
fn World.chance_of_catching(self, cell: Cell, kind: Kind) -> F64 {
  if @cluster.at(cell) is some(id) { kind.sticks_to[@cluster.particles[id].kind] } else { 0.0 }
}
