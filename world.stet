// Everything that stands still, and the rules for what it does to a walker.

import ./cluster { Cluster, Particle }
import ./grid { Bounds, Cell, Side, touches }
import ./motion { Motion }
import ./odds
import ./setup { Kind, Setup }

// What happens to a walker in one move.
pub type Outcome =
  | stepped(Cell)
  | bumped          // It tried to step into a barrier or the cluster, and stayed where it was.
  | attached(Size)  // It stuck where it was, to the particle with this id.
  | lost(Loss)

pub type Loss =
  | escaped  // It stepped out of the bounds.
  | blocked  // It was released onto a barrier, into the cluster or outside the bounds.
  | buried   // Another particle attached in its cell.
  | expired  // It used up its kind's lifetime.

internal type World {
  pub readonly bounds: Bounds,
  pub readonly barriers: Set<Cell>,
  pub readonly cluster: Cluster,
}
  // No particle sits on a barrier or outside the bounds.
  claim every particle in @cluster.particles { @is_open(particle.cell) }

// The setup has to have passed its check.
internal fn World.new(setup: Setup) -> World {
  claim result.bounds == setup.bounds
  claim every cell in setup.barriers { result.barriers.has(cell) }
  claim every particle in result.cluster.particles { particle.parent is none }

  var world = World {
    bounds: setup.bounds,
    barriers: Set.of(setup.barriers),
    cluster: Cluster.new(),
  }

  for seed in setup.seeds {
    if not world.is_open(seed.cell) { panic("a checked setup has no seed on a closed cell") }
    if world.cluster.at(seed.cell) is none {
      world.add(Particle { cell: seed.cell, kind: seed.kind, parent: none, arrived: 0 })
    }
  }

  world
}

// Whether a particle could ever be in this cell.
internal fn World.is_open(self, cell: Cell) -> Bool {
  @bounds.has(cell) and not @barriers.has(cell)
}

// Whether a particle could enter this cell now.
internal fn World.is_free(self, cell: Cell) -> Bool { @is_open(cell) and @cluster.at(cell) is none }

internal fn World.add(edit self, particle: Particle) {
  proved require @is_open(particle.cell) and @cluster.can_add(particle)
  claim @cluster.particles == old @cluster.particles + [particle]
  claim @bounds == old @bounds and identical(@barriers, old @barriers)

  @cluster.add(particle)
}

// Decides the next move of a walker in this cell. The roll's high half steers the walker, and its
// low half decides whether it sticks.
internal fn World.next_move(self, cell: Cell, kind: Kind, motion: Motion, roll: u64) -> Outcome {
  claim match result {
    :stepped(to) => touches(cell, to) and @is_free(to)
    :attached(parent) => @cluster.at(cell) is none
      and parent < @cluster.particles.size
      and touches(cell, @cluster.particles[parent].cell)
    else => true
  }

  if @cluster.at(cell) is not none { return :lost(:buried) }
  if @find_parent(cell, kind, u32.wrap(roll)) is some(parent) { return :attached(parent) }

  to = cell.neighbor(motion.step(u32(roll >> 32)))
  if not @bounds.has(to) { :lost(:escaped) } else if @is_free(to) { :stepped(to) } else { :bumped }
}

// Gives each particle beside the cell its own chance to catch the walker, and returns the first
// that does.
fn World.find_parent(self, cell: Cell, kind: Kind, roll: u32) -> Size? {
  claim if result is some(parent) {
    parent < @cluster.particles.size and touches(cell, @cluster.particles[parent].cell)
  }

  // The lowest two bits shuffle the sides, so that each of any two comes first half of the time.
  shuffle = Int(roll & 3)
  luck = F64(roll) / odds.rolls
  var chance_of_missing = 1.0
  for turn in 0..4 {
    id = @cluster.at(cell.neighbor(Side.all[turn ^ shuffle])) else continue
    chance_of_missing *= 1.0 - kind.sticks_to[@cluster.particles[id].kind]
    if luck >= chance_of_missing { return id }
  }

  none
}
