// A growing cluster, with the walkers that are on their way to it. This file has its state
// and the rules that always hold of it, and each part has one job that's done to it.

part growth/counting, growth/growing, growth/moving, growth/planting, growth/releasing

import ./cluster { Cluster, Particle }
import ./grid { Cell }
import ./motion { Motion }
import ./setup { Kind, Setup, SetupError }
import ./sources { Sources }
import ./space { Level }
import ./world { Loss, Outcome, World }

// Its methods say `uses nothing`, so that only the setup and the calls can decide what grows.
pub type Growth {
  world: World,
  sources: Sources,
  kinds: List<Kind>,
  motions: List<Motion>,  // There's one for each kind.
  seed_count: Size,       // The setup's, and those that have been planted.
  released: Int = 0,
  // The walkers from `turn` up to `round_end` have yet to move in this round. Newcomers wait for
  // the next, or a stream of them could keep it from ending.
  turn: Size = 0,
  round_end: Size = 0,
  was_blocked: Bool = false,  // Whether `grow` spent its last roll on a release that was blocked.
  pub readonly walkers: List<Walker> = [],
  pub readonly losses: Losses = Losses {},
  pub readonly time: Int = 0,  // The number of moves that have been made.
}
  // Released particles always equal those attached, lost and still walking.
  claim @released == @world.cluster.particles.size - @seed_count + @losses.total() + @walkers.size

  // Only seeds have no parent, and only planting adds one.
  claim @seed_count == @world.cluster.particles.count(particle => particle.parent is none)
  claim every method except [plant] { @seed_count == old @seed_count }

  claim every particle in @world.cluster.particles { particle.arrived <= @time }
  claim @time >= 0
  claim @turn <= @round_end <= @walkers.size
  claim every walker in @walkers {
    @world.is_passable(walker.cell) and walker.kind < @kinds.size
  }
  claim every particle in @world.cluster.particles { particle.kind < @kinds.size }
  claim every kind in @kinds { kind.is_valid(@kinds.size) }
  claim @motions.size == @kinds.size

  // No particle hangs from a kind that it can't stick to.
  claim every particle in @world.cluster.particles {
    if particle.parent is some(parent) {
      @kinds[particle.kind].sticks_to[@world.cluster.particles[parent].kind] > 0.0
    }
  }

  // Ids and arrival times give the same order. Only a seed can share its time with an earlier
  // particle.
  claim every id, later in @world.cluster.particles {
    every earlier in @world.cluster.particles[..id] {
      earlier.arrived < later.arrived or (later.parent is none and earlier.arrived == later.arrived)
    }
  }

  // The sources know how far the cluster reaches.
  claim @sources.bounds == @world.area.bounds and @sources.is_room_up_to_date()
  claim every particle in @world.cluster.particles { @sources.extent.has(particle.cell) }
  claim any particle in @world.cluster.particles { particle.cell.x == @sources.extent.left }
  claim any particle in @world.cluster.particles { particle.cell.y == @sources.extent.top }
  claim any particle in @world.cluster.particles { particle.cell.x == @sources.extent.right }
  claim any particle in @world.cluster.particles { particle.cell.y == @sources.extent.bottom }

  // A particle never changes once it has arrived, and nor does the setup.
  claim every method { @continues(old self) }

// Whether this has the same setup as `earlier`, and all of its particles just as they were.
pub spec fn Growth.continues(self, earlier: Growth) -> Bool {
  before = earlier.world.cluster.particles
  before.size <= @world.cluster.particles.size
    and @world.cluster.particles[..before.size] == before
    and @world.area == earlier.world.area
    and identical(@world.barriers, earlier.world.barriers)
    and @world.chambers.patches == earlier.world.chambers.patches
    and @sources.list == earlier.sources.list
    and identical(@kinds, earlier.kinds)
    and identical(@motions, earlier.motions)
}

pub fn Growth.new(setup: Setup) -> Growth fails SetupError uses nothing {
  claim succeeds == setup.is_valid()
  claim if succeeds {
    result.tally() == Tally { released: 0, attached: 0, lost: 0, walking: 0 }
  }

  claim if succeeds { result.time == 0 and result.losses == Losses {} }

  // It has the setup's bounds, edges, barriers, sources and kinds, and no others.
  claim if succeeds {
    result.world.area.bounds == setup.bounds
      and result.world.area.edges == setup.edges
      and result.sources.list == setup.sources
      and identical(result.kinds, setup.kinds)
      and every cell: Cell { result.world.barriers.has(cell) == setup.barriers.has(cell) }
  }

  // Its cluster is the seeds, and no seed loses its cell or its kind to another listing.
  claim if succeeds {
    result.cluster().particles == world.listed_particles(setup.seeds)
  }

  claim if succeeds {
    every seed in setup.seeds {
      result.cluster().at(seed.cell) is some(id)
        and result.cluster().particles[id].kind == seed.kind
    }
  }

  setup.check()
  start = World.new(setup)
  highest = start.highest_level
  Growth {
    seed_count: start.cluster.particles.size,
    world: start,
    sources: Sources.new(setup.sources, setup.seeds, setup.bounds),
    kinds: setup.kinds,
    motions: setup.kinds.map(kind => Motion.new(kind.drift, highest)),
  }
}

// The cluster as it stands.
pub fn Growth.cluster(self) -> read Cluster { @world.cluster }

// Adds a particle to the cluster, whether it's planted or attaches, and keeps the sources beyond
// it.
inline fn add_particle(edit world: World, edit sources: Sources, particle: Particle) {
  world.add(particle)
  sources.add_particle(particle.cell)
}
