// Compares where real walkers end up with a plain model that has no jumps, no map and no random
// numbers. The model pours one walker's worth of chance over the grid, a step at a time.

import frost { Bounds, Cell, Drift, Edge, Edges, Growth, Kind, Particle, Seed, Setup, Source }
import ./helpers { End, both_ways, grown, lone_walks, walls }

const size = 40
const start = Cell { x: 11, y: 13 }
const sticks_to: List<F64> = [0.3, 1.0]
const walkers = 20_000

// Two rows of seeds, one of each kind, with a slanted barrier that partly shelters them.
fn scene(drift: Drift, long_jumps: Bool) -> Setup {
  shy = frost.line(Cell { x: 22, y: 30 }, Cell { x: 30, y: 30 }).map(cell => Seed { cell })
  eager =
    frost.line(Cell { x: 31, y: 20 }, Cell { x: 31, y: 29 }).map(cell => Seed { cell, kind: 1 })
  Setup {
    bounds: Bounds { left: 1, top: 1, right: size, bottom: size },
    seeds: shy + eager,
    barriers: frost.line(Cell { x: 17, y: 28 }, Cell { x: 24, y: 23 }),
    sources: [Source { place: :points([start]) }, Source { place: :points([start]), kind: 1 }],
    kinds: [Kind { sticks_to, drift }, Kind { sticks_to }],
    long_jumps,
  }
}

// The scene with these edges, slid so that its seeds lie along the right and bottom ones.
fn enclosed(edges: Edges, drift: Drift, long_jumps: Bool) -> Setup {
  setup = scene(drift, long_jumps)
  Setup {
    ..setup,
    edges,
    seeds: setup.seeds.map(seed => Seed { ..seed, cell: slid(seed.cell) }),
    barriers: setup.barriers.map(slid),
  }
}

fn slid(cell: Cell) -> Cell { Cell { x: cell.x + 9, y: cell.y + 10 } }

// The row or column that's reached, where 0 and size + 1 stand for what's beyond an unwrapped edge.
fn around(at: Int, edge: Edge) -> Int {
  if edge == :wrapped { (at + size - 1) % size + 1 } else { at }
}

// The chance of each end, for a walker that sets out toward these particles.
fn expected_ends(setup: Setup, particles: [Particle]) -> Map<End, F64> {
  Drift { x: drift_x, y: drift_y } = setup.kinds[0].drift
  even = (1.0 - drift_x.abs() - drift_y.abs()) / 4.0
  steps = [
    (1, 0, even + max(drift_x, 0.0)),
    (-1, 0, even + max(-drift_x, 0.0)),
    (0, 1, even + max(drift_y, 0.0)),
    (0, -1, even + max(-drift_y, 0.0)),
  ]

  var is_solid = square(false), miss = square(1.0)
  for cell in setup.barriers { is_solid[cell.x][cell.y] = true }
  Edges { left, top, right, bottom } = setup.edges
  for along in 1..=size {
    (is_solid[0][along], is_solid[size + 1][along]) = (left == :wall, right == :wall)
    (is_solid[along][0], is_solid[along][size + 1]) = (top == :wall, bottom == :wall)
  }

  for Particle { cell, kind, .. } in particles {
    is_solid[cell.x][cell.y] = true
    miss[cell.x][cell.y] = 1.0 - sticks_to[kind]
  }

  // `visits` is the average number of moves that begin in each cell.
  var held = square(0.0), visits = square(0.0), ends = Map<End, F64>()
  held[start.x][start.y] = 1.0
  while held.sum(column => column.sum()) > 1e-7 {
    for x in 1..=size {
      for y in 1..=size {
        var walking = replace(edit held[x][y], 0.0)
        if walking == 0.0 { continue }
        visits[x][y] += walking
        for (dx, dy, _) in steps { walking *= miss[around(x + dx, left)][around(y + dy, top)] }
        for (dx, dy, chance) in steps {
          (to_x, to_y) = (around(x + dx, left), around(y + dy, top))
          if is_solid[to_x][to_y] {
            held[x][y] += walking * chance
          } else if 1 <= to_x <= size and 1 <= to_y <= size {
            held[to_x][to_y] += walking * chance
          } else {
            ends.get_or_insert(End { cell: Cell { x, y }, parent: none }, 0.0) += walking * chance
          }
        }
      }
    }
  }

  for parent, particle in particles {
    for (dx, dy, _) in steps {
      (x, y) = (around(particle.cell.x - dx, left), around(particle.cell.y - dy, top))
      if visits[x][y] == 0.0 { continue }

      others = [(x - dx, y - dy), (x + dy, y + dx), (x - dy, y - dx)]
      rivals = others.map(((at_x, at_y)) => miss[around(at_x, left)][around(at_y, top)])
      ends[End { cell: Cell { x, y }, parent }] =
        visits[x][y] * sticks_to[particle.kind] * share(rivals, catchers: 1)
    }
  }

  ends.retain((_, chance) => chance > 0.0)
  ends
}

// The chance that a neighbor that catches a walker becomes its parent. It shares evenly with the
// other catchers so far, and with any of these rivals that don't miss.
fn share(rivals: [F64], catchers: Int) -> F64 {
  miss = rivals.first() else return 1.0 / F64(catchers)
  miss * share(rivals[1..], catchers) + (1.0 - miss) * share(rivals[1..], catchers + 1)
}

fn square<T: Copy>(value: T) -> List<List<T>> {
  List.filled(size + 2, List.filled(size + 2, value))
}

// How many separate walkers come to each end.
fn observed_ends(fresh: Growth) -> Map<End, Int> {
  var ends = Map<End, Int>()
  for end in lone_walks(fresh, start, walkers) { ends.increment(end) }
  ends
}

// How many standard deviations the chi-squared statistic is above its mean. Ends that expect only
// a few walkers are pooled.
fn surprise(observed: Map<End, Int>, expected: Map<End, F64>) -> F64 {
  var bins = List<(F64, F64)>(), rare_seen = 0.0, rare_due = 0.0
  for end, chance in expected {
    seen = F64(observed.get(end) else 0)
    due = chance * F64(walkers)
    if due >= 10.0 {
      bins.push((seen, due))
    } else {
      (rare_seen, rare_due) = (rare_seen + seen, rare_due + due)
    }
  }

  bins.push((rare_seen, rare_due))
  freedom = F64(bins.size - 1)
  (bins.sum(((seen, due)) => (seen - due).powi(2) / due) - freedom) / (2.0 * freedom).sqrt()
}

fn expect_same_as_model(setup: Setup, growth: Growth) {
  observed = observed_ends(growth)
  expected = expected_ends(setup, growth.cluster().particles)
  expect expected.values().sum().is_near(1.0, 1e-6)
  expect observed.all((end, _) => expected.has(end))
  expect surprise(observed, expected) < 4.0
}

fn are_beside(a: Cell, b: Cell) -> Bool { (a.x - b.x).abs() + (a.y - b.y).abs() == 1 }

test "walkers end up where the plain model says, with long jumps and without" {
  set_time_limit(120s)
  drift = each(Drift {}, Drift { x: 0.06, y: 0.03 }, Drift { x: 0.3, y: 0.35 })
  setup = scene(drift, long_jumps: each(true, false))
  expect_same_as_model(setup, Growth.new(setup))
}

// Unlike the seeds, a grown cluster has tips to jump past, and nooks with two or three neighbors.
test "they do so around a cluster that has grown, too" {
  set_time_limit(120s)
  drift = each(Drift {}, Drift { x: 0.06, y: 0.03 }, Drift { x: 0.3, y: 0.35 })
  setup = scene(drift, long_jumps: each(true, false))
  expect_same_as_model(setup, grown(setup, 60, random_seed: 2))
}

test "they do so among walls and seams, with a drift along them or across them" {
  set_time_limit(120s)
  edges = each(
    walls,
    both_ways,
    Edges { left: :wall, top: :wrapped, bottom: :wrapped },
    Edges { left: :wrapped, top: :wall, right: :wrapped },
  )

  drift = each(Drift {}, Drift { x: -0.03 }, Drift { y: 0.06 })
  setup = enclosed(edges, drift, long_jumps: true)
  expect_same_as_model(setup, grown(setup, 60, random_seed: 2))
}

test "that comparison notices if a walker gets the earliest of its neighbors for a parent" {
  set_time_limit(120s)
  setup = scene(Drift { x: 0.06, y: 0.03 }, true)
  growth = grown(setup, 60, random_seed: 2)
  particles = growth.cluster().particles
  var observed = Map<End, Int>()
  for end, count in observed_ends(growth) {
    earliest = particles.find_where(particle => are_beside(particle.cell, end.cell))
    parent = if end.parent is none { none } else { earliest }
    observed.get_or_insert(End { cell: end.cell, parent }, 0) += count
  }

  expect surprise(observed, expected_ends(setup, particles)) > 4.0
}

test "that comparison notices a drift of one part in a hundred" {
  set_time_limit(120s)
  growth = Growth.new(scene(Drift { x: 0.01 }, true))
  expected = expected_ends(scene(Drift {}, true), growth.cluster().particles)
  expect surprise(observed_ends(growth), expected) > 4.0
}
