// A seam can't be seen: sliding a scene along a wrapped direction only slides what grows.

import frost { Bounds, Cell, Drift, Edge, Edges, Growth, Kind, Particle, Seed, Setup, Source }
import random
import ./helpers { cell, grown }

// Slides a cell around a tank that's 61 by 50.
fn slid(at: Cell, dx: Int, dy: Int) -> Cell {
  cell((at.x + dx).floor_mod(61), (at.y + dy).floor_mod(50))
}

// The lifetime is short, so that even a jump of another length would show in what grows.
fn slid_growth(dx: Int, dy: Int, ends: Edge, seed: Int) -> Growth {
  setup = Setup {
    bounds: Bounds { left: 0, top: 0, right: 60, bottom: 49 },
    edges: Edges { left: :wrapped, top: ends, right: :wrapped, bottom: ends },
    seeds: [cell(30, 25), cell(3, 40)].map(at => Seed { cell: slid(at, dx, dy) }),
    barriers: frost.line(cell(40, 5), cell(58, 12)).map(at => slid(at, dx, dy)),
    sources: [Source { place: :points([slid(cell(25, 8), dx, dy)]) }],
    kinds: [Kind { sticks_to: [0.7], drift: Drift { x: 0.02 }, lifetime: 40 }],
  }

  grown(setup, 30, random_seed: seed)
}

test "sliding everything along a wrapped direction slides what grows, and changes nothing else" (
  dx: i8,
  shift: i8,
  ends: Edge,
  seed: u32,
) {
  set_time_limit(120s)
  dy = if ends == :wrapped { Int(shift) } else { 0 }
  before = slid_growth(0, 0, ends, seed)
  after = slid_growth(dx, dy, ends, seed)
  expect after.losses == before.losses
  expect after.cluster().particles
    == before.cluster().particles.map(p => Particle { ..p, cell: slid(p.cell, dx, dy) })
}

// The latecomer is too far from the other seeds for their 30 particles to have taken its cell. Its
// tree may cover the source, so this makes a fixed number of moves, where `grow` would stall.
fn slid_with_latecomer(dx: Int, dy: Int, ends: Edge, seed: Int) -> Growth {
  var growth = slid_growth(dx, dy, ends, seed), rng = random.new(seed)
  _ = growth.plant(slid(cell(20, 4), dx, dy))
  for _ in 0..1000 {
    if growth.walkers.is_empty() { growth.release(rng.next()) }
    _ = growth.advance(rng.next())
  }

  growth
}

test "sliding a planted seed too slides what grows on it" (
  dx: i8,
  shift: i8,
  ends: Edge,
  seed: u32,
) {
  set_time_limit(120s)
  dy = if ends == :wrapped { Int(shift) } else { 0 }
  before = slid_with_latecomer(0, 0, ends, seed)
  after = slid_with_latecomer(dx, dy, ends, seed)
  expect after.losses == before.losses
  expect after.cluster().particles
    == before.cluster().particles.map(p => Particle { ..p, cell: slid(p.cell, dx, dy) })
}
