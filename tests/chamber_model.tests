// Compares which releases are blocked with a plain flood fill, in drawn scenes.

import frost { Bounds, Cell, Edge, Edges, Growth, Kind, Particle, Seed, Setup, Side, Source }
import random
import ./helpers { spread }

type Across = Int where 1 <= it <= 7

const kind_count = 3
const far = 1 << 30

// The edges at the two ends of a row or column of this size.
fn draw_ends(size: Int, edit rng: random.Rng) -> (Edge, Edge) {
  if size >= 3 and rng.chance(0.4) { return (:wrapped, :wrapped) }
  (if rng.chance(0.25) { :open } else { :wall }, if rng.chance(0.25) { :open } else { :wall })
}

fn draw_kind(edit rng: random.Rng) -> Kind {
  Kind {
    sticks_to: List.filled_by(kind_count, _ => [0.0, 0.0, 0.3, 1.0][rng.below(4)]),
    lifetime: 30,
  }
}

// Each kind has a source that releases in every cell. Barriers are unsorted, and some are repeated.
fn draw_scene(width: Across, height: Across, edit rng: random.Rng) -> Setup {
  cells = List.filled_by(width * height, i => Cell { x: i % width - 3, y: i / width - 3 })
  seed = Seed { cell: cells[rng.below(cells.size)], kind: rng.below(kind_count) }
  (left, right) = draw_ends(width, edit rng)
  (top, bottom) = draw_ends(height, edit rng)
  barriers = List.filled_by(rng.below(cells.size + 1), _ => cells[rng.below(cells.size)])
  Setup {
    bounds: Bounds { left: -3, top: -3, right: width - 4, bottom: height - 4 },
    edges: Edges { left, top, right, bottom },
    seeds: [seed],
    barriers: barriers.filter(cell => cell != seed.cell),
    sources: List.filled_by(kind_count, kind => Source { place: :points(cells), kind }),
    kinds: List.filled_by(kind_count, _ => draw_kind(edit rng)),
    long_jumps: false,
  }
}

fn points(setup: Setup) -> List<Cell> {
  :points(cells) = setup.sources[0].place else panic("a scene's sources are points")
  cells
}

// Every cell that can be reached from this one, where none stands for what's beyond an open edge.
fn flood(setup: Setup, start: Cell) -> Set<Cell?> {
  Bounds { left, top, right, bottom } = setup.bounds
  var reached = Set<Cell?>(), waiting: List<Cell> = [start]
  while waiting.pop() is some(cell) {
    if setup.barriers.has(cell) or reached.has(cell) { continue }
    reached.add(cell)
    for side in Side.all {
      Cell { x, y } = Cell { x: cell.x + side.dx, y: cell.y + side.dy }
      if setup.bounds.has(Cell { x, y }) or setup.edges.at(side) == :wrapped {
        waiting.push(Cell {
          x: left + (x - left).floor_mod(right - left + 1),
          y: top + (y - top).floor_mod(bottom - top + 1),
        })
      } else if setup.edges.at(side) == :open {
        reached.add(none)
      }
    }
  }

  reached
}

// For each release point and then each kind, whether a release should start a walker.
fn expected_starts(setup: Setup, particles: [Particle]) -> List<Bool> {
  points(setup).flat_map(cell => {
    chamber = flood(setup, cell)
    is_free = not setup.barriers.has(cell) and particles.all(particle => particle.cell != cell)
    setup.kinds.map(kind => {
      can_stick = particles.any(p => chamber.has(p.cell) and kind.sticks_to[p.kind] > 0.0)
      is_free and (can_stick or chamber.has(none))
    })
  })
}

// The same, as it really happens. The growth is left as it was.
fn actual_starts(growth: Growth, point_count: Size) -> List<Bool> {
  var released = copy growth
  List.filled_by(point_count * kind_count, i => {
    (blocked, walking) = (released.losses.blocked, released.walkers.size)
    source = spread(i % kind_count, kind_count)
    released.release((source << 32) | spread(i / kind_count, point_count))
    expect released.losses.blocked + released.walkers.size == blocked + walking + 1
    released.walkers.size > walking
  })
}

test "a release is blocked just where the rule says, as particles are planted and attach" (
  width: Across,
  height: Across,
  seed: u32,
) {
  var rng = random.new(seed)
  setup = draw_scene(width, height, edit rng)
  cells = points(setup)
  var growth = Growth.new(setup)
  for _ in 0..5 {
    expect actual_starts(growth, cells.size) == expected_starts(setup, growth.cluster().particles)

    (cell, kind) = (cells[rng.below(cells.size)], rng.below(kind_count))
    if rng.chance(0.4) {
      _ = growth.plant(cell, kind) catch :on_barrier(_) | :occupied(_) { continue }
    } else {
      growth.release_at(cell, kind)
      while growth.advance(rng.next()) is not none {}
    }
  }
}

// Moves a cell of a 7 by 7 scene out to the corners of the largest bounds.
fn stretched(cell: Cell) -> Cell {
  Cell { x: cell.x + cell.x.sign() * (far - 3), y: cell.y + cell.y.sign() * (far - 3) }
}

test "stretching an empty row and column to the largest bounds changes no chamber" (seed: u32) {
  var rng = random.new(seed)
  drawn = draw_scene(7, 7, edit rng)
  small = Setup { ..drawn, barriers: drawn.barriers.filter(cell => cell.x != 0 and cell.y != 0) }
  place = frost.Place.points(points(small).map(stretched))
  large = Growth.new(Setup {
    ..small,
    bounds: Bounds.square(far),
    seeds: small.seeds.map(s => Seed { ..s, cell: stretched(s.cell) }),
    barriers: small.barriers.map(stretched),
    sources: small.sources.map(source => Source { ..source, place }),
  })

  expect actual_starts(large, 49) == expected_starts(small, Growth.new(small).cluster().particles)
}

test "a release that's blocked would never have attached or escaped" (
  width: Across,
  height: Across,
  seed: u32,
) {
  var rng = random.new(seed)
  setup = draw_scene(width, height, edit rng)
  cells = points(setup)
  var growth = Growth.new(setup)
  for i, has_started in actual_starts(growth, cells.size) {
    if not has_started { growth.release_at(cells[i / kind_count], i % kind_count) }
  }

  while growth.advance(rng.next()) is not none {}
  expect growth.tally().attached == 0 and growth.losses.escaped == 0
}
