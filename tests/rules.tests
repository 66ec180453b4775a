// Watches every move in generated scenes, and checks the rules against a record of its own.

import frost { Bounds, Cell, Drift, Edge, Edges, Growth, Kind, Particle, Seed, Setup, Source }
import random

type Coordinate = Int where -24 <= it <= 24
type Quarters = Int where 0 <= it <= 4
type Lean = Int where -5 <= it <= 5
type Crowd = Int where 1 <= it <= 12
type Lines = List<(Spot, Spot)> where it.size <= 3

data Spot { x: Coordinate, y: Coordinate }
data Habits { sticking: (Quarters, Quarters), lean: (Lean, Lean) }

data Scene {
  seeds: (Spot, Spot),
  barriers: Lines,
  spout: Spot,
  habits: (Habits, Habits),
  sides: (Edge, Edge),
  ends: (Edge, Edge),
}

fn Spot.cell(self) -> Cell { Cell { x: @x, y: @y } }

fn Habits.kind(self) -> Kind {
  Kind {
    sticks_to: [F64(@sticking.0) / 4.0, F64(@sticking.1) / 4.0],
    drift: Drift { x: F64(@lean.0) / 10.0, y: F64(@lean.1) / 10.0 },
    lifetime: 200,
  }
}

// Wraps both of two opposite edges, if either is wrapped.
fn paired(edges: (Edge, Edge)) -> (Edge, Edge) {
  if edges.0 == :wrapped or edges.1 == :wrapped { (:wrapped, :wrapped) } else { edges }
}

fn Scene.setup(self) -> Setup {
  (left, right) = paired(@sides)
  (top, bottom) = paired(@ends)
  var seeds: List<Seed> = [Seed { cell: @seeds.0.cell() }]
  if @seeds.1 != @seeds.0 { seeds.push(Seed { cell: @seeds.1.cell(), kind: 1 }) }
  barriers = @barriers.flat_map(((from, to)) => frost.line(from.cell(), to.cell()))
  Setup {
    bounds: Bounds.square(24),
    edges: Edges { left, top, right, bottom },
    seeds,
    barriers: barriers.filter(cell => seeds.all(seed => seed.cell != cell)),
    sources: [Source { place: :ring(2) }, Source { place: :points([@spout.cell()]), kind: 1 }],
    kinds: [@habits.0.kind(), @habits.1.kind()],
  }
}

fn apart(a: Int, b: Int, edge: Edge) -> Int {
  if edge == :wrapped { min((a - b).abs(), 49 - (a - b).abs()) } else { (a - b).abs() }
}

fn blocks_apart(edges: Edges, a: Cell, b: Cell) -> Int {
  apart(a.x, b.x, edges.left) + apart(a.y, b.y, edges.top)
}

fn squares_apart(edges: Edges, a: Cell, b: Cell) -> Int {
  max(apart(a.x, b.x, edges.left), apart(a.y, b.y, edges.top))
}

fn is_beside(edges: Edges, cell: Cell, edge: Edge) -> Bool {
  (cell.x == -24 and edges.left == edge)
    or (cell.x == 24 and edges.right == edge)
    or (cell.y == -24 and edges.top == edge)
    or (cell.y == 24 and edges.bottom == edge)
}

test "every move keeps the rules" (scene: Scene, crowd: Crowd, seed: u32) {
  expect_rules_kept(Setup { ..scene.setup(), edges: Edges {} }, crowd, seed)
}

test "every move keeps the rules among walls and seams" (scene: Scene, crowd: Crowd, seed: u32) {
  expect_rules_kept(scene.setup(), crowd, seed)
}

test "every move keeps the rules while seeds are planted" (scene: Scene, crowd: Crowd, seed: u32) {
  expect_rules_kept(scene.setup(), crowd, seed, is_planting: true)
}

// A seed near one of these cells. It may be outside the bounds, or of a kind that no scene has.
fn seed_near(cells: [Cell], edit rng: random.Rng) -> Seed {
  Cell { x, y } = rng.choice(cells) else panic("there are cells")
  reach = rng.choice([0, 1, 4, 30]) else panic("there are reaches")
  Seed {
    cell: Cell { x: x + rng.below(2 * reach + 1) - reach, y: y + rng.below(2 * reach + 1) - reach },
    kind: rng.below(3),
  }
}

fn expect_rules_kept(setup: Setup, crowd: Crowd, seed: u32, is_planting: Bool = false) {
  edges = setup.edges
  var growth = Growth.new(setup), rng = random.new(seed)
  var particles =
    setup.seeds.map(s => Particle { cell: s.cell, kind: s.kind, parent: none, arrived: 0 })
  var solid = setup.barriers + setup.seeds.map(s => s.cell)
  var walking = Map<Int, (Cell, Size)>(), released = 0, attached = 0, lost = 0, time = 0
  for _ in 0..1000 {
    if is_planting and rng.chance(0.05) {
      is_by_walker = not walking.is_empty() and rng.chance(0.5)
      near = if is_by_walker { walking.values().map(((cell, _)) => cell) } else { solid }
      Seed { cell, kind } = seed_near(near, edit rng)
      if setup.bounds.has(cell) and kind < 2 and not solid.has(cell) {
        expect growth.plant(cell, kind) == particles.size
        particles.push(Particle { cell, kind, parent: none, arrived: time })
        solid.push(cell)
      } else {
        expect growth.plant(cell, kind) fails _
      }
    } else if walking.size < crowd {
      // Some rolls are the extremes, which a fair generator would never give.
      growth.release(rng.choice([0, 0xffff_ffff_ffff_ffff, rng.next(), rng.next()]) else 0)
      if growth.walkers.first_where(walker => walker.id == released) is some(walker) {
        expect not solid.has(walker.cell)
        walking[released] = (walker.cell, walker.kind)
      } else {
        lost += 1
      }

      released += 1
    } else {
      roll = if rng.chance(0.9) { rng.next() } else if rng.chance(0.5) { 0 } else { ~u64(0) }
      move = growth.advance(roll) else panic("something is walking")
      (from, kind) = walking[move.walker]
      time += 1
      expect move.from == from
      match move.outcome {
        :stepped(to) => {
          expect blocks_apart(edges, from, to) == 1 and not solid.has(to) and setup.bounds.has(to)
          walking[move.walker] = (to, kind)
        }
        :jumped(to) => {
          expect solid.all(
            cell => squares_apart(edges, from, cell) > squares_apart(edges, from, to)
          )
          expect setup.bounds.has(to)
          walking[move.walker] = (to, kind)
        }
        :bumped => expect is_beside(edges, from, :wall)
          or solid.any(cell => blocks_apart(edges, from, cell) == 1)
        :attached(parent) => {
          expect blocks_apart(edges, from, particles[parent].cell) == 1 and not solid.has(from)
          expect setup.kinds[kind].sticks_to[particles[parent].kind] > 0.0
          particles.push(Particle { cell: from, kind, parent, arrived: time })
          solid.push(from)
          attached += 1
          walking.swap_remove(move.walker)
        }
        :lost(loss) => {
          expect loss != :buried or solid.has(from)
          expect loss != :escaped or is_beside(edges, from, :open)
          lost += 1
          walking.swap_remove(move.walker)
        }
      }
    }

    expect growth.tally() == frost.Tally { released, attached, lost, walking: walking.size }
  }

  expect growth.cluster().particles == particles
}
