// The scenes and steps that several files of tests share.

import frost { Bounds, Cell, Drift, Edges, Growth, Kind, Move, Outcome, Seed, Setup, Side, Source }
import random
import ../demo/scenes { Scene }

pub const origin = Cell { x: 0, y: 0 }
pub const pane = Bounds { left: 0, top: 0, right: 9, bottom: 9 }

pub const walls = Edges { left: :wall, top: :wall, right: :wall, bottom: :wall }
pub const sideways = Edges { left: :wrapped, right: :wrapped }
pub const both_ways = Edges { ..sideways, top: :wrapped, bottom: :wrapped }

pub fn cell(x: Int, y: Int) -> Cell { Cell { x, y } }

pub fn seeds_at(cells: [Cell]) -> List<Seed> { cells.map(at => Seed { cell: at }) }

pub fn filled(rectangle: Bounds) -> List<Cell> {
  Bounds { left, top, right, bottom } = rectangle
  frost.line(cell(left, top), cell(left, bottom)).flat_map(at => frost.line(at, cell(right, at.y)))
}

pub fn outlined(rectangle: Bounds) -> List<Cell> {
  Bounds { left, top, right, bottom } = rectangle
  filled(rectangle).filter(at => at.x == left or at.x == right or at.y == top or at.y == bottom)
}

// A seed at (0, 0), and the defaults for all else.
pub fn one_seed(bounds: Bounds) -> Setup { Setup { bounds, seeds: [Seed { cell: origin }] } }

// The README's sill, which is also the demo's.
pub fn sill() -> Setup { Scene.sill.setup() }

// A row of 10 seeds with 20 empty rows above it, and a front from the top.
pub fn small_sill(gap: u32) -> Setup {
  Setup {
    bounds: Bounds { left: 0, top: 0, right: 9, bottom: 20 },
    seeds: seeds_at(frost.line(cell(0, 20), cell(9, 20))),
    sources: [Source { place: :front(:top, gap) }],
  }
}

// A growth with a seed on each side of (0, 0): left, right, above and below. Each has a kind of its
// own, so these are the four chances of catching a walker there.
pub fn surrounded(sticks_to: List<F64>) -> Growth {
  Growth.new(Setup {
    bounds: Bounds.square(5),
    seeds: Side.all.map(side => Seed { cell: cell(side.dx, side.dy), kind: Int(side) }),
    kinds: List.filled(4, Kind { sticks_to }),
  })
}

// Walkers go straight to the right, where a seed is at (0, 0) and a barrier at (0, 1).
pub fn windy(lifetime: Size = 100) -> Growth {
  Growth.new(Setup {
    ..one_seed(Bounds.square(3)),
    barriers: [cell(0, 1)],
    kinds: [Kind { drift: Drift { x: 1.0 }, lifetime }],
  })
}

pub fn grown(setup: Setup, count: Size, crowd: Size = 1, random_seed: Int = 1) -> Growth {
  var growth = Growth.new(setup), rng = random.new(random_seed)
  growth.grow(count, () => rng.next(), crowd)
  growth
}

// Releases a walker into a growth that has none, and returns what happens on its first move.
pub fn first_move(edit growth: Growth, at: Cell, roll: u64, kind: Size = 0) -> Outcome {
  growth.release_at(at, kind)
  growth.advance(roll)?.outcome else panic("a walker was released")
}

// Moves the walkers until none is left, with rolls of 0.
pub fn finish(edit growth: Growth) -> List<Move> {
  var moves = List<Move>()
  while growth.advance(0) is some(move) { moves.push(move) }
  moves
}

// The cell of a walker's last move, and the particle that it stuck to unless it was lost.
pub data End { cell: Cell, parent: Size? }

// Walks each of `count` walkers alone, in its own copy of a growth that has none.
pub fn lone_walks(fresh: Growth, start: Cell, count: Size) -> List<End> {
  var rng = random.new(1)
  List.filled_by(count, _ => {
    var growth = copy fresh, last = start
    growth.release_at(start)
    while growth.advance(rng.next()) is some(move) { last = move.from }
    parent = growth.cluster().particles.get(fresh.cluster().particles.size)?.parent
    End { cell: last, parent }
  })
}

// Half of a roll: the middle of the share with this number, when all 2^32 values are cut into
// `count` even shares. So it picks that one of `count` even choices.
pub fn spread(number: Int, count: Size) -> u64 { u64(((2 * number + 1) << 31) / count) }

// Rolls with this low half, whose high halves are evenly spread. With 24 of them, each asks a
// walker's four sides in another order.
pub fn spread_rolls(count: Size, low: u32 = 0) -> List<u64> {
  List.filled_by(count, number => (spread(number, count) << 32) + u64(low))
}
