// Counts which of its neighbors a walker gets for a parent, over evenly spread rolls.

import frost { Bounds, Cell, Edges, Growth, Kind, Seed, Setup }
import ./helpers { cell, first_move, origin, pane, seeds_at, sideways, spread_rolls, surrounded }

type Quarters = Int where 0 <= it <= 4

const left = Cell { x: -1, y: 0 }
const right = Cell { x: 1, y: 0 }
const down = Cell { x: 0, y: 1 }

// With this many rolls, the counts are exact for any chances that are in quarters.
const rolls = 24 * 256

// How often each seed is the parent of a walker of kind 0 that makes one move from this cell.
fn parent_counts(fresh: Growth, start: Cell = origin) -> List<Int> {
  var counts = List.filled(fresh.cluster().particles.size, 0)
  for order in spread_rolls(24) {
    for luck in 0..256 {
      var growth = copy fresh
      roll = order + u64(luck << 24)
      if first_move(edit growth, start, roll) is :attached(parent) { counts[parent] += 1 }
    }
  }

  counts
}

fn among(seeds: [Seed], sticks_to: List<F64>) -> Growth {
  kinds = List.filled(sticks_to.size, Kind { sticks_to })
  Growth.new(Setup { bounds: Bounds.square(2), seeds, kinds })
}

test "three neighbors that are sure to catch a walker each get a third" {
  seeds = seeds_at([left, right, down])
  expect parent_counts(among(seeds, [1.0])) == [rolls / 3, rolls / 3, rolls / 3]
}

test "three neighbors with a chance of a half catch 7 in 8, and each gets 7 in 24" {
  counts = parent_counts(among(seeds_at([left, right, down]), [0.5]))
  expect counts.sum() == rolls * 7 / 8
  expect counts == [rolls * 7 / 24, rolls * 7 / 24, rolls * 7 / 24]
}

test "a sure neighbor gets 7 in 12, and two with a chance of a half each get 5 in 24" {
  seeds = [Seed { cell: left }, Seed { cell: right, kind: 1 }, Seed { cell: down, kind: 1 }]
  expect parent_counts(among(seeds, [1.0, 0.5])) == [rolls * 7 / 12, rolls * 5 / 24, rolls * 5 / 24]
}

// That's (1/2 + 3/4 * 1/2) / 2 for the first, and (1/4 + 1/2 * 1/4) / 2 for the other.
test "each neighbor has its own chance, and neither always goes first" {
  seeds = [Seed { cell: left }, Seed { cell: right, kind: 1 }]
  expect parent_counts(among(seeds, [0.5, 0.25])) == [rolls * 7 / 16, rolls * 3 / 16]
}

fn counts_by_side(sticks_to: List<F64>) -> List<Int> { parent_counts(surrounded(sticks_to)) }

test counts_by_side {
  [1.0, 1.0, 0.0, 0.0] => [3072, 3072, 0, 0]
  [0.0, 1.0, 1.0, 0.0] => [0, 3072, 3072, 0]
  [1.0, 1.0, 1.0, 0.0] => [2048, 2048, 2048, 0]
  [1.0, 0.0, 1.0, 1.0] => [2048, 0, 2048, 2048]
  [1.0, 1.0, 1.0, 1.0] => [1536, 1536, 1536, 1536]
  [0.5, 0.5, 0.5, 0.5] => [1440, 1440, 1440, 1440]
  [0.5, 0.0, 0.0, 1.0] => [1536, 0, 0, 4608]
}

// Goes through every set of neighbors that could be the ones to catch the walker, and shares that
// set's rolls evenly among them.
fn fair_shares(chances: [Quarters]) -> List<Int> {
  var shares = List.filled(4, 0)
  for set in 1..16 {
    catchers = [0, 1, 2, 3].filter(i => ((set >> i) & 1) == 1)
    var due = rolls
    for i, chance in chances {
      due = due * (if catchers.has(i) { chance } else { 4 - chance }) / 4
    }

    for i in catchers { shares[i] += due / catchers.size }
  }

  shares
}

test "each neighbor has its own chance, and those that catch share evenly" (
  chances: [Quarters; 4],
) {
  set_time_limit(120s)
  expect counts_by_side(chances.map(chance => F64(chance) / 4.0)) == fair_shares(chances)
}

test "a neighbor across a seam is as likely a parent as any, and there's none across a wall" {
  (edges, counts) =
    each((sideways, [rolls / 2, rolls / 2]), (Edges { left: :wall, right: :wall }, [0, rolls]))
  growth = Growth.new(Setup { bounds: pane, edges, seeds: seeds_at([cell(0, 5), cell(8, 5)]) })
  expect parent_counts(growth, start: cell(9, 5)) == counts
}
