// Counts which of its neighbors a walker gets for a parent, over evenly spread rolls.

import frost { Bounds, Cell, Growth, Kind, Seed, Setup }
import ./helpers { spread_rolls }

type Quarters = Int where 0 <= it <= 4

const left = Cell { x: -1, y: 0 }
const right = Cell { x: 1, y: 0 }
const up = Cell { x: 0, y: -1 }
const down = Cell { x: 0, y: 1 }

// With this many rolls, the counts are exact for any chances that are in quarters.
const rolls = 24 * 256

// How often each seed is the parent of a walker of kind 0 that makes one move from (0, 0).
fn children(seeds: [Seed], sticks_to: List<F64>) -> List<Int> {
  kinds = List.filled(sticks_to.size, Kind { sticks_to })
  var fresh = Growth.new(Setup { bounds: Bounds.square(2), seeds, kinds })
  fresh.release_at(Cell { x: 0, y: 0 })
  var counts = List.filled(seeds.size, 0)
  for order in spread_rolls(24) {
    for low in 0..256 {
      var growth = copy fresh
      roll = order + u64(low << 24)
      if growth.advance(roll)?.outcome is some(:attached(parent)) { counts[parent] += 1 }
    }
  }

  counts
}

test "three neighbors that are sure to catch a walker each get a third" {
  seeds = [left, right, down].map(cell => Seed { cell })
  expect children(seeds, [1.0]) == [rolls / 3, rolls / 3, rolls / 3]
}

test "three neighbors with a chance of a half catch 7 in 8, and each gets 7 in 24" {
  counts = children([left, right, down].map(cell => Seed { cell }), [0.5])
  expect counts.sum() == rolls * 7 / 8
  expect counts == [rolls * 7 / 24, rolls * 7 / 24, rolls * 7 / 24]
}

test "a sure neighbor gets 7 in 12, and two with a chance of a half each get 5 in 24" {
  seeds = [Seed { cell: left }, Seed { cell: right, kind: 1 }, Seed { cell: down, kind: 1 }]
  expect children(seeds, [1.0, 0.5]) == [rolls * 7 / 12, rolls * 5 / 24, rolls * 5 / 24]
}

// Goes through every set of neighbors that could be the ones to catch the walker, and shares that
// set's rolls evenly among them.
fn fair_shares(chances: [Quarters]) -> List<Int> {
  var shares = List.filled(4, 0)
  for set in 1..16 {
    catchers = [0, 1, 2, 3].filter(i => ((set >> i) & 1) == 1)
    var due = rolls
    for i, chance in chances {
      due = due * (if catchers.has(i) { chance } else { 4 - chance }) / 4
    }

    for i in catchers { shares[i] += due / catchers.size }
  }

  shares
}

test "each neighbor has its own chance, and those that catch share evenly" (
  chances: [Quarters; 4],
) {
  set_time_limit(120s)
  cells = [left, right, up, down]
  seeds = List.filled_by(4, kind => Seed { cell: cells[kind], kind })
  expect children(seeds, chances.map(chance => F64(chance) / 4.0)) == fair_shares(chances)
}
