// Seeds that are planted while the cluster grows.

import frost { Cell, Growth, Kind, Losses, OutOfRoom, Particle, Seed, Setup, Tally }
import random
import ./helpers { cell, first_move, one_seed, pane, sideways, sill }

// The setup's seed and a planted one, each with a child.
fn two_trees(roll: u64) -> Growth {
  var growth = Growth.new(one_seed(pane))
  expect first_move(edit growth, cell(1, 0), roll) == :attached(0)
  expect growth.plant(cell(5, 5)) == 2
  expect first_move(edit growth, cell(5, 6), roll) == :attached(2)
  growth
}

test "a planted seed takes the next id and the current time, and roots its own tree" (roll: u64) {
  growth = two_trees(roll)
  expect growth.cluster().particles == [
    Particle { cell: cell(0, 0), kind: 0, parent: none, arrived: 0 },
    Particle { cell: cell(1, 0), kind: 0, parent: 0, arrived: 1 },
    Particle { cell: cell(5, 5), kind: 0, parent: none, arrived: 1 },
    Particle { cell: cell(5, 6), kind: 0, parent: 2, arrived: 2 },
  ]

  expect growth.cluster().roots() == [0, 0, 2, 2]
  expect growth.cluster().branch_sizes() == [2, 1, 2, 1]
  expect growth.tally() == Tally { released: 2, attached: 2, lost: 0, walking: 0 }
}

test "walkers stick to a planted seed by its kind" (roll: u64) {
  kinds = [Kind { sticks_to: [1.0, 0.0] }, Kind { sticks_to: [0.0, 1.0] }]
  var growth = Growth.new(Setup { ..one_seed(pane), kinds })
  expect growth.plant(cell(5, 5), kind: 1) == 1

  var other = copy growth
  expect first_move(edit growth, cell(5, 6), roll, kind: 1) == :attached(1)
  expect first_move(edit other, cell(5, 6), roll, kind: 0) is :stepped(_) | :bumped
}

test "a planted seed catches a walker across a seam, and is unrolled at its cell" (roll: u64) {
  var growth =
    Growth.new(Setup { ..one_seed(pane), edges: sideways, seeds: [Seed { cell: cell(5, 0) }] })
  expect growth.plant(cell(0, 5)) == 1
  expect first_move(edit growth, cell(9, 5), roll) == :attached(1)
  expect growth.cluster().unrolled() == [cell(5, 0), cell(0, 5), cell(-1, 5)]
}

// Grows the README's sill until the pane is full. The first `listed` seeds are in the setup.
fn full_pane(listed: Size) -> Growth {
  seeds = sill().seeds
  var growth = Growth.new(Setup { ..sill(), seeds: seeds[..listed] })
  for seed in seeds[listed..] { _ = growth.plant(seed.cell) }
  var rng = random.new(1)
  expect growth.grow(40_000, () => rng.next()) fails OutOfRoom {}
  growth
}

test "a sill that's planted grows what it would from the setup" {
  set_time_limit(120s)
  planted = full_pane(listed: 1)
  expect planted.tally().attached == 26_369
  expect planted.cluster().particles == full_pane(listed: 800).cluster().particles
}

test "a seed that's refused changes nothing, and the next takes its id" {
  var growth = two_trees(0)
  expect growth.plant(cell(10, 5)) fails :outside_bounds(Cell { x: 10, y: 5 })
  expect growth.plant(cell(8, 8), kind: 1) fails :unknown_kind(1)
  expect growth.cluster().particles == two_trees(0).cluster().particles
  expect growth.plant(cell(8, 8)) == 4
  expect growth.cluster().particles[4]
    == Particle { cell: cell(8, 8), kind: 0, parent: none, arrived: 2 }
}

// Why a seed is refused among seams, a barrier at (3, 3) and particles at (0, 0), (1, 0) and (5,
// 5).
fn refusal(x: Int, y: Int, kind: Size) -> Text {
  var growth = Growth.new(Setup { ..one_seed(pane), edges: sideways, barriers: [cell(3, 3)] })
  expect first_move(edit growth, cell(1, 0), 0) == :attached(0)
  expect growth.plant(cell(5, 5)) == 2
  _ = growth.plant(cell(x, y), kind) catch reason { return "{reason}" }
  "planted"
}

test refusal {
  -1, 5, 0              => "(-1, 5) is outside the bounds"
  0, Int.min_value(), 1 => "(0, -9223372036854775808) is outside the bounds"
  3, 3, 1               => "there is no kind 1"
  3, 3, 0               => "(3, 3) is on a barrier"
  0, 0, 0               => "(0, 0) is already in the cluster"
  1, 0, 0               => "(1, 0) is already in the cluster"
  5, 5, 0               => "(5, 5) is already in the cluster"
  9, 9, 0               => "planted"
}

test "a seed buries the walkers in its cell, on their next turns" (roll: u64) {
  var growth = Growth.new(one_seed(pane))
  for at in [cell(5, 5), cell(5, 5), cell(5, 6)] { growth.release_at(at) }
  expect growth.plant(cell(5, 5)) == 1
  expect growth.tally() == Tally { released: 3, attached: 0, lost: 0, walking: 3 }

  for _ in 0..3 { _ = growth.advance(roll) }
  expect growth.losses == Losses { buried: 2 }
  expect growth.tally() == Tally { released: 3, attached: 1, lost: 2, walking: 0 }
}

test "a seed that's planted beside the cluster doesn't join its tree" {
  var growth = two_trees(0)
  expect growth.plant(cell(2, 0)) == 4
  expect growth.cluster().roots() == [0, 0, 2, 2, 4]
}
