import ./grid { Bounds }
import ./setup { Drift, Seed }
import ./tests/helpers { cell }

// Walkers go straight to the right, where a seed is at (0, 0) and a barrier at (0, 1).
fn windy(lifetime: Size = 100) -> Growth {
  Growth.new(Setup {
    bounds: Bounds.square(3),
    seeds: [Seed { cell: cell(0, 0) }],
    barriers: [cell(0, 1)],
    kinds: [Kind { drift: Drift { x: 1.0 }, lifetime }],
  })
}

fn finish(edit growth: Growth) -> List<Move> {
  var moves = List<Move>()
  while growth.advance(0) is some(move) { moves.push(move) }
  moves
}

test "a walker attaches beside the seed, at the time of its last move" {
  var growth = windy()
  growth.release_at(cell(-3, 0))
  expect growth.tally() == Tally { released: 1, attached: 0, lost: 0, walking: 1 }
  expect finish(edit growth).map(move => move.outcome)
    == [:stepped(cell(-2, 0)), :stepped(cell(-1, 0)), :attached(0)]
  expect growth.cluster().particles[1]
    == Particle { cell: cell(-1, 0), kind: 0, parent: 0, arrived: 3 }
  expect growth.tally() == Tally { released: 1, attached: 1, lost: 0, walking: 0 }
}

test "a release onto the cluster, onto a barrier or out of bounds is lost" {
  var growth = windy()
  growth.release_at(each(cell(0, 0), cell(0, 1), cell(4, 0), cell(Int.max_value(), 0)))
  expect growth.losses == Losses { blocked: 1 }
  expect growth.tally() == Tally { released: 1, attached: 0, lost: 1, walking: 0 }
}

test "of two walkers in one cell, one attaches and the other is buried" {
  var growth = windy()
  growth.release_at(cell(-2, 0))
  growth.release_at(cell(-2, 0))
  _ = finish(edit growth)
  expect growth.losses == Losses { buried: 1 }
  expect growth.tally() == Tally { released: 2, attached: 1, lost: 1, walking: 0 }
}

test "a walker that is pinned against a barrier expires" {
  var growth = windy(lifetime: 2)
  growth.release_at(cell(-1, 1))
  expect finish(edit growth).map(move => move.outcome) == [:bumped, :bumped, :lost(:expired)]
  expect growth.losses == Losses { expired: 1 }
}

test "every walker gets one turn in each round, even as others leave" {
  var growth = windy()
  for x in [3, 1, 2] { growth.release_at(cell(x, 3)) }
  expect finish(edit growth).map(move => move.walker) == [0, 2, 1, 2, 1, 1]
  expect growth.losses == Losses { escaped: 3 }
}

test "a walker goes on moving while there's a release before every move" {
  var growth = windy()
  for _ in 0..50 {
    growth.release_at(cell(-3, 0))
    _ = growth.advance(0)
  }

  expect growth.cluster().at(cell(-1, 0)) == 1
}

test "a new growth's cluster is its seeds in the order listed, each of them once" {
  kind = Kind { sticks_to: [1.0, 1.0] }
  first = Seed { cell: cell(2, -1), kind: 1 }
  growth = Growth.new(Setup {
    bounds: Bounds.square(3),
    seeds: [first, Seed { cell: cell(-3, 3) }, first, Seed { cell: cell(1, -1) }],
    kinds: [kind, kind],
  })

  expect growth.cluster().particles == [
    Particle { cell: cell(2, -1), kind: 1, parent: none, arrived: 0 },
    Particle { cell: cell(-3, 3), kind: 0, parent: none, arrived: 0 },
    Particle { cell: cell(1, -1), kind: 0, parent: none, arrived: 0 },
  ]
}

test "a faulty setup is refused" {
  expect Growth.new(Setup { bounds: Bounds.square(3), seeds: [] }) fails :no_seeds
}
