// Checks that no walker is left waiting, whatever else is released or lost in the meantime.

import frost { Bounds, Cell, Drift, Growth, Kind, Losses, Setup, Source }
import random
import ./helpers { cell, finish, one_seed, windy }

// A few cells of these bounds are solid or beside the seed, and a few releases are outside them.
type Coordinate = Int where -4 <= it <= 4
type Lifetime = Int where 0 <= it <= 12
type Crowd = Int where 1 <= it <= 8
type Call = release(Coordinate, Coordinate) | advance

fn small_setup(lifetime: Lifetime) -> Setup {
  Setup {
    ..one_seed(Bounds.square(3)),
    barriers: [Cell { x: 2, y: 2 }],
    kinds: [Kind { lifetime }],
  }
}

test "all who are walking when a round begins move once, before anyone else does" (
  calls: List<Call>,
  lifetime: Lifetime,
  seed: u32,
) {
  var growth = Growth.new(small_setup(lifetime)), rng = random.new(seed), due = Set<Int>()
  for call in calls {
    match call {
      :release(x, y) => growth.release_at(Cell { x, y })
      :advance => {
        if due.is_empty() { due = Set.of(growth.walkers.map(walker => walker.id)) }
        move = growth.advance(rng.next()) else continue
        expect due.has(move.walker)
        due.swap_remove(move.walker)
      }
    }
  }
}

// A crowd of 8 has lived out its lives in 104 moves, which is far within this patience.
test "grow doesn't give up on a walker that could have finished its walk" (
  gap: Lifetime,
  crowd: Crowd,
  lifetime: Lifetime,
  seed: u32,
) {
  // The cluster soon covers the point, and the ring is outside the bounds or soon will be.
  source = each(Source { place: :points([Cell { x: 0, y: 2 }]) }, Source { place: :ring(u32(gap)) })
  var growth = Growth.new(Setup { ..small_setup(lifetime), sources: [source] })
  var rng = random.new(seed)
  growth.release_at(Cell { x: -2, y: -2 })
  loop {
    released = growth.tally().released
    growth.grow(1, () => rng.next(), crowd, patience: 500) catch _ {
      expect growth.walkers.all(walker => walker.id >= released)
      return
    }
  }
}

test "a walker gets its turns in a crowd whose other members escape on their first move" {
  var growth = Growth.new(Setup {
    ..one_seed(Bounds.square(10)),
    sources: [Source { place: :points([Cell { x: 5, y: 10 }]) }],
    kinds: [Kind { drift: Drift { y: 1.0 } }],
  })

  growth.release_at(Cell { x: 0, y: -4 })
  expect growth.grow(1, () => 0, crowd: 2, patience: 1000) succeeds
}

test "every walker gets one turn in each round, even as others leave" {
  var growth = windy()
  for x in [3, 1, 2] { growth.release_at(cell(x, 3)) }
  expect finish(edit growth).map(move => move.walker) == [0, 2, 1, 2, 1, 1]
  expect growth.losses == Losses { escaped: 3 }
}

test "a walker goes on moving while there's a release before every move" {
  var growth = windy()
  for _ in 0..50 {
    growth.release_at(cell(-3, 0))
    _ = growth.advance(0)
  }

  expect growth.cluster().at(cell(-1, 0)) == 1
}
