// What `grow` does once its fronts and rings have left the bounds.

import frost {
  Bounds, Cell, Drift, Growth, Kind, Losses, OutOfRoom, Place, Seed, Setup, Side, Source, Stalled,
  Tally,
}
import random
import ./helpers { both_ways, cell, one_seed, walls }

const from_the_top = Source { place: :front(:top, 2) }

fn tube() -> Setup {
  Setup {
    bounds: Bounds { left: 0, top: 0, right: 0, bottom: 10 },
    edges: walls,
    seeds: [Seed { cell: cell(0, 10) }],
    sources: [from_the_top],
  }
}

test "a tube fills up to its front's gap, and then runs out of room" (seed: u32) {
  var growth = Growth.new(tube()), rng = random.new(seed)
  expect growth.grow(100, () => rng.next()) fails OutOfRoom {}
  expect growth.cluster().particles.map(particle => particle.cell)
    == frost.line(cell(0, 10), cell(0, 1))
  expect growth.tally() == Tally { released: 9, attached: 9, lost: 0, walking: 0 }

  // It says so again at once, without a roll.
  time = growth.time
  var rolls = 0
  expect growth.grow(1, () => {
    rolls += 1
    rng.next()
  }) fails OutOfRoom {}

  expect rolls == 0 and growth.time == time
  expect growth.tally() == Tally { released: 9, attached: 9, lost: 0, walking: 0 }
  expect growth.grow(0, () => 0) succeeds
}

test "asking for just as many as fit succeeds" (seed: u32) {
  var growth = Growth.new(tube()), rng = random.new(seed)
  expect growth.grow(9, () => rng.next()) succeeds
}

test "on each side, the last line with room is the edge's own" {
  (side, gap) = each((Side.left, 3), (Side.right, 7), (Side.top, 6), (Side.bottom, 4))
  setup = Setup { bounds: Bounds.square(5), edges: walls, seeds: [Seed { cell: cell(-2, 1) }] }
  var inside = Growth.new(Setup { ..setup, sources: [Source { place: :front(side, u32(gap)) }] })
  var outside =
    Growth.new(Setup { ..setup, sources: [Source { place: :front(side, u32(gap + 1)) }] })
  var rng = random.new(1)
  expect inside.grow(1, () => rng.next()) succeeds
  expect outside.grow(1, () => rng.next()) fails OutOfRoom {}
  expect outside.tally().released == 0
}

const places_outside = [Place.front(:top, 11), Place.ring(11)]

// The source is outside from the start, and two walkers are falling toward the seed.
fn with_stragglers(place: Place) -> Growth {
  var growth = Growth.new(Setup {
    ..tube(),
    sources: [Source { place }],
    kinds: [Kind { drift: Drift { y: 1.0 } }],
  })

  for y in [0, 4] { growth.release_at(cell(0, y)) }
  growth
}

test "without room, the last walkers finish, and may still make up the count" {
  place = each(places_outside)
  var enough = with_stragglers(place), short = with_stragglers(place)
  expect enough.grow(2, () => 0, crowd: 5) succeeds
  expect short.grow(3, () => 0, crowd: 5) fails OutOfRoom {}
  for growth in [enough, short] {
    expect growth.tally() == Tally { released: 2, attached: 2, lost: 0, walking: 0 }
  }
}

test "they only have the patience to do it in, and can carry on next time" {
  var growth = with_stragglers(each(places_outside))
  expect growth.grow(2, () => 0, patience: 7) fails OutOfRoom {}
  expect growth.time == 7 and growth.walkers.size == 2
  expect growth.grow(2, () => 0) succeeds
}

test "a crowd gets no newcomers after the particle that pushes the front out" (seed: u32) {
  setup = Setup { ..tube(), bounds: Bounds { left: 0, top: 4, right: 5, bottom: 10 } }
  var whole = Growth.new(setup), rng = random.new(seed)
  expect whole.grow(100, () => rng.next(), crowd: 6) fails OutOfRoom {}

  var until_full = Growth.new(setup), again = random.new(seed)
  while until_full.cluster().particles.all(particle => particle.cell.y > 5) {
    until_full.grow(1, () => again.next(), crowd: 6)
  }

  expect whole.tally().released == until_full.tally().released and whole.walkers.is_empty()
}

test "a source with a weight that's inside the bounds leaves room, even if all that it releases is blocked" {
  place = each(Place.points([cell(0, 10)]), Place.ring(0), Place.front(:bottom, 0))
  var rng = random.new(1)
  var weighted = Growth.new(Setup { ..tube(), sources: [from_the_top, Source { place }] })
  expect weighted.grow(100, () => rng.next(), patience: 1000) fails Stalled { patience: 1000 }
  expect weighted.tally().attached == 9

  var weightless =
    Growth.new(Setup { ..tube(), sources: [Source { place, weight: 0 }, from_the_top] })
  expect weightless.grow(100, () => rng.next(), patience: 1000) fails OutOfRoom {}
}

test "fronts and rings run out of room together, in any order" {
  rings = [50, 11].map(gap => Source { place: :ring(u32(gap)) })
  sources = each(rings + [from_the_top], [from_the_top] + rings, [rings[0], from_the_top, rings[1]])
  var growth = Growth.new(Setup { ..tube(), sources }), rng = random.new(1)
  expect growth.grow(100, () => rng.next()) fails OutOfRoom {}
  expect growth.tally().attached == 9
}

test "a ring that outgrows the bounds runs out of room, and says so again at once" {
  var growth = Growth.new(one_seed(Bounds.square(100))), rng = random.new(1)
  expect growth.grow(100_000, () => rng.next()) fails OutOfRoom {}
  expect growth.losses == Losses { escaped: 5384, blocked: 63_363 }

  expect growth.grow(1, () => panic("it needs no roll")) fails OutOfRoom {}
  expect growth.tally() == Tally { released: 71_699, attached: 2952, lost: 68_747, walking: 0 }
}

fn planted(at: Cell, other_sources: List<Source> = []) -> Growth {
  setup = one_seed(Bounds { left: -400, top: -300, right: 399, bottom: 299 })
  var growth = Growth.new(Setup { ..setup, sources: setup.sources + other_sources })
  _ = growth.plant(at)
  growth
}

test "a seed that's planted in a corner can leave a ring no room" {
  var growth = planted(cell(397, 297)), rng = random.new(1)
  expect growth.grow(3000, () => rng.next()) fails OutOfRoom {}
  expect growth.tally().released == 0
}

test "a release point still has room when the ring has none" {
  var growth = planted(cell(397, 297), [Source { place: :points([cell(0, 1)]) }])
  var rng = random.new(1)
  expect growth.grow(1, () => rng.next()) succeeds
}

test "a ring with any part inside has room, and may stall" {
  set_time_limit(120s)
  var growth = planted(cell(380, 280)), rng = random.new(1)
  expect growth.grow(3000, () => rng.next()) fails Stalled { .. }
  expect growth.tally().attached == 64
}

test "a ring without room is still picked by its weight, while another source has room" {
  var growth = Growth.new(Setup {
    ..one_seed(Bounds.square(10)),
    sources: [Source { place: :ring(50), weight: 3 }, Source { place: :points([cell(0, -9)]) }],
    kinds: [Kind { drift: Drift { y: 1.0 } }],
  })

  var rng = random.new(1)
  expect growth.grow(5, () => rng.next()) succeeds
  expect growth.cluster().particles[1..].map(particle => particle.cell)
    == frost.line(cell(0, -1), cell(0, -5))
  expect growth.tally().released == 30 and growth.losses == Losses { blocked: 25 }
  expect growth.time == 35
}

test "a cluster that crosses a seam pushes its ring out of the bounds" {
  var growth = Growth.new(Setup {
    bounds: Bounds { left: 0, top: 0, right: 399, bottom: 399 },
    edges: both_ways,
    seeds: [Seed { cell: cell(20, 20) }],
  })

  var rng = random.new(1)
  expect growth.grow(5000, () => rng.next()) fails OutOfRoom {}
  expect growth.tally() == Tally { released: 3313, attached: 964, lost: 2349, walking: 0 }
  expect growth.losses == Losses { blocked: 2349 }
  expect "{OutOfRoom {}}" == "ran out of room, since every front or ring is outside the bounds"
}
