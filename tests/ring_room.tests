// What `grow` does once its rings have left the bounds.

import frost {
  Bounds, Cell, Drift, Growth, Kind, Losses, OutOfRoom, Seed, Setup, Source, Stalled, Tally,
}
import random
import ./helpers { both_ways, cell, one_seed }

test "a ring that outgrows the bounds runs out of room, and says so again at once" {
  var growth = Growth.new(one_seed(Bounds.square(100))), rng = random.new(1)
  expect growth.grow(100_000, () => rng.next()) fails OutOfRoom {}
  expect growth.losses == Losses { escaped: 5384, blocked: 63_363 }

  expect growth.grow(1, () => panic("it needs no roll")) fails OutOfRoom {}
  expect growth.tally() == Tally { released: 71_699, attached: 2952, lost: 68_747, walking: 0 }
}

fn planted(at: Cell, other_sources: List<Source> = []) -> Growth {
  setup = one_seed(Bounds { left: -400, top: -300, right: 399, bottom: 299 })
  var growth = Growth.new(Setup { ..setup, sources: setup.sources + other_sources })
  _ = growth.plant(at)
  growth
}

test "a seed that's planted in a corner can leave a ring no room" {
  var growth = planted(cell(397, 297)), rng = random.new(1)
  expect growth.grow(3000, () => rng.next()) fails OutOfRoom {}
  expect growth.tally().released == 0
}

test "a release point still has room when the ring has none" {
  var growth = planted(cell(397, 297), [Source { place: :points([cell(0, 1)]) }])
  var rng = random.new(1)
  expect growth.grow(1, () => rng.next()) succeeds
}

test "a ring with any part inside has room, and may stall" {
  set_time_limit(120s)
  var growth = planted(cell(380, 280)), rng = random.new(1)
  expect growth.grow(3000, () => rng.next()) fails Stalled { .. }
  expect growth.tally().attached == 64
}

test "a ring without room is still picked by its weight, while another source has room" {
  var growth = Growth.new(Setup {
    ..one_seed(Bounds.square(10)),
    sources: [Source { place: :ring(50), weight: 3 }, Source { place: :points([cell(0, -9)]) }],
    kinds: [Kind { drift: Drift { y: 1.0 } }],
  })

  var rng = random.new(1)
  expect growth.grow(5, () => rng.next()) succeeds
  expect growth.cluster().particles[1..].map(particle => particle.cell)
    == frost.line(cell(0, -1), cell(0, -5))
  expect growth.tally().released == 30 and growth.losses == Losses { blocked: 25 }
  expect growth.time == 35
}

test "a cluster that crosses a seam pushes its ring out of the bounds" {
  var growth = Growth.new(Setup {
    bounds: Bounds { left: 0, top: 0, right: 399, bottom: 399 },
    edges: both_ways,
    seeds: [Seed { cell: cell(20, 20) }],
  })

  var rng = random.new(1)
  expect growth.grow(5000, () => rng.next()) fails OutOfRoom {}
  expect growth.tally() == Tally { released: 3313, attached: 964, lost: 2349, walking: 0 }
  expect growth.losses == Losses { blocked: 2349 }
  expect "{OutOfRoom {}}" == "ran out of room, since every front or ring is outside the bounds"
}
