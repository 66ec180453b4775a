// Where a front releases its walkers.

import frost { Bounds, Cell, Growth, Kind, Losses, OutOfRoom, Seed, Setup, Side, Source, Stalled }
import random
import ./helpers { cell, seeds_at, small_sill, spread }

// Where the walkers start, for this many evenly spread rolls. The growth is left as it was.
fn releases(growth: Growth, rolls: Size) -> List<Cell> {
  var released = copy growth
  for i in 0..rolls { released.release(spread(i, rolls)) }
  released.walkers.map(walker => walker.cell)
}

test "a front releases evenly along its row, which rises as the cluster does" {
  var growth = Growth.new(small_sill(3))
  expect releases(growth, 1000) == List.filled_by(1000, i => cell(i / 100, 17))

  growth.release_at(cell(4, 19))
  expect growth.advance(0)?.outcome is some(:attached(_))
  expect releases(growth, 1000) == List.filled_by(1000, i => cell(i / 100, 16))
}

test "a front on any side spans the bounds, beyond the outermost particle on that side" {
  (side, from, to) = each(
    (Side.left, cell(-3, 2), cell(-3, 20)),
    (Side.right, cell(7, 2), cell(7, 20)),
    (Side.top, cell(-5, 6), cell(9, 6)),
    (Side.bottom, cell(-5, 14), cell(9, 14)),
  )

  growth = Growth.new(Setup {
    bounds: Bounds { left: -5, top: 2, right: 9, bottom: 20 },
    seeds: seeds_at([cell(1, 10), cell(-1, 12), cell(5, 9), cell(2, 8)]),
    sources: [Source { place: :front(side, 2) }],
  })

  line = frost.line(from, to)
  expect releases(growth, line.size) == line
}

test "a release from a front is blocked if its cell isn't free, or its line is outside" {
  barred = Growth.new(Setup { ..small_sill(3), barriers: [cell(2, 17)] })
  expect releases(barred, 10).map(at => at.x) == [0, 1, 3, 4, 5, 6, 7, 8, 9]
  expect releases(Growth.new(small_sill(20)), 10).size == 10

  var growth = Growth.new(small_sill(each(0, 21)))
  growth.release(each(0, ~u64(0)))
  expect growth.losses == Losses { blocked: 1 }
}

test "a front has a kind and a weight, like any other source" {
  var growth = Growth.new(Setup {
    bounds: Bounds.square(9),
    seeds: [Seed { cell: cell(0, 0) }],
    sources: [
      Source { place: :front(:top, 4), weight: 3 },
      Source { place: :front(:bottom, 5), kind: 1 },
    ],
    kinds: List.filled(2, Kind { sticks_to: [1.0, 1.0] }),
  })

  for quarter in 0..4 { growth.release(u64(quarter) << 62) }
  expect growth.walkers.map(walker => (walker.kind, walker.cell.y))
    == [(0, -4), (0, -4), (0, -4), (1, 5)]
}

test "a front with a gap of 0 on a full row grows nothing, and stalls" {
  var growth = Growth.new(small_sill(0)), rng = random.new(1)
  expect growth.grow(1, () => rng.next(), patience: 50) fails Stalled { patience: 50 }
  expect growth.tally().released == 50 and growth.losses == Losses { blocked: 50 }
  expect growth.time == 0
  expect "{Stalled { patience: 50 }}"
    == "nothing attached within a patience of 50 moves and releases"
}

test "a front stays beyond a planted seed, which can leave it no room" (roll: u64) {
  var growth = Growth.new(small_sill(3))
  expect growth.plant(cell(4, 10)) == 10
  var released = copy growth
  released.release(roll)
  expect released.walkers.map(walker => walker.cell.y) == [7]

  expect growth.plant(cell(4, 2)) == 11
  expect growth.grow(1, () => panic("it needs no roll")) fails OutOfRoom {}
  expect growth.time == 0 and growth.tally().released == 0
}
