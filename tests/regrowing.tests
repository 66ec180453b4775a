// People keep a setup and a random seed in order to grow a picture again. So what those grow is
// recorded here, and a change to the package has to leave it as it is.

import frost {
  Bounds, Cell, Drift, Edges, Growth, Kind, Losses, OutOfRoom, Seed, Setup, Source, Tally,
}
import random
import ./helpers { first_move, grown, one_seed, origin, outlined, surrounded }

// Two kinds with uneven chances, which grow densely enough to have many nooks.
fn scene(long_jumps: Bool) -> Setup {
  Setup {
    bounds: Bounds.square(60),
    seeds: [Seed { cell: Cell { x: -2, y: 0 } }, Seed { cell: Cell { x: 2, y: 1 }, kind: 1 }],
    barriers: frost.line(Cell { x: -9, y: 8 }, Cell { x: 6, y: 12 }),
    sources: [Source { place: :ring(3) }, Source { place: :ring(6), kind: 1 }],
    kinds: [
      Kind { sticks_to: [0.2, 1.0], lifetime: 2000 },
      Kind { sticks_to: [0.0, 0.07], drift: Drift { x: 0.02 } },
    ],
    long_jumps,
  }
}

fn regrown(long_jumps: Bool, crowd: Size) -> Growth { grown(scene(long_jumps), 600, crowd) }

fn hash(numbers: [Int]) -> u64 {
  var total: u64 = 0
  for number in numbers { total = total *% 1_000_003 +% u64.wrap(number) }
  total
}

// The time, the losses, and a hash of each particle's cell, kind and arrival time.
fn record(long_jumps: Bool, crowd: Size) -> (Int, Losses, u64) {
  growth = regrown(long_jumps, crowd)
  parts = growth.cluster().particles.flat_map(p => [p.cell.x, p.cell.y, Int(p.kind), p.arrived])
  (growth.time, growth.losses, hash(parts))
}

fn parents(growth: Growth) -> List<Int> {
  growth.cluster().particles.filter_map(particle => particle.parent).map(id => Int(id))
}

test "the same numbers put the same kinds in the same cells at the same times as they used to" {
  set_time_limit(120s)
  expect record(true, 1) == (338_524, Losses { escaped: 1220, blocked: 4 }, 14511924840255423293)
  expect record(true, 50)
    == (406_184, Losses { escaped: 1381, blocked: 1, buried: 29 }, 13445641400243468568)
  expect record(false, 50)
    == (
      3_295_046,
      Losses { escaped: 1177, blocked: 3, buried: 6, expired: 143 },
      8327295416264286872,
    )
}

test "the same numbers give each particle the same parent as they used to" {
  set_time_limit(120s)
  expect hash(parents(regrown(true, 1))) == 12460782482991783084
  expect hash(parents(regrown(true, 50))) == 1419368831183496731
}

test "a growth with seams, a chamber, a crowd and a late seed ends as it used to" {
  set_time_limit(120s)
  var growth = Growth.new(Setup {
    bounds: Bounds { left: 0, top: 0, right: 99, bottom: 99 },
    edges: Edges { left: :wrapped, top: :wall, right: :wrapped, bottom: :wall },
    seeds: [Seed { cell: Cell { x: 50, y: 99 } }],
    barriers: outlined(Bounds { left: 20, top: 60, right: 30, bottom: 70 }),
    sources: [Source { place: :front(:top, 3) }, Source { place: :front(:top, 3), kind: 1 }],
    kinds: [
      Kind { sticks_to: [1.0, 0.0], lifetime: 10_000 },
      Kind { sticks_to: [0.0, 0.5], lifetime: 10_000 },
    ],
  })

  var rng = random.new(1)
  expect growth.grow(200, () => rng.next(), crowd: 4) succeeds
  expect growth.tally().released == 390 and growth.losses.blocked == 187 and growth.time == 66_964

  expect growth.plant(Cell { x: 0, y: 99 }, kind: 1) == 201
  expect growth.grow(100_000, () => rng.next(), crowd: 4) fails OutOfRoom {}
  expect growth.tally() == Tally { released: 1991, attached: 1734, lost: 257, walking: 0 }
  expect growth.losses == Losses { blocked: 227, buried: 3, expired: 27 }
  expect growth.time == 1_584_335

  sizes = growth.cluster().branch_sizes()
  expect sizes[0] == 968 and sizes[201] == 768
}

// Whether a walker attaches, given its chances for the neighbors on its left, on its right, above
// and below.
fn attaches(sticks_to: List<F64>, roll: u64) -> Bool {
  var growth = surrounded(sticks_to)
  first_move(edit growth, origin, roll) is :attached(_)
}

// On each of these rolls, multiplying the chances in another order can round to the other answer.
test "a roll on the very edge of attaching goes the way that it used to" {
  high = u64(each(0..16)) << 60
  expect attaches([0.2, 0.375, 0.25, 0.0], high + 0x6000_0000)
  expect not attaches([0.2, 0.25, 0.375, 0.0], high + 0x6000_0000)
  expect not attaches([0.2, 0.3, 0.4, 0.6279761890902937], high + 0x2000_0002)
  expect attaches([0.3, 0.1, 0.4, 0.669312167464307], high + 0x2000_0003)
}

test "classic frost from random seed 1 keeps its dimension, its tally and its time" {
  growth = grown(one_seed(Bounds.square(2000)), 3000)
  expect growth.cluster().fractal_dimension()?.to_fixed(6) == "1.731388"
  expect growth.tally().released == 3298 and growth.losses == Losses { escaped: 298 }
  expect growth.time == 240_259
}
