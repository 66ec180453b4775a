// People keep a setup and a random seed in order to grow a picture again. So what those grow is
// recorded here, and a change to the package has to leave it as it is.

import frost { Bounds, Cell, Drift, Growth, Kind, Losses, Seed, Setup, Source }
import random

// Two kinds with uneven chances, which grow densely enough to have many nooks.
fn scene(long_jumps: Bool) -> Setup {
  Setup {
    bounds: Bounds.square(60),
    seeds: [Seed { cell: Cell { x: -2, y: 0 } }, Seed { cell: Cell { x: 2, y: 1 }, kind: 1 }],
    barriers: frost.line(Cell { x: -9, y: 8 }, Cell { x: 6, y: 12 }),
    sources: [Source { place: :ring(3) }, Source { place: :ring(6), kind: 1 }],
    kinds: [
      Kind { sticks_to: [0.2, 1.0], lifetime: 2000 },
      Kind { sticks_to: [0.0, 0.07], drift: Drift { x: 0.02 } },
    ],
    long_jumps,
  }
}

// The time, the losses, and a hash of each particle's cell, kind and arrival time.
fn record(long_jumps: Bool, crowd: Size) -> (Int, Losses, u64) {
  var growth = Growth.new(scene(long_jumps)), rng = random.new(1)
  growth.grow(600, () => rng.next(), crowd)
  var hash: u64 = 0
  for particle in growth.cluster().particles {
    for part in [particle.cell.x, particle.cell.y, particle.kind, particle.arrived] {
      hash = hash *% 1_000_003 +% u64.wrap(part)
    }
  }

  (growth.time, growth.losses, hash)
}

test "the same numbers put the same kinds in the same cells at the same times as they used to" {
  set_time_limit(120s)
  expect record(true, 1) == (338_524, Losses { escaped: 1220, blocked: 4 }, 14511924840255423293)
  expect record(true, 50)
    == (406_184, Losses { escaped: 1381, blocked: 1, buried: 29 }, 13445641400243468568)
  expect record(false, 50)
    == (
      3_295_046,
      Losses { escaped: 1177, blocked: 3, buried: 6, expired: 143 },
      8327295416264286872,
    )
}

fn hash_of_parents(long_jumps: Bool, crowd: Size) -> u64 {
  var growth = Growth.new(scene(long_jumps)), rng = random.new(1)
  growth.grow(600, () => rng.next(), crowd)
  var hash: u64 = 0
  for particle in growth.cluster().particles {
    if particle.parent is some(parent) { hash = hash *% 1_000_003 +% u64(parent) }
  }

  hash
}

test "the same numbers give each particle the same parent as they used to" {
  set_time_limit(120s)
  expect hash_of_parents(true, 1) == 12460782482991783084
  expect hash_of_parents(true, 50) == 1419368831183496731
}

// Whether a walker attaches, given its chances for the neighbors on its left, on its right, above
// and below.
fn attaches(sticks_to: List<F64>, roll: u64) -> Bool {
  cells = [(-1, 0), (1, 0), (0, -1), (0, 1)].map(((x, y)) => Cell { x, y })
  var growth = Growth.new(Setup {
    bounds: Bounds.square(5),
    seeds: List.filled_by(4, kind => Seed { cell: cells[kind], kind }),
    kinds: List.filled(4, Kind { sticks_to }),
  })

  growth.release_at(Cell { x: 0, y: 0 })
  growth.advance(roll)?.outcome is some(:attached(_))
}

// On each of these rolls, multiplying the chances in another order can round to the other answer.
test "a roll on the very edge of attaching goes the way that it used to" {
  high = u64(each(0..16)) << 60
  expect attaches([0.2, 0.375, 0.25, 0.0], high + 0x6000_0000)
  expect not attaches([0.2, 0.25, 0.375, 0.0], high + 0x6000_0000)
  expect not attaches([0.2, 0.3, 0.4, 0.6279761890902937], high + 0x2000_0002)
  expect attaches([0.3, 0.1, 0.4, 0.669312167464307], high + 0x2000_0003)
}
