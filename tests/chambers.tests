// A source doesn't start a walker in a chamber where it could neither stick nor escape.

import frost { Bounds, Edges, Growth, Kind, Losses, Seed, Setup, Source, Tally }
import random
import ./helpers { cell, filled, grown, one_seed, outlined, pane, sill, walls }

test "an outlined obstacle grows just what a filled one does" {
  set_time_limit(120s)
  (crowd, released, losses, walking) = each(
    (1, 15_778, Losses { blocked: 778 }, 0),
    (12, 16_251, Losses { blocked: 1239, buried: 1 }, 11),
  )

  obstacle = Bounds { left: 350, top: 200, right: 450, bottom: 350 }
  growth = grown(Setup { ..sill(), barriers: outlined(obstacle) }, 15_000, crowd)
  expect growth.losses == losses
  expect growth.tally().released == released and growth.tally().walking == walking
  expect growth.cluster().particles
    == grown(Setup { ..sill(), barriers: filled(obstacle) }, 15_000, crowd).cluster().particles
}

test "a ring's releases are blocked inside an outline, just as on a filled obstacle" {
  set_time_limit(120s)
  obstacle = Bounds { left: 50, top: -50, right: 150, bottom: 50 }
  barriers = each(outlined(obstacle), filled(obstacle))
  growth = grown(Setup { ..one_seed(Bounds.square(2000)), barriers }, 10_000)
  expect growth.tally().released == 12_565 and growth.time == 3_966_650
  expect growth.losses == Losses { escaped: 1692, blocked: 873 }
}

// Two kinds that each stick only to their own, between walls, with a seed for just the first.
fn waiting_kind() -> Setup {
  Setup {
    bounds: Bounds.square(400),
    edges: walls,
    seeds: [Seed { cell: cell(0, 0) }],
    sources: [Source { place: :ring(5) }, Source { place: :ring(5), kind: 1 }],
    kinds: [Kind { sticks_to: [1.0, 0.0] }, Kind { sticks_to: [0.0, 1.0] }],
  }
}

test "a kind's releases are blocked until its seed is planted" {
  var growth = grown(waiting_kind(), 3000)
  expect growth.tally() == Tally { released: 6080, attached: 3000, lost: 3080, walking: 0 }
  expect growth.losses == Losses { blocked: 3080 }

  _ = growth.plant(cell(0, 250), kind: 1)
  growth.release(~u64(0))
  expect growth.walkers.map(walker => walker.kind) == [1]
}

test "a kind that's waiting for its seed takes no place in a crowd" {
  growth = grown(waiting_kind(), 3000, crowd: 20)
  expect growth.walkers.all(walker => walker.kind == 0) and growth.losses.expired == 0
}

// Whether a release from the source starts a walker. If not, it has to be counted as blocked.
fn starts(growth: Growth) -> Bool {
  var after = copy growth
  after.release(0)
  expect after.tally().released == 1 and after.losses.blocked + after.walkers.size == 1
  after.walkers.size == 1
}

test "barriers that meet only at their corners close a chamber, but not to a release by hand" {
  setup = Setup {
    bounds: each(pane, Bounds.square(1 << 30)),
    seeds: [Seed { cell: cell(0, 0) }],
    barriers: [cell(5, 4), cell(4, 5), cell(6, 5), cell(5, 6)],
    sources: [Source { place: :points([cell(5, 5)]) }],
  }

  var growth = Growth.new(setup)
  expect not starts(growth)
  growth.release_at(cell(5, 5))
  expect growth.walkers.size == 1
  expect starts(Growth.new(Setup { ..setup, barriers: setup.barriers[1..] }))
}

// A barrier divides the pane, with the seed on its left and the source on its right.
fn divided(edges: Edges) -> Growth {
  Growth.new(Setup {
    bounds: pane,
    edges,
    seeds: [Seed { cell: cell(2, 2) }],
    barriers: frost.line(cell(5, 0), cell(5, 9)),
    sources: [Source { place: :points([cell(8, 8)]) }],
  })
}

test "a source needs an open edge or a seed on its own side of a barrier, or across a seam" {
  expect not starts(divided(walls))
  expect not starts(divided(Edges { ..walls, left: :open }))
  expect starts(divided(Edges { ..walls, right: :open }))
  expect starts(divided(Edges { ..walls, left: :wrapped, right: :wrapped }))

  var growth = divided(walls)
  _ = growth.plant(cell(7, 1))
  expect starts(growth)
}

test "a kind's releases start once a particle that it sticks to has attached" (roll: u64) {
  var growth = Growth.new(Setup {
    bounds: pane,
    edges: walls,
    seeds: [Seed { cell: cell(0, 0) }],
    sources: [Source { place: :points([cell(8, 8)]), kind: 2 }],
    kinds: [
      Kind { sticks_to: [1.0, 1.0, 1.0] },
      Kind { sticks_to: [1.0, 0.0, 0.0] },
      Kind { sticks_to: [0.0, 0.001, 1.0] },
    ],
  })

  growth.release_at(cell(1, 0), kind: 1)
  growth.release(roll)
  expect growth.losses == Losses { blocked: 1 }

  expect growth.advance(roll)?.outcome is some(:attached(0))
  growth.release(roll)
  expect growth.walkers.map(walker => walker.kind) == [2]
}

test "the cluster divides no chamber, so a walker that it shuts in starts, and expires" {
  fence = [cell(4, 5), cell(6, 5), cell(5, 4), cell(5, 6)].map(at => Seed { cell: at, kind: 1 })
  var growth = Growth.new(Setup {
    bounds: pane,
    edges: walls,
    seeds: [Seed { cell: cell(0, 0) }] + fence,
    sources: [Source { place: :points([cell(5, 5)]) }],
    kinds: List.filled(2, Kind { sticks_to: [1.0, 0.0], lifetime: 3 }),
  })

  var rng = random.new(1)
  growth.release(rng.next())
  expect growth.walkers.size == 1
  for _ in 0..3 { expect growth.advance(rng.next())?.outcome is some(:bumped) }
  expect growth.advance(rng.next())?.outcome is some(:lost(:expired))
}
