// Shows where long jumps do change the odds. A jump is one move, however many steps it stands for,
// so whatever counts moves can tell the difference.

import frost { Bounds, Cell, Drift, Growth, Kind, Setup }
import random
import ./helpers { cell, lone_walks, one_seed, seeds_at }

// Of 20,000 separate walkers from (30, 0), how many attach to a seed at (0, 0) within 200 moves.
fn attached_in_short_life(long_jumps: Bool) -> Int {
  fresh = Growth.new(Setup {
    ..one_seed(Bounds.square(200)),
    kinds: [Kind { lifetime: 200 }],
    long_jumps,
  })

  lone_walks(fresh, cell(30, 0), 20_000).count(end => end.parent is not none)
}

test "long jumps take a walker farther in its lifetime, so more attach" {
  set_time_limit(120s)
  expect attached_in_short_life(long_jumps: true) == 7038
  expect attached_in_short_life(long_jumps: false) == 13
}

// Two walkers drift toward a column of seeds, from 10 and 40 cells away. Of 1,000 such races, this
// is how many the farther one wins.
fn overtakings(long_jumps: Bool) -> Int {
  fresh = Growth.new(Setup {
    bounds: Bounds.square(200),
    seeds: seeds_at(frost.line(cell(0, -200), cell(0, 200))),
    kinds: [Kind { drift: Drift { x: -0.5 } }],
    long_jumps,
  })

  var rng = random.new(1), overtaken = 0
  for _ in 0..1000 {
    var growth = copy fresh
    for x in [10, 40] { growth.release_at(Cell { x, y: 0 }) }
    growth.grow(1, () => rng.next())
    if growth.walkers.map(walker => walker.id) == [0] { overtaken += 1 }
  }

  overtaken
}

test "in a crowd, long jumps change who arrives first, and so what the others find" {
  expect overtakings(long_jumps: true) == 142
  expect overtakings(long_jumps: false) == 0
}

fn stalls(long_jumps: Bool) -> Bool {
  var growth = Growth.new(Setup {
    bounds: Bounds.square(1000),
    seeds: seeds_at(frost.line(cell(0, -1000), cell(0, 1000))),
    kinds: [Kind { drift: Drift { x: -0.1 } }],
    long_jumps,
  })

  var rng = random.new(1)
  growth.release_at(Cell { x: 400, y: 0 })
  growth.grow(1, () => rng.next(), patience: 300) catch _ { return true }
  false
}

test "a patience that's enough with long jumps may not be without them" {
  expect not stalls(long_jumps: true) and stalls(long_jumps: false)
}
