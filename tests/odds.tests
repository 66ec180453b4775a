// Compares where real walkers end up with a plain model that has no jumps, no map and no random
// numbers. The model pours one walker's worth of chance over the grid, a step at a time.

import frost { Bounds, Cell, Drift, Growth, Kind, Seed, Setup }
import random

const size = 40
const start = Cell { x: 11, y: 13 }
const sticks_to: List<F64> = [0.3, 1.0]
const walkers = 20_000

// Two rows of seeds, one of each kind, with a slanted barrier that partly shelters them.
fn scene(drift: Drift, long_jumps: Bool) -> Setup {
  shy = frost.line(Cell { x: 22, y: 30 }, Cell { x: 30, y: 30 }).map(cell => Seed { cell })
  eager =
    frost.line(Cell { x: 31, y: 20 }, Cell { x: 31, y: 29 }).map(cell => Seed { cell, kind: 1 })
  Setup {
    bounds: Bounds { left: 1, top: 1, right: size, bottom: size },
    seeds: shy + eager,
    barriers: frost.line(Cell { x: 17, y: 28 }, Cell { x: 24, y: 23 }),
    kinds: [Kind { sticks_to, drift }, Kind { sticks_to }],
    long_jumps,
  }
}

// For each cell, the chance that the walker's last move is made there, as it attaches or escapes.
fn expected_ends(setup: Setup) -> Map<Cell, F64> {
  Drift { x: drift_x, y: drift_y } = setup.kinds[0].drift
  even = (1.0 - drift_x.abs() - drift_y.abs()) / 4.0
  steps = [
    (1, 0, even + max(drift_x, 0.0)),
    (-1, 0, even + max(-drift_x, 0.0)),
    (0, 1, even + max(drift_y, 0.0)),
    (0, -1, even + max(-drift_y, 0.0)),
  ]

  var is_solid = square(false), grip = square(0.0), held = square(0.0), ended = square(0.0)
  for cell in setup.barriers { is_solid[cell.x][cell.y] = true }
  for Seed { cell, kind } in setup.seeds {
    is_solid[cell.x][cell.y] = true
    grip[cell.x][cell.y] = sticks_to[kind]
  }

  held[start.x][start.y] = 1.0
  while held.sum(column => column.sum()) > 1e-7 {
    for x in 1..=size {
      for y in 1..=size {
        here = replace(edit held[x][y], 0.0)
        var walking = here
        for (dx, dy, _) in steps { walking *= 1.0 - grip[x + dx][y + dy] }
        ended[x][y] += here - walking
        for (dx, dy, chance) in steps {
          if not (1 <= x + dx <= size and 1 <= y + dy <= size) {
            ended[x][y] += walking * chance
          } else if is_solid[x + dx][y + dy] {
            held[x][y] += walking * chance
          } else {
            held[x + dx][y + dy] += walking * chance
          }
        }
      }
    }
  }

  var ends = Map<Cell, F64>()
  for x, column in ended {
    for y, chance in column {
      if chance > 0.0 { ends[Cell { x, y }] = chance }
    }
  }

  ends
}

fn square<T: Copy>(value: T) -> List<List<T>> {
  List.filled(size + 2, List.filled(size + 2, value))
}

// Walks each walker in its own copy of the scene, and counts the cells of their last moves.
fn observed_ends(setup: Setup) -> Map<Cell, Int> {
  fresh = Growth.new(setup)
  var ends = Map<Cell, Int>(), rng = random.new(1)
  for _ in 0..walkers {
    var growth = copy fresh, last = start
    growth.release_at(start)
    while growth.advance(rng.next()) is some(move) { last = move.from }
    ends.increment(last)
  }

  ends
}

// How many standard deviations the chi-squared statistic is above its mean. Cells that expect only
// a few walkers are pooled.
fn surprise(observed: Map<Cell, Int>, expected: Map<Cell, F64>) -> F64 {
  var bins = List<(F64, F64)>(), rare_seen = 0.0, rare_due = 0.0
  for cell, chance in expected {
    seen = F64(observed.get(cell) else 0)
    due = chance * F64(walkers)
    if due >= 10.0 {
      bins.push((seen, due))
    } else {
      (rare_seen, rare_due) = (rare_seen + seen, rare_due + due)
    }
  }

  bins.push((rare_seen, rare_due))
  freedom = F64(bins.size - 1)
  (bins.sum(((seen, due)) => (seen - due).powi(2) / due) - freedom) / (2.0 * freedom).sqrt()
}

test "walkers end up where the plain model says, with long jumps and without" {
  set_time_limit(120s)
  drift = each(Drift {}, Drift { x: 0.06, y: 0.03 }, Drift { x: 0.3, y: 0.35 })
  setup = scene(drift, long_jumps: each(true, false))
  observed = observed_ends(setup)
  expected = expected_ends(setup)
  expect observed.all((cell, _) => expected.has(cell))
  expect surprise(observed, expected) < 4.0
}

test "that comparison notices a drift of one part in a hundred" {
  set_time_limit(120s)
  observed = observed_ends(scene(Drift { x: 0.01 }, true))
  expect surprise(observed, expected_ends(scene(Drift {}, true))) > 4.0
}
