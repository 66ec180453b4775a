// Long jumps across seams and beside walls.

import frost { Bounds, Cell, Drift, Edge, Edges, Growth, Kind, Outcome, Seed, Setup }
import ./helpers { cell, lone_walks }

// The outcome of one move from each of 512 evenly spread rolls.
fn first_moves(setup: Setup, start: Cell) -> List<Outcome> {
  var fresh = Growth.new(setup)
  fresh.release_at(start)
  List.filled_by(512, high => {
    var growth = copy fresh
    growth.advance(u64(high) << 55)?.outcome else panic("a walker was released")
  })
}

fn tall_tank(sides: Edge, drift: Drift, right: Int = 999) -> Setup {
  Setup {
    bounds: Bounds { left: 0, top: 0, right, bottom: 10_000 },
    edges: Edges { left: sides, right: sides },
    seeds: [Seed { cell: cell(0, 10_000) }],
    kinds: [Kind { drift }],
  }
}

test "a walker jumps across a seam, with a drift or without" {
  drift = each(Drift {}, Drift { x: -0.001 }, Drift { x: 0.001, y: 0.001 })
  moves = first_moves(tall_tank(:wrapped, drift), cell(0, 5000))
  expect moves.all(move => move is :jumped(_))
  expect moves.any(move => move is :jumped(to) and to.x == 1000 - 256)
}

test "a walker jumps from right beside a wall, unless it drifts toward it or away" {
  start = cell(each(0, 999), 5000)
  along = first_moves(tall_tank(:wall, Drift { y: each(0.0, 0.001) }), start)
  expect along.all(move => move is :jumped(to) and 0 <= to.x <= 999)
  expect along.any(move => move is :jumped(to) and to.y == 5256)

  across = first_moves(tall_tank(:wall, Drift { x: each(-0.001, 0.001) }), start)
  expect across.all(move => move is :stepped(_) | :bumped)
}

test "a jump folds into a narrow tank, and can end in any of its columns" {
  moves = first_moves(tall_tank(each(:wall, :wrapped), Drift {}, right: 3), cell(0, 5000))
  columns = moves.filter_map(move => if move is :jumped(to) and to.y == 5256 { to.x } else { none })
  expect Set.of(columns) == Set.of([0, 1, 2, 3])
}

// Whether a lone walker attaches with this chance, to within four standard deviations.
fn attaches_with(chance: F64, setup: Setup, start: Cell) -> Bool {
  walkers = if setup.long_jumps { 10_000 } else { 2500 }
  attached = lone_walks(Growth.new(setup), start, walkers).count(end => end.parent is not none)
  (F64(attached) / F64(walkers)).is_near(
    chance,
    4.0 * (chance * (1.0 - chance) / F64(walkers)).sqrt(),
  )
}

test "a lone walker has the chance of attaching that was worked out for single steps" {
  set_time_limit(120s)
  (sides, drift, seed, start, chance) = each(
    (Edge.wall, 0.0, 1, 33, 0.1905),
    (Edge.wall, -0.05, 1, 33, 0.6371),
    (Edge.wrapped, 0.0, 1, 33, 0.5288),
    (Edge.wrapped, -0.05, 1, 33, 0.5127),
    (Edge.wrapped, 0.0, 18, 13, 0.5288),
    (Edge.wrapped, -0.05, 18, 13, 0.5127),
  )

  setup = Setup {
    bounds: Bounds { left: 0, top: 0, right: 36, bottom: 29 },
    edges: Edges { left: sides, top: :wall, right: sides },
    seeds: [Seed { cell: cell(seed, 20) }],
    kinds: [Kind { drift: Drift { x: drift } }],
    long_jumps: each(true, false),
  }

  expect attaches_with(chance, setup, cell(start, 12))
}
