const drifts: List<Drift> = [
  Drift {},
  Drift { y: 0.05 },
  Drift { x: -0.3, y: 0.1 },
  Drift { x: 0.45, y: -0.45 },
  Drift { x: 0.999999 },
]

// The plain version: pours one walker's worth of chance into the center, and moves it a step at a
// time until next to none is left inside. The result is indexed by [x + radius][y + radius].
fn poured(drift: Drift, radius: Size) -> List<List<F64>> {
  even = (1.0 - drift.x.abs() - drift.y.abs()) / 4.0
  var held = List.filled(2 * radius + 1, List.filled(2 * radius + 1, 0.0))
  held[radius][radius] = 1.0
  loop {
    var moved = 0.0
    for x in 1..2 * radius {
      for y in 1..2 * radius {
        share = replace(edit held[x][y], 0.0)
        held[x + 1][y] += share * (even + max(drift.x, 0.0))
        held[x - 1][y] += share * (even + max(-drift.x, 0.0))
        held[x][y + 1] += share * (even + max(drift.y, 0.0))
        held[x][y - 1] += share * (even + max(-drift.y, 0.0))
        moved += share
      }
    }

    if moved < 1e-13 { return held }
  }
}

// The share of all rolls that pick each exit, found by searching for where each one's rolls end.
fn shares(exits: Exits) -> List<(Cell, F64)> {
  var found = List<(Cell, F64)>(), start = 0
  for i, cell in exits.cells {
    var low = start, high = 1 << 32
    while low < high {
      roll = (low + high) / 2
      if exits.odds.pick(u32(roll)) <= i { low = roll + 1 } else { high = roll }
    }

    found.push((cell, F64(low - start) / 4_294_967_296.0))
    start = low
  }

  found
}

fn expect_same_as_steps(drift: Drift, radius: Size) {
  expected = poured(drift, radius)
  found = shares(Exits.new(drift, radius))
  expect found.size == 4 * (2 * radius - 1)
  for (cell, share) in found {
    expect share.is_near(expected[cell.x + radius][cell.y + radius], 1e-9)
  }
}

test "a jump lands with the same odds as single steps" {
  drift = each(drifts)
  radius: Size = each(1, 2, 4, 8, 16)
  if can_solve(drift, radius) { expect_same_as_steps(drift, radius) }
}

test "the odds still agree at the strongest drift allowed, with the series cut short" {
  set_time_limit(120s)
  drift = Drift { x: 0.117, y: -0.117 }
  expect can_solve(drift, 64) and not can_solve(Drift { x: 0.125, y: -0.125 }, 64)
  expect_same_as_steps(drift, 64)
}

// A walk's position, less its drift times the time, averages 0. So on average it lands in line with
// the drift. And (p_back / p_forward)^x averages 1, as in the gambler's ruin.
test "a square that is too large to pour keeps the averages that any walk has" {
  radius: Size = each(256, 512, 1 << 20, 1 << 30)
  drift = Drift { x: 1.5 / F64(radius), y: -0.5 / F64(radius) }
  back_over_forward = 1.0 / (1.0 + 4.0 * drift.x / (1.0 - drift.x + drift.y))
  var x = 0.0, y = 0.0, ruin = 0.0
  for (cell, share) in shares(Exits.new(drift, radius)) {
    x += share * F64(cell.x) / F64(radius)
    y += share * F64(cell.y) / F64(radius)
    ruin += share * back_over_forward.pow(F64(cell.x))
  }

  expect x > 0.5 and y.is_near(-x / 3.0, 1e-4) and ruin.is_near(1.0, 1e-4)
}

test "a jump can land anywhere on the edge up to a radius of 256, and on 2,044 cells beyond that" {
  radius: Size = each(256, 512, 1 << 20, 1 << 30)
  exits = shares(Exits.new(Drift {}, radius))
  expect exits.size == 2044 and exits.all(((_, share)) => share > 0.0)
  for side in Side.all {
    landings = exits.filter(((cell, _)) => cell.x * side.dx + cell.y * side.dy == radius)
    along = landings.map(((cell, _)) => if side.dx == 0 { cell.x } else { cell.y })
    expect along.sorted() == List.filled_by(511, i => (i - 255) * radius / 256)
  }
}

test "a drift that never steps backward allows no jump" {
  expect not can_solve(each(Drift { x: 1.0 }, Drift { x: -0.5, y: 0.5 }), 2)
}
