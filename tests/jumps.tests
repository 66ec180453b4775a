// Walkers take long jumps through empty space, unless the setup turns them off.

import frost { Bounds, Cell, Growth, Setup }
import random
import ./helpers { one_seed }

test "a walker far from everything crosses the largest bounds in a few long jumps" {
  var growth = Growth.new(one_seed(Bounds.square(1 << 30))), rng = random.new(1)
  growth.release_at(Cell { x: 1 << 29, y: 0 })
  expect growth.advance(rng.next()) is some(move)
    and move.outcome is :jumped(to)
    and max((to.x - (1 << 29)).abs(), to.y.abs()) == 1 << 28

  while growth.advance(rng.next()) is not none {}
  expect growth.time < 1000
}

test "without long jumps, a walker only steps" {
  var growth = Growth.new(Setup { ..one_seed(Bounds.square(100)), long_jumps: false })
  var rng = random.new(1)
  growth.release_at(Cell { x: 50, y: 50 })
  for _ in 0..40 {
    expect growth.advance(rng.next())?.outcome is some(:stepped(_))
  }
}
