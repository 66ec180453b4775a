// Times growths, for the scripts that check that some sources cost nothing.

import frost { Bounds, Cell, Growth, Seed, Setup, Source }
import random

// Grows `count` particles on one seed. The time leaves out `Growth.new`.
pub fn time_to_grow(sources: [Source], count: Size) -> (Duration, Growth) {
  seeds = [Seed { cell: Cell { x: 0, y: 0 } }]
  var growth = Growth.new(Setup { bounds: Bounds.square(1000), seeds, sources })
  var rng = random.new(1)
  start = Clock.monotonic()
  growth.grow(count, () => rng.next())
  (Clock.monotonic() - start, growth)
}

// The margin is for a busy machine.
pub fn is_slowed(time: Duration, usual: Duration) -> Bool { time > usual * 3 + 2s }
