// Every drift that a setup may have can be walked.

import frost { Bounds, Cell, Drift, Growth, Kind, Setup }
import random
import ./helpers { one_seed }

// Proofs say nothing about a call that panics, and the jumps' odds come from delicate floats.
test "any allowed drift works, however faint or close to the limit" (
  halvings: u8,
  share: u8,
  is_strong: Bool,
) {
  set_time_limit(120s)
  faint = F64(0.5).powi(Int(halvings) % 64)
  strength = if is_strong { 1.0 - faint } else { faint }
  x = strength * F64(share) / 255.0
  drift = Drift { x, y: x - strength }
  var growth = Growth.new(Setup { ..one_seed(Bounds.square(1 << 30)), kinds: [Kind { drift }] })
  var rng = random.new(1)
  growth.release_at(Cell { x: 1 << 29, y: 0 })
  for roll in [0, ~u64(0), rng.next()] { expect growth.advance(roll) is not none }
}
