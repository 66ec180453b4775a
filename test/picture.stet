// Grows from one source for each pixel of a picture whose top half is black, in about the time that
// it takes without that half.

import frost { Bounds, Cell, Growth, Seed, Setup, Source }
import random

fn time_to_grow(sources: [Source]) -> Duration {
  seeds = [Seed { cell: Cell { x: 0, y: 0 } }]
  var growth = Growth.new(Setup { bounds: Bounds.square(1000), seeds, sources })
  var rng = random.new(1)
  start = Clock.monotonic()
  growth.grow(100_000, () => rng.next())
  if growth.tally().released != 140_522 or growth.time != 6_944_647 { panic("the growth is off") }
  Clock.monotonic() - start
}

fn main() {
  pixels = List.filled_by(1_000_000, i => Source {
    place: :points([Cell { x: i % 1000 - 500, y: i / 1000 - 500 }]),
    weight: if i < 500_000 { 0 } else { 1 },
  })

  (half, whole) = (time_to_grow(pixels[500_000..]), time_to_grow(pixels))
  Console.print("{whole} with the black half, and {half} without")

  // The margin is for a busy machine.
  if whole > half * 3 + 2s { panic("the black half slowed the growth") }
}
