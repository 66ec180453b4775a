// Barriers keep walkers out. chambers.tests has what they do to releases.

import frost { Bounds, Cell, Growth, Setup, Source, Stalled }
import random
import ./helpers { one_seed }

test "nothing gets through a closed barrier, even a thin and slanted one" {
  corners = [
    Cell { x: -40, y: 0 },
    Cell { x: 0, y: -25 },
    Cell { x: 40, y: 0 },
    Cell { x: 0, y: 40 },
  ]
  barriers = [0, 1, 2, 3].flat_map(i => frost.line(corners[i], corners[(i + 1) % 4]))
  var growth = Growth.new(Setup {
    ..one_seed(Bounds.square(300)),
    barriers,
    sources: [Source { place: :ring(60) }],
  })

  var rng = random.new(1)
  expect growth.grow(1, () => rng.next(), patience: 200_000) fails Stalled { .. }
  expect growth.losses.escaped > 100
}
