// Compares a ring's room with a search of its spots. tests/room.tests has what `grow` does about
// it.

import random
import ./tests/helpers { cell }

// Whether any of the first source's 2^32 spots is inside the bounds. Each quarter turn starts on an
// axis and comes ever closer to the next, so its best spot is the first that's close enough.
fn lands_inside(sources: Sources) -> Bool {
  Bounds { left, top, right, bottom } = sources.bounds
  [0, 1, 2, 3].any(quarter => {
    var low = quarter << 30, high = (quarter + 1) << 30
    while low < high {
      halfway = (low + high) / 2
      Cell { x, y } = sources.pick(u64(halfway)).0
      is_close = if quarter % 2 == 0 { left <= x <= right } else { top <= y <= bottom }
      if is_close { high = halfway } else { low = halfway + 1 }
    }

    sources.bounds.has(sources.pick(u64(low)).0)
  })
}

// A distance from (0, 0) to an edge, which is often none, tiny or the largest.
fn draw_extent(edit rng: random.Rng) -> Int {
  [0, rng.below(10), rng.below(1000), rng.below(1 << 30), 1 << 30][rng.below(5)]
}

// In wide bounds, the spots are cells apart, so they can miss a corner that the circle crosses.
test "a ring has room exactly while one of its releases lands inside" (seed: u32) {
  var rng = random.new(seed)
  bounds = Bounds {
    left: -draw_extent(edit rng),
    top: -draw_extent(edit rng),
    right: draw_extent(edit rng),
    bottom: draw_extent(edit rng),
  }

  start =
    cell([bounds.left, 0, bounds.right][rng.below(3)], [bounds.top, 0, bounds.bottom][rng.below(3)])
  later = cell(
    bounds.left + rng.below(bounds.right - bounds.left + 1),
    bounds.top + rng.below(bounds.bottom - bounds.top + 1),
  )

  // These gaps put the ring near the farthest corner, once it has widened for the later particle.
  across = F64(max(start.x - bounds.left, bounds.right - start.x))
  down = F64(max(start.y - bounds.top, bounds.bottom - start.y))
  spare = across.hypot(down) - F64(later.x - start.x).hypot(F64(later.y - start.y))
  grazing = spare.to_int() else panic("it's finite")
  for gap in max(grazing - 6, 0)..grazing + 3 {
    var sources = Sources.new([Source { place: :ring(u32(gap)) }], [Seed { cell: start }], bounds)
    expect sources.has_room() == lands_inside(sources)
    sources.add_particle(later)
    expect sources.has_room() == lands_inside(sources)
  }
}
