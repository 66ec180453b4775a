import random

fn cell(x: Int, y: Int) -> Cell { Cell { x, y } }

// A roll that is so many eighths of the way through the sources, and through a source's cells.
fn eighths(source: Int, spot: Int) -> u64 { (u64(source) << 61) | (u64(spot) << 29) }

test "sources are picked by weight, and their points evenly" {
  list = [
    Source { place: :points([cell(1, 1), cell(2, 2)]), weight: 3 },
    Source { place: :points([cell(8, 8)]), kind: 2, weight: 0 },
    Source { place: :points([cell(9, 9)]), kind: 1 },
  ]

  sources = Sources.new(list, [Seed { cell: cell(0, 0) }], Bounds.square(99))
  expect sources.pick(eighths(0, 3)) == (cell(1, 1), 0)
  expect sources.pick(eighths(5, 4)) == (cell(2, 2), 0)
  expect sources.pick(eighths(6, 0)) == (cell(9, 9), 1)
  expect sources.pick(0xffff_ffff_ffff_ffff) == (cell(9, 9), 1)
}

test "a ring surrounds the middle of the seeds, and widens as the cluster does" {
  seeds = [Seed { cell: cell(10, -20) }, Seed { cell: cell(16, -12) }]
  var sources = Sources.new([Source { place: :ring(2) }], seeds, Bounds.square(99))
  expect [0, 1, 2, 4, 6].map(spot => sources.pick(eighths(0, spot)).0)
    == [cell(20, -16), cell(18, -11), cell(13, -9), cell(6, -16), cell(13, -23)]

  sources.stay_beyond(cell(13, -6))
  sources.stay_beyond(cell(13, -15))
  expect sources.pick(0).0 == cell(25, -16)
}

test "a ring is centered on the seeds' rectangle, rounded down, and clears the farthest seed" {
  seeds = [cell(-1, 0), cell(0, 0), cell(0, -1), cell(-9, 0)].map(at => Seed { cell: at })
  sources = Sources.new(
    [Source { place: :ring(0) }],
    [Seed { cell: cell(-4, 0) }] + seeds,
    Bounds.square(99),
  )

  // The middle is (-4.5, -0.5), and (0, 0) is 5.1 cells from (-5, -1).
  expect [0, 2, 4, 6].map(spot => sources.pick(eighths(0, spot)).0)
    == [cell(0, -1), cell(-5, 4), cell(-10, -1), cell(-5, -6)]
}

test "a front reaches both ends of the widest bounds, with the largest gap" {
  far = 1 << 30
  list = [Source { place: :front(:top, 0xffff_ffff) }]
  sources = Sources.new(list, [Seed { cell: cell(0, -far) }], Bounds.square(1 << 30))
  y = -far - 0xffff_ffff
  expect [0, eighths(0, 4), ~u64(0)].map(roll => sources.pick(roll).0)
    == [cell(-far, y), cell(0, y), cell(far, y)]
}

// Whether any of the first source's 2^32 spots is inside the bounds. Each quarter turn starts on an
// axis and comes ever closer to the next, so its best spot is the first that's close enough.
fn lands_inside(sources: Sources) -> Bool {
  Bounds { left, top, right, bottom } = sources.bounds
  [0, 1, 2, 3].any(quarter => {
    var low = quarter << 30, high = (quarter + 1) << 30
    while low < high {
      halfway = (low + high) / 2
      Cell { x, y } = sources.pick(u64(halfway)).0
      is_close = if quarter % 2 == 0 { left <= x <= right } else { top <= y <= bottom }
      if is_close { high = halfway } else { low = halfway + 1 }
    }

    sources.bounds.has(sources.pick(u64(low)).0)
  })
}

// A distance from (0, 0) to an edge, which is often none, tiny or the largest.
fn draw_extent(edit rng: random.Rng) -> Int {
  [0, rng.below(10), rng.below(1000), rng.below(1 << 30), 1 << 30][rng.below(5)]
}

// In wide bounds, the spots are cells apart, so they can miss a corner that the circle crosses.
test "a ring has room exactly while one of its releases lands inside" (seed: u32) {
  var rng = random.new(seed)
  bounds = Bounds {
    left: -draw_extent(edit rng),
    top: -draw_extent(edit rng),
    right: draw_extent(edit rng),
    bottom: draw_extent(edit rng),
  }

  start =
    cell([bounds.left, 0, bounds.right][rng.below(3)], [bounds.top, 0, bounds.bottom][rng.below(3)])
  later = cell(
    bounds.left + rng.below(bounds.right - bounds.left + 1),
    bounds.top + rng.below(bounds.bottom - bounds.top + 1),
  )

  // These gaps put the ring near the farthest corner, once it has widened for the later particle.
  across = F64(max(start.x - bounds.left, bounds.right - start.x))
  down = F64(max(start.y - bounds.top, bounds.bottom - start.y))
  spare = across.hypot(down) - F64(later.x - start.x).hypot(F64(later.y - start.y))
  grazing = spare.to_int() else panic("it's finite")
  for gap in max(grazing - 6, 0)..grazing + 3 {
    var sources = Sources.new([Source { place: :ring(u32(gap)) }], [Seed { cell: start }], bounds)
    expect sources.has_room() == lands_inside(sources)
    sources.stay_beyond(later)
    expect sources.has_room() == lands_inside(sources)
  }
}
