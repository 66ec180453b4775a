import ./tests/helpers { cell }

// A roll that is so many eighths of the way through the sources, and through a source's cells.
fn eighths(source: Int, spot: Int) -> u64 { (u64(source) << 61) | (u64(spot) << 29) }

test "sources are picked by weight, and their points evenly" {
  list = [
    Source { place: :points([cell(1, 1), cell(2, 2)]), weight: 3 },
    Source { place: :points([cell(8, 8)]), kind: 2, weight: 0 },
    Source { place: :points([cell(9, 9)]), kind: 1 },
  ]

  sources = Sources.new(list, [Seed { cell: cell(0, 0) }], Bounds.square(99))
  expect sources.pick(eighths(0, 3)) == (cell(1, 1), 0)
  expect sources.pick(eighths(5, 4)) == (cell(2, 2), 0)
  expect sources.pick(eighths(6, 0)) == (cell(9, 9), 1)
  expect sources.pick(0xffff_ffff_ffff_ffff) == (cell(9, 9), 1)
}

test "a ring surrounds the middle of the seeds, and widens as the cluster does" {
  seeds = [Seed { cell: cell(10, -20) }, Seed { cell: cell(16, -12) }]
  var sources = Sources.new([Source { place: :ring(2) }], seeds, Bounds.square(99))
  expect [0, 1, 2, 4, 6].map(spot => sources.pick(eighths(0, spot)).0)
    == [cell(20, -16), cell(18, -11), cell(13, -9), cell(6, -16), cell(13, -23)]

  sources.add_particle(cell(13, -6))
  sources.add_particle(cell(13, -15))
  expect sources.pick(0).0 == cell(25, -16)
}

test "a ring is centered on the seeds' rectangle, rounded down, and clears the farthest seed" {
  seeds = [cell(-1, 0), cell(0, 0), cell(0, -1), cell(-9, 0)].map(at => Seed { cell: at })
  sources = Sources.new(
    [Source { place: :ring(0) }],
    [Seed { cell: cell(-4, 0) }] + seeds,
    Bounds.square(99),
  )

  // The middle is (-4.5, -0.5), and (0, 0) is 5.1 cells from (-5, -1).
  expect [0, 2, 4, 6].map(spot => sources.pick(eighths(0, spot)).0)
    == [cell(0, -1), cell(-5, 4), cell(-10, -1), cell(-5, -6)]
}

test "a front reaches both ends of the widest bounds, with the largest gap" {
  far = 1 << 30
  list = [Source { place: :front(:top, 0xffff_ffff) }]
  sources = Sources.new(list, [Seed { cell: cell(0, -far) }], Bounds.square(1 << 30))
  y = -far - 0xffff_ffff
  expect [0, eighths(0, 4), ~u64(0)].map(roll => sources.pick(roll).0)
    == [cell(-far, y), cell(0, y), cell(far, y)]
}
