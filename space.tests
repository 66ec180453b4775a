fn gap(a: Cell, b: Cell) -> Int { max((a.x - b.x).abs(), (a.y - b.y).abs()) }

test "an empty map is clear as far as it's asked, and as far as it goes" {
  space = Space.new(5)
  expect space.clearance(Cell { x: 9, y: -9 }, 3, 0) == 3
  expect space.clearance(Cell { x: 9, y: -9 }, 20, 20) == 5
}

test "clearance is safe, and over a quarter of the true gap" (
  solids: List<(i8, i8)>,
  x: i8,
  y: i8,
  guess: Level,
) {
  cell = Cell { x, y }
  var space = Space.new(9), nearest = 1024
  for (solid_x, solid_y) in solids {
    solid = Cell { x: solid_x, y: solid_y }
    space.fill(solid)
    nearest = min(nearest, gap(cell, solid))
  }

  found = space.clearance(cell, top_level, guess)
  expect found == space.clearance(cell, top_level, 0)
  if found is some(level) {
    expect (1 << level) < nearest < (4 << level)
  } else {
    expect nearest <= 1
  }
}

test "every cell around a solid one gets a safe clearance, on both sides of zero" {
  solid = Cell { x: each(-1, 0, 7, 8), y: each(-8, -1, 0) }
  var space = Space.new(6)
  space.fill(solid)
  for x in -33..=33 {
    for y in -33..=33 {
      cell = Cell { x, y }
      found = space.clearance(cell, 6, 2)
      expect (found is none) == (gap(cell, solid) <= 1)
      if found is some(level) { expect (1 << level) < gap(cell, solid) < (4 << level) }
    }
  }
}
