import ./grid

// The cells of a square that pass a test, growing out from a corner that is far from (0, 0).
fn shape(side: Int, includes: fn(Int, Int) -> Bool) -> List<Cell> {
  var cells = List<Cell>()
  for x in 0..side {
    for y in 0..side {
      if includes(x, y) { cells.push(Cell { x, y }) }
    }
  }

  cells.sort_by(cell => cell.x + cell.y)
  cells.map(cell => Cell { x: cell.x - 1_000_000_000, y: cell.y + 1_000_000_000 })
}

// It looks at the fit too, since an estimate of 1 or 2 could hide one that's far off.
fn measures(cells: [Cell], expected: F64, tolerance: F64) -> Bool {
  [fit(cells), estimate(cells)].all(reading => reading?.is_near(expected, tolerance) == true)
}

test "a fit from 1 to 2 is given exactly" {
  exponent = each(1.0, 1.0000000000000002, 1.7313881234567, 1.9999999999999998, 2.0)
  expect from_fit(exponent) == exponent
}

test "a fit below 1 is given as 1, one from 2 to 2.5 as 2, and a higher one not at all" {
  expect from_fit(each(0.001, 0.9999999999999999)) == 1.0
  expect from_fit(each(2.0000000000000004, 2.5)) == 2.0
  expect from_fit(each(2.5000000000000004, F64.infinity())) is none
}

test "a line has dimension 1, and a filled triangle has 2" {
  expect measures(shape(128, (_, y) => y == 0), 1.0, 0.002)
  expect measures(grid.line(Cell { x: -300, y: 7 }, Cell { x: 411, y: -250 }), 1.0, 0.002)
  expect measures(shape(128, (x, y) => x + y < 128), 2.0, 0.02)
}

test "Sierpinski's triangle has dimension log2(3)" {
  expect measures(shape(256, (x, y) => (x & y) == 0), F64(3).log2(), 0.02)
}

test "fewer than 128 cells get no estimate" {
  expect estimate([]) is none
  expect estimate(shape(127, (_, y) => y == 0)) is none
}

test "a shape that filled inward gets no estimate" {
  var cells = List<Cell>()
  for x in -10..=10 {
    for y in -10..=10 { cells.push(Cell { x, y }) }
  }

  expect estimate(cells.sorted_by(cell => -cell.x * cell.x - cell.y * cell.y)) is none
}
