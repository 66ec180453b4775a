import ./grid

// The cells of a square that pass a test, growing out from a corner that is far from (0, 0).
fn shape(side: Int, includes: fn(Int, Int) -> Bool) -> List<Cell> {
  var cells = List<Cell>()
  for x in 0..side {
    for y in 0..side {
      if includes(x, y) { cells.push(Cell { x, y }) }
    }
  }

  cells.sort_by(cell => cell.x + cell.y)
  cells.map(cell => Cell { x: cell.x - 1_000_000_000, y: cell.y + 1_000_000_000 })
}

fn measures(cells: [Cell], expected: F64, tolerance: F64) -> Bool {
  estimate(cells) is some(found) and found.is_near(expected, tolerance)
}

test "a line has dimension 1, and a filled triangle has 2" {
  expect measures(shape(128, (_, y) => y == 0), 1.0, 0.002)
  expect measures(grid.line(Cell { x: -300, y: 7 }, Cell { x: 411, y: -250 }), 1.0, 0.002)
  expect measures(shape(128, (x, y) => x + y < 128), 2.0, 0.02)
}

test "Sierpinski's triangle has dimension log2(3)" {
  expect measures(shape(256, (x, y) => (x & y) == 0), F64(3).log2(), 0.02)
}

test "fewer than 128 cells get no estimate" {
  expect estimate([]) is none
  expect estimate(shape(127, (_, y) => y == 0)) is none
}

test "a shape that filled inward gets no estimate" {
  var cells = List<Cell>()
  for x in -10..=10 {
    for y in -10..=10 { cells.push(Cell { x, y }) }
  }

  expect estimate(cells.sorted_by(cell => -cell.x * cell.x - cell.y * cell.y)) is none
}
