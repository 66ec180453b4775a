import ./grid

// The cells of a square that pass a test, moved away from the origin.
fn shape(side: Int, includes: fn(Int, Int) -> Bool) -> List<Cell> {
  var cells = List<Cell>()
  for x in 0..side {
    for y in 0..side {
      if includes(x, y) { cells.push(Cell { x: x - 37, y: y + 1001 }) }
    }
  }

  cells
}

fn measures(cells: [Cell], expected: F64, tolerance: F64) -> Bool {
  estimate(cells) is some(found) and (found - expected).abs() <= tolerance
}

test "a line has dimension 1, and a filled square has 2" {
  expect measures(shape(128, (_, y) => y == 0), 1.0, 1e-9)
  expect measures(grid.line(Cell { x: -300, y: 7 }, Cell { x: 411, y: -250 }), 1.0, 0.05)
  expect measures(shape(128, (_, _) => true), 2.0, 1e-9)
}

test "Sierpinski's triangle has dimension log2(3)" {
  expect measures(shape(256, (x, y) => (x & y) == 0), F64(3).log2(), 1e-9)
}

test "a set that is under 64 cells across gets no estimate" {
  expect estimate([]) is none
  expect estimate(shape(63, (_, _) => true)) is none
  expect estimate(shape(64, (_, _) => true)) is not none
}
