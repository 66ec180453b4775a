test "bounds include their edges and nothing beyond" {
  bounds = Bounds { left: -1, top: 2, right: 3, bottom: 4 }
  expect bounds.has(Cell { x: -1, y: 2 }) and bounds.has(Cell { x: 3, y: 4 })
  (x, y) = each((-2, 3), (4, 3), (0, 1), (0, 5))
  expect not bounds.has(Cell { x, y })
}

test "a line takes the cells nearest to it" {
  cells = line(Cell { x: 0, y: 0 }, Cell { x: -3, y: 1 })
  expect cells.map(cell => (cell.x, cell.y)) == [(0, 0), (-1, 0), (-2, 1), (-3, 1)]
}

test "a line joins its ends with no gap and no repeat" (x1: i8, y1: i8, x2: i8, y2: i8) {
  from = Cell { x: x1, y: y1 }
  to = Cell { x: x2, y: y2 }
  cells = line(from, to)
  expect cells.first() == from and cells.last() == to
  expect Set.of(cells).size == cells.size
  for i in 1..cells.size {
    expect max((cells[i].x - cells[i - 1].x).abs(), (cells[i].y - cells[i - 1].y).abs()) == 1
  }
}
