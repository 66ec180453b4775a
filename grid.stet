// Cells of the square grid, and the ways to measure between them.

// As in a picture, x grows to the right and y grows downward.
pub data Cell { x: Int, y: Int }

// A side of a cell or of the bounds, with the step that goes toward it.
pub table Side | dx: Int | dy: Int {
  left         | -1      | 0
  right        | 1       | 0
  top          | 0       | -1
  bottom       | 0       | 1
}

// A rectangle of cells, which includes all four of its edges.
pub data Bounds { left: Int, top: Int, right: Int, bottom: Int }

internal fn Cell.neighbor(self, side: Side) -> Cell {
  claim touches(self, result)

  Cell { x: @x + side.dx, y: @y + side.dy }
}

// Whether two cells share a side.
pub spec fn touches(a: Cell, b: Cell) -> Bool { (a.x - b.x).abs() + (a.y - b.y).abs() == 1 }

// The radius of the smallest square around one cell that includes the other.
pub spec fn distance(a: Cell, b: Cell) -> Int { max((a.x - b.x).abs(), (a.y - b.y).abs()) }

// The square that reaches `radius` cells from (0, 0) on each side.
pub fn Bounds.square(radius: Size) -> Bounds {
  Bounds { left: -radius, top: -radius, right: radius, bottom: radius }
}

pub fn Bounds.has(self, cell: Cell) -> Bool {
  claim result == not (cell.x < @left or cell.x > @right or cell.y < @top or cell.y > @bottom)

  @left <= cell.x <= @right and @top <= cell.y <= @bottom
}

// The radius of the largest square around the cell that fits inside the bounds.
internal fn Bounds.margin(self, cell: Cell) -> Int {
  claim every other: Cell {
    if distance(cell, other) <= result { @has(other) }
  }

  min(min(cell.x - @left, @right - cell.x), min(cell.y - @top, @bottom - cell.y))
}

// The cells of a straight line, including both ends. Each one shares a side or a corner with the
// next, so a walker can't cross a barrier that is made of them.
pub fn line(from: Cell, to: Cell) -> List<Cell> {
  dx = to.x - from.x
  dy = to.y - from.y
  steps = max(dx.abs(), dy.abs())
  if steps == 0 { return [from] }
  List.filled_by(steps + 1, step => Cell {
    x: from.x + nearest_whole(dx * step, steps),
    y: from.y + nearest_whole(dy * step, steps),
  })
}

fn nearest_whole(numerator: Int, denominator: Int) -> Int {
  require denominator > 0

  (2 * numerator + denominator).floor_div(2 * denominator)
}
