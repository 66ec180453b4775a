import ./area { Edge, Edges }
import ./grid { Bounds }

type Column = Int where -7 <= it <= 29
type Row = Int where 3 <= it <= 52

fn gap(a: Int, b: Int, size: Int, edge: Edge) -> Int {
  if edge == :wrapped {
    min((a - b).floor_mod(size), (b - a).floor_mod(size))
  } else {
    (a - b).abs()
  }
}

test "clearance is safe across seams, and over a quarter of the true gap" (
  solid: (Column, Row),
  origin: (Column, Row),
  sides: Edge,
  ends: Edge,
) {
  area = Area.new(
    Bounds { left: -7, top: 3, right: 29, bottom: 52 },
    Edges { left: sides, top: ends, right: sides, bottom: ends },
  )

  var chart = Chart.new(area, Cell { x: origin.0, y: origin.1 }, 6)
  chart.fill(Cell { x: solid.0, y: solid.1 })
  for x in -7..=29 {
    for y in 3..=52 {
      nearest = max(gap(x, solid.0, 37, sides), gap(y, solid.1, 50, ends))
      found = chart.clearance(Cell { x, y }, 6, 2)
      expect (found is none) == (nearest <= 1)
      if found is some(level) { expect (1 << level) < nearest < (4 << level) }
    }
  }
}
