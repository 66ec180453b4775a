type Coordinate = Int where -10 <= it <= 10

test "it holds the same cells as a plain Set" (added: List<(Coordinate, Coordinate)>) {
  var cells = CellSet.new()
  for (x, y) in added { cells.add(Cell { x, y }) }
  plain = Set.of(added.map(((x, y)) => Cell { x, y }))
  for x in -20..=20 {
    for y in -20..=20 { expect cells.has(Cell { x, y }) == plain.has(Cell { x, y }) }
  }
}
