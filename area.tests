type Width = Int where 3 <= it <= 9

// The plain version: takes a free walk's steps one by one. A bump turns the walker around.
fn paced(axis: Axis, steps: Int) -> Int {
  var at = axis.low, heading = steps.sign()
  for _ in 0..steps.abs() {
    if axis.low <= at + heading <= axis.high {
      at += heading
    } else if axis.wraps() {
      at = if heading > 0 { axis.low } else { axis.high }
    } else {
      heading = -heading
    }
  }

  at
}

test "a landing folds to where pacing it out would end, however many laps that takes" (
  low: i8,
  width: Width,
  steps: i8,
) {
  for (edge, size) in [(Edge.wrapped, Int(width)), (Edge.wall, width - 2)] {
    axis = Axis { low, high: low + size - 1, low_edge: edge, high_edge: edge }
    expect axis.fold(Int(low) + steps) == paced(axis, steps)
  }
}
