// Estimates the fractal dimension of a set of cells.

import ./grid { Cell }

// Below this, the shape of the grid's own cells outweighs the shape of the set.
const smallest_box = 4

// A box has to fit across the set this many times, or the set's outline outweighs its inside.
const fewest_boxes_across = 8

// Returns the exponent D for which the number of cells that share a box with a typical cell grows
// as (the box's side)^D. That's the correlation dimension. It's none if the set is too small to be
// measured with two sizes of box.
internal fn estimate(cells: [Cell]) -> F64? {
  left = try cells.map(cell => cell.x).min()
  top = try cells.map(cell => cell.y).min()
  var counts = Map<Cell, Int>(), span = 0
  for cell in cells {
    from_corner = Cell { x: cell.x - left, y: cell.y - top }
    counts.increment(from_corner)
    span = max(span, max(from_corner.x, from_corner.y) + 1)
  }

  // The boxes double each time, so these are evenly spaced on a log-log plot.
  var log_pairs = List<F64>(), side = 1
  while side <= span / fewest_boxes_across {
    if side >= smallest_box { log_pairs.push(pairs_sharing_a_box(counts).log2()) }
    counts = in_doubled_boxes(counts)
    side *= 2
  }

  slope(log_pairs)
}

fn pairs_sharing_a_box(counts: Map<Cell, Int>) -> F64 {
  var pairs = 0.0
  for _, count in counts { pairs += F64(count) * F64(count) }
  pairs
}

fn in_doubled_boxes(counts: Map<Cell, Int>) -> Map<Cell, Int> {
  var merged = Map<Cell, Int>()
  for box, count in counts {
    merged.get_or_insert(Cell { x: box.x / 2, y: box.y / 2 }, 0) += count
  }

  merged
}

// The slope of the least-squares line through values that are one unit apart.
fn slope(values: [F64]) -> F64? {
  if values.size < 2 { return none }
  middle = F64(values.size - 1) / 2.0
  var covariance = 0.0, variance = 0.0
  for i, value in values {
    offset = F64(i) - middle
    covariance += offset * value
    variance += offset * offset
  }

  covariance / variance
}
