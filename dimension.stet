// Estimates the fractal dimension of a shape from how it spread as it grew.
//
// Counting boxes would need no history, but on a grid it reads 1.5 to 1.65 for frost whose
// dimension is 1.7, even with a million particles.

import ./grid { Cell }

// In a smaller shape than this, the grid's own pattern outweighs the shape's.
const first_sample = 16

// The samples have to span a few doublings to show a trend.
const fewest_cells = 8 * first_sample

// Dense patches fit above 2, up to about this. A higher fit says more about the shape's history
// than about the shape.
const highest_usable_fit = 2.5

// The cells have to be distinct, and in order of arrival.
internal fn estimate(cells: [Cell]) -> F64? {
  claim if result is some(found) { 1.0 <= found <= 2.0 }

  from_fit(try fit(cells))
}

// Returns the nearest dimension that a connected flat shape can have, unless the fit is too high to
// be of use.
fn from_fit(exponent: F64) -> F64? {
  if exponent <= highest_usable_fit { exponent.clamp(1.0, 2.0) } else { none }
}

// Returns the exponent D for which the number of cells grew as (their radius of gyration)^D. It's
// none if there are too few, or if the shape didn't spread.
fn fit(cells: [Cell]) -> F64? {
  if cells.size < fewest_cells { return none }

  var sum_x = 0.0, sum_y = 0.0, sum_squares = 0.0
  var samples = List<(F64, F64)>(), next_sample = first_sample
  for i, cell in cells {
    // Measuring from the first cell keeps the sums precise, however far that is from (0, 0).
    x = F64(cell.x - cells[0].x)
    y = F64(cell.y - cells[0].y)
    sum_x += x
    sum_y += y
    sum_squares += x * x + y * y
    if i + 1 == next_sample {
      count = F64(i + 1)
      radius = (sum_squares / count - (sum_x / count).powi(2) - (sum_y / count).powi(2)).sqrt()
      samples.push((count.ln(), radius.ln()))
      next_sample += next_sample / 8
    }
  }

  spread = slope(samples)
  if spread > 0.0 { 1.0 / spread } else { none }
}

// The slope of the least-squares line through these points.
fn slope(points: [(F64, F64)]) -> F64 {
  mean_x = points.sum(((x, _)) => x) / F64(points.size)
  points.sum(((x, y)) => (x - mean_x) * y) / points.sum(((x, _)) => (x - mean_x).powi(2))
}
