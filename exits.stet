// Where a walk from the center of an empty square first reaches the square's edge.
//
// A long jump lands by these odds, so it ends where a run of single steps would have, drift and
// all. They come from solving the walk's difference equation on the square as a cosine series.

import math { pi }
import ./grid { Cell, Side, distance }
import ./odds { Odds }
import ./setup { Drift }

// A square up to this radius can be left at any cell of its edge. A larger one has as many exits as
// this one, evenly spaced, so that its table stays small.
internal const finest_radius = 256

// A square's series has as many terms as its radius, but those after these are below 1e-15 of the
// first.
const max_terms = 32

// With drift, the series' terms are larger than their sum by up to about e^(0.3 * tilt * radius).
// Keeping tilt * radius under this leaves the sum accurate to far more than a roll's 32 bits.
const max_tilt_across = 32.0

const center = Cell { x: 0, y: 0 }

// The cells are relative to the center.
internal type Exits { pub readonly radius: Size, cells: List<Cell>, odds: Odds }
  claim every cell in @cells { distance(center, cell) == @radius }

// Whether the odds for this square can be worked out. The stronger the drift, the smaller it has to
// be, and a drift that never steps backward allows none.
internal fn can_solve(drift: Drift, radius: Size) -> Bool {
  tilts = tilt(drift, 1, 0).abs() + tilt(drift, 0, 1).abs()
  tilts.is_finite() and tilts * F64(radius) <= max_tilt_across
}

internal fn Exits.new(drift: Drift, radius: Size) -> Exits {
  require radius >= 1, can_solve(drift, radius)
  claim result.radius == radius

  spacing = radius.ceil_div(finest_radius)
  farthest = (radius - 1) / spacing
  var cells = List<Cell>(), chances = List<F64>()
  for side in Side.all {
    terms = series_terms(drift, radius, side)
    for place in -farthest..farthest + 1 {
      cell = on_edge(radius, side, place * spacing)
      cells.push(cell)
      chances.push(exit_chance(drift, radius, terms, cell))
    }
  }

  Exits { radius, cells, odds: Odds.new(chances) }
}

// Returns the cell where a walker that starts in `from` lands.
internal fn Exits.landing(self, from: Cell, roll: u32) -> Cell {
  claim distance(from, result) == @radius

  offset = @cells[@odds.pick(roll)]
  Cell { x: from.x + offset.x, y: from.y + offset.y }
}

fn on_edge(radius: Size, side: Side, along: Int) -> Cell {
  if side.dx == 0 {
    Cell { x: along, y: side.dy * radius }
  } else {
    Cell { x: side.dx * radius, y: along }
  }
}

// Drift makes a path e^tilt times as likely for each cell that it gains in this direction.
fn tilt(drift: Drift, dx: Int, dy: Int) -> F64 {
  (drift.step_chance(dx, dy) / drift.step_chance(-dx, -dy)).ln() / 2.0
}

// With the tilt taken out, the walk is symmetric. Term k is then how much of the k-th cosine wave
// along this side is still felt at the center.
fn series_terms(drift: Drift, radius: Size, side: Side) -> List<F64> {
  toward = drift.step_chance(side.dx, side.dy).sqrt()
  away = drift.step_chance(-side.dx, -side.dy).sqrt()
  across = drift.step_chance(side.dy, side.dx).sqrt()
  back_across = drift.step_chance(-side.dy, -side.dx).sqrt()
  imbalance = (toward - away).powi(2) + (across - back_across).powi(2)

  List.filled_by(min(radius, max_terms), k => {
    // This solves 2 toward away cosh(decay) + 2 across back_across cos(frequency) = 1, in a form
    // that keeps its precision when the decay is tiny.
    wave = 4.0 * across * back_across * (frequency(radius, k) / 2.0).sin().powi(2)
    decay = 2.0 * ((imbalance + wave) / (4.0 * toward * away)).sqrt().asinh()
    1.0 / (2.0 * F64(radius) * (decay * F64(radius)).cosh())
  })
}

// The waves are those that vanish at the corners and are symmetric about the middle of the side.
fn frequency(radius: Size, k: Int) -> F64 { F64(2 * k + 1) * pi / F64(2 * radius) }

fn exit_chance(drift: Drift, radius: Size, terms: [F64], cell: Cell) -> F64 {
  along = F64(min(cell.x.abs(), cell.y.abs()))
  var sum = 0.0
  for k, term in terms { sum += term * (frequency(radius, k) * along).cos() }
  gain = tilt(drift, 1, 0) * F64(cell.x) + tilt(drift, 0, 1) * F64(cell.y)

  // Rounding can leave a chance that is next to nothing just below 0.
  max(sum * gain.exp(), 0.0)
}
