// What a user supplies to grow a cluster, and the checks on it.

import ./area { Axis, Edges, fewest_to_wrap, max_coordinate }
import ./grid { Bounds, Cell, Side }

pub data Setup {
  bounds: Bounds,
  edges: Edges = Edges {},
  seeds: List<Seed>,
  barriers: List<Cell> = [],  // Walkers can't enter these cells, and don't stick to them.
  sources: List<Source> = [Source { place: :ring(5) }],
  kinds: List<Kind> = [Kind {}],  // Everything else refers to a kind by its position here.
  long_jumps: Bool = true,        // Without them, walkers take single steps, which is far slower.
}

// A particle that is in the cluster from the start. If it's listed twice, it counts once.
pub data Seed { cell: Cell, kind: Size = 0 }

// Each release comes from one source, which is picked in proportion to the weights.
pub data Source { place: Place, kind: Size = 0, weight: u32 = 1 }

// `:points` releases at any one of its cells. `:ring` releases on a circle around the middle of the
// setup's seeds, which stays this many cells beyond the cluster's farthest particle. `:front`
// releases all along the row or column that stays this many cells beyond the cluster on one side.
pub type Place = points(List<Cell>) | ring(u32) | front(Side, u32)

pub data Kind {
  // For each kind, the chance of sticking to one of its particles, on each move made beside it.
  sticks_to: List<F64> = [1.0],
  drift: Drift = Drift {},
  // A walker is lost after this many moves, so that a trapped one doesn't walk forever.
  lifetime: Size = 1_000_000,
}

// How far a walker goes in an average step. A step follows the drift along x with a chance of |x|,
// follows it along y with a chance of |y|, and otherwise goes any of the four ways.
pub data Drift { x: F64 = 0.0, y: F64 = 0.0 }

// The chance that one step goes this way, where one of dx and dy is 0 and the other is 1 or -1.
internal fn Drift.step_chance(self, dx: Int, dy: Int) -> F64 {
  aimless = 1.0 - (@x.abs() + @y.abs())
  aimless / 4.0 + max(@x * F64(dx) + @y * F64(dy), 0.0)
}

// Where a case holds a number, it's the kind that is at fault.
pub type SetupError =
  | bounds_too_large
  | no_seeds
  | no_sources
  | no_release_points
  | outside_bounds(Cell)
  | seed_on_barrier(Cell)
  | seeds_of_two_kinds(Cell)
  | unknown_kind(Size)
  | wrong_number_of_chances(Size)
  | not_a_chance(Size)
  | drift_too_strong(Size)
  | wrapped_alone(Side)
  | too_narrow_to_wrap(Side)
  | front_from_wrapped_side(Side)

SetupError is Shown {
  fn text(self) -> Text {
    match self {
      :bounds_too_large => "the bounds reach more than {max_coordinate} cells from (0, 0)"
      :no_seeds => "there are no seeds to stick to"
      :no_sources => "there is no source with a weight above 0"
      :no_release_points => "a source has no release points"
      :outside_bounds(cell) => "({cell.x}, {cell.y}) is outside the bounds"
      :seed_on_barrier(cell) => "the seed at ({cell.x}, {cell.y}) is on a barrier"
      :seeds_of_two_kinds(cell) => "({cell.x}, {cell.y}) has seeds of two kinds"
      :unknown_kind(kind) => "there is no kind {kind}"
      :wrong_number_of_chances(kind) => "kind {kind} needs one sticking chance for each kind"
      :not_a_chance(kind) => "kind {kind} has a sticking chance that isn't from 0 to 1"
      :drift_too_strong(kind) => "kind {kind} needs a drift whose |x| + |y| is at most 1"
      :wrapped_alone(side) => "the {side.name} edge is wrapped, and the opposite edge isn't"
      :too_narrow_to_wrap(side) =>
        "the {side.name} edge is wrapped, with fewer than {fewest_to_wrap} cells across"
      :front_from_wrapped_side(side) =>
        "a front can't come from the {side.name} edge, which is wrapped"
    }
  }
}

// Whether a cluster can be grown from this setup.
pub spec fn Setup.is_valid(self) -> Bool {
  edges = [@bounds.left, @bounds.top, @bounds.right, @bounds.bottom]
  (every edge in edges { edge.abs() <= 1 << 30 })
    and (every kind in @kinds { kind.is_valid(@kinds.size) })
    and (every cell in @barriers { @bounds.has(cell) })
    and @has_valid_edges()
    and @has_valid_seeds()
    and @has_valid_sources()
}

internal spec fn Kind.is_valid(self, kind_count: Int) -> Bool {
  @sticks_to.size == kind_count
    and (every chance in @sticks_to { 0.0 <= chance <= 1.0 })
    and @drift.x.abs() + @drift.y.abs() <= 1.0
}

spec fn Setup.has_valid_edges(self) -> Bool {
  (@edges.left == :wrapped) == (@edges.right == :wrapped)
    and (@edges.top == :wrapped) == (@edges.bottom == :wrapped)
    and (if @edges.left == :wrapped { @bounds.right - @bounds.left >= 2 })
    and if @edges.top == :wrapped { @bounds.bottom - @bounds.top >= 2 }
}

spec fn Setup.has_valid_seeds(self) -> Bool {
  @seeds.size > 0 and every seed in @seeds {
    @bounds.has(seed.cell)
      and not @barriers.has(seed.cell)
      and seed.kind < @kinds.size
      and every other in @seeds {
        if other.cell == seed.cell { other.kind == seed.kind }
      }
  }
}

spec fn Setup.has_valid_sources(self) -> Bool {
  (any source in @sources { source.weight > 0 }) and every source in @sources {
    source.kind < @kinds.size
      and (if source.place is :front(side, _) { @edges.at(side) != :wrapped })
      and if source.place is :points(cells) {
        cells.size > 0 and every cell in cells { @bounds.has(cell) }
      }
  }
}

// Fails with the first thing that is wrong with the setup.
internal fn Setup.check(self) fails SetupError {
  claim succeeds == @is_valid()

  for edge in [@bounds.left, @bounds.top, @bounds.right, @bounds.bottom] {
    if not -max_coordinate <= edge <= max_coordinate { fail :bounds_too_large }
  }

  check_axis(area.x_axis_of(@bounds, @edges), :left, :right)
  check_axis(area.y_axis_of(@bounds, @edges), :top, :bottom)
  for id, kind in @kinds {
    if kind.sticks_to.size != @kinds.size { fail :wrong_number_of_chances(id) }
    if not kind.sticks_to.all(chance => 0.0 <= chance <= 1.0) { fail :not_a_chance(id) }
    if not (kind.drift.x.abs() + kind.drift.y.abs() <= 1.0) { fail :drift_too_strong(id) }
  }

  // Barriers just outside the bounds would look as if they kept walkers in, and wouldn't.
  for cell in @barriers { @check_inside(cell) }
  @check_seeds()
  @check_sources()
}

fn check_axis(axis: Axis, low_side: Side, high_side: Side) fails SetupError {
  if axis.low_edge == :wrapped and axis.high_edge != :wrapped { fail :wrapped_alone(low_side) }
  if axis.high_edge == :wrapped and axis.low_edge != :wrapped { fail :wrapped_alone(high_side) }
  if axis.wraps() and axis.size() < fewest_to_wrap { fail :too_narrow_to_wrap(low_side) }
}

fn Setup.check_seeds(self) fails SetupError {
  claim succeeds == @has_valid_seeds()

  if @seeds.is_empty() { fail :no_seeds }
  barriers = Set.of(@barriers)
  var kind_at = Map<Cell, Size>()
  for at, Seed { cell, kind } in @seeds {
    invariant every seed in @seeds[..at] { kind_at.get(seed.cell) == seed.kind }
    invariant every seen, seen_kind in kind_at {
      any seed in @seeds { seed.cell == seen and seed.kind == seen_kind }
    }

    @check_inside(cell)
    @check_kind(kind)
    if barriers.has(cell) { fail :seed_on_barrier(cell) }
    if kind_at.get_or_insert(cell, kind) != kind { fail :seeds_of_two_kinds(cell) }
  }
}

fn Setup.check_sources(self) fails SetupError {
  claim succeeds == @has_valid_sources()

  if @sources.all(source => source.weight == 0) { fail :no_sources }
  for source in @sources {
    @check_kind(source.kind)
    if source.place is :points(cells) {
      if cells.is_empty() { fail :no_release_points }
      for cell in cells { @check_inside(cell) }
    }

    if source.place is :front(side, _) and @edges.at(side) == :wrapped {
      fail :front_from_wrapped_side(side)
    }
  }
}

fn Setup.check_inside(self, cell: Cell) fails SetupError {
  if not @bounds.has(cell) { fail :outside_bounds(cell) }
}

fn Setup.check_kind(self, kind: Size) fails SetupError {
  if kind >= @kinds.size { fail :unknown_kind(kind) }
}
