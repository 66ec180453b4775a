// The bounds together with their edges, which decide what lies beyond the last cell.

import ./grid { Bounds, Cell, Side, distance }

pub type Edge =
  | open     // A walker that steps over it is lost.
  | wall     // It acts as a line of barriers just outside the bounds would.
  | wrapped  // A seam joins it to the opposite edge, so that their cells share a side.

pub data Edges { left: Edge = :open, top: Edge = :open, right: Edge = :open, bottom: Edge = :open }

pub fn Edges.at(self, side: Side) -> Edge {
  match side {
    :left => @left
    :right => @right
    :top => @top
    :bottom => @bottom
  }
}

// Bounds may reach this far from (0, 0), which keeps all arithmetic on cells exact.
internal const max_coordinate = 1 << 30

// With fewer cells across, one cell would be on two sides of another.
internal const fewest_to_wrap = 3

// One direction of an area, from the coordinate of its first cell to that of its last.
internal data Axis { low: Int, high: Int, low_edge: Edge, high_edge: Edge }

internal fn Axis.size(self) -> Int { @high - @low + 1 }

internal fn Axis.wraps(self) -> Bool { @low_edge == :wrapped }

// Whether its ends are in range, and any wrapped edge has a partner that's far enough away.
fn Axis.is_sound(self) -> Bool {
  if not -max_coordinate <= @low <= @high <= max_coordinate { return false }
  if @wraps() {
    @high_edge == :wrapped and @size() >= fewest_to_wrap
  } else {
    @high_edge != :wrapped
  }
}

// How far apart two of its coordinates are, the short way around.
spec fn Axis.gap(self, a: Int, b: Int) -> Int {
  direct = (a - b).abs()
  if @low_edge == :wrapped { min(direct, (@high - @low + 1 - direct).abs()) } else { direct }
}

// How far a jump from this coordinate may reach before an edge stops it.
fn Axis.longest_jump(self, at: Int, drift: F64) -> Int {
  below = if stops_jumps(@low_edge, drift) { at - @low } else { Int.max_value() }
  above = if stops_jumps(@high_edge, drift) { @high - at } else { Int.max_value() }
  min(below, above)
}

// A walk that bumps against a wall is a free walk, with the part beyond the wall mirrored back. But
// the mirror would turn a drift around, so that only holds if there's none along this axis.
fn stops_jumps(edge: Edge, drift: F64) -> Bool {
  match edge {
    :open => true
    :wall => drift != 0.0
    :wrapped => false
  }
}

// Carries a coordinate around the seam, or mirrors it in the walls, as often as it takes.
fn Axis.fold(self, at: Int) -> Int {
  require @low <= @high
  claim @low <= result <= @high
  claim every from in @low..=@high { @gap(from, result) <= (from - at).abs() }

  if @wraps() { return @low + (at - @low).floor_mod(@size()) }
  offset = (at - @low).floor_mod(2 * @size())
  @low + min(offset, 2 * @size() - 1 - offset)
}

// A move in a plain area, whose edges are all open, should pay nothing for the other sorts. So the
// methods that a move calls test that flag first.
internal data Area { bounds: Bounds, edges: Edges, is_plain: Bool }
  where x_axis_of(bounds, edges).is_sound()
    and y_axis_of(bounds, edges).is_sound()
    and is_plain == (edges == Edges {})

internal fn Area.new(bounds: Bounds, edges: Edges) -> Area {
  Area { bounds, edges, is_plain: edges == Edges {} }
}

internal fn Area.x_axis(self) -> Axis { x_axis_of(@bounds, @edges) }
internal fn Area.y_axis(self) -> Axis { y_axis_of(@bounds, @edges) }

internal fn x_axis_of(bounds: Bounds, edges: Edges) -> Axis {
  Axis { low: bounds.left, high: bounds.right, low_edge: edges.left, high_edge: edges.right }
}

internal fn y_axis_of(bounds: Bounds, edges: Edges) -> Axis {
  Axis { low: bounds.top, high: bounds.bottom, low_edge: edges.top, high_edge: edges.bottom }
}

// Whether two cells share a side, which may be in a seam.
pub spec fn Area.touches(self, a: Cell, b: Cell) -> Bool {
  @x_axis().gap(a.x, b.x) + @y_axis().gap(a.y, b.y) == 1
}

// The radius of the smallest square around one cell that includes the other. It may cross seams.
pub spec fn Area.distance(self, a: Cell, b: Cell) -> Int {
  max(@x_axis().gap(a.x, b.x), @y_axis().gap(a.y, b.y))
}

// The cell on this side of one that's inside the bounds. Beyond an edge that isn't wrapped, it's
// outside them.
internal fn Area.neighbor(self, cell: Cell, side: Side) -> Cell {
  claim if @bounds.has(cell) and @bounds.has(result) { @touches(cell, result) }
  claim if @bounds.has(cell) {
    @bounds.has(result) == not (@meets(cell, side, :open) or @meets(cell, side, :wall))
  }

  next = cell.neighbor(side)
  if @is_plain or @bounds.has(next) or @edges.at(side) != :wrapped { return next }
  Cell { x: next.x - side.dx * @x_axis().size(), y: next.y - side.dy * @y_axis().size() }
}

// Whether a step from the cell toward this side meets an edge of this sort.
internal spec fn Area.meets(self, cell: Cell, side: Side, edge: Edge) -> Bool {
  match side {
    :left => cell.x == @bounds.left and @edges.left == edge
    :right => cell.x == @bounds.right and @edges.right == edge
    :top => cell.y == @bounds.top and @edges.top == edge
    :bottom => cell.y == @bounds.bottom and @edges.bottom == edge
  }
}

// The side of one cell on which it touches another.
internal fn Area.side_toward(self, from: Cell, to: Cell) -> Side {
  claim @neighbor(from, result) == to

  Side.all.first_where(side => @neighbor(from, side) == to) else panic("the cells touch")
}

// Whether the square around the cell crosses no open edge.
pub spec fn Area.encloses(self, cell: Cell, radius: Int) -> Bool {
  (if @edges.left == :open { cell.x - radius >= @bounds.left })
    and (if @edges.right == :open { cell.x + radius <= @bounds.right })
    and (if @edges.top == :open { cell.y - radius >= @bounds.top })
    and if @edges.bottom == :open { cell.y + radius <= @bounds.bottom }
}

// The radius of the longest jump from the cell that the edges allow a walker with this drift.
internal fn Area.longest_jump(self, cell: Cell, drift_x: F64, drift_y: F64) -> Int {
  claim @encloses(cell, result)

  if @is_plain { return @bounds.margin(cell) }
  min(@x_axis().longest_jump(cell.x, drift_x), @y_axis().longest_jump(cell.y, drift_y))
}

// Where a jump ends, if it would have landed on this cell with no seams and no walls.
internal fn Area.fold(self, landing: Cell) -> Cell {
  proved require @encloses(landing, 0)
  claim @bounds.has(result) and if @bounds.has(landing) { result == landing }
  claim every from: Cell {
    if @bounds.has(from) { @distance(from, result) <= distance(from, landing) }
  }

  if @is_plain or @bounds.has(landing) { return landing }
  Cell { x: @x_axis().fold(landing.x), y: @y_axis().fold(landing.y) }
}
