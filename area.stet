// The bounds together with their edges, which decide what lies beyond the last cell.

import ./grid { Bounds, Cell, Side }

pub type Edge =
  | open  // A walker that steps over it is lost.
  | wall  // It acts as a line of barriers just outside the bounds would.

pub data Edges { left: Edge = :open, top: Edge = :open, right: Edge = :open, bottom: Edge = :open }

pub fn Edges.at(self, side: Side) -> Edge {
  match side {
    :left => @left
    :right => @right
    :top => @top
    :bottom => @bottom
  }
}

internal data Area { bounds: Bounds, edges: Edges = Edges {} }

// Whether a step from the cell toward this side meets an edge of this sort.
internal spec fn Area.meets(self, cell: Cell, side: Side, edge: Edge) -> Bool {
  @edges.at(side) == edge and match side {
    :left => cell.x == @bounds.left
    :right => cell.x == @bounds.right
    :top => cell.y == @bounds.top
    :bottom => cell.y == @bounds.bottom
  }
}
