// Lays an area out on the flat map of empty space, so that the map sees across seams.
//
// A wrapped direction is measured onward from an origin in the cluster, and not from the seam. The
// map's blocks then slide with the cluster, so where the seam is can't even change a jump's length.
// Each solid cell is drawn twice in that direction: in its place, and beyond the nearer end.

import ./area { Area, Axis }
import ./grid { Cell, distance }
import ./space { Level, Space }

internal type Chart { pub readonly area: Area, origin: Cell, space: Space }
  where area.bounds.has(origin)

// Makes a chart that can vouch for distances of up to 2^highest.
internal fn Chart.new(area: Area, origin: Cell, highest: Level) -> Chart {
  claim result.area == area

  Chart { area, origin, space: Space.new(highest) }
}

// True of every cell that has been filled.
internal spec fn Chart.is_solid(self, cell: Cell) -> Bool {
  place = @place_of(cell)
  twin = @twin_of(place)
  @space.is_solid(place)
    and @space.is_solid(Cell { x: twin.x, y: place.y })
    and @space.is_solid(Cell { x: place.x, y: twin.y })
    and @space.is_solid(twin)
}

internal fn Chart.fill(edit self, cell: Cell) {
  claim @area == old @area and @is_solid(cell)
  claim every other: Cell {
    if @area.bounds.has(other) and (old self).is_solid(other) { @is_solid(other) }
  }

  place = @place_of(cell)
  twin = @twin_of(place)
  @space.fill(place)
  if twin != place { @space.fill(twin) }
  if twin.x != place.x and twin.y != place.y {
    @space.fill(Cell { x: twin.x, y: place.y })
    @space.fill(Cell { x: place.x, y: twin.y })
  }
}

// Does as `Space.clearance`, with distances measured the short way around.
internal fn Chart.clearance(self, cell: Cell, limit: Level, guess: Level) -> Level? {
  proved require @area.bounds.has(cell)
  claim if result is some(level) {
    level <= limit and every other: Cell {
      if @area.bounds.has(other) and @is_solid(other) { @area.distance(cell, other) > 1 << level }
    }
  }

  // Each solid cell is drawn somewhere that's as far away on the flat map as it really is.
  prove every other: Cell {
    if @area.bounds.has(other) and @is_solid(other) {
      @space.is_solid(@nearest_drawing(cell, other))
        and distance(@place_of(cell), @nearest_drawing(cell, other)) == @area.distance(cell, other)
    }
  }

  @space.clearance(@place_of(cell), limit, guess)
}

// Of the places where `other` is drawn, the nearest to the cell's own.
spec fn Chart.nearest_drawing(self, cell: Cell, other: Cell) -> Cell {
  (here, place) = (@place_of(cell), @place_of(other))
  twin = @twin_of(place)
  Cell {
    x: if (here.x - place.x).abs() <= (here.x - twin.x).abs() { place.x } else { twin.x },
    y: if (here.y - place.y).abs() <= (here.y - twin.y).abs() { place.y } else { twin.y },
  }
}

fn Chart.place_of(self, cell: Cell) -> Cell {
  if @area.is_plain { return cell }
  Cell {
    x: place_along(@area.x_axis(), @origin.x, cell.x),
    y: place_along(@area.y_axis(), @origin.y, cell.y),
  }
}

fn Chart.twin_of(self, place: Cell) -> Cell {
  Cell { x: twin_along(@area.x_axis(), place.x), y: twin_along(@area.y_axis(), place.y) }
}

fn place_along(axis: Axis, origin: Int, at: Int) -> Int {
  if not axis.wraps() { return at }
  if at >= origin { at - origin } else { at - origin + axis.size() }
}

fn twin_along(axis: Axis, place: Int) -> Int {
  if not axis.wraps() { return place }
  if 2 * place < axis.size() { place + axis.size() } else { place - axis.size() }
}
