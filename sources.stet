// Picks where the next particle is released, and what kind it is.

part room

import math { tau }
import ./grid { Bounds, Cell, Side }
import ./odds { Odds }
import ./setup { Seed, Source }

internal type Sources {
  pub readonly list: List<Source>,
  odds: Odds,
  pub readonly bounds: Bounds,
  pub readonly extent: Bounds,  // The smallest rectangle that holds the cluster.
  center: Cell,
  reach: F64 = 0.0,           // How far the cluster's farthest particle is from the center.
  first_with_room: Size = 0,  // A position in the list, or its size if no source has room.
}
  claim @bounds.has(Cell { x: @extent.left, y: @extent.top })
  claim @bounds.has(Cell { x: @extent.right, y: @extent.bottom })
  claim every at, source in @list {
    if at < @first_with_room { @lacks_room_or_is_ring(source) }
  }

internal fn Sources.new(list: [Source], seeds: [Seed], bounds: Bounds) -> Sources {
  require not seeds.is_empty()
  proved require every seed in seeds { bounds.has(seed.cell) }
  claim result.list == list and result.bounds == bounds and result.is_room_up_to_date()
  claim every seed in seeds { result.extent.has(seed.cell) }
  claim any seed in seeds { seed.cell.x == result.extent.left }
  claim any seed in seeds { seed.cell.y == result.extent.top }
  claim any seed in seeds { seed.cell.x == result.extent.right }
  claim any seed in seeds { seed.cell.y == result.extent.bottom }

  Cell { x, y } = seeds[0].cell
  var sources = Sources {
    list: copy list,
    odds: Odds.new(list.map(source => F64(source.weight))),
    bounds,
    extent: Bounds { left: x, top: y, right: x, bottom: y },
    center: Cell {
      x: middle(seeds.map(seed => seed.cell.x)),
      y: middle(seeds.map(seed => seed.cell.y)),
    },
  }

  sources.update_room()
  for seed in seeds { sources.add_particle(seed.cell) }
  sources
}

fn middle(values: [Int]) -> Int {
  require not values.is_empty()

  var low = values[0], high = values[0]
  for value in values { (low, high) = (min(low, value), max(high, value)) }
  (low + high).floor_div(2)
}

// Moves the rings and fronts out beyond a new particle of the cluster, and updates the room, which
// that can use up.
internal fn Sources.add_particle(edit self, particle: Cell) {
  proved require @bounds.has(particle) and @is_room_up_to_date()
  claim @is_room_up_to_date() and @first_with_room >= old @first_with_room

  from_center = F64(particle.x - @center.x).hypot(F64(particle.y - @center.y))
  if from_center <= @reach and @extent.has(particle) { return }
  @reach = max(@reach, from_center)
  @extent = Bounds {
    left: min(@extent.left, particle.x),
    top: min(@extent.top, particle.y),
    right: max(@extent.right, particle.x),
    bottom: max(@extent.bottom, particle.y),
  }

  @update_room()
}

// Returns a cell and a kind. The roll's high half picks the source, and its low half the cell.
internal fn Sources.pick(self, roll: u64) -> (Cell, Size) {
  source = @list[@odds.pick(u32(roll >> 32))]
  spot = u32.wrap(roll)
  cell = match source.place {
    :points(cells) => cells[(Int(spot) * cells.size) >> 32]
    :ring(gap) => @on_ring(gap, spot)
    :front(side, gap) => @on_front(side, gap, roll.rotate_left(32))
  }

  (cell, source.kind)
}

// A front can have billions of cells, which 32 bits can't share evenly, so its spot has 64.
fn Sources.on_front(self, side: Side, gap: u32, spot: u64) -> Cell {
  x = between(@bounds.left, @bounds.right, spot)
  y = between(@bounds.top, @bounds.bottom, spot)
  match side {
    :left => Cell { x: @extent.left - gap, y }
    :right => Cell { x: @extent.right + gap, y }
    :top => Cell { x, y: @extent.top - gap }
    :bottom => Cell { x, y: @extent.bottom + gap }
  }
}

fn between(low: Int, high: Int, spot: u64) -> Int {
  low + Int((i128(spot) * i128(high - low + 1)) >> 64)
}

fn Sources.on_ring(self, gap: u32, spot: u32) -> Cell {
  (radius, angle) = (@reach + F64(gap), tau * F64(spot) / odds.rolls)
  Cell {
    x: @center.x + nearest(radius * angle.cos()),
    y: @center.y + nearest(radius * angle.sin()),
  }
}

fn nearest(number: F64) -> Int {
  number.round().to_int() else panic("a ring's radius and its spots fit an Int")
}
