// Picks where the next particle is released, and what kind it is.

import math { tau }
import ./grid { Bounds, Cell, Side }
import ./odds { Odds }
import ./setup { Seed, Source }

internal type Sources {
  pub readonly list: List<Source>,
  odds: Odds,
  pub readonly bounds: Bounds,
  pub readonly extent: Bounds,  // The smallest rectangle that holds the cluster.
  center: Cell,
  reach: F64 = 0.0,  // How far the cluster's farthest particle is from the center.
  // The position of the first source that can release, or the size of the list if none can. Room
  // never comes back, so each of those before it only had to be passed over once.
  first_able: Size = 0,
}

internal fn Sources.new(list: [Source], seeds: [Seed], bounds: Bounds) -> Sources {
  require not seeds.is_empty()
  proved require every seed in seeds { bounds.has(seed.cell) }
  claim result.list == list and result.bounds == bounds and result.knows_its_room()
  claim every seed in seeds { result.extent.has(seed.cell) }
  claim any seed in seeds { seed.cell.x == result.extent.left }
  claim any seed in seeds { seed.cell.y == result.extent.top }
  claim any seed in seeds { seed.cell.x == result.extent.right }
  claim any seed in seeds { seed.cell.y == result.extent.bottom }

  Cell { x, y } = seeds[0].cell
  var sources = Sources {
    list: copy list,
    odds: Odds.new(list.map(source => F64(source.weight))),
    bounds,
    extent: Bounds { left: x, top: y, right: x, bottom: y },
    center: Cell {
      x: middle(seeds.map(seed => seed.cell.x)),
      y: middle(seeds.map(seed => seed.cell.y)),
    },
  }

  sources.find_first_able()
  for seed in seeds { sources.stay_beyond(seed.cell) }
  sources
}

fn middle(values: [Int]) -> Int {
  require not values.is_empty()

  var low = values[0], high = values[0]
  for value in values { (low, high) = (min(low, value), max(high, value)) }
  (low + high).floor_div(2)
}

// Keeps the rings and fronts outside a new particle of the cluster.
internal fn Sources.stay_beyond(edit self, particle: Cell) {
  proved require @bounds.has(particle) and @knows_its_room()
  claim @knows_its_room() and @first_able >= old @first_able

  from_center = F64(particle.x - @center.x).hypot(F64(particle.y - @center.y))
  if from_center <= @reach and @extent.has(particle) { return }
  @reach = max(@reach, from_center)
  @extent = Bounds {
    left: min(@extent.left, particle.x),
    top: min(@extent.top, particle.y),
    right: max(@extent.right, particle.x),
    bottom: max(@extent.bottom, particle.y),
  }

  @find_first_able()
}

fn Sources.find_first_able(edit self) {
  proved require @has_skipped_rightly()
  claim @knows_its_room() and @extent == old @extent and @first_able >= old @first_able

  while @first_able < @list.size and not @can_release(@list[@first_able]) { @first_able += 1 }
}

// It's false once every source with a weight above 0 is a front or a ring that's wholly outside the
// bounds.
internal fn Sources.has_room(self) -> Bool { @first_able < @list.size }

fn Sources.can_release(self, source: Source) -> Bool {
  source.weight > 0 and match source.place {
    :front(side, gap) => @bounds.has(@on_front(side, gap, 0))
    :ring(gap) => @ring_has_room(gap)
    :points(_) => true
  }
}

// The center is inside the bounds, so the last releases to leave them are those toward a corner. On
// a large ring the spots are cells apart, so this tries the spots themselves, and not the circle.
fn Sources.ring_has_room(self, gap: u32) -> Bool {
  claim if result { not @is_ring_outside(gap) }

  for x in [F64(@bounds.left - @center.x) - 0.5, F64(@bounds.right - @center.x) + 0.5] {
    for y in [F64(@bounds.top - @center.y) - 0.5, F64(@bounds.bottom - @center.y) + 0.5] {
      toward_corner = nearest(y.atan2(x) / tau * odds.rolls)
      for spot in toward_corner - 1..=toward_corner + 1 {
        if @bounds.has(@on_ring(gap, u32.wrap(spot))) { return true }
      }
    }
  }

  false
}

// Whether `first_able` is up to date.
internal spec fn Sources.knows_its_room(self) -> Bool {
  @has_skipped_rightly()
    and if @list.get(@first_able) is some(source) {
      not @is_idle(source) and if source.place is :ring(gap) { not @is_ring_outside(gap) }
    }
}

// Whether the cluster is inside the bounds, and the sources before `first_able` are idle or are
// rings. That those rings are outside is only tested.
spec fn Sources.has_skipped_rightly(self) -> Bool {
  @bounds.has(Cell { x: @extent.left, y: @extent.top })
    and @bounds.has(Cell { x: @extent.right, y: @extent.bottom })
    and every at, source in @list {
      if at < @first_able { @is_idle(source) or source.place is :ring(_) }
    }
}

// Whether the source has no weight, or is a front that's beyond the bounds.
spec fn Sources.is_idle(self, source: Source) -> Bool {
  source.weight == 0
    or (source.place is :front(side, gap) and match side {
      :left => @extent.left - gap < @bounds.left
      :right => @extent.right + gap > @bounds.right
      :top => @extent.top - gap < @bounds.top
      :bottom => @extent.bottom + gap > @bounds.bottom
    })
}

// Whether every release from the ring with this gap lands outside the bounds.
internal spec fn Sources.is_ring_outside(self, gap: u32) -> Bool {
  every spot: u32 { not @bounds.has(@on_ring(gap, spot)) }
}

// Returns a cell and a kind. The roll's high half picks the source, and its low half the cell.
internal fn Sources.pick(self, roll: u64) -> (Cell, Size) {
  source = @list[@odds.pick(u32(roll >> 32))]
  spot = u32.wrap(roll)
  cell = match source.place {
    :points(cells) => cells[(Int(spot) * cells.size) >> 32]
    :ring(gap) => @on_ring(gap, spot)
    :front(side, gap) => @on_front(side, gap, roll.rotate_left(32))
  }

  (cell, source.kind)
}

// A front can have billions of cells, which 32 bits can't share evenly, so its spot has 64.
fn Sources.on_front(self, side: Side, gap: u32, spot: u64) -> Cell {
  x = between(@bounds.left, @bounds.right, spot)
  y = between(@bounds.top, @bounds.bottom, spot)
  match side {
    :left => Cell { x: @extent.left - gap, y }
    :right => Cell { x: @extent.right + gap, y }
    :top => Cell { x, y: @extent.top - gap }
    :bottom => Cell { x, y: @extent.bottom + gap }
  }
}

fn between(low: Int, high: Int, spot: u64) -> Int {
  low + Int((i128(spot) * i128(high - low + 1)) >> 64)
}

fn Sources.on_ring(self, gap: u32, spot: u32) -> Cell {
  (radius, angle) = (@reach + F64(gap), tau * F64(spot) / odds.rolls)
  Cell {
    x: @center.x + nearest(radius * angle.cos()),
    y: @center.y + nearest(radius * angle.sin()),
  }
}

fn nearest(number: F64) -> Int {
  number.round().to_int() else panic("a ring's radius and its spots fit an Int")
}
