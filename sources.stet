// Picks where the next particle is released, and what kind it is.

import math { tau }
import ./grid { Cell }
import ./odds { Odds }
import ./setup { Seed, Source }

internal type Sources {
  list: List<Source>,
  odds: Odds,
  center: Cell,
  reach: F64 = 0.0,  // How far the cluster's farthest particle is from the center.
}

internal fn Sources.new(list: [Source], seeds: [Seed]) -> Sources {
  require not seeds.is_empty()

  var sources = Sources {
    list: copy list,
    odds: Odds.new(list.map(source => F64(source.weight))),
    center: Cell {
      x: middle(seeds.map(seed => seed.cell.x)),
      y: middle(seeds.map(seed => seed.cell.y)),
    },
  }

  for seed in seeds { sources.widen_rings(seed.cell) }
  sources
}

fn middle(values: [Int]) -> Int {
  require not values.is_empty()

  var low = values[0], high = values[0]
  for value in values { (low, high) = (min(low, value), max(high, value)) }
  (low + high).floor_div(2)
}

// Keeps the rings outside a new particle of the cluster.
internal fn Sources.widen_rings(edit self, particle: Cell) {
  @reach = max(@reach, F64(particle.x - @center.x).hypot(F64(particle.y - @center.y)))
}

// Returns a cell and a kind. The roll's high half picks the source, and its low half the cell.
internal fn Sources.pick(self, roll: u64) -> (Cell, Size) {
  source = @list[@odds.pick(u32(roll >> 32))]
  spot = u32.wrap(roll)
  cell = match source.place {
    :points(cells) => cells[(Int(spot) * cells.size) >> 32]
    :ring(gap) => @on_circle(@reach + F64(gap), tau * F64(spot) / odds.rolls)
  }

  (cell, source.kind)
}

fn Sources.on_circle(self, radius: F64, angle: F64) -> Cell {
  Cell {
    x: @center.x + nearest(radius * angle.cos()),
    y: @center.y + nearest(radius * angle.sin()),
  }
}

fn nearest(length: F64) -> Int {
  length.round().to_int() else panic("a ring's radius fits an Int")
}
