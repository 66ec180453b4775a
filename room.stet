// Keeps track of whether the sources have room.
//
// A source has room if some release from it could land inside the bounds, on a free cell or not. So
// one with a weight of 0 never has any, and a front or a ring loses its room once the cluster has
// pushed it wholly outside. A growth is out of room when none of its sources has any.
//
// It's proved that there is room whenever `has_room` says so. The other half, that there's none
// when it says not, is proved for every source but a ring. For a ring it rests on sines and
// cosines, so room.tests compares the answer with a search of all the ring's spots.

part of sources

internal fn Sources.has_room(self) -> Bool {
  claim if @is_room_up_to_date() {
    if result { not @is_out_of_room() } else { @is_out_of_room_ignoring_rings() }
  }

  @first_with_room < @list.size
}

// Room never comes back, so each source that has lost it only has to be passed over once.
fn Sources.update_room(edit self) {
  claim @is_room_up_to_date()
  claim @extent == old @extent and @first_with_room >= old @first_with_room

  while @first_with_room < @list.size and not @source_has_room(@list[@first_with_room]) {
    @first_with_room += 1
  }
}

fn Sources.source_has_room(self, source: Source) -> Bool {
  claim if result { not @lacks_room(source) } else { @lacks_room_or_is_ring(source) }

  source.weight > 0 and match source.place {
    :points(_) => true
    :front(side, gap) => @bounds.has(@on_front(side, gap, 0))
    :ring(gap) => @ring_has_room(gap)
  }
}

// The center is inside the bounds, so the last releases to leave them are those toward a corner. On
// a large ring the spots are cells apart, so this tries the spots themselves, and not the circle.
fn Sources.ring_has_room(self, gap: u32) -> Bool {
  claim if result { not @is_ring_outside(gap) }

  // A release is rounded to the nearest cell, so it lands inside from up to half a cell beyond the
  // outermost ones. That's where the corners really are.
  for x in [F64(@bounds.left - @center.x) - 0.5, F64(@bounds.right - @center.x) + 0.5] {
    for y in [F64(@bounds.top - @center.y) - 0.5, F64(@bounds.bottom - @center.y) + 0.5] {
      // The arc that's still inside lies around the corner's direction, but not evenly. So the
      // nearest spot can miss it while the next one, on either side, is on it.
      toward_corner = nearest(y.atan2(x) / tau * odds.rolls)
      for spot in toward_corner - 1..=toward_corner + 1 {
        if @bounds.has(@on_ring(gap, u32.wrap(spot))) { return true }
      }
    }
  }

  false
}

// Whether the source that `first_with_room` points to, if any, still has room.
internal spec fn Sources.is_room_up_to_date(self) -> Bool {
  if @list.get(@first_with_room) is some(source) { not @lacks_room(source) }
}

internal spec fn Sources.is_out_of_room(self) -> Bool {
  every source in @list { @lacks_room(source) }
}

internal spec fn Sources.is_out_of_room_ignoring_rings(self) -> Bool {
  every source in @list { @lacks_room_or_is_ring(source) }
}

// This is the definition that the code above is held to.
spec fn Sources.lacks_room(self, source: Source) -> Bool {
  source.weight == 0 or match source.place {
    :points(_) => false
    :front(side, gap) => @is_front_outside(side, gap)
    :ring(gap) => @is_ring_outside(gap)
  }
}

// This is as much as is proved of a source that has been passed over.
spec fn Sources.lacks_room_or_is_ring(self, source: Source) -> Bool {
  source.place is :ring(_) or @lacks_room(source)
}

spec fn Sources.is_front_outside(self, side: Side, gap: u32) -> Bool {
  match side {
    :left => @extent.left - gap < @bounds.left
    :right => @extent.right + gap > @bounds.right
    :top => @extent.top - gap < @bounds.top
    :bottom => @extent.bottom + gap > @bounds.bottom
  }
}

spec fn Sources.is_ring_outside(self, gap: u32) -> Bool {
  every spot: u32 { not @bounds.has(@on_ring(gap, spot)) }
}
