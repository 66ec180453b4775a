import ./tests/helpers { one_seed, origin, sideways }

const outside = Cell { x: 11, y: 0 }
const nan = 0.0 / 0.0

fn basic() -> Setup { one_seed(Bounds.square(10)) }

fn with_kind(kind: Kind) -> Setup { Setup { ..basic(), kinds: [kind] } }
fn with_source(source: Source) -> Setup { Setup { ..basic(), sources: [source] } }

test "bounds and one seed are enough, up to the largest bounds" {
  expect basic().check() succeeds
  expect Setup { ..basic(), bounds: Bounds.square(1 << 30) }.check() succeeds
  expect Setup { ..basic(), bounds: Bounds.square((1 << 30) + 1) }.check() fails :bounds_too_large
}

test "every cell has to be inside the bounds" {
  setup = each(
    Setup { ..basic(), seeds: [Seed { cell: outside }] },
    Setup { ..basic(), barriers: [outside] },
    with_source(Source { place: :points([origin, outside]) }),
  )

  expect setup.check() fails :outside_bounds(outside)
}

test "bounds that are inside out hold no seed" {
  bounds = Bounds { left: 5, top: 5, right: -5, bottom: -5 }
  expect Setup { ..basic(), bounds }.check() fails :outside_bounds(origin)
}

test "seeds have to exist, and can't disagree about a cell" {
  expect Setup { ..basic(), seeds: [] }.check() fails :no_seeds
  expect Setup { ..basic(), barriers: [origin] }.check() fails :seed_on_barrier(origin)
  expect Setup { ..basic(), kinds: [] }.check() fails :unknown_kind(0)

  kind = Kind { sticks_to: [1.0, 1.0] }
  var setup = Setup { ..basic(), kinds: [kind, kind] }
  setup.seeds.push(Seed { cell: origin })
  expect setup.check() succeeds
  setup.seeds.push(Seed { cell: origin, kind: 1 })
  expect setup.check() fails :seeds_of_two_kinds(origin)
}

test "sources have to be able to release something" {
  expect Setup { ..basic(), sources: [] }.check() fails :no_sources
  expect with_source(Source { place: :ring(5), weight: 0 }).check() fails :no_sources
  expect with_source(Source { place: :points([]) }).check() fails :no_release_points
  expect with_source(Source { place: :ring(5), kind: 1 }).check() fails :unknown_kind(1)
}

test "a kind needs a real chance for each kind" {
  expect with_kind(Kind { sticks_to: [each(0.0, 1.0)] }).check() succeeds
  expect with_kind(Kind { sticks_to: [1.0, 1.0] }).check() fails :wrong_number_of_chances(0)
  expect with_kind(Kind { sticks_to: [each(-0.1, 1.1, nan)] }).check() fails :not_a_chance(0)
}

test "drift can't be faster than a step" {
  expect with_kind(Kind { drift: Drift { x: -0.3, y: 0.7 } }).check() succeeds
  drift = each(Drift { x: -0.6, y: 0.6 }, Drift { y: nan }, Drift { x: F64.infinity() })
  expect with_kind(Kind { drift }).check() fails :drift_too_strong(0)
}

test "an error names the kind that is at fault" {
  sound = Kind { sticks_to: [1.0, 1.0] }
  (faulty, error) = each(
    (Kind {}, SetupError.wrong_number_of_chances(1)),
    (Kind { sticks_to: [1.0, 2.0] }, SetupError.not_a_chance(1)),
    (Kind { ..sound, drift: Drift { x: 2.0 } }, SetupError.drift_too_strong(1)),
  )

  expect Setup { ..basic(), kinds: [sound, faulty] }.check() fails error
}

test "an error says where the fault is" {
  expect "{SetupError.outside_bounds(outside)}" == "(11, 0) is outside the bounds"
}

const upright = Edges { top: :wrapped, bottom: :wrapped }

test "a wrapped edge needs its opposite to be wrapped too" {
  (edges, side) = each(
    (Edges { left: :wrapped, right: :wall }, Side.left),
    (Edges { right: :wrapped }, Side.right),
    (Edges { ..sideways, top: :wrapped }, Side.top),
    (Edges { top: :wall, bottom: :wrapped }, Side.bottom),
  )

  expect Setup { ..basic(), edges }.check() fails :wrapped_alone(side)
}

fn sized(width: Int, height: Int, edges: Edges) -> Setup {
  Setup {
    ..basic(),
    bounds: Bounds { left: 0, top: 0, right: width - 1, bottom: height - 1 },
    edges,
  }
}

test "a wrapped direction is at least 3 cells across" {
  expect sized(2, 9, sideways).check() fails :too_narrow_to_wrap(:left)
  expect sized(9, 2, upright).check() fails :too_narrow_to_wrap(:top)
  expect sized(3, 1, sideways).check() succeeds
  expect sized(1, 3, upright).check() succeeds
}

test "an error says which edge is at fault" {
  expect "{SetupError.wrapped_alone(:top)}"
    == "the top edge is wrapped, and the opposite edge isn't"
  expect "{SetupError.too_narrow_to_wrap(:left)}"
    == "the left edge is wrapped, with fewer than 3 cells across"
}

test "a front can't come from a wrapped side, but may run along a seam or toward a wall" {
  narrow = sized(3, 9, Edges { ..sideways, bottom: :wall })
  side = each(Side.left, Side.right)
  expect Setup {
    ..narrow,
    sources: [Source { place: :front(side, 2) }],
  }.check() fails :front_from_wrapped_side(side)

  place = Place.front(each(Side.top, Side.bottom), 2)
  expect Setup { ..narrow, sources: [Source { place }] }.check() succeeds
}

test "a front from a wrapped side is refused even with a weight of 0" {
  sources = [Source { place: :ring(5) }, Source { place: :front(:left, 1), weight: 0 }]
  expect Setup { ..sized(10, 10, sideways), sources }.check() fails :front_from_wrapped_side(:left)
  expect "{SetupError.front_from_wrapped_side(:left)}"
    == "a front can't come from the left edge, which is wrapped"
}
