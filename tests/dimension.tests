// The dimensions of clusters that have really grown.

import frost { Bounds, Cell, Drift, Kind, Setup, Source }
import ./helpers { grown, one_seed }

// One cluster of this size is off by about 0.08, so the mean of 12 is off by about 0.02.
test "classic frost has a dimension near 1.71" {
  set_time_limit(120s)
  var total = 0.0
  for seed in 0..12 {
    total += grown(one_seed(Bounds.square(1000)), 2000, random_seed: seed)
        .cluster()
        .fractal_dimension()
      else panic("too small")
  }

  expect (total / 12.0).is_near(1.71, 0.06)
}

test "frost that grows out of a narrow channel gets no dimension" {
  set_time_limit(120s)
  banks = [-1, 1].flat_map(x => frost.line(Cell { x, y: -30 }, Cell { x, y: 1 }))
  setup = Setup { ..one_seed(Bounds.square(2000)), barriers: banks + [Cell { x: 0, y: 1 }] }
  expect grown(setup, 3000).cluster().fractal_dimension() is none
}

test "the patch that a dense crowd grows has a dimension of 2" {
  set_time_limit(120s)
  expect grown(one_seed(Bounds.square(2000)), 3000, crowd: 3000).cluster().fractal_dimension()
    == 2.0
}

test "the patch that a low sticking chance grows has a dimension of 2" {
  set_time_limit(120s)
  setup = Setup { ..one_seed(Bounds.square(2000)), kinds: [Kind { sticks_to: [0.01] }] }
  expect grown(setup, 3000).cluster().fractal_dimension() == 2.0
}

test "a straight needle has a dimension of 1" {
  setup = Setup {
    ..one_seed(Bounds.square(2000)),
    sources: [Source { place: :points([Cell { x: 0, y: -1500 }]) }],
    kinds: [Kind { drift: Drift { y: 1.0 } }],
  }

  expect grown(setup, 300).cluster().fractal_dimension() == 1.0
}
