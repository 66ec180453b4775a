// Some things to grow. Each is only a Setup.

import frost { Bounds, Cell, Drift, Edges, Kind, Seed, Setup, Source }

pub table Scene | particles: Size | hue: Int {
  frost         | 20_000          | 215
  coral         | 30_000          | 340
  soot          | 25_000          | 15
  stain         | 12_000          | 25
  sill          | 40_000          | 190
}

pub fn Scene.setup(self) -> Setup {
  match self {
    // One seed, and particles that come from all around.
    :frost => Setup { bounds: Bounds.square(100_000), seeds: [Seed { cell: Cell { x: 0, y: 0 } }] }

    // Particles sink to a sea bed, in a tank with a ledge that shelters part of it.
    :coral => Setup {
      bounds: Bounds { left: 0, top: 0, right: 700, bottom: 1000 },
      seeds: row(1, 699, 1000).map(cell => Seed { cell }),
      barriers: column(0, 0, 1000) + column(700, 0, 1000) + row(430, 560, 900),
      sources: [Source { place: :points(row(1, 699, 200)) }],
      kinds: [Kind { sticks_to: [0.4], drift: Drift { y: 0.005 } }],
    }

    // A plume from one chimney blows onto a post.
    :soot => Setup {
      bounds: Bounds.square(2000),
      seeds: column(0, -60, 60).map(cell => Seed { cell }),
      sources: [Source { place: :points([Cell { x: -900, y: 0 }]) }],
      kinds: [Kind { drift: Drift { x: 0.02 } }],
    }

    // Two minerals that only stick to their own kind. The second is less sticky, so it's denser.
    :stain => Setup {
      bounds: Bounds.square(3000),
      seeds: [Seed { cell: Cell { x: -30, y: 0 } }, Seed { cell: Cell { x: 30, y: 0 }, kind: 1 }],
      sources: [Source { place: :ring(5) }, Source { place: :ring(5), kind: 1, weight: 2 }],
      kinds: [Kind { sticks_to: [1.0, 0.0] }, Kind { sticks_to: [0.0, 0.08] }],
    }

    // Frost climbs a pane from its sill, until it nears the top. The pane's sides are joined.
    :sill => Setup {
      bounds: Bounds { left: 0, top: 0, right: 799, bottom: 400 },
      edges: Edges { left: :wrapped, top: :wall, right: :wrapped },
      seeds: row(0, 799, 400).map(cell => Seed { cell }),
      sources: [Source { place: :front(:top, 5) }],
    }
  }
}

fn row(left: Int, right: Int, y: Int) -> List<Cell> {
  frost.line(Cell { x: left, y }, Cell { x: right, y })
}

fn column(x: Int, top: Int, bottom: Int) -> List<Cell> {
  frost.line(Cell { x, y: top }, Cell { x, y: bottom })
}
