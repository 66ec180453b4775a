// What each sort of edge does to a walker that steps toward it.

import frost {
  Bounds, Cell, Drift, Edges, Growth, Kind, Outcome, Particle, Seed, Setup, Side, Source,
}
import random

fn cell(x: Int, y: Int) -> Cell { Cell { x, y } }

// Every walker goes straight toward one side, for five moves.
fn windy(edges: Edges, side: Side = :right) -> Setup {
  Setup {
    bounds: Bounds { left: 0, top: 0, right: 9, bottom: 9 },
    edges,
    seeds: [Seed { cell: cell(5, 9) }],
    kinds: [Kind { drift: Drift { x: F64(side.dx), y: F64(side.dy) }, lifetime: 5 }],
    long_jumps: false,
  }
}

fn walk(setup: Setup, start: Cell) -> List<Outcome> {
  var growth = Growth.new(setup), outcomes = List<Outcome>()
  growth.release_at(start)
  while growth.advance(0) is some(move) { outcomes.push(move.outcome) }
  outcomes
}

test "a walker escapes over an open edge" {
  expect walk(windy(Edges {}), cell(8, 0)) == [:stepped(cell(9, 0)), :lost(:escaped)]
}

test "a walker bumps against a wall until it expires" {
  expect walk(windy(Edges { right: :wall }), cell(8, 0))
    == [:stepped(cell(9, 0)), :bumped, :bumped, :bumped, :bumped, :lost(:expired)]
}

test "in a corner, only the edge that a walker steps toward counts" (edges: Edges) {
  for (start, sides) in [(cell(0, 0), [Side.left, :top]), (cell(9, 9), [Side.right, :bottom])] {
    ahead = if start.x == 0 { [edges.left, edges.top] } else { [edges.right, edges.bottom] }
    for i, side in sides {
      expected: Outcome = if ahead[i] == :wall { :bumped } else { :lost(:escaped) }
      expect walk(windy(edges, side), start)[0] == expected
    }
  }
}

test "by single steps, walls grow just what barriers around the bounds would" (seed: u32) {
  corners = [cell(-6, -6), cell(6, -6), cell(6, 6), cell(-6, 6)]
  walled = Setup {
    bounds: Bounds.square(5),
    edges: Edges { left: :wall, top: :wall, right: :wall, bottom: :wall },
    seeds: [Seed { cell: cell(0, 5) }],
    sources: [Source { place: :points([cell(-5, -5), cell(5, -5)]) }],
    kinds: [Kind { sticks_to: [0.5], drift: Drift { x: 0.1 } }],
    long_jumps: false,
  }

  barriers = [0, 1, 2, 3].flat_map(i => frost.line(corners[i], corners[(i + 1) % 4]))
  fenced = Setup { ..walled, bounds: Bounds.square(6), edges: Edges {}, barriers }
  expect grown(walled, seed) == grown(fenced, seed)
}

fn grown(setup: Setup, seed: Int) -> List<Particle> {
  var growth = Growth.new(setup), rng = random.new(seed)
  growth.grow(6, () => rng.next())
  growth.cluster().particles
}
