// What each sort of edge does to a walker that steps toward it.

import frost {
  Bounds, Cell, Drift, Edges, Growth, Kind, Outcome, Particle, Seed, Setup, Side, Source,
}
import ./helpers { both_ways, cell, finish, first_move, grown, pane, seeds_at, sideways, walls }

// Every walker goes straight toward one side, for five moves.
fn windy_pane(edges: Edges, side: Side = :right) -> Setup {
  Setup {
    bounds: pane,
    edges,
    seeds: [Seed { cell: cell(5, 9) }],
    kinds: [Kind { drift: Drift { x: F64(side.dx), y: F64(side.dy) }, lifetime: 5 }],
    long_jumps: false,
  }
}

fn walk(setup: Setup, start: Cell) -> List<Outcome> {
  var growth = Growth.new(setup)
  growth.release_at(start)
  finish(edit growth).map(move => move.outcome)
}

test "a walker escapes over an open edge" {
  expect walk(windy_pane(Edges {}), cell(8, 0)) == [:stepped(cell(9, 0)), :lost(:escaped)]
}

test "a walker bumps against a wall until it expires" {
  expect walk(windy_pane(Edges { right: :wall }), cell(8, 0))
    == [:stepped(cell(9, 0)), :bumped, :bumped, :bumped, :bumped, :lost(:expired)]
}

test "in a corner, only the edge that a walker steps toward counts" {
  edges = Edges {
    left: each(:open, :wall),
    top: each(:open, :wall),
    right: each(:open, :wall),
    bottom: each(:open, :wall),
  }

  for (start, side, edge) in [
    (cell(0, 0), Side.left, edges.left),
    (cell(0, 0), Side.top, edges.top),
    (cell(9, 9), Side.right, edges.right),
    (cell(9, 9), Side.bottom, edges.bottom),
  ] {
    expected: Outcome = if edge == :wall { :bumped } else { :lost(:escaped) }
    expect walk(windy_pane(edges, side), start)[0] == expected
  }
}

test "by single steps, walls grow just what barriers around the bounds would" (seed: u32) {
  corners = [cell(-6, -6), cell(6, -6), cell(6, 6), cell(-6, 6)]
  walled = Setup {
    bounds: Bounds.square(5),
    edges: walls,
    seeds: [Seed { cell: cell(0, 5) }],
    sources: [Source { place: :points([cell(-5, -5), cell(5, -5)]) }],
    kinds: [Kind { sticks_to: [0.5], drift: Drift { x: 0.1 } }],
    long_jumps: false,
  }

  barriers = [0, 1, 2, 3].flat_map(i => frost.line(corners[i], corners[(i + 1) % 4]))
  fenced = Setup { ..walled, bounds: Bounds.square(6), edges: Edges {}, barriers }
  expect grown(walled, 6, random_seed: seed).cluster().particles
    == grown(fenced, 6, random_seed: seed).cluster().particles
}

test "a walker steps across a seam, and carries on" {
  steps = [9, 0, 1, 2, 3].map(x => Outcome.stepped(cell(x, 0)))
  expect walk(windy_pane(sideways), cell(8, 0)) == steps + [:lost(:expired)]
}

test "both directions may wrap, and a seam can be crossed either way" {
  expect walk(windy_pane(both_ways, :left), cell(0, 0))[0] == :stepped(cell(9, 0))
  expect walk(windy_pane(both_ways, :top), cell(0, 0))[0] == :stepped(cell(0, 9))
  expect walk(windy_pane(both_ways, :right), cell(9, 9))[0] == :stepped(cell(0, 9))
  expect walk(windy_pane(both_ways, :bottom), cell(9, 9))[0] == :stepped(cell(9, 0))
  expect walk(windy_pane(sideways, :top), cell(0, 0))[0] == :lost(:escaped)
}

test "a barrier across a seam stops a walker as a wall does" {
  expect walk(Setup { ..windy_pane(sideways), barriers: [cell(0, 0)] }, cell(8, 0))
    == walk(windy_pane(Edges { right: :wall }), cell(8, 0))
}

test "a release outside the bounds is blocked, even beyond a seam" {
  var growth = Growth.new(Setup { ..windy_pane(both_ways), sources: [Source { place: :ring(5) }] })
  growth.release_at(cell(10, 0))
  growth.release(0)  // This is the ring's rightmost cell, (10, 9).
  expect growth.losses == frost.Losses { blocked: 2 }
}

test "a seed catches a walker across a seam" (roll: u64) {
  var growth = Growth.new(Setup { bounds: pane, edges: sideways, seeds: seeds_at([cell(0, 5)]) })
  _ = first_move(edit growth, cell(9, 5), roll)
  expect growth.cluster().particles[1]
    == Particle { cell: cell(9, 5), kind: 0, parent: 0, arrived: 1 }
}
