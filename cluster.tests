import ./grid { Bounds, Side }

fn seed(x: Int, y: Int) -> Particle {
  Particle { cell: Cell { x, y }, kind: 0, parent: none, arrived: 0 }
}

// Starts with two seeds, and adds each bud whose cell is still free.
fn budded(buds: [(u8, Side)]) -> Cluster {
  var cluster = Cluster.new(Area.new(Bounds.square(1 << 30), area.Edges {}))
  cluster.add(seed(0, 0))
  cluster.add(seed(3, 0))
  for turn, (pick, side) in buds {
    parent = Int(pick) % cluster.particles.size
    cell = cluster.particles[parent].cell.neighbor(side)
    if cluster.at(cell) is none {
      cluster.add(Particle { cell, kind: 0, parent, arrived: turn + 1 })
    }
  }

  cluster
}

test "a small family has the expected children and branches" {
  cluster = budded([(0, :right), (2, :top), (2, :bottom), (1, :right), (3, :top)])
  expect cluster.children() == [[2], [5], [3, 4], [6], [], [], []]
  expect cluster.branch_sizes() == [5, 2, 4, 2, 1, 1, 1]
  expect cluster.roots() == [0, 1, 0, 0, 0, 1, 0]
  expect cluster.at(Cell { x: 1, y: -2 }) == 6
  expect cluster.at(Cell { x: 2, y: 0 }) is none
}

test "a branch counts every particle whose ancestry leads to it" (buds: List<(u8, Side)>) {
  cluster = budded(buds)
  var counts = List.filled(cluster.particles.size, 0)
  for id in 0..cluster.particles.size {
    var ancestor: Size? = id
    while ancestor is some(next) {
      counts[next] += 1
      ancestor = cluster.particles[next].parent
    }
  }

  expect cluster.branch_sizes() == counts
}

test "the dimension is that of the largest tree alone" {
  // The second seed grows a needle, and the first a clump.
  clump: List<(u8, Side)> = [(0, :left), (0, :top), (0, :bottom)]
  needle = List.filled_by(200, i => (u8(if i == 0 { 1 } else { i + 4 }), Side.right))
  expect budded(clump).fractal_dimension() is none
  expect budded(clump + needle).fractal_dimension() is some(found) and found.is_near(1.0, 0.002)
}
