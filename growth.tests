import ./grid { Bounds }
import ./setup { Seed }
import ./tests/helpers { cell }

test "a new growth's cluster is its seeds in the order listed, each of them once" {
  kind = Kind { sticks_to: [1.0, 1.0] }
  first = Seed { cell: cell(2, -1), kind: 1 }
  growth = Growth.new(Setup {
    bounds: Bounds.square(3),
    seeds: [first, Seed { cell: cell(-3, 3) }, first, Seed { cell: cell(1, -1) }],
    kinds: [kind, kind],
  })

  expect growth.cluster().particles == [
    Particle { cell: cell(2, -1), kind: 1, parent: none, arrived: 0 },
    Particle { cell: cell(-3, 3), kind: 0, parent: none, arrived: 0 },
    Particle { cell: cell(1, -1), kind: 0, parent: none, arrived: 0 },
  ]
}

test "a faulty setup is refused" {
  expect Growth.new(Setup { bounds: Bounds.square(3), seeds: [] }) fails :no_seeds
}
