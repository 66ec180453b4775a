import ./setup { Drift, Seed }

fn cell(x: Int, y: Int) -> Cell { Cell { x, y } }

// Seeds of kinds 0 and 1 stand on either side of (0, 0), and there's a barrier at (3, 3).
fn small_world() -> World {
  World.new(Setup {
    bounds: Bounds.square(5),
    seeds: [
      Seed { cell: cell(-1, 0) },
      Seed { cell: cell(1, 0), kind: 1 },
      Seed { cell: cell(-1, 0) },
    ],
    barriers: [cell(3, 3)],
  })
}

fn move_right(from: Cell, sticks_to: List<F64>, roll: u64) -> Outcome {
  var level: Level = 0
  small_world()
    .next_move(from, edit level, Kind { sticks_to }, Motion.new(Drift { x: 1.0 }, 0), roll)
}

test "a seed that is listed twice counts once" {
  expect small_world().cluster.particles.map(seed => seed.kind) == [0, 1]
}

test "a walker steps into free cells, bumps into solid ones and escapes over the edge" (roll: u64) {
  expect move_right(cell(4, 4), [1.0, 1.0], roll) == :stepped(cell(5, 4))
  expect move_right(cell(5, 4), [1.0, 1.0], roll) == :lost(:escaped)
  expect move_right(cell(2, 3), [1.0, 1.0], roll) == :bumped
  expect move_right(cell(0, 0), [0.0, 0.0], roll) == :bumped
  expect move_right(cell(1, 0), [1.0, 1.0], roll) == :lost(:buried)
}

test "a walker sticks only to the kinds that it's meant to, and not at a corner" (roll: u64) {
  expect move_right(cell(0, 0), [1.0, 0.0], roll) == :attached(0)
  expect move_right(cell(0, 0), [0.0, 1.0], roll) == :attached(1)
  expect move_right(cell(0, 1), [1.0, 1.0], roll) == :stepped(cell(1, 1))
}

test "chances of 0 and 1 are exact, whichever side is asked first" {
  roll = u64(each(0, 0xffff_fffc) + each(0..4))
  expect move_right(cell(0, 0), [0.0, 0.0], roll) == :bumped
  expect move_right(cell(0, 0), [0.0, 1.0], roll) == :attached(1)
  expect move_right(cell(0, 0), [1.0, 0.0], roll) == :attached(0)
  expect move_right(cell(0, 0), [0.1, 1.0], roll) is :attached(_)
}

test "each neighbor has its own chance, and neither always goes first" {
  world = small_world()
  kind = Kind { sticks_to: [0.5, 0.25] }
  var caught = [0, 0]
  for luck in 0..16 {
    for shuffle in 0..4 {
      roll = u32((luck << 28) + shuffle)
      if world.find_parent(cell(0, 0), kind, roll) is some(id) { caught[id] += 1 }
    }
  }

  // Of 64 rolls, that's (1/2 + 3/4 * 1/2) / 2 for the first and (1/4 + 1/2 * 1/4) / 2 for the
  // other.
  expect caught == [28, 12]
}

// Of 1,024 evenly spread rolls, how many give a walker in (0, 0) to the neighbor on its left, on
// its right, above and below. Each of them has a kind of its own.
fn catches(sticks_to: List<F64>) -> List<Int> {
  seeds = Side.all.map(side => Seed { cell: cell(side.dx, side.dy), kind: Int(side) })
  world = World.new(Setup { bounds: Bounds.square(5), seeds })
  var caught = List.filled(4, 0)
  for luck in 0..256 {
    for shuffle in 0..4 {
      roll = u32((luck << 24) + shuffle)
      if world.find_parent(cell(0, 0), Kind { sticks_to }, roll) is some(id) { caught[id] += 1 }
    }
  }

  caught
}

// One coin picks the axis that goes first, and another the side, so the middle one of three gets
// half.
test catches {
  [1.0, 1.0, 0.0, 0.0] => [512, 512, 0, 0]
  [0.0, 1.0, 1.0, 0.0] => [0, 512, 512, 0]
  [1.0, 1.0, 1.0, 0.0] => [256, 256, 512, 0]
  [1.0, 0.0, 1.0, 1.0] => [512, 0, 256, 256]
  [1.0, 1.0, 1.0, 1.0] => [256, 256, 256, 256]
  [0.5, 0.5, 0.5, 0.5] => [240, 240, 240, 240]
  [0.5, 0.0, 0.0, 1.0] => [256, 0, 0, 768]
}
