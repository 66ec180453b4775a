import ./setup { Drift, Seed }
import ./tests/helpers { cell, spread_rolls }

// Seeds of kinds 0 and 1 stand on either side of (0, 0), and there's a barrier at (3, 3).
fn small_world() -> World {
  World.new(Setup {
    bounds: Bounds.square(5),
    seeds: [
      Seed { cell: cell(-1, 0) },
      Seed { cell: cell(1, 0), kind: 1 },
      Seed { cell: cell(-1, 0) },
    ],
    barriers: [cell(3, 3)],
  })
}

fn move_right(from: Cell, sticks_to: List<F64>, roll: u64) -> Outcome {
  var level: Level = 0
  small_world()
    .next_move(from, edit level, Kind { sticks_to }, Motion.new(Drift { x: 1.0 }, 0), roll)
}

test "a seed that is listed twice counts once" {
  expect small_world().cluster.particles.map(seed => seed.kind) == [0, 1]
}

test "a walker steps into free cells, bumps into solid ones and escapes over the edge" (roll: u64) {
  expect move_right(cell(4, 4), [1.0, 1.0], roll) == :stepped(cell(5, 4))
  expect move_right(cell(5, 4), [1.0, 1.0], roll) == :lost(:escaped)
  expect move_right(cell(2, 3), [1.0, 1.0], roll) == :bumped
  expect move_right(cell(0, 0), [0.0, 0.0], roll) == :bumped
  expect move_right(cell(1, 0), [1.0, 1.0], roll) == :lost(:buried)
}

test "a walker sticks only to the kinds that it's meant to, and not at a corner" (roll: u64) {
  expect move_right(cell(0, 0), [1.0, 0.0], roll) == :attached(0)
  expect move_right(cell(0, 0), [0.0, 1.0], roll) == :attached(1)
  expect move_right(cell(0, 1), [1.0, 1.0], roll) == :stepped(cell(1, 1))
}

test "chances of 0 and 1 are exact, whichever side is asked first" {
  roll = each(spread_rolls(24)) + u64(each(0, 0xffff_fffc) + each(0..4))
  expect move_right(cell(0, 0), [0.0, 0.0], roll) == :bumped
  expect move_right(cell(0, 0), [0.0, 1.0], roll) == :attached(1)
  expect move_right(cell(0, 0), [1.0, 0.0], roll) == :attached(0)
  expect move_right(cell(0, 0), [0.1, 1.0], roll) is :attached(_)
}
