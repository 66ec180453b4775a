// How one kind of particle moves when nothing is in its way.

import ./exits { Exits }
import ./grid { Cell, Side, distance }
import ./odds { Odds }
import ./setup { Drift }
import ./space { Level, top_level }

// Level 0 is a single step, so the jumps start at level 1.
internal type Motion { steps: Odds, jumps: List<Exits> }
  claim @jumps.size <= top_level
  claim every i, jump in @jumps { jump.radius == 2 << i }

// Prepares jumps up to the highest level, or as far as the drift allows.
internal fn Motion.new(drift: Drift, highest: Level) -> Motion {
  var jumps = List<Exits>()
  while jumps.size < highest and exits.can_solve(drift, 2 << jumps.size) {
    jumps.push(Exits.new(drift, 2 << jumps.size))
  }

  Motion { steps: Odds.new(Side.all.map(side => drift.step_chance(side.dx, side.dy))), jumps }
}

internal fn Motion.highest_level(self) -> Level { @jumps.size }

internal fn Motion.step(self, roll: u32) -> Side { Side.all[@steps.pick(roll)] }

internal fn Motion.jump(self, from: Cell, level: Level, roll: u32) -> Cell {
  require 1 <= level <= @highest_level()
  claim distance(from, result) == 1 << level

  @jumps[level - 1].landing(from, roll)
}
