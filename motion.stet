// How one kind of particle moves when nothing is in its way.

import ./grid { Side }
import ./odds { Odds }
import ./setup { Drift }

internal type Motion { steps: Odds }

internal fn Motion.new(drift: Drift) -> Motion {
  Motion { steps: Odds.new(Side.all.map(side => step_chance(drift, side))) }
}

// The chance that one step goes to this side.
fn step_chance(drift: Drift, side: Side) -> F64 {
  aimless = 1.0 - (drift.x.abs() + drift.y.abs())
  aimless / 4.0 + max(drift.x * F64(side.dx) + drift.y * F64(side.dy), 0.0)
}

internal fn Motion.step(self, roll: u32) -> Side { Side.all[@steps.pick(roll)] }
