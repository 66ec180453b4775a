// How one kind of particle moves when nothing is in its way.

import ./grid { Side }
import ./odds { Odds }
import ./setup { Drift }

internal type Motion { steps: Odds }

internal fn Motion.new(drift: Drift) -> Motion {
  Motion { steps: Odds.new(Side.all.map(side => drift.step_chance(side.dx, side.dy))) }
}

internal fn Motion.step(self, roll: u32) -> Side { Side.all[@steps.pick(roll)] }
