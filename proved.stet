// Laws that are only here to be proved. The package's users can't import this file.

import ./growth { Growth, OutOfRoom, Stalled }

// The prover knows nothing about this port's answers, so it stands for every source of numbers.
pub port Dice {
  roll() -> u64
}

// `grow` is only proved for the closures that the package gives it, so this gives it the most
// general one. The claims are in a user's terms, and hold however the growth ends.
pub fn grow_with_any_rolls(edit growth: Growth, count: Size, crowd: Size, patience: Size) {
  require crowd >= 1
  spec before = (old growth).cluster().particles
  claim every id, particle in before { growth.cluster().particles.get(id) == particle }
  claim if succeeds {
    growth.cluster().particles.size == before.size + count
  } else {
    growth.cluster().particles.size < before.size + count
  }

  claim if fails Stalled(_) {
    not growth.is_out_of_room() and growth.has_used_up(old growth, patience, crowd)
  }

  claim if fails OutOfRoom(_) {
    growth.is_out_of_room_ignoring_rings() and growth.has_let_finish(old growth, patience)
  }

  claim if (old growth).is_out_of_room() {
    growth.tally().released == (old growth).tally().released and not fails Stalled(_)
  }

  claim terminates

  growth.grow(count, () => Dice.roll(), crowd, patience)
}
