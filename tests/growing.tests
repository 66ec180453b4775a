// `grow` attaches as many as it's asked to, by the same moves that a caller could make by hand.

import frost { Bounds, Growth }
import random
import ./helpers { grown, one_seed }

test "grow attaches as many as it's asked to, and leaves the rest of the crowd walking" {
  crowd: Size = each(1, 8)
  growth = grown(one_seed(Bounds.square(30)), 40, crowd)
  tally = growth.tally()
  expect tally.attached == 40 and tally.walking == crowd - 1
  expect tally.released == 40 + tally.lost + crowd - 1
  expect growth.cluster().branch_sizes()[0] == 41
}

test "the same numbers grow the same cluster, in one call or in several" {
  var growth = Growth.new(one_seed(Bounds.square(30))), rng = random.new(1)
  for count in [0, 1, 25, 14] { growth.grow(count, () => rng.next(), crowd: 3) }
  expect growth.cluster().particles
    == grown(one_seed(Bounds.square(30)), 40, crowd: 3).cluster().particles
  expect growth.cluster().particles
    != grown(one_seed(Bounds.square(30)), 40, crowd: 3, random_seed: 2).cluster().particles
}

test "grow does what release and advance would, with the same numbers" {
  crowd: Size = each(1, 5)
  var by_hand = Growth.new(one_seed(Bounds.square(30))), rng = random.new(1)
  while by_hand.tally().attached < 100 {
    if by_hand.walkers.size < crowd {
      by_hand.release(rng.next())
    } else {
      _ = by_hand.advance(rng.next())
    }
  }

  growth = grown(one_seed(Bounds.square(30)), 100, crowd)
  expect growth.cluster().particles == by_hand.cluster().particles
  expect growth.walkers == by_hand.walkers and growth.losses == by_hand.losses
}
