// How a walker ends: it attaches, or is lost and counted under the cause.

import frost { Losses, Particle, Tally }
import ./helpers { cell, finish, windy }

test "a walker attaches beside the seed, at the time of its last move" {
  var growth = windy()
  growth.release_at(cell(-3, 0))
  expect growth.tally() == Tally { released: 1, attached: 0, lost: 0, walking: 1 }
  expect finish(edit growth).map(move => move.outcome)
    == [:stepped(cell(-2, 0)), :stepped(cell(-1, 0)), :attached(0)]
  expect growth.cluster().particles[1]
    == Particle { cell: cell(-1, 0), kind: 0, parent: 0, arrived: 3 }
  expect growth.tally() == Tally { released: 1, attached: 1, lost: 0, walking: 0 }
}

test "a release onto the cluster, onto a barrier or out of bounds is lost" {
  var growth = windy()
  growth.release_at(each(cell(0, 0), cell(0, 1), cell(4, 0), cell(Int.max_value(), 0)))
  expect growth.losses == Losses { blocked: 1 }
  expect growth.tally() == Tally { released: 1, attached: 0, lost: 1, walking: 0 }
}

test "of two walkers in one cell, one attaches and the other is buried" {
  var growth = windy()
  growth.release_at(cell(-2, 0))
  growth.release_at(cell(-2, 0))
  _ = finish(edit growth)
  expect growth.losses == Losses { buried: 1 }
  expect growth.tally() == Tally { released: 2, attached: 1, lost: 1, walking: 0 }
}

test "a walker that is pinned against a barrier expires" {
  var growth = windy(lifetime: 2)
  growth.release_at(cell(-1, 1))
  expect finish(edit growth).map(move => move.outcome) == [:bumped, :bumped, :lost(:expired)]
  expect growth.losses == Losses { expired: 1 }
}
