// Decides whether the particles beside a walker catch it, and which of them becomes its parent.

import ./grid { Side }
import ./odds

// For each side of a walker, the chance that it's caught from there, or 0 if no particle is there.
internal type Chances = [F64; 4]

// Returns the parent's side, or none if every side misses. Each has its own chance, and the parent
// is equally likely to be any of those that catch the walker, as the first of them in a random
// order. The roll's low half decides whether it's caught, and its high half picks that order.
internal fn parent_side(chances: Chances, roll: u64) -> Side? {
  proved require every chance in chances { 0.0 <= chance <= 1.0 }
  claim if result is some(side) { chances[Int(side)] > 0.0 }
  claim if chances.has(1.0) { result is not none }

  luck = F64(u32.wrap(roll)) / odds.rolls
  if luck < chance_that_all_miss(chances, Int(roll & 3)) { return none }
  first_to_catch(chances, luck, order_for(roll))
}

// `shuffle` sets the order of the product, which only changes how it rounds. That can still decide
// a roll, so with any other order, some random numbers would no longer grow the same picture.
fn chance_that_all_miss(chances: Chances, shuffle: Int) -> F64 {
  var chance_of_missing = 1.0
  for turn in 0..4 { chance_of_missing *= 1.0 - chances[turn ^ shuffle] }
  chance_of_missing
}

// Asks the sides in this order, for a walker that's known to be caught. The one that catches it is
// the last that it reaches with a chance, even if rounding would let it past them all.
fn first_to_catch(chances: Chances, luck: F64, order: [Side; 4]) -> Side? {
  var chance_of_missing = 1.0, catcher: Side? = none
  for side in order {
    chance = chances[Int(side)]
    if chance > 0.0 and luck < chance_of_missing { catcher = side }
    chance_of_missing *= 1.0 - chance
  }

  catcher
}

// Each of the 24 orders of the four sides gets an even share of the roll's high half.
fn order_for(roll: u64) -> [Side; 4] {
  number = (Int(roll >> 32) * 24) >> 32
  var order = [Side.left, :right, :top, :bottom]
  order.swap(1, number % 2)
  order.swap(2, number / 2 % 3)
  order.swap(3, number / 6)
  order
}

// Position favors no side: if two with the same chance trade places in the order, then the second
// gets the walker on just the rolls that gave it to the first.
pub proof fn equal_chances_trade_evenly(chances: Chances, a: Side, b: Side, roll: u64, other: u64) {
  require every chance in chances { 0.0 <= chance <= 1.0 }
  require chances[Int(a)] == chances[Int(b)]
  require u32.wrap(roll) == u32.wrap(other)
  require every turn, side in order_for(roll) {
    order_for(other)[turn] == if side == a { b } else if side == b { a } else { side }
  }

  claim (parent_side(chances, roll) == a) == (parent_side(chances, other) == b)
}
