import ./tests/helpers { spread_rolls }

test "every order of the four sides gets the same share of the rolls" (low: u32) {
  var counts = Map<[Side; 4], Int>()
  for roll in spread_rolls(24 * 50, low) { counts.increment(order_for(roll)) }
  expect counts.size == 24
  expect counts.all((order, count) => count == 50 and Side.all.all(side => order.has(side)))
}

test "sides with the same chance are the parent equally often" (
  percents: [u8; 4],
  a: Side,
  b: Side,
  low: u32,
) {
  var chances = [0.0; 4]
  for side, percent in percents { chances[side] = F64(percent % 101) / 100.0 }
  chances[Int(b)] = chances[Int(a)]
  parents = spread_rolls(24, each(low, ~low)).map(roll => parent_side(chances, roll))
  expect parents.count(side => side == a) == parents.count(side => side == b)
}

test "a walker that rounding lets past every side is shared evenly too" {
  chances = [0.2, 0.375, 0.25, 0.0]
  parents = spread_rolls(24, 0x6000_0000).map(roll => parent_side(chances, roll))
  expect Side.all.map(side => parents.count(parent => parent == side)) == [8, 8, 8, 0]
}
