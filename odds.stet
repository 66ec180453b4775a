// A weighted choice that is settled by 32 random bits.

// The number of different rolls.
internal const rolls = 4_294_967_296.0

// Choice i is picked by the rolls from cuts[i - 1] up to cuts[i], which isn't included. To save a
// search, starts[roll >> shift] is the first choice that a roll with those high bits could pick.
internal type Odds { cuts: List<Int>, starts: List<u32>, shift: Int }

// A weight of 0 is never picked.
internal fn Odds.new(weights: [F64]) -> Odds {
  require weights.all(weight => weight >= 0.0), weights.any(weight => weight > 0.0)

  var total = 0.0, running = List<F64>()
  for weight in weights {
    total += weight
    running.push(total)
  }

  cuts =
    running.map(sum => (sum / total * rolls).round().to_int() else panic("a weight is infinite"))

  // With several starts for each choice, most rolls are settled by the start alone.
  high_bits = min(weights.size.bit_width() + 2, 32)
  shift = 32 - high_bits
  starts =
    List.filled_by(1 << high_bits, high => u32(cuts.partition_point(cut => cut <= high << shift)))
  Odds { cuts, starts, shift }
}

// Returns the position of one of the weights.
internal fn Odds.pick(self, roll: u32) -> Size {
  var choice: Size = @starts[Int(roll) >> @shift]
  while @cuts[choice] <= roll { choice += 1 }
  choice
}
