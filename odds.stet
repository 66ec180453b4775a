// A weighted choice that is settled by 32 random bits.

// The number of different rolls.
internal const rolls = 4_294_967_296.0

// Choice i is picked by the rolls from cuts[i - 1] up to cuts[i], which isn't included.
internal type Odds { cuts: List<Int> }

// A weight of 0 is never picked.
internal fn Odds.new(weights: [F64]) -> Odds {
  require weights.all(weight => weight >= 0.0), weights.any(weight => weight > 0.0)

  var total = 0.0, running = List<F64>()
  for weight in weights {
    total += weight
    running.push(total)
  }

  Odds {
    cuts: running.map(
      sum => (sum / total * rolls).round().to_int() else panic("a weight is infinite")
    ),
  }
}

// Returns the position of one of the weights.
internal fn Odds.pick(self, roll: u32) -> Size { @cuts.partition_point(cut => cut <= roll) }
