test "each choice gets its share of the rolls" {
  odds = Odds.new([1.0, 2.0, 1.0])
  expect odds.pick(0) == 0 and odds.pick(0x3fff_ffff) == 0
  expect odds.pick(0x4000_0000) == 1 and odds.pick(0xbfff_ffff) == 1
  expect odds.pick(0xc000_0000) == 2 and odds.pick(0xffff_ffff) == 2
}

test "a weight of 0 is never picked" (before: List<u8>, after: List<u8>, roll: u32) {
  weights = (before + [1] + after).map(weight => F64(weight % 3) / 7.0)
  expect weights[Odds.new(weights).pick(each(0, roll, 0xffff_ffff))] > 0.0
}

test "a pick agrees with a plain search of the cuts" (weights: List<u8>, roll: u32) {
  odds = Odds.new((weights + [1]).map(weight => F64(weight)))
  near_cuts = odds.cuts.flat_map(cut => [cut - 1, cut]).filter_map(cut => u32.of(cut))
  for tried in near_cuts + [roll] {
    expect odds.cuts.find_where(cut => tried < cut) == odds.pick(tried)
  }
}
