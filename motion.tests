// How many of 1,024 evenly spread rolls step left, right, up and down.
fn step_counts(drift: Drift) -> List<Int> {
  motion = Motion.new(drift, 0)
  var counts = List.filled(4, 0)
  for i in 0..1024 { counts[Int(motion.step(u32(i << 22)))] += 1 }
  counts
}

test step_counts {
  Drift {}                    => [256, 256, 256, 256]
  Drift { x: 0.5 }            => [128, 640, 128, 128]
  Drift { x: -0.25, y: 0.25 } => [384, 128, 128, 384]
  Drift { y: -1.0 }           => [0, 0, 1024, 0]
}

test "stronger drift means shorter jumps" {
  highest = [0.0, 0.01, 0.1, 0.9, 1.0].map(x => Motion.new(Drift { x }, 12).highest_level())
  expect highest == [12, 10, 7, 4, 0]
}
