test "a two-bit scale, worked by hand" {
  scale = Scale { depth: :two, low: -20, step: 10 }
  samples: List<i16> = [-21, -20, -11, -10, -1, 0, 9, 10, 19, 20]
  expect scale.thresholds() == [-10, 0, 10]
  expect samples.map(sample => scale.code_of(sample)) == [0, 0, 0, 1, 1, 2, 2, 3, 3, 3]
  expect samples.filter(sample => scale.clips(sample)) == [-21, 20]
  expect List.filled_by(4, code => scale.value_of(u8(code))) == [-15, -5, 5, 15]
}

test "a code is how many thresholds its sample reaches" (
  depth: Depth,
  low: i16,
  step: u8,
  sample: i16,
) {
  scale = fitted(depth, low, u32(step) + 1)
  expect scale.thresholds().size == depth.levels - 1
  expect scale.code_of(sample) == scale.thresholds().count(threshold => sample >= threshold)
}

test fitted {
  :two, -20, 10           => Scale { depth: :two, low: -20, step: 10 }
  :two, -40_000, 10       => Scale { depth: :two, low: -32_768, step: 10 }
  :four, 32_760, 1        => Scale { depth: :four, low: 32_752, step: 1 }
  :four, -50_000, 100_000 => Scale { depth: :four, low: -32_768, step: 4096 }
}
