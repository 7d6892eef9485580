test "a two-bit scale, worked by hand" {
  scale = Scale { depth: :two, low: -20, step: 10 }
  samples: List<i16> = [-21, -20, -11, -10, -1, 0, 9, 10, 19, 20]
  expect scale.thresholds() == [-10, 0, 10]
  expect samples.map(sample => scale.code_of(sample)) == [0, 0, 0, 1, 1, 2, 2, 3, 3, 3]
  expect samples.filter(sample => scale.clips(sample)) == [-21, 20]
  expect List.filled_by(4, code => scale.value_of(u8(code))) == [-15, -5, 5, 15]
}

test "a code is how many thresholds its sample reaches" (
  depth: Depth,
  low: i16,
  step: u8,
  sample: i16,
) {
  scale = fitted(depth, low, u32(step) + 1)
  expect scale.thresholds().size == depth.levels - 1
  expect scale.code_of(sample) == scale.thresholds().count(threshold => sample >= threshold)
}

test fitted {
  :two, -20, 10           => Scale { depth: :two, low: -20, step: 10 }
  :two, -40_000, 10       => Scale { depth: :two, low: -32_768, step: 10 }
  :four, 32_760, 1        => Scale { depth: :four, low: 32_752, step: 1 }
  :four, -50_000, 100_000 => Scale { depth: :four, low: -32_768, step: 4096 }
}

test "a scale that passes both ends of the range, worked by hand" {
  scale = Scale { depth: :four, low: -35_000, step: 4370 }
  expect scale.thresholds()[0] == -30_630 and not scale.clips(each(-32_768, 32_767))
  expect scale.value_of(0) == -32_768 and scale.value_of(15) == 32_735

  higher = Scale { ..scale, low: -32_775 }
  expect higher.thresholds()[14] == 32_775 and higher.high() == 32_767
  expect higher.code_of(32_767) == 14 and higher.value_of(15) == 32_767
}

test is_possible {
  :two, -32_768, 16_384 => true
  :two, -32_769, 10     => false
  :two, 32_765, 1       => false
  :four, 0, 0           => false
  :four, -33_000, 4371  => false
  :four, -37_137, 4370  => true
  :four, -37_138, 4370  => false
  :four, -32_768, 4370  => true
  :four, -32_767, 4370  => false
  :four, 32_767, 1      => true
}
