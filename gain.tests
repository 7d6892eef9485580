fn noise(mean: i16, deviation: u16) -> Strength { Strength { mean, deviation } }

test exceeds_limit {
  100, 1000, 10       => false
  101, 1000, 10       => true
  0, 1, 0             => false
  1, 65_535, 0        => true
  65_535, 65_535, 100 => false
}

test "two-bit thresholds are a deviation apart, unless the background is lower" {
  expect two_bit_scale(noise(-1, 40), 50).thresholds() == [-40, 0, 40]
  expect two_bit_scale(noise(999, 4000), 50).thresholds() == [950, 1000, 1050]
  expect two_bit_scale(noise(7, 0), 50).thresholds() == [7, 8, 9]
}

test "a marked frequency's thresholds are a full deviation apart, as far as 16 bits allow" {
  expect marked_scale(noise(999, 4000)).thresholds() == [-3000, 1000, 5000]
  expect marked_scale(noise(7, 0)).thresholds() == [7, 8, 9]
  expect marked_scale(noise(-1, 32_768)).thresholds() == [-16_384, 0, 16_384]
}

test "a widened scale just reaches the farthest sample, and stays within 16 bits" {
  expect widened_scale(0, -3000, 3000) == Scale { depth: :two, low: -3001, step: 1501 }
  expect widened_scale(600, 0, 3000) == Scale { depth: :two, low: -1799, step: 1200 }
  expect widened_scale(-30_000, -32_768, 0) == Scale { depth: :two, low: -32_768, step: 15_000 }
  expect widened_scale(20_000, -32_768, 32_767) == Scale { depth: :two, low: -32_768, step: 16_384 }
}

test "the background doubles up to a stronger signal, and drops to a weaker one" {
  expect next_background(50, noise(0, 4000), 1024, false) == 100
  expect next_background(50, noise(0, 60), 1024, false) == 60
  expect next_background(50, noise(0, 3), 1024, false) == 3
  expect next_background(50, noise(0, 0), 1024, false) == 1
}

test "a short block lowers the background less, the fewer instants it has" {
  is_flushed = each(false, true)
  expect next_background(500, noise(0, 100), 1023, is_flushed) == 103
  expect next_background(500, noise(0, 100), 128, is_flushed) == 133
  expect next_background(500, noise(0, 100), 33, is_flushed) == 200
  expect next_background(500, noise(0, 400), 33, is_flushed) == 500
  expect next_background(500, noise(0, 4000), 33, is_flushed) == 1000
}

test "32 instants leave the background alone, unless they're all that a block holds" {
  expect next_background(500, noise(0, each(0, 4000)), 32, true) == 500
  expect next_background(500, noise(0, 100), 32, false) == 200
  expect next_background(500, noise(0, 4000), 32, false) == 1000
}

test "a burst's scale has a level on the quiet" {
  chosen = burst_scale(0, -700, 799)
  expect chosen == Scale { depth: :four, low: -750, step: 100 }
  expect chosen.value_of(chosen.code_of(0)) == 0
}

test "a burst's scale keeps in step with a quiet level that's outside its samples" {
  expect burst_scale(each(-32_700, 0, 32_700), 1000, 2499)
    == Scale { depth: :four, low: 950, step: 100 }
  expect burst_scale(0, 32_767, 32_767) == Scale { depth: :four, low: 32_767, step: 1 }
}

test "a calm frequency's four-bit scale reaches three deviations" {
  two_bit = Scale { depth: :two, low: -160, step: 80 }
  expect calm_scale(two_bit) == Scale { depth: :four, low: -240, step: 30 }
}
