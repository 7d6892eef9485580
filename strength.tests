import ./gather
import ./tests/plain
import ./tests/signals

fn measure(samples: [i16], channels: Int, instants: Int) -> List<Strength> {
  var gathered = List.filled(channels.ceil_div(lanes), gather.Gathered {})
  gather.add_run(gather.Run.of(samples, channels), edit gathered)
  List.filled_by(channels, at => gathered[at / lanes].sums.strength(at % lanes, instants))
}

fn expect_plain_strengths(samples: [i16], channels: Int) {
  measured = measure(samples, channels, samples.size / channels)
  expect measured.size == channels
  for channel, strength in measured {
    Strength { mean, deviation, least, most } = strength
    expected = plain.signal_of(plain.history_of(samples, channels, channel))
    expect plain.Signal { mean, deviation, least, most } == expected
  }
}

test "two frequencies, worked by hand" {
  expect measure([-3, 100, 3, 101, -3, 101, 3, 100], 2, 4) == [
    Strength { mean: 0, deviation: 3, least: -3, most: 3 },
    Strength { mean: 100, deviation: 1, least: 100, most: 101 },
  ]
}

test "strengths match the plain version's" (seed: Int, channels: signals.Channels, extra: u8) {
  expect_plain_strengths(signals.varied(seed, channels, Int(extra) + 1), channels)
}

test "the longest block of the largest samples overflows nothing" {
  var samples = List<i16>()
  for instant in 0..65_535 {
    samples.extend([-32_768, 32_767, if instant % 2 == 0 { -32_768 } else { 32_767 }])
  }

  expect_plain_strengths(samples, 3)
}
