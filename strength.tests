import ./gather
import ./tests/plain
import ./tests/signals

fn strengths_of(samples: [i16], channels: Int, instants: Int) -> List<Strength> {
  var gathered = List.filled(channels.ceil_div(lanes), gather.Gathered.new())
  gather.add_run(gather.Run.of(samples, channels), edit gathered)
  all = gathered.map(strip => of_sums(Sums.new(), strip.sums, instants))
  List.filled_by(channels, at => all[at / lanes].of_lane(at % lanes))
}

fn expect_plain_strengths(samples: [i16], channels: Int) {
  found = strengths_of(samples, channels, samples.size / channels)
  expect found.size == channels
  for channel, strength in found {
    expected = plain.signal_of(plain.history_of(samples, channels, channel))
    expect strength.mean == expected.mean and strength.deviation == expected.deviation
  }
}

test "two frequencies, worked by hand" {
  expect strengths_of([-3, 100, 3, 101, -3, 101, 3, 100], 2, 4)
    == [Strength { mean: 0, deviation: 3 }, Strength { mean: 100, deviation: 1 }]
}

test "strengths match the plain version's" (seed: Int, channels: signals.Channels, extra: u8) {
  expect_plain_strengths(signals.varied(seed, channels, Int(extra) + 1), channels)
}

test "the longest block of the largest samples overflows nothing" {
  var samples = List<i16>()
  for instant in 0..65_535 {
    samples.extend([-32_768, 32_767, if instant % 2 == 0 { -32_768 } else { 32_767 }])
  }

  expect_plain_strengths(samples, 3)
}

// A float that was rounded the wrong way would show where an answer is whole, or only just isn't.
test "means and deviations that are whole, or one sample away from it" {
  instants = each(2, 3, 254, 1023, 1024)
  var samples = List<i16>()
  for instant in 0..instants {
    for level in [1, 3, 1000, 32_767] {
      for nudge in [-1, 0] {
        moved = level + if instant == 0 { nudge } else { 0 }
        samples.extend([
          i16(moved),
          i16(-moved),
          i16(if instant % 2 == 0 { moved } else { -moved }),
        ])
      }
    }
  }

  expect_plain_strengths(samples, 24)
}
