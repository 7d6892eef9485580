// A plain version of the package, one sample at a time. It calls none of the package's code, so
// that a slip there can't be in both.

pub data Signal { mean: Int, deviation: Int, least: Int, most: Int }

// One frequency's samples.
pub fn history_of(samples: [i16], channels: Int, channel: Int) -> List<Int> {
  List.filled_by(samples.size / channels, instant => Int(samples[instant * channels + channel]))
}

pub fn signal_of(history: [Int]) -> Signal {
  count = history.size
  total = history.sum()

  // Each distance from the mean is multiplied by the count, to keep it whole.
  var squares = i128(0)
  for sample in history {
    squares += i128(sample * count - total) * i128(sample * count - total)
  }

  // The deviation is the least whole number whose square reaches the mean square distance.
  var deviation = 65_535
  for bit in reverse 0..16 {
    smaller = deviation - (1 << bit)
    if i128(smaller * smaller) * i128(count * count * count) >= squares { deviation = smaller }
  }

  Signal {
    mean: (F64(total) / F64(count)).floor().to_int() else panic("a mean is finite"),
    deviation,
    least: history.min() else panic("a history isn't empty"),
    most: history.max() else panic("a history isn't empty"),
  }
}
