// Made-up receivers, for the other tests.

import random

// These straddle one and two strips of 32 frequencies.
pub type Channels = Int where 1 <= it <= 70

// Samples in which each frequency does something different: faint or loud noise, an offset, a burst
// that comes and goes, a constant, or a swing between the ends of an i16's range.
pub fn varied(seed: Int, channels: Int, instants: Int) -> List<i16> {
  var rng = random.new(seed), samples = List.filled(channels * instants, i16(0))

  // One burst puts a whole block at four bits, so half of the receivers have none.
  has_bursts = rng.chance(0.5)
  for channel in 0..channels {
    offset = if rng.chance(0.3) { rng.between(-33_000, 33_000) } else { 0 }
    noise = if rng.chance(0.1) { 0 } else { 1 << rng.below(18) }
    gain = if has_bursts and rng.chance(0.2) { 1 << rng.below(10) } else { 1 }
    burst_start = rng.below(instants + 1)
    burst_end = burst_start + rng.below(instants + 1)
    for instant in 0..instants {
      reach = if burst_start <= instant < burst_end { noise * gain } else { noise }
      sample = offset + rng.between(-reach, reach) + rng.between(-reach, reach) / 2
      samples[instant * channels + channel] = i16(sample.clamp(-32_768, 32_767))
    }
  }

  samples
}

// Gaussian noise, with a deviation for each instant and frequency.
pub fn gaussian(channels: Int, instants: Int, deviation: fn(Int, Int) -> F64) -> List<i16> {
  var rng = random.new(1)
  List.filled_by(channels * instants, at => {
    sample = rng.normal() * deviation(at / channels, at % channels)
    i16(sample.round().to_int_clamped(-32_768, 32_767))
  })
}

// One frequency's samples: `even` at the even instants, and `odd` at the others.
pub fn alternating(instants: Int, even: i16, odd: i16) -> List<i16> {
  List.filled_by(instants, at => if at % 2 == 0 { even } else { odd })
}

// Puts frequencies' samples in a receiver's order, with all of an instant's together.
pub fn side_by_side(histories: [List<i16>]) -> List<i16> {
  require histories.all(history => history.size == histories[0].size)

  channels = histories.size
  List.filled_by(channels * histories[0].size, at => histories[at % channels][at / channels])
}
