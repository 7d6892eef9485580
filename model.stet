// What the packer has to write, a sample at a time. It has no strips, tiles, cores or floats, and
// its arithmetic is exact. None of it is built: the packer is proved to give these bytes.

import ./scale { Scale }
import ./strength { Strength }

// One frequency's label and codes.
pub spec fn history(chosen: Scale, samples: [i16]) -> [u8] {
  opaque

  claim result.size == 6 + (samples.size * chosen.depth.bits + 7) / 8

  le16(chosen.low) + le16(chosen.step) + le16(clipped(chosen, samples)) + codes(chosen, samples)
}

pub spec fn le16(number: Int) -> [u8] {
  [u8(number.floor_mod(256)), u8(number.floor_mod(65_536) / 256)]
}

pub spec fn clipped(chosen: Scale, samples: [i16]) -> Int {
  claim 0 <= result <= samples.size

  samples.count(sample => chosen.clips(sample))
}

pub spec fn codes(chosen: Scale, samples: [i16]) -> [u8] {
  opaque

  claim result.size == (samples.size * chosen.depth.bits + 7) / 8

  range_list(0, (samples.size * chosen.depth.bits + 7) / 8).map(at => byte_at(chosen, samples, at))
}

pub spec fn byte_at(chosen: Scale, samples: [i16], at: Int) -> u8 {
  opaque

  u8(match chosen.depth {
    :two => code_at(chosen, samples, 4 * at)
      + 4 * code_at(chosen, samples, 4 * at + 1)
      + 16 * code_at(chosen, samples, 4 * at + 2)
      + 64 * code_at(chosen, samples, 4 * at + 3)
    :four => code_at(chosen, samples, 2 * at) + 16 * code_at(chosen, samples, 2 * at + 1)
  })
}

// The last byte is padded with zeros.
pub spec fn code_at(chosen: Scale, samples: [i16], at: Int) -> Int {
  opaque

  claim 0 <= result < chosen.depth.levels

  if samples.get(at) is some(sample) { chosen.code_of(sample) } else { 0 }
}

pub spec fn strength_of(samples: [i16]) -> Strength {
  opaque

  Strength { mean: i16(mean(samples)), deviation: u16(deviation(spread(samples), samples.size)) }
}

pub spec fn mean(samples: [i16]) -> Int {
  claim -32_768 <= result <= 32_767

  samples.sum().floor_div(max(samples.size, 1))
}

pub spec fn squares(samples: [i16]) -> Int {
  claim 0 <= result <= (1 << 30) * samples.size

  samples.sum(sample => sample * sample)
}

// The variance, times the square of the number of samples.
pub spec fn spread(samples: [i16]) -> Int {
  samples.size * squares(samples) - samples.sum() * samples.sum()
}

// The least whole number whose square reaches the variance.
pub spec fn deviation(wanted: Int, count: Int) -> Int {
  opaque

  claim 0 <= result <= 32_768

  range_list(0, 32_768).find_where(root => (root * count) * (root * count) >= wanted) else 32_768
}

pub spec fn least(samples: [i16]) -> i16 {
  claim every sample in samples { result <= sample }
  claim samples.size == 0 or samples.has(result)

  last = samples.last() else return 32_767
  min(least(samples[..samples.size - 1]), last)
}

pub spec fn most(samples: [i16]) -> i16 {
  claim every sample in samples { sample <= result }
  claim samples.size == 0 or samples.has(result)

  last = samples.last() else return -32_768
  max(most(samples[..samples.size - 1]), last)
}

// One of several pieces of equal size, or nothing if there's no such piece.
pub spec fn piece(bytes: [u8], number: Int, size: Int) -> [u8] {
  opaque

  start = number * size
  if 0 <= start <= start + size <= bytes.size { bytes[start..start + size] } else { [] }
}
