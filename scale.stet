// How one frequency's samples map to codes, and back.

must not panic

// How many bits a block spends on each sample.
pub table Depth | bits: Int | levels: Int {
  two           | 2         | 4
  four          | 4         | 16
}

// Fifteen of these steps span an i16's whole range.
pub const widest_four_bit_step = 4370

// Evenly spaced levels, each `step` sample values wide, of which the first begins at `low`.
pub data Scale { depth: Depth, low: i32, step: u16 } where is_possible(depth, low, step)

// A two-bit scale lies within an i16's range. A four-bit one may pass either end as far as a
// burst's can: its lowest level holds a sample, and no finer step would reach the top of the range.
pub fn is_possible(depth: Depth, low: i32, step: u16) -> Bool {
  step >= 1 and match depth {
    :two => -32_768 <= low <= 32_768 - 4 * Int(step)
    :four =>
      step <= widest_four_bit_step and -32_768 - Int(step) < low < 32_768 - 15 * (Int(step) - 1)
  }
}

// The scale with this start and step. Levels that no sample could reach would be wasted, so it's
// narrowed and moved as far as it takes to fit in an i16's range.
pub fn fitted(depth: Depth, low: i32, step: u32) -> Scale {
  require step >= 1
  claim result.depth == depth and result.step <= step

  // Fitting never clips a sample that the scale which was asked for would have held.
  claim every sample: i16 {
    if low <= sample < low + depth.levels * step { not result.clips(sample) }
  }

  narrowed = min(Int(step), 65_536 / depth.levels)
  moved = Int(low).clamp(-32_768, 32_768 - depth.levels * narrowed)
  Scale { depth, low: i32(moved), step: u16(narrowed) }
}

fn nearest_sample(number: Int) -> i16 { i16(number.clamp(-32_768, 32_767)) }

// The lowest sample that isn't clipped.
internal fn Scale.lowest(self) -> i16 { nearest_sample(@low) }

// The highest sample that isn't clipped.
pub fn Scale.high(self) -> i16 { nearest_sample(Int(@low) + @depth.levels * Int(@step) - 1) }

// The highest sample whose code is 0.
internal fn Scale.lowest_top(self) -> i16 { i16(Int(@low) + Int(@step) - 1) }

internal fn Scale.is_within_range(self) -> Bool {
  -32_768 <= @low <= 32_768 - @depth.levels * Int(@step)
}

// Whether its levels reach an end of an i16's range, as they do if it was moved to fit.
internal spec fn Scale.is_at_an_end(self) -> Bool { @low == -32_768 or @high() == 32_767 }

pub fn Scale.clips(self, sample: i16) -> Bool {
  claim result == not (@low <= sample < @low + @depth.levels * @step)

  sample < @low or sample > @high()
}

// The 3 or 15 thresholds, in rising order. A sample's code is how many of them it reaches. Some of
// a burst's may be above every sample.
pub fn Scale.thresholds(self) -> List<i32> {
  claim result.size == @depth.levels - 1
  claim every at, threshold in result { threshold == @low + (at + 1) * @step }
  claim every sample: i16 {
    every at, threshold in result { (sample >= threshold) == (@code_of(sample) > at) }
  }

  var thresholds = List<i32>()
  for code in 1..@depth.levels { thresholds.push(i32(Int(@low) + code * Int(@step))) }
  thresholds
}

pub fn Scale.code_of(self, sample: i16) -> u8 {
  claim result < @depth.levels and @low + result * @step <= 32_767

  // A sample that isn't clipped comes back within half a step, and one that is gets the nearer end.
  claim if not @clips(sample) { (@value_of(result) - sample).abs() <= @step / 2 }
  claim if sample < @low { result == 0 }
  claim if sample > @high() { result == @depth.levels - 1 }

  u8((Int(sample.clamp(@lowest(), @high())) - Int(@low)) / Int(@step))
}

// The sample that a code stands for: the middle of its level, rounded up, or the end of an i16's
// range if the middle lies beyond it.
pub fn Scale.value_of(self, code: u8) -> i16 {
  require code < @depth.levels

  nearest_sample(Int(@low) + Int(code) * Int(@step) + Int(@step) / 2)
}

// A reader can get the stored code back from an unpacked sample. A level that begins above every
// sample never has its code stored.
pub proof fn value_keeps_code(chosen: Scale, code: u8) {
  require code < chosen.depth.levels, chosen.low + code * chosen.step <= 32_767
  claim chosen.code_of(chosen.value_of(code)) == code
}
