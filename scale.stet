// How one frequency's samples map to codes, and back.

must not panic

// How many bits a block spends on each sample.
pub table Depth | bits: Int | levels: Int {
  two           | 2         | 4
  four          | 4         | 16
}

// Evenly spaced levels, each `step` sample values wide, of which the first begins at `low`. They
// all lie within an i16's range, which lets the vector code work in 16-bit lanes.
pub data Scale { depth: Depth, low: i16, step: u16 } where is_possible(depth, low, step)

pub fn is_possible(depth: Depth, low: i16, step: u16) -> Bool {
  step >= 1 and Int(low) + depth.levels * Int(step) <= 32_768
}

// The scale with this start and step. Levels that no sample could reach would be wasted, so it's
// narrowed and moved as far as it takes to fit in an i16's range.
pub fn fitted(depth: Depth, low: i32, step: u32) -> Scale {
  require step >= 1
  claim result.depth == depth and result.step <= step

  // Fitting never clips a sample that the scale which was asked for would have held.
  claim every sample: i16 {
    if low <= sample < low + depth.levels * step { not result.clips(sample) }
  }

  narrowed = min(Int(step), 65_536 / depth.levels)
  moved = Int(low).clamp(-32_768, 32_768 - depth.levels * narrowed)
  Scale { depth, low: i16(moved), step: u16(narrowed) }
}

// The highest sample that isn't clipped. The lowest is `low`.
pub fn Scale.high(self) -> i16 { i16(Int(@low) + @depth.levels * Int(@step) - 1) }

// The highest sample whose code is 0.
internal fn Scale.lowest_top(self) -> i16 { i16(Int(@low) + Int(@step) - 1) }

// Whether its levels reach an end of an i16's range, as they do if it was moved to fit.
internal spec fn Scale.is_at_an_end(self) -> Bool { @low == -32_768 or @high() == 32_767 }

pub fn Scale.clips(self, sample: i16) -> Bool {
  claim result == not (@low <= sample < @low + @depth.levels * @step)

  sample < @low or sample > @high()
}

// The 3 or 15 thresholds, in rising order. A sample's code is how many of them it reaches.
pub fn Scale.thresholds(self) -> List<i16> {
  claim result.size == @depth.levels - 1
  claim every at, threshold in result { threshold == @low + (at + 1) * @step }
  claim every sample: i16 {
    every at, threshold in result { (sample >= threshold) == (@code_of(sample) > at) }
  }

  var thresholds = List<i16>()
  for code in 1..@depth.levels { thresholds.push(i16(Int(@low) + code * Int(@step))) }
  thresholds
}

pub fn Scale.code_of(self, sample: i16) -> u8 {
  claim result < @depth.levels

  // A sample that isn't clipped comes back within half a step, and one that is gets the nearer end.
  claim if not @clips(sample) { (@value_of(result) - sample).abs() <= @step / 2 }
  claim if sample < @low { result == 0 }
  claim if sample > @high() { result == @depth.levels - 1 }

  u8((Int(sample.clamp(@low, @high())) - Int(@low)) / Int(@step))
}

// The sample that a code stands for: the middle of its level, rounded up.
pub fn Scale.value_of(self, code: u8) -> i16 {
  require code < @depth.levels

  i16(Int(@low) + Int(code) * Int(@step) + Int(@step) / 2)
}

// A reader can get the stored code back from an unpacked sample.
pub proof fn value_keeps_code(chosen: Scale, code: u8) {
  require code < chosen.depth.levels
  claim chosen.code_of(chosen.value_of(code)) == code
}
