// Chooses each frequency's scale from its signal strength, and says when two bits aren't enough.
//
// A scale that followed a block's own strength would stretch to fit a burst, and flatten the rest
// of the block while clipping almost nothing. So a two-bit scale is never wider than the
// frequency's background, which is how strong it has lately been. A burst then shows up as
// clipping. A marked frequency has known interference, which isn't worth four bits, so its scale
// does stretch.

import ./scale { Scale }
import ./strength { Strength }
import ./strips { InstantCount }

pub type Percent = Int where 0 <= it <= 100

// A deviation, as in Strength.
pub type Background = u16 where it >= 1

pub fn exceeds_limit(clipped: u16, instants: InstantCount, limit: Percent) -> Bool {
  claim result == (clipped > instants * limit / 100)

  Int(clipped) * 100 > instants * limit
}

// The few instants that a flush cuts off could have any mean and deviation, so they don't count.
fn is_scrap(instants: InstantCount, is_flushed: Bool) -> Bool { is_flushed and instants <= 32 }

// A frequency's quiet level is its mean in the latest block where it didn't exceed the limit. A
// burst's own mean won't do, since a burst of power lifts it.
pub fn next_quiet_level(
  quiet_level: i16?,
  mean: i16,
  is_bursting: Bool,
  instants: InstantCount,
  is_flushed: Bool,
) -> i16? {
  if is_bursting or is_scrap(instants, is_flushed) { quiet_level } else { mean }
}

// The background falls at once, but at most doubles with each block. So a burst keeps its four bits
// for a while, and a signal that stays strong returns to two.
pub fn next_background(
  background: Background,
  strength: Strength,
  instants: InstantCount,
  is_flushed: Bool,
) -> Background {
  spec deviation = strength.deviation
  spec margin = if instants >= 1024 { 0 } else { 32 * deviation / max(instants - 32, 32) }

  claim min(background, deviation) <= result <= 2 * background
  claim if is_flushed and instants <= 32 {
    result == background
  } else if deviation > background {
    result == min(deviation, 2 * background)
  } else {
    result == max(min(deviation + margin, background), 1)
  }

  if is_scrap(instants, is_flushed) { return background }
  least = with_margin(strength.deviation, instants).clamp(1, background)
  u16(Int(strength.deviation).clamp(least, 2 * Int(background)))
}

// A short block's deviation may be low by chance, and a background that fell to it would make the
// next block's noise look like a burst. So it's allowed a margin, from 3% up to double.
fn with_margin(deviation: u16, instants: InstantCount) -> Int {
  if instants >= 1024 { return deviation }
  counted = max(instants, 64)
  Int(deviation) * counted / (counted - 32)
}

// Puts thresholds at the mean and one deviation to each side, which loses the least of Gaussian
// noise.
pub fn two_bit_scale(strength: Strength, background: Background) -> Scale {
  claim result.depth == :two and result.step <= background and not result.clips(strength.mean)

  // It's never coarser than the signal, and only finer if the background or an i16's range says so.
  claim result.step <= max(strength.deviation, 1)
  claim result.step >= min(min(strength.deviation, background), 16_384)
  claim result.low + 2 * result.step == strength.mean + 1 or result.is_at_an_end()

  step = strength.deviation.clamp(1, background)

  // The mean was rounded down, so this is the first sample that's above it.
  middle = i32(strength.mean) + 1
  scale.fitted(:two, middle - 2 * i32(step), step)
}

// A marked frequency's usual two-bit scale, which no background holds back.
pub fn marked_scale(strength: Strength) -> Scale {
  claim result.depth == :two and result.step == strength.deviation.clamp(1, 16_384)
  claim result.low + 2 * result.step == strength.mean + 1 or result.is_at_an_end()

  two_bit_scale(strength, u16.max_value())
}

// The two-bit scale for a marked frequency whose usual one would exceed the limit. It has the same
// middle, and holds every sample.
pub fn widened_scale(mean: i16, least: i16, greatest: i16) -> Scale {
  require least <= greatest
  claim result.depth == :two
  claim every sample: i16 {
    if least <= sample <= greatest { not result.clips(sample) }
  }

  // With steps that were one smaller, two of them wouldn't reach the farthest sample.
  claim 2 * (result.step - 1) < max(mean + 1 - least, greatest - mean)
  claim result.low + 2 * result.step == mean + 1 or result.is_at_an_end()

  middle = Int(mean) + 1
  step = max(middle - Int(least), Int(greatest) + 1 - middle).ceil_div(2)
  scale.fitted(:two, i32(middle - 2 * step), u32(step))
}

// The four-bit scale for a frequency that exceeded the limit at two bits. It holds every sample.
pub fn burst_scale(quiet_level: i16, least: i16, greatest: i16) -> Scale {
  require least <= greatest
  claim result.depth == :four
  claim every sample: i16 {
    if least <= sample <= greatest { not result.clips(sample) }
  }

  // With steps that were one smaller, fifteen levels would be too few.
  claim 15 * (result.step - 1) <= greatest - least < 15 * result.step
  claim result.low <= least < result.low + result.step
  claim (result.low + result.step / 2 - quiet_level).floor_mod(result.step) == 0
  claim every sample: i16 {
    if least <= sample <= greatest and 2 * (Int(sample) - quiet_level).abs() < result.step {
      result.value_of(result.code_of(sample)) == quiet_level
    }
  }

  // Fifteen levels span the samples, and the spare one lets a level be centered on the quiet.
  // Fitting that in an i16's range would bring the quiet back as a signal of up to half a step.
  step = (Int(greatest) - Int(least) + 1).ceil_div(15)
  quiet_start = Int(quiet_level) - step / 2
  slack = (Int(least) - quiet_start).floor_mod(step)
  Scale { depth: :four, low: i32(Int(least) - slack), step: u16(step) }
}

// The four-bit scale for the other frequencies of that block. Steps of 3/8 of a deviation suit
// Gaussian noise, and one stray spike can't stretch them.
pub fn calm_scale(two_bit: Scale) -> Scale {
  proved require two_bit.depth == :two
  claim result.depth == :four and result.step <= two_bit.step

  // It's the finest that reaches three of the two-bit steps to each side of the same middle.
  claim 8 * (result.step - 1) < 3 * two_bit.step
  claim 8 * result.step >= min(3 * two_bit.step, 32_768)
  claim result.low + 8 * result.step == two_bit.low + 2 * two_bit.step or result.is_at_an_end()

  // The extra bits never cost a sample that two bits would have held.
  claim every sample: i16 {
    if result.clips(sample) { two_bit.clips(sample) }
  }

  middle = Int(two_bit.low) + 2 * Int(two_bit.step)
  step = (3 * Int(two_bit.step)).ceil_div(8)
  scale.fitted(:four, i32(middle - 8 * step), u32(step))
}
