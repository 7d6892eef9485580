// A plain version of the package, one sample at a time. It calls none of the package's code, so
// that a slip there can't be in both.

pub data Signal { mean: Int, deviation: Int, least: Int, greatest: Int }

// One frequency's samples.
pub fn history_of(samples: [i16], channels: Int, channel: Int) -> List<Int> {
  List.filled_by(samples.size / channels, instant => Int(samples[instant * channels + channel]))
}

pub fn signal_of(history: [Int]) -> Signal {
  count = history.size
  total = history.sum()

  // Each distance from the mean is multiplied by the count, to keep it whole.
  var squares = i128(0)
  for sample in history {
    squares += i128(sample * count - total) * i128(sample * count - total)
  }

  // The deviation is the least whole number whose square reaches the mean square distance.
  var deviation = 65_535
  for bit in reverse 0..16 {
    smaller = deviation - (1 << bit)
    if i128(smaller * smaller) * i128(count * count * count) >= squares { deviation = smaller }
  }

  Signal {
    mean: (F64(total) / F64(count)).floor().to_int() else panic("a mean is finite"),
    deviation,
    least: history.min() else panic("a history isn't empty"),
    greatest: history.max() else panic("a history isn't empty"),
  }
}

pub data Ladder { bits: Int, low: Int, step: Int }

pub fn code_of(sample: Int, ladder: Ladder) -> Int {
  var code = 0
  for n in 1..1 << ladder.bits {
    if sample >= ladder.low + n * ladder.step { code += 1 }
  }

  code
}

pub fn value_of(code: Int, ladder: Ladder) -> Int {
  max(-32_768, min(ladder.low + code * ladder.step + ladder.step / 2, 32_767))
}

pub fn clipped_count(history: [Int], ladder: Ladder) -> Int {
  end = ladder.low + (1 << ladder.bits) * ladder.step
  history.count(sample => sample < ladder.low or sample >= end)
}

// The bytes of a block whose frequencies have these scales.
pub fn block_bytes(first_instant: Int, samples: [i16], ladders: [Ladder]) -> List<u8> {
  var bytes = copy "SUN1".bytes
  bytes.put_le64(u64(first_instant))
  bytes.put_le32(u32(ladders.size))
  bytes.put_le16(u16(samples.size / ladders.size))
  bytes.push(u8(ladders[0].bits))
  for channel, ladder in ladders {
    history = history_of(samples, ladders.size, channel)
    bytes.put_le16(u16(ladder.low.floor_mod(65_536)))
    bytes.put_le16(u16(ladder.step))
    bytes.put_le16(u16(clipped_count(history, ladder)))
    for instant, sample in history {
      shift = instant * ladder.bits % 8
      if shift == 0 { bytes.push(0) }
      bytes[bytes.size - 1] += u8(code_of(sample, ladder) << shift)
    }
  }

  bytes
}

// Narrows and moves a scale until its levels are all within an i16's range.
fn fit(bits: Int, low: Int, step: Int) -> Ladder {
  span = min(step << bits, 65_536)
  Ladder { bits, low: max(-32_768, min(low, 32_768 - span)), step: span >> bits }
}

fn burst_ladder(signal: Signal, quiet_level: Int) -> Ladder {
  step = (signal.greatest - signal.least + 15) / 15
  steps_to_least = (signal.least - quiet_level + step / 2).floor_div(step)
  low = quiet_level + steps_to_least * step - step / 2
  Ladder { bits: 4, low, step }
}

fn marked_ladder(history: [Int], signal: Signal, limit_percent: Int) -> Ladder {
  var step = max(1, signal.deviation)
  ladder = fit(2, signal.mean + 1 - 2 * step, step)
  if 100 * clipped_count(history, ladder) <= limit_percent * history.size { return ladder }
  while signal.least <= signal.mean - 2 * step or signal.greatest > signal.mean + 2 * step {
    step += 1
  }

  fit(2, signal.mean + 1 - 2 * step, step)
}

fn calm_ladder(two_bit: Ladder) -> Ladder {
  step = (3 * two_bit.step + 7) / 8
  fit(4, two_bit.low + 2 * two_bit.step - 8 * step, step)
}

fn first_background(history: [Int]) -> Int {
  run = max(history.size / 8, 1)
  deviations =
    List.filled_by(history.size / run, n => signal_of(history[n * run..][..run]).deviation)
  max(1, 2 * (deviations.min() else panic("a block has an instant")))
}

fn moved_background(background: Int, deviation: Int, length: Int) -> Int {
  if deviation >= background { return min(deviation, 2 * background) }
  margin = if length >= 1024 {
    0
  } else if length <= 64 {
    deviation
  } else {
    32 * deviation / (length - 32)
  }

  max(1, min(deviation + margin, background))
}

// A whole recording, whose instants count from 0.
pub fn pack(
  samples: [i16],
  channels: Int,
  block_instants: Int,
  limit_percent: Int,
  marked: [Int] = [],
) -> List<u8> {
  lengths = samples.chunks(block_instants * channels).map(block => block.size / channels)
  pack_blocks(samples, channels, lengths, block_instants, limit_percent, 0, marked)
}

// A recording whose blocks have these numbers of instants. Those with fewer than
// `block_instants` were flushed.
pub fn pack_blocks(
  samples: [i16],
  channels: Int,
  lengths: [Int],
  block_instants: Int,
  limit_percent: Int,
  first_instant: Int,
  marked: [Int] = [],
) -> List<u8> {
  var bytes = List<u8>(), backgrounds = List<Int>(), start = 0
  var quiet_levels = Map<Int, Int>()
  for length in lengths {
    block = samples[start * channels..][..length * channels]
    var two_bit = List<Ladder>(), four_bit = List<Ladder>(), is_over_limit = false
    for channel in 0..channels {
      history = history_of(block, channels, channel)
      signal = signal_of(history)
      if start == 0 { backgrounds.push(first_background(history)) }
      if marked.has(channel) {
        ladder = marked_ladder(history, signal, limit_percent)
        two_bit.push(ladder)
        four_bit.push(calm_ladder(ladder))
        continue
      }

      step = max(1, min(signal.deviation, backgrounds[channel]))
      counts = length == block_instants or length > 32
      if counts {
        backgrounds[channel] = moved_background(backgrounds[channel], signal.deviation, length)
      }

      ladder = fit(2, signal.mean + 1 - 2 * step, step)
      two_bit.push(ladder)
      if 100 * clipped_count(history, ladder) > limit_percent * history.size {
        is_over_limit = true
        four_bit.push(burst_ladder(signal, quiet_levels.get(channel) else signal.mean))
      } else {
        four_bit.push(calm_ladder(ladder))
        if counts { quiet_levels[channel] = signal.mean }
      }
    }

    bytes.append(
      block_bytes(first_instant + start, block, if is_over_limit { four_bit } else { two_bit })
    )
    start += length
  }

  bytes
}

// An unmeasured recording of these samples, as it would be with slices of this length.
pub fn measured(recording: [u8], samples: [i16], slice_instants: Int) -> List<u8> {
  var bytes = List<u8>(), rest = recording, later = samples
  while not rest.is_empty() {
    (channels, instants) = (Int(rest.load_le32(12)), Int(rest.load_le16(16)))
    size = 19 + channels * (6 + (instants * rest[18] + 7) / 8)
    bytes.extend("ms")
    bytes.put_le16(u16(slice_instants))
    bytes.extend(rest[4..size])
    for channel in 0..channels {
      history = history_of(later[..channels * instants], channels, channel)
      for slice in history.chunks(slice_instants) {
        put(slice.sum(), 4, edit bytes)
        put(slice.sum(sample => sample * sample), 6, edit bytes)
        put(slice.min() else panic("a slice isn't empty"), 2, edit bytes)
        put(slice.max() else panic("a slice isn't empty"), 2, edit bytes)
      }
    }

    rest = rest[size..]
    later = later[channels * instants..]
  }

  bytes
}

fn put(number: Int, size: Int, edit bytes: List<u8>) {
  for at in 0..size { bytes.push(u8((number >> (8 * at)) & 255)) }
}

pub data Totals { count: Int, sum: i128, squares: i128, least: Int, greatest: Int, estimated: Int }

// A sample, and the instant that decides which column it's in.
pub data Counted { channel: Int, instant: Int, sample: Int, is_estimated: Bool }

// Each sample as a spectrum counts it. The blocks' measurements aren't looked at: `samples` has the
// originals, with none for the gaps.
pub fn counted(recording: [u8], samples: [i16]) -> List<Counted> {
  var all = List<Counted>(), rest = recording
  while not rest.is_empty() {
    (channels, instants) = (Int(rest.load_le32(12)), Int(rest.load_le16(16)))
    (first, bits) = (Int(rest.load_le64(4)), Int(rest[18]))
    length = if rest.starts_with("SUN1") { 0 } else { Int(rest.load_le16(2)) }
    size = 6 + (instants * bits + 7) / 8
    for at in 0..instants {
      for channel in 0..channels {
        all.push(
          if length > 0 {
            sample = samples[all.size]
            Counted { channel, instant: first + at - at % length, sample, is_estimated: false }
          } else {
            sample = stored_value(rest[19 + channel * size..], bits, at)
            Counted { channel, instant: first + at, sample, is_estimated: true }
          }
        )
      }
    }

    slices = if length > 0 { (instants + length - 1) / length } else { 0 }
    rest = rest[19 + channels * (size + 14 * slices)..]
  }

  all
}

fn stored_value(history: [u8], bits: Int, at: Int) -> Int {
  step = Int(history.load_le16(2))
  low = (Int(history.load_le16(0)) + step + 32_767) % 65_536 - step - 32_767
  code = (Int(history[6 + at * bits / 8]) >> (at * bits % 8)) % (1 << bits)
  value_of(code, Ladder { bits, low, step })
}

// The cells of each row in turn. `band` and `period` each have a start, an end and a bin's size.
pub fn spectrum(all: [Counted], band: [Int; 3], period: [Int; 3]) -> List<Totals?> {
  rows = (band[1] - band[0] + band[2] - 1) / band[2]
  columns = (period[1] - period[0] + period[2] - 1) / period[2]
  var cells = List<Totals?>.filled(rows * columns, none)
  for Counted { channel, instant, sample, is_estimated } in all {
    if not (band[0] <= channel < band[1] and period[0] <= instant < period[1]) { continue }
    at = (channel - band[0]) / band[2] * columns + (instant - period[0]) / period[2]
    before = cells[at]
      else Totals { count: 0, sum: 0, squares: 0, least: sample, greatest: sample, estimated: 0 }
    cells[at] = Totals {
      count: before.count + 1,
      sum: before.sum + sample,
      squares: before.squares + sample * sample,
      least: min(before.least, sample),
      greatest: max(before.greatest, sample),
      estimated: before.estimated + Int(is_estimated),
    }
  }

  cells
}
