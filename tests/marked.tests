// What a reader finds when frequencies with known interference are marked.

import sunpack { Cell, Options, Percent, Recording }
import ./helpers { BlockInstants, bits_of_blocks, packed, span, unpacked }
import ./signals { alternating, side_by_side }

fn marking(marked_channels: [Int]) -> Options { Options { marked_channels } }

// A frequency's low, step and clipping count in each block.
fn labels(bytes: [u8], channel: Int) -> List<(Int, Int, Int)> {
  unpacked(bytes)[channel].stretches
    .map(each => (Int(each.scale.low), Int(each.scale.step), Int(each.clipped)))
}

// One frequency of ±100, which is ±3,000 from one even instant up to another.
fn keyed(instants: Int, start: Int, end: Int) -> List<i16> {
  alternating(start, 100, -100)
    + alternating(end - start, 3000, -3000)
    + alternating(instants - end, 100, -100)
}

fn one_keying(options: Options) -> List<u8> {
  packed(side_by_side([alternating(3072, 100, -100), keyed(3072, 1536, 3072)]), 2, options)
}

test "a marked frequency's scale follows its keying, at two bits" {
  bytes = one_keying(marking([1]))
  expect bits_of_blocks(bytes) == [2, 2, 2] and bytes.size == 1629
  expect labels(bytes, 1) == [(-199, 100, 0), (-4245, 2123, 0), (-5999, 3000, 0)]
  expect labels(bytes, 0) == [(-199, 100, 0); 3]
}

test "a keying that isn't marked is still a burst" {
  bytes = one_keying(Options {})
  expect bits_of_blocks(bytes) == [2, 4, 4] and bytes.size == 2653
  expect one_keying(marking([0])) == bytes
}

test "order, repeats and numbers that aren't frequencies make no difference" {
  expect one_keying(marking([2, 1, -1, 1])) == one_keying(marking([1]))
  expect one_keying(marking([Int.min_value(), -31, 33, (1 << 32) + 1, Int.max_value()]))
    == one_keying(Options {})
}

test "another frequency's burst gives a marked one finer steps" {
  bursting = alternating(2560, 100, -100) + alternating(512, 5000, -5000)
  samples = side_by_side([bursting, keyed(3072, 1536, 3072)])
  bytes = packed(samples, 2, marking([1]))
  expect bits_of_blocks(bytes) == [2, 2, 4] and bytes.size == 2141
  expect labels(bytes, 0) == [(-199, 100, 0), (-199, 100, 0), (-5002, 667, 0)]
  expect labels(bytes, 1) == [(-199, 100, 0), (-4245, 2123, 0), (-8999, 1125, 0)]
}

test "a marked frequency is measured like any other" {
  bytes = one_keying(Options { marked_channels: [1], slice_instants: 256 })
  expect bytes.size == 1965
  cells = Recording.open(bytes).spectrum(span(1, 2), span(1024, 2048), 1, 1024).cells
  expect cells.size == 1
    and cells[0] == Cell {
      count: 1024,
      sum: 0,
      sum_of_squares: 4_613_120_000,
      least: -3000,
      greatest: 3000,
      estimated: 0,
    }
}

test "marks apply in every strip, from the first block on" {
  transmitters = [31, 32, 69]
  var histories = List.filled(70, alternating(1024, 100, -100))
  for channel in transmitters { histories[channel] = keyed(1024, 512, 1024) }
  samples = side_by_side(histories)

  all = packed(samples, 70, marking(transmitters))
  expect bits_of_blocks(all) == [2] and all.size == 18_359
  for channel in transmitters { expect labels(all, channel) == [(-4245, 2123, 0)] }

  two = packed(samples, 70, marking([31, 32]))
  expect bits_of_blocks(two) == [4] and labels(two, 69) == [(-3007, 401, 0)]
  for channel in [31, 32] { expect labels(two, channel) == [(-6375, 797, 0)] }
}

// Frequency 0 is on for this many instants of the second block.
fn keyed_for(instants: Int) -> List<i16> { keyed(2048, 1300, 1300 + instants) }

test "a short keying is stored clipped, and counted" {
  bytes = packed(keyed_for(16), 1, marking([0]))
  expect bits_of_blocks(bytes) == [2, 2]
  expect labels(bytes, 0) == [(-199, 100, 0), (-775, 388, 16)]
}

// The limit allows 102 of 1,024. From 256 on, two deviations reach the transmitter.
test "a marked frequency's scale is widened just where it would exceed the limit" {
  (instants, label) = each(
    (102, (-1903, 952, 102)),
    (104, (-3001, 1501, 0)),
    (254, (-3001, 1501, 0)),
    (256, (-3005, 1503, 0)),
  )
  bytes = packed(keyed_for(instants), 1, marking([0]))
  expect bits_of_blocks(bytes) == [2, 2] and labels(bytes, 0)[1] == label
}

test "the finer steps of a widened scale clip nothing either" {
  samples = side_by_side([keyed(1024, 0, 200), keyed(1024, 0, 200)])
  bytes = packed(samples, 2, marking([0]))
  expect bits_of_blocks(bytes) == [4] and labels(bytes, 0) == [(-4503, 563, 0)]
}

test "with no clipping allowed, two bits hold a marked frequency's full-scale spikes" {
  var samples = keyed_for(0)
  samples[7] = 32_767
  samples[8] = -32_768
  bytes = packed(samples, 1, Options { marked_channels: [0], clip_limit_percent: 0 })
  expect bits_of_blocks(bytes) == [2, 2]
  expect labels(bytes, 0) == [(-32_768, 16_384, 0), (-199, 100, 0)]
}

// This doesn't look at how scales are chosen, only at what a reader finds.
test "marked frequencies stay within the limit, and the others are stored as if beside silence" (
  seed: Int,
  channels: signals.Channels,
  block_instants: BlockInstants,
  limit: Percent,
  is_marked: [Bool; 70],
) {
  samples = signals.varied(seed, channels, 300)
  silenced =
    List.filled_by(samples.size, at => if is_marked[at % channels] { i16(0) } else { samples[at] })
  marked_channels = List.filled_by(channels, n => Int(n)).filter(n => is_marked[n])
  options = Options { block_instants, clip_limit_percent: limit, slice_instants: 40 }
  bytes = packed(samples, channels, Options { ..options, marked_channels })
  beside_silence = packed(silenced, channels, options)
  expect bits_of_blocks(bytes) == bits_of_blocks(beside_silence)

  (found, expected, period) = (Recording.open(bytes), Recording.open(beside_silence), span(0, 300))
  for history in found.unpack(found.band(), period) {
    for stretch in history.stretches {
      expect 100 * Int(stretch.clipped) <= limit * (stretch.period.end - stretch.period.start)
    }

    if is_marked[history.channel] { continue }
    band = span(history.channel, history.channel + 1)
    expect expected.unpack(band, period) == [history]
    expect found.spectrum(band, period, 1, 40).cells == expected.spectrum(band, period, 1, 40).cells
  }
}
