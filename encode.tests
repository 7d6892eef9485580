import random
import ./scale { Depth }
import ./tests/plain
import ./tests/signals

// The histories start out full of ones, so a byte that isn't written shows. The first half of each
// strip's tiles are its earlier rows.
fn written(scales: [Scale], samples: [i16]) -> (List<u8>, List<u16>) {
  channels = scales.size
  instants = samples.size / channels
  header = Header { first_instant: 7, channels, instants, depth: scales[0].depth }
  var histories = List.filled(channels * header.history_size(), u8(0xff)), counts = List<u16>()
  for index in 0..channels.ceil_div(lanes) {
    all = List.filled_by(
      instants,
      at => strips.load_padded_row(samples, at * channels + index * lanes),
    )
    split = (instants / 2).round_down(tallest_tile)
    rows = Rows { earlier: all[..split], latest: all[split..] }
    own = scales.chunk_up_to(index, lanes)
    clipped = write_strip(
      header,
      own,
      rows,
      edit histories.chunk_up_to(index, lanes * header.history_size()),
    )
    counts.extend(clipped[..own.size])
    found = survey(own, rows)
    for lane in 0..own.size {
      signal = plain.signal_of(plain.history_of(samples, channels, index * lanes + lane))
      expect found.clipped[lane] == clipped[lane]
      expect found.least[lane] == signal.least and found.greatest[lane] == signal.greatest
    }
  }

  (histories, counts)
}

fn expect_plain_block(scales: [Scale], samples: [i16]) {
  (histories, counts) = written(scales, samples)
  ladders =
    scales.map(each => plain.Ladder { bits: each.depth.bits, low: each.low, step: each.step })
  expect histories == plain.block_bytes(7, samples, ladders)[format.header_size..]
  for channel, ladder in ladders {
    history = plain.history_of(samples, scales.size, channel)
    expect counts[channel] == plain.clipped_count(history, ladder)
  }
}

fn any_scales(seed: Int, depth: Depth, channels: Int) -> List<Scale> {
  var rng = random.new(seed)
  List.filled_by(channels, _ => {
    step = rng.between(1, 1 << rng.below(16))
    scale.fitted(depth, i32(-rng.below(depth.levels * step)), u32(step))
  })
}

test "two frequencies, worked by hand" {
  scales = [Scale { depth: :two, low: 0, step: 1 }, Scale { depth: :two, low: -20, step: 10 }]
  (histories, counts) = written(scales, [0, 99, 1, 0, 2, -1, 3, -99, 2, 15])
  expect counts == [0, 2]
  expect histories[..8] == [0, 0, 1, 0, 0, 0, 0b11_10_01_00, 0b10]
  expect histories[8..] == [0xec, 0xff, 10, 0, 2, 0, 0b00_01_10_11, 0b11]
}

test "a block matches the plain version's" (
  seed: Int,
  depth: Depth,
  channels: signals.Channels,
  extra: u8,
) {
  samples = signals.varied(seed, channels, Int(extra) + 1)
  expect_plain_block(any_scales(seed, depth, channels), samples)
}

test "blocks that end at the edges of a tile" {
  channels = each(1, 31, 32, 33, 64)
  instants = each(1, 31, 32, 33, 63, 64, 65, 128)
  samples = signals.varied(instants, channels, instants)
  expect_plain_block(any_scales(channels, each(Depth.all), channels), samples)
}

test "every sample, on the widest scale and on those at each end of the range" {
  depth = each(Depth.all)
  (low, step) = each((-32_768, 16_384), (-32_768, 3), (32_767, 1))
  samples = List.filled_by(65_536, n => i16(n - 32_768))
  expect_plain_block(List.filled(32, scale.fitted(depth, i32(low), u32(step))), samples)
}

test "every sample, on four-bit scales that pass the ends of the range" {
  ends = [(-37_137, 4370), (-32_768, 4370), (-33_883, 2186), (-1093, 2186), (32_767, 1)]
  scales = ends.map(((low, step)) => Scale { depth: :four, low: i32(low), step: u16(step) })

  // The last part ends partway through a byte, so it's padded.
  (first, instants) = each((-32_768, 32_768), (0, 32_768), (-1, 3))
  expect_plain_block(scales, List.filled_by(5 * instants, at => i16(first + at / 5)))
}

test "the longest block can clip every sample" {
  expect_plain_block([Scale { depth: :two, low: 0, step: 1 }], List.filled(65_535, i16(-1)))
}
