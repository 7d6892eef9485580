import ./tests/helpers { BlockInstants, packed, span }
import ./tests/plain
import ./tests/signals

fn span_within(size: Int, a: u16, b: u16) -> Span {
  span(min(a % (size + 1), b % (size + 1)), max(a % (size + 1), b % (size + 1)))
}

// Three blocks of 35 bytes, with two frequencies for the instants from 100 up to 124.
fn small_recording() -> List<u8> {
  samples = List.filled_by(48, at => i16(at % 2 * 1000 + at / 2 % 2))
  packed(samples, 2, Options { block_instants: 8, clip_limit_percent: 100, first_instant: 100 })
}

test "any band and period comes back, with its scales and clipping counts" (
  seed: Int,
  channels: signals.Channels,
  block_instants: BlockInstants,
  limit: Percent,
  ends: [u16; 4],
) {
  samples = signals.varied(seed, channels, 300)
  bytes = packed(samples, channels, Options { block_instants, clip_limit_percent: limit })
  band = span_within(channels, ends[0], ends[1])
  period = span_within(300, ends[2], ends[3])
  histories = Recording.open(bytes).unpack(band, period)
  expect histories.map(each => each.channel) == List.filled_by(histories.size, n => band.start + n)
  expect histories.size == band.end - band.start

  for history in histories {
    original = plain.history_of(samples, channels, history.channel)
    var expected = List<Int>(), clipped = 0
    for stretch in history.stretches {
      Span { start, end } = stretch.period
      Scale { depth, low, step } = stretch.scale
      ladder = plain.Ladder { bits: depth.bits, low, step }
      expect start < period.end and end > period.start
      expect stretch.clipped == plain.clipped_count(original[start..end], ladder)
      clipped += stretch.clipped
      for sample in original[max(start, period.start)..min(end, period.end)] {
        expected.push(plain.value_of(plain.code_of(sample, ladder), ladder))
      }
    }

    expect expected.size == period.end - period.start
    expect history.samples.map(sample => Int(sample)) == expected
    expect history.clipped == clipped
  }
}

// This doesn't look at how scales are chosen, only at what a reader would lose.
test "no more samples than the limit allows come back over half a step out" (
  seed: Int,
  channels: signals.Channels,
  block_instants: BlockInstants,
  limit: Percent,
) {
  samples = signals.varied(seed, channels, 300)
  bytes = packed(samples, channels, Options { block_instants, clip_limit_percent: limit })
  for history in Recording.open(bytes).unpack(span(0, channels), span(0, 300)) {
    for Stretch { period, scale: chosen, clipped } in history.stretches {
      var far_out = 0
      for instant in period.start..period.end {
        error = Int(history.samples[instant]) - Int(samples[instant * channels + history.channel])
        if 2 * error.abs() > chosen.step { far_out += 1 }
      }

      expect far_out <= clipped
      expect 100 * Int(clipped) <= limit * (period.end - period.start)
    }
  }
}

test "every block decodes on its own" (seed: Int, block_instants: BlockInstants) {
  bytes = packed(signals.varied(seed, 5, 300), 5, Options { block_instants })
  whole = Recording.open(bytes)
  var rest = bytes[..]
  for header in whole.headers() {
    alone = Recording.open(rest[..header.block_size()])
    expect alone.period() == span(header.first_instant, header.end_instant())
    expect alone.unpack(alone.band(), alone.period()) == whole.unpack(span(0, 5), alone.period())
    rest = rest[header.block_size()..]
  }

  expect rest.is_empty()
}

test "a read that's shared among cores matches one frequency at a time" {
  bytes = packed(signals.varied(3, 19, 8300), 19, Options {})
  opened = Recording.open(bytes)
  histories = opened.unpack(span(1, 19), span(3, 8299))
  expect histories.size == 18
  for at, history in histories {
    expect opened.unpack(span(at + 1, at + 2), span(3, 8299)) == [history]
  }
}

test "a shared read reports the lowest frequency's damage" {
  var bytes = packed(signals.varied(3, 16, 8192), 16, Options { block_instants: 4096 })
  header = read_header(bytes)
  second_block = header.block_size()
  bytes.store_le16(second_block + header_size + 2, 0)
  bytes.store_le16(second_block - header.history_size() + 2, 0)
  opened = Recording.open(bytes)
  _ = opened.unpack(opened.band(), opened.period()) catch Damaged(problem) {
    expect problem == :bad_scale(second_block)
    return
  }

  panic("a damaged scale was accepted")
}

test "a band or a period that isn't there is refused" {
  bytes = small_recording()
  whole = Recording.open(bytes)
  expect whole.band() == span(0, 2) and whole.period() == span(100, 124)
  for band in [span(-1, 1), span(0, 3), span(2, 1)] {
    expect whole.unpack(band, whole.period()) fails Unavailable.no_such_band
  }

  expect whole.unpack(span(0, 2), span(101, 100)) fails Unavailable.backward_period
  expect whole.unpack(span(0, 2), span(99, 101)) fails Unavailable.missing(99)
  expect whole.unpack(span(0, 2), span(100, Int.max_value())) fails Unavailable.missing(124)
  expect whole.unpack(span(0, 0), span(Int.min_value(), 1)) fails Unavailable.missing(_)
}

test "a lost block costs only its own instants" {
  bytes = small_recording()
  holed = concat([bytes[..35], bytes[70..]])
  opened = Recording.open(holed)
  expect opened.unpack(span(0, 2), span(100, 124)) fails Unavailable.missing(108)
  expect opened.unpack(span(1, 2), span(106, 108))[0].samples == [1000, 1001]
  expect opened.unpack(span(0, 1), span(116, 119))[0].samples == [0, 1, 0]
}

test "an empty period gives an empty history, even in a gap or outside the recording" {
  samples = signals.alternating(1024, 100, -100)
  bytes = packed(samples) + packed(samples, 1, Options { first_instant: 4096 })
  opened = Recording.open(bytes)
  instant = each(-5, 500, 2000, 1 << 62)
  expect opened.unpack(span(0, 1), span(instant, instant))
    == [History { channel: 0, samples: [], stretches: [], clipped: 0 }]
  expect opened.unpack(span(0, 1), span(2000, 2001)) fails Unavailable.missing(2000)
}

test "an empty recording has no frequencies and no instants" {
  empty = Recording.open([])
  expect empty.band() == span(0, 0) and empty.period() == span(0, 0)
  expect empty.unpack(empty.band(), empty.period()) == []
}

test "a recording that's cut short says where its whole blocks end" {
  bytes = small_recording()
  for size in 1..bytes.size {
    whole_blocks = size / 35 * 35
    if size == whole_blocks { continue }
    _ = Recording.open(bytes[..size]) catch problem {
      expect problem == :truncated(whole_blocks)
      continue
    }

    panic("{size} bytes were accepted")
  }
}

test "a repeated block, or one with other frequencies, is refused" {
  bytes = small_recording()
  repeated = concat([bytes, bytes[70..]])
  wider = concat([bytes, packed([1, 2, 3], 3, Options { first_instant: 124 })])
  expect Recording.open(repeated) fails :out_of_place(105)
  expect Recording.open(wider) fails :out_of_place(105)
}

test "a damaged scale is refused, and the other frequencies can still be read" {
  var bytes = small_recording()
  bytes.store_le16(35 + 19 + 2, 0)
  opened = Recording.open(bytes)
  expect opened.unpack(span(0, 1), span(100, 124)) fails Damaged.bad_scale(35)
  expect opened.unpack(span(1, 2), span(100, 124))[0].samples.size == 24
}

test "headers alone lead to the block that holds an instant" {
  bytes = small_recording()
  var offset = 0, header = read_header(bytes[..header_size])
  while header.end_instant() <= 117 {
    offset += header.block_size()
    header = read_header(bytes[offset..offset + header_size])
  }

  found = Recording.open(bytes[offset..offset + header.block_size()])
  expect found.unpack(span(1, 2), span(117, 118))[0].samples == [1001]
}

test "a failure's message says where the problem is" {
  for problem in [
    Damaged.truncated(35),
    :bad_header(35),
    :bad_scale(35),
    :out_of_place(35),
    :bad_measurement(35),
  ] {
    expect "{problem}".contains("at byte 35")
  }

  expect "{Unavailable.missing(108)}" == "the recording doesn't have instant 108"
  expect "{Refused.partial_instant}" == "the samples end partway through an instant"
}
