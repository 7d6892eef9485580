// Compares the built package with the plain version at real sizes. The other tests run vector code
// a lane at a time, and this one runs the processor's own instructions, on several cores.

import sunpack { Options, Packer, Recording }
import ./plain
import ./signals

// Returns how many blocks were stored at four bits.
fn check(samples: [i16], channels: sunpack.ChannelCount, options: Options) -> Int {
  var bytes = plain.pack(
    samples, channels, options.block_instants, options.clip_limit_percent, options.marked_channels,
  )
  if options.slice_instants is some(length) { bytes = plain.measured(bytes, samples, length) }
  for instants in [1, 100, 256, 4096, samples.size] {
    var packer = Packer.new(channels, options), output = List<u8>()
    for buffer in samples.chunks(channels * instants) { packer.push(buffer, edit output) }
    packer.flush(edit output)
    if output != bytes {
      panic(
        "{channels} frequencies, {instants} instants at a time, differ from the plain version's"
      )
    }
  }

  // The period starts partway through a byte.
  recording = Recording.open(bytes)
  period = sunpack.Span { start: 1, end: samples.size / channels }
  for history in recording.unpack(recording.band(), period) {
    for stretch in history.stretches {
      chosen = stretch.scale
      ladder = plain.Ladder { bits: chosen.depth.bits, low: chosen.low, step: chosen.step }
      for instant in max(stretch.period.start, period.start)..stretch.period.end {
        code = plain.code_of(samples[instant * channels + history.channel], ladder)
        if history.samples[instant - period.start] != plain.value_of(code, ladder) {
          panic("frequency {history.channel} of {channels} came back wrong at instant {instant}")
        }
      }
    }
  }

  check_spectrum(bytes, samples)
  recording.headers().count(header => header.depth is :four)
}

fn check_spectrum(bytes: [u8], samples: [i16]) {
  recording = Recording.open(bytes)
  (band, end) = (recording.band(), recording.period().end)
  all = plain.counted(bytes, samples)
  for (rows, columns) in [(3, 101), (band.end, end + 1)] {
    found = recording.spectrum(band, sunpack.Span { start: -1, end }, rows, columns).cells
      .map(each => {
        sunpack.Cell { count, sum, sum_of_squares, least, greatest, estimated } =
          each else return none
        plain.Totals { count, sum, squares: sum_of_squares, least, greatest, estimated }
      })

    if found != plain.spectrum(all, [0, band.end, rows], [-1, end, columns]) {
      panic("the spectrum of {band.end} frequencies differs from the plain version's")
    }
  }
}

// Several cores read this at once, and the failure is still the lowest frequency's.
fn check_damage(samples: [i16], channels: sunpack.ChannelCount) {
  var packer = Packer.new(channels), bytes = List<u8>()
  packer.push(samples, edit bytes)
  header = sunpack.read_header(bytes)
  second_block = header.block_size()
  bytes.store_le16(second_block + sunpack.header_size + 2, 0)
  bytes.store_le16(second_block - header.history_size() + 2, 0)
  recording = Recording.open(bytes)
  _ = recording.unpack(recording.band(), recording.period()) catch sunpack.Damaged(problem) {
    if problem != :bad_scale(second_block) { panic("the wrong scale was reported: {problem}") }
    return
  }

  panic("a damaged scale was accepted")
}

// A reader searches all 17 MB of this block for another, before it reports a cut.
fn check_wide_cut() {
  var packer = Packer.new(65_536), bytes = List<u8>()
  two_instants = List.filled(65_536, i16(100)) + List.filled(65_536, i16(-100))
  for _ in 0..512 { packer.push(two_instants, edit bytes) }
  if bytes.size != 17_170_451 { panic("the wide block has {bytes.size} bytes") }

  start = Clock.monotonic()
  _ = Recording.open(bytes[..bytes.size - 1]) catch problem {
    if problem != :truncated(0) { panic("a cut was reported as: {problem}") }
    if Clock.monotonic() - start >= 1s { panic("a cut took over a second to report") }
    return
  }

  panic("a cut block was accepted")
}

fn multiples(of: Int, end: Int) -> List<Int> { List.filled_by(end.ceil_div(of), n => n * of) }

fn main() {
  // Many frequencies, with a burst in just one of them.
  wide = signals.gaussian(4096, 3 * 1024, (instant, channel) => {
    if channel == 4095 and 1500 <= instant < 1700 { 9000.0 } else { F64(20 + channel % 300) }
  })

  if check(wide, 4096, Options {}) != 1 { panic("only the burst's block should have four bits") }
  check_damage(wide, 4096)
  check_wide_cut()
  for slice_instants in [256, 1024] { _ = check(wide, 4096, Options { slice_instants }) }

  // Transmitters in every section, which are on for up to a third of each block.
  keyed = signals.gaussian(4096, 3 * 1024, (instant, channel) => {
    if channel % 45 == 0 and instant % 1024 < channel / 12 { 5000.0 } else { 100.0 }
  })

  if check(keyed, 4096, Options { marked_channels: multiples(45, 4096) }) != 0 {
    panic("a marked frequency put a block at four bits")
  }

  // The longest block at each depth, and more frequencies than 16 bits can count.
  long = signals.varied(1, 100, 65_535 + 70)
  for limit in [0, 100] {
    _ = check(long, 100, Options { block_instants: 65_535, clip_limit_percent: limit })
  }

  for slice_instants in [1, 65_535] {
    _ = check(long, 100, Options { block_instants: 65_535, slice_instants })
  }

  _ = check(long, 100, Options {
    block_instants: 65_535,
    clip_limit_percent: 0,
    marked_channels: multiples(2, 100),
  })

  widest = signals.varied(2, 70_001, 70)
  _ = check(widest, 70_001, Options {})
  _ = check(widest, 70_001, Options { slice_instants: 33 })
  _ = check(widest, 70_001, Options {
    clip_limit_percent: 1,
    marked_channels: multiples(7, 70_001),
  })

  // Every way to end a strip and a tile.
  for channels in 1..=65 {
    for limit in [10, 100] {
      options = Options { block_instants: 64 + channels, clip_limit_percent: limit }
      samples = signals.varied(channels, channels, 300)
      _ = check(samples, channels, options)
      _ = check(samples, channels, Options { ..options, marked_channels: multiples(3, 99) })
      _ = check(samples, channels, Options {
        ..options,
        slice_instants: 2 * channels - limit / 100,
      })
    }
  }
}
