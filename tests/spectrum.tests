// What a reader finds in a spectrum.

import sunpack { BadGrid, Cell, Damaged, Options, Recording, Span, Unavailable }
import ./helpers { bits_of_blocks, flushed_after, packed, span, unpacked }
import ./plain
import ./signals { alternating }

// Frequency 0's cells.
fn first_row(bytes: [u8], start: Int, end: Int, column_instants: Int) -> List<Cell?> {
  Recording.open(bytes).spectrum(span(0, 1), span(start, end), 1, column_instants).cells
}

fn cell(
  count: Int,
  sum: i128,
  squares: i128,
  least: i16,
  greatest: i16,
  estimated: Int = 0,
) -> Cell? {
  Cell { count, sum, sum_of_squares: squares, least, greatest, estimated }
}

const measuring = Options { slice_instants: 256 }

fn short_burst(options: Options) -> List<u8> {
  samples =
    alternating(1300, 100, -100) + alternating(16, 3000, -3000) + alternating(732, 100, -100)
  packed(samples, 1, options)
}

test "a short burst that's stored clipped has all of its power" {
  bytes = short_burst(measuring)
  expect bits_of_blocks(bytes) == [2, 2] and bytes.size == 674
  var expected = List.filled(8, cell(256, 0, 2_560_000, -100, 100))
  expected[5] = cell(256, 0, 146_400_000, -3000, 3000)
  row = first_row(bytes, 0, 2048, 256)
  expect row == expected
  expect row[5] is some(burst) and burst.mean() == 0.0 and burst.mean_square() == 571_875.0
}

test "an unmeasured recording is estimated from its unpacked samples" {
  bytes = short_burst(Options {})
  expect bytes.size == 562 and unpacked(bytes) == unpacked(short_burst(measuring))
  var expected = List.filled(8, cell(256, -12_544, 3_174_656, -149, 51, 256))
  expected[5] = cell(256, -11_744, 3_336_256, -149, 151, 256)
  expect first_row(bytes, 0, 2048, 256) == expected
}

fn mixed() -> List<u8> {
  short_burst(Options {}) + short_burst(Options { ..measuring, first_instant: 4096 })
}

test "unmeasured blocks, a gap and measured blocks share a spectrum" {
  expect first_row(mixed(), 0, 8192, 2048) == [
    cell(2048, -99_552, 25_558_848, -149, 151, 2048),
    none,
    cell(2048, 0, 164_320_000, -3000, 3000),
    none,
  ]

  expect first_row(mixed(), 0, 1 << 62, 1 << 62)
    == [cell(4096, -99_552, 189_878_848, -3000, 3000, 2048)]
  expect first_row(mixed(), 0, 1 << 62, 1) fails BadGrid.too_large
}

test "a slice counts whole in the column of its first instant, also after a flush" {
  samples = List.filled_by(60, at => i16(100 * (at % 3) + at / 3))
  options = Options { block_instants: 10, slice_instants: 4 }
  bytes = flushed_after([13, 7], samples, 3, options)
  found = Recording.open(bytes).spectrum(span(0, 3), span(1, 20), 2, 6)
  expect found.rows == 2 and found.columns == 4
  expect found.row(0) == [
    cell(8, 444, 44_652, 4, 107),
    cell(10, 600, 61_020, 8, 112),
    cell(14, 924, 96_040, 13, 119),
    none,
  ]
  expect found.row(1) == [
    cell(4, 822, 168_926, 204, 207),
    cell(5, 1050, 220_510, 208, 212),
    cell(7, 1512, 326_620, 213, 219),
    none,
  ]
}

test "the quiet beside a saturating burst has its own power" {
  bytes = packed(alternating(1792, 50, -50) + alternating(256, 32_767, -32_768), 1, measuring)
  expect bits_of_blocks(bytes) == [2, 4]
  expect unpacked(bytes)[0].samples[1024..1792].all(sample => sample == 0)
  expect first_row(bytes, 1024, 2048, 768)
    == [cell(768, 0, 1_920_000, -50, 50), cell(256, -128, 274_869_518_464, -32_768, 32_767)]
}

test "the longest slices of the largest samples overflow nothing" {
  options = Options { block_instants: 65_535, slice_instants: 65_535 }
  expect first_row(packed(List.filled(131_070, i16(-32_768)), 1, options), 0, 131_070, 131_070)
    == [cell(131_070, -4_294_901_760, 140_735_340_871_680, -32_768, -32_768)]
}

test "a measured block can be cut out by its header, and read alone" {
  bytes = short_burst(measuring)
  rest = bytes[sunpack.read_header(bytes).block_size()..]
  expect first_row(rest[..sunpack.read_header(rest).block_size()], 0, 2048, 1024)
    == [none, cell(1024, 0, 154_080_000, -3000, 3000)]
}

test "a damaged measurement fails only the spectra that count it" {
  sound = short_burst(measuring)
  var bytes = copy sound
  bytes.store_le32(337 + 19 + 6 + 256 + 14, 768_001)
  expect first_row(bytes, 0, 1280, 256) == first_row(sound, 0, 1280, 256)
  expect first_row(bytes, 1281, 2048, 256) == first_row(sound, 1281, 2048, 256)
  expect first_row(bytes, 0, 1281, 256) fails Damaged.bad_measurement(337)
  expect unpacked(bytes) == unpacked(sound)
}

test "a damaged measurement doesn't fail another frequency's spectrum" {
  var bytes = packed([1, 2, 3, 4], 2, measuring)
  bytes.store_le16(bytes.size - 2, 1)  // The second frequency's greatest sample.
  opened = Recording.open(bytes)
  expect opened.spectrum(span(0, 1), span(0, 2), 2, 2).cells == [cell(2, 4, 10, 1, 3)]
  expect opened.spectrum(span(0, 2), span(0, 2), 2, 2) fails Damaged.bad_measurement(0)
}

test "a damaged scale or clipping count fails only the spectra that estimate from it" {
  (field, value) = each((2, u16(0)), (4, u16(1025)))
  sound = mixed()
  var bytes = copy sound
  for block in [281, 562] { bytes.store_le16(block + 19 + field, value) }
  expect first_row(bytes, 0, 1024, 256) == first_row(sound, 0, 1024, 256)
  expect first_row(bytes, 2048, 8192, 256) == first_row(sound, 2048, 8192, 256)
  expect first_row(bytes, 1500, 1500, 256) == []
  expect first_row(bytes, 0, 1025, 256) fails Damaged.bad_scale(281)
  expect first_row(bytes, 2047, 8192, 256) fails Damaged.bad_scale(281)
}

test "a bad band, a backward period and a size under 1 are refused" {
  bytes = mixed()
  opened = Recording.open(bytes)
  for band in [span(-1, 1), span(0, 2), span(1, 0)] {
    expect opened.spectrum(band, span(1, 0), 0, 0) fails Unavailable.no_such_band
  }

  expect opened.spectrum(span(0, 1), span(1, 0), 0, 0) fails Unavailable.backward_period
  expect opened.spectrum(span(0, 1), span(0, 1), 0, 1) fails BadGrid.size_under_one
  expect opened.spectrum(span(0, 1), span(0, 1), 1, 0) fails BadGrid.size_under_one
  expect "{BadGrid.too_large}".contains("16,777,216") and "{BadGrid.size_under_one}".contains("one")
}

test "an empty band has no rows, and an empty period no columns" {
  bytes = mixed()
  opened = Recording.open(bytes)
  expect opened.spectrum(span(1, 1), span(0, 9), 1, 2)
    == sunpack.Spectrum { rows: 0, columns: 5, cells: [] }
  expect opened.spectrum(span(0, 1), span(9, 9), 1, 2).row(0) == []
  expect Recording.open([]).spectrum(span(0, 0), span(0, 0), 1, 1).cells == []
}

test "silence isn't empty, and a period may pass both ends of the recording" {
  bytes = packed([0, 0], 1, Options { ..measuring, first_instant: (1 << 62) - 2 })
  expect first_row(bytes, Int.min_value(), Int.max_value(), Int.max_value())
    == [none, cell(2, 0, 0, 0, 0), none]
}

type Length = Int where 1 <= it <= 60
type FewChannels = Int where 1 <= it <= 6

// One packer's share of a recording, which it flushes once partway.
data Session { gap: Length?, block_instants: Length, slice_instants: Length?, flush_at: Length }

const session_instants = 70

fn recorded(sessions: [Session], samples: [i16], channels: Int) -> List<u8> {
  var bytes = List<u8>(), first_instant = 0
  for at, Session { gap, block_instants, slice_instants, flush_at } in sessions {
    first_instant += gap else 0
    own = samples[at * session_instants * channels..][..session_instants * channels]
    options = Options { block_instants, slice_instants, first_instant }
    bytes.append(flushed_after([flush_at, session_instants - flush_at], own, channels, options))
    first_instant += session_instants
  }

  bytes
}

// Three places in a span, in order.
fn places(whole: Span, picks: [u16; 3]) -> List<Int> {
  picks.map(pick => whole.start + pick % (whole.end - whole.start + 1)).sorted()
}

test "a spectrum of any mix of blocks matches the plain version's" (
  seed: Int,
  channels: FewChannels,
  sessions: [Session; 3],
  picks: [[u16; 3]; 2],
  row_channels: FewChannels,
  column_instants: Length,
) {
  samples = signals.varied(seed, channels, 3 * session_instants)
  bytes = recorded(sessions, samples, channels)
  opened = Recording.open(bytes)
  band = places(opened.band(), picks[0])
  period = places(span(-20, opened.period().end + 20), picks[1])
  found = opened.spectrum(
    span(band[0], band[2]),
    span(period[0], period[2]),
    row_channels,
    column_instants,
  )
  expected = plain.spectrum(
    plain.counted(bytes, samples),
    [band[0], band[2], row_channels],
    [period[0], period[2], column_instants],
  )

  expect found.cells == expected.map(each => {
    plain.Totals { count, sum, squares, least, greatest, estimated } = try each
    cell(count, sum, squares, i16(least), i16(greatest), estimated)
  })
}

// This doesn't look at where a sample is counted.
test "cutting a band or a period in two never loses a sample or counts one twice" (
  seed: Int,
  channels: FewChannels,
  sessions: [Session; 3],
  picks: [[u16; 3]; 2],
  column_instants: Length,
) {
  bytes = recorded(sessions, signals.varied(seed, channels, 3 * session_instants), channels)
  opened = Recording.open(bytes)
  (band, period) = (opened.band(), opened.period())
  whole = added_up(opened.spectrum(band, period, channels, period.end).cells)
  expect whole.0 == 3 * session_instants * channels

  (channel, instant) = (places(band, picks[0])[1], places(period, picks[1])[1])
  var cells = List<Cell?>()
  for own_band in [span(0, channel), span(channel, channels)] {
    for own_period in [span(period.start, instant), span(instant, period.end)] {
      cells.append(opened.spectrum(own_band, own_period, 2, column_instants).cells)
    }
  }

  expect added_up(cells) == whole
}

fn added_up(cells: [Cell?]) -> (Int, Int, Int, Int) {
  full = cells.filter_map(each => each)
  (
    full.sum(each => each.count),
    full.sum(each => Int(each.sum)),
    full.sum(each => Int(each.sum_of_squares)),
    full.sum(each => each.estimated),
  )
}
