// Adds up a band and a period in rows and columns.

part of recording

// `cells` has each row in turn. A cell with no samples is none.
pub data Spectrum { rows: Size, columns: Size, cells: List<Cell?> }
  where cells.size == rows * columns

pub fn Spectrum.row(self, number: Size) -> [Cell?] {
  require number < @rows
  claim result.size == @columns
    and every column, each in result { each == @cells[number * @columns + column] }

  @cells[number * @columns..][..@columns]
}

// All that a band and a period count.
internal spec fn Recording.tally(self, band: Span, period: Span) -> Tally {
  tally_of(@blocks, band, period)
}

spec fn tally_of(blocks: [Block], band: Span, period: Span) -> Tally {
  last = blocks.last() else return tally.nothing()
  tally_of(blocks[..blocks.size - 1], band, period).plus(last.tally(band.start, band.end, period))
}

// The grains that begin in a period, at the frequencies from `start` up to `end`.
spec fn Block.tally(self, start: Int, end: Int, period: Span) -> Tally {
  decreases end - start

  if end <= start { return tally.nothing() }
  last =
    @grains_tally(end - 1, @header.grains_before(period.start), @header.grains_before(period.end))
  @tally(start, end - 1, period).plus(last)
}

spec fn Block.grains_tally(self, channel: Int, start: Int, end: Int) -> Tally {
  decreases end - start

  if end <= start { return tally.nothing() }
  @grains_tally(channel, start, end - 1).plus(@grain_tally(channel, end - 1))
}

// One unpacked sample, which needs its label, or one slice, which needs only its measurement.
spec fn Block.grain_tally(self, channel: Int, number: Int) -> Tally {
  opaque

  if @header.slice_instants is none {
    label = @label(channel) else return tally.damage()
    return tally.of_unpacked(
      decode.values(@history(channel)[label_size..], label.scale, number, number + 1)
    )
  }

  found = format.measurement_in(@bytes, @header, channel, number)
  found.tally(@header.grain_start(number + 1) - @header.grain_start(number))
}

// Cutting a band or a period in two never loses a sample or counts one twice.
internal proof fn cuts_lose_nothing(
  opened: Recording,
  band: Span,
  period: Span,
  channel: Int,
  instant: Int,
) {
  require band.start <= channel <= band.end, period.start <= instant <= period.end
  claim opened.tally(band, period) == opened.tally(Span { ..band, end: channel }, period)
    .plus(opened.tally(Span { ..band, start: channel }, period))
  claim opened.tally(band, period)
    == opened.tally(band, Span { ..period, end: instant })
      .plus(opened.tally(band, Span { ..period, start: instant }))

  bands_join(opened.blocks, band, channel, period)
  periods_join(opened.blocks, band, period, instant)
}

// In any mix of blocks whose measurements are true, a cell with nothing estimated is true too.
internal proof fn unestimated_is_true(opened: Recording, given: Source, band: Span, period: Span) {
  spec found = opened.tally(band, period)

  require every block in opened.blocks { given.is_measured_in(block.bytes, block.header) }
  require 0 <= band.start <= band.end <= opened.channels, period.start <= period.end
  require found.estimated == 0 and not found.is_damaged

  claim found == given.tally(opened.headers(), band, period)

  blocks_are_true(opened.blocks, given, band, period)
}

// Returns the totals for rows of `row_channels` frequencies and columns of `column_instants`
// instants. A slice counts, whole, in the column that holds its first instant.
pub fn Recording.spectrum(
  self,
  band: Span,
  period: Span,
  row_channels: Int,
  column_instants: Int,
) -> Spectrum fails Damaged | Unavailable | BadGrid {
  // It only fails for a bad request, or if something that it counts is damaged.
  claim succeeds
    == (0 <= band.start <= band.end <= @channels
      and period.start <= period.end
      and grid.is_allowed(band, period, row_channels, column_instants)
      and not @tally(band, period).is_damaged)
  claim if succeeds {
    result.rows == grid.count(band, row_channels)
      and result.columns == grid.count(period, column_instants)
  }

  claim if succeeds {
    every at, each in result.cells {
      cell.tally_of(each) == @tally(
        grid.bin(band, row_channels, at / result.columns),
        grid.bin(period, column_instants, at % result.columns),
      )
    }
  }

  // Whatever their sizes, the cells have the whole between them.
  claim if succeeds { cell.total(result.cells) == @tally(band, period) }
  claim terminates

  @check(band, period)
  (rows, columns) = grid.cut(band, period, row_channels, column_instants)
  var cells = List<Cell?>(), unpacked = List<i16>()
  cells.reserve_exact(rows.count * columns.count)
  proof blocks_add_nothing(@blocks, Span { ..band, end: band.start }, period)
  for row in 0..rows.count {
    invariant cells.size == row * columns.count

    invariant cell.total(cells)
      == @tally(Span { ..band, end: grid.edge(band, row_channels, row) }, period)

    own = rows.bin(row)
    proof bands_join(@blocks, band, own.end, period)
    proof bands_join(@blocks, Span { ..band, end: own.end }, own.start, period)
    @add_row(own, columns, edit cells, edit unpacked)
  }

  Spectrum { rows: rows.count, columns: columns.count, cells }
}

// `unpacked` is room to work in. It never holds more than one frequency of one block.
fn Recording.add_row(
  self,
  band: Span,
  columns: Axis,
  edit cells: List<Cell?>,
  edit unpacked: List<i16>,
) fails Damaged {
  spec period = columns.whole

  proved require 0 <= band.start <= band.end <= @channels
  claim fails == @tally(band, period).is_damaged
  claim if succeeds {
    cells.size == old cells.size + columns.count and (old cells).is_prefix_of(cells)
  }

  claim if succeeds {
    every at in old cells.size..cells.size {
      cell.tally_of(cells[at]) == @tally(band, grid.bin(period, columns.size, at - old cells.size))
    }
  }

  claim if succeeds {
    cell.total(cells) == cell.total(old cells).plus(@tally(band, period))
  }

  proof blocks_add_nothing(@blocks, band, Span { ..period, end: period.start })
  for column in 0..columns.count {
    spec done = Span { ..period, end: grid.edge(period, columns.size, column) }

    invariant not @tally(band, done).is_damaged
      and cell.total(cells) == cell.total(old cells).plus(@tally(band, done))

    own = columns.bin(column)
    proof periods_join(@blocks, band, period, own.end)
    proof periods_join(@blocks, band, Span { ..period, end: own.end }, own.start)
    cells.push(@add_up(band, own, edit unpacked))
  }
}

fn Recording.add_up(self, band: Span, period: Span, edit unpacked: List<i16>) -> Cell?
    fails Damaged {
  proved require 0 <= band.start <= band.end <= @channels, period.start <= period.end
  claim fails == @tally(band, period).is_damaged
  claim if succeeds { cell.tally_of(result) == @tally(band, period) }

  first = @blocks.partition_point(block => block.end() <= period.start)
  proof blocks_add_nothing(@blocks[..first], band, period)
  var total: Cell? = none
  for at in first..@blocks.size {
    invariant cell.tally_of(total) == tally_of(@blocks[..at], band, period)

    // A count fits in an Int, since even a measured block has a byte for every four samples.
    invariant cell.tally_of(total).count <= 4 * offset_after(@blocks, at)

    block = @blocks[at]
    if block.start() >= period.end {
      proof blocks_join(@blocks, at, band, period)
      proof blocks_add_nothing(@blocks[at..], band, period)
      break
    }

    proof blocks_join(@blocks, at + 1, band, period)
    total = cell.joined(total, block.add_up(band, period, edit unpacked))
  }

  total
}

fn Block.add_up(self, band: Span, period: Span, edit unpacked: List<i16>) -> Cell? fails Damaged {
  spec expected = @tally(band.start, band.end, period)

  require 0 <= band.start <= band.end <= @header.channels, period.start <= period.end
  claim fails == expected.is_damaged
  claim if succeeds {
    cell.tally_of(result) == expected and expected.count <= 4 * @bytes.size
  }

  (start, end) = (@header.grains_before(period.start), @header.grains_before(period.end))

  // Most of the columns that are narrower than a slice are empty, however wide the band.
  if start == end {
    proof block_adds_nothing(self, band.start, band.end, period)
    return none
  }

  var total: Cell? = none
  for channel in band.start..band.end {
    invariant cell.tally_of(total).count <= channel * @header.instants

    proof block_bands_join(self, band.start, channel + 1, band.end, period)
    own = if @header.slice_instants is none {
      @estimate(channel, start, end, edit unpacked)
    } else {
      @add_slices(channel, start, end)
    }

    total = cell.joined(total, own)
  }

  prove band.end * @header.instants
    <= @header.channels * @header.instants
    <= 4 * @header.channels * @header.history_size()
  total
}

// Adds up one frequency's unpacked samples, from number `start` up to `end`.
fn Block.estimate(self, channel: Size, start: Size, end: Size, edit unpacked: List<i16>) -> Cell?
    fails Damaged {
  spec expected = @grains_tally(channel, start, end)

  require @header.slice_instants is none,
    channel < @header.channels,
    start < end <= @header.instants
  claim fails == expected.is_damaged
  claim if succeeds {
    cell.tally_of(result) == expected and expected.count <= @header.instants
  }

  proof estimates(self, channel, start, end)
  unpacked.clear()
  _ = @read(channel, start, end - start, edit unpacked)
  cell.estimated(unpacked)
}

// Adds up one frequency's measurements, from slice number `start` up to `end`.
fn Block.add_slices(self, channel: Size, start: Size, end: Size) -> Cell? fails Damaged {
  spec expected = @grains_tally(channel, start, end)

  proved require channel < @header.channels, start < end <= @header.slices()
  claim fails == expected.is_damaged
  claim if succeeds {
    cell.tally_of(result) == expected and expected.count <= @header.instants
  }

  var total: Cell? = none
  for slice in start..end {
    invariant cell.tally_of(total) == @grains_tally(channel, start, slice)
    invariant cell.tally_of(total).count <= @header.grain_start(slice) - @start()

    proof grains_join(self, channel, start, slice + 1, end)
    found = format.read_measurement(@bytes, @header, channel, slice)
    count = @header.grain_size(slice)
    prove @grain_tally(channel, slice) == found.tally(count)
    if not found.is_possible(count) { fail :bad_measurement(@offset) }
    total = cell.joined(total, cell.measured(found, count))
  }

  total
}
