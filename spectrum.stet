// Adds up a band and a period in rows and columns.

part of recording

// `cells` has each row in turn. A cell with no samples is none.
pub data Spectrum { rows: Size, columns: Size, cells: List<Cell?> }
  where cells.size == rows * columns

pub fn Spectrum.row(self, number: Size) -> [Cell?] {
  require number < @rows

  @cells[number * @columns..][..@columns]
}

// Returns the totals for rows of `row_channels` frequencies and columns of `column_instants`
// instants. A slice counts, whole, in the column that holds its first instant.
pub fn Recording.spectrum(
  self,
  band: Span,
  period: Span,
  row_channels: Int,
  column_instants: Int,
) -> Spectrum fails Damaged | Unavailable | BadGrid {
  @check(band, period)
  (rows, columns) = grid.cut(band, period, row_channels, column_instants)
  var cells = List<Cell?>()
  cells.reserve_exact(rows.count * columns.count)
  var unpacked = List<i16>()
  for row in 0..rows.count {
    for column in 0..columns.count {
      cells.push(@add_up(rows.part(row), columns.part(column), edit unpacked))
    }
  }

  Spectrum { rows: rows.count, columns: columns.count, cells }
}

// `unpacked` is room to work in. It never holds more than one frequency of one block.
fn Recording.add_up(self, band: Span, period: Span, edit unpacked: List<i16>) -> Cell?
    fails Damaged {
  var total: Cell? = none
  for at in @blocks.partition_point(block => block.end() <= period.start)..@blocks.size {
    block = @blocks[at]
    if block.start() >= period.end { break }
    total = cell.joined(total, block.add_up(band, period, edit unpacked))
  }

  total
}

fn Block.add_up(self, band: Span, period: Span, edit unpacked: List<i16>) -> Cell? fails Damaged {
  (start, end) = (@header.parts_before(period.start), @header.parts_before(period.end))

  // Most of the columns that are narrower than a slice are empty, however wide the band.
  if start == end { return none }
  var total: Cell? = none
  for channel in band.start..band.end {
    own = if @header.slice_instants is none {
      @estimate(channel, start, end, edit unpacked)
    } else {
      @add_slices(channel, start, end)
    }

    total = cell.joined(total, own)
  }

  total
}

// Adds up one frequency's unpacked samples, from number `start` up to `end`.
fn Block.estimate(self, channel: Size, start: Size, end: Size, edit unpacked: List<i16>) -> Cell?
    fails Damaged {
  bytes = @history_bytes(channel)
  label = format.read_label(bytes[..label_size], @header) else fail :bad_scale(@offset)
  unpacked.clear()
  decode.read_values(bytes[label_size..], start, end - start, label.scale, edit unpacked)
  cell.estimated(unpacked)
}

// Adds up one frequency's measurements, from slice number `start` up to `end`.
fn Block.add_slices(self, channel: Size, start: Size, end: Size) -> Cell? fails Damaged {
  size = @header.measurements_size()
  own = @bytes[@header.histories_end() + channel * size..][..size]
  var total: Cell? = none
  for slice in start..end {
    found = measurement.read(own[slice * measurement.size..][..measurement.size])
    count = @header.part_size(slice)
    if not found.is_possible(count) { fail :bad_measurement(@offset) }
    total = cell.joined(total, cell.measured(found, count))
  }

  total
}
