// Cuts a band into rows, and a period into columns. A bin is a row or a column.

must not panic

import ./spans { Span }

pub const most_cells = 1 << 24

pub type BinSize = Int where it >= 1
pub type BinCount = Int where 0 <= it <= most_cells

pub type BadGrid = size_under_one | too_large

BadGrid is Shown {
  fn text(self) -> Text {
    match self {
      :size_under_one => "a row needs at least one frequency, and a column at least one instant"
      :too_large => "a spectrum can't have more than 16,777,216 cells, rows or columns"
    }
  }
}

// How many bins a span has.
pub spec fn count(whole: Span, size: Int) -> Int {
  (whole.end - whole.start).ceil_div(max(size, 1))
}

// Where a bin begins, and the one before it ends.
pub spec fn edge(whole: Span, size: Int, number: Int) -> Int {
  claim Int.min_value() <= result <= Int.max_value()

  min(whole.start + max(number * size, 0), whole.end)
}

pub spec fn bin(whole: Span, size: Int, number: Int) -> Span {
  opaque

  claim if whole.start <= whole.end and size >= 1 {
    whole.start <= result.start <= result.end <= whole.end
  }

  Span { start: edge(whole, size, number), end: edge(whole, size, number + 1) }
}

pub spec fn is_allowed(band: Span, period: Span, row_channels: Int, column_instants: Int) -> Bool {
  (rows, columns) = (count(band, row_channels), count(period, column_instants))
  row_channels >= 1
    and column_instants >= 1
    and rows <= 16_777_216
    and columns <= 16_777_216
    and rows * columns <= 16_777_216
}

// A span that's cut into `count` bins from its start. The last may be smaller than `size`.
pub data Axis { whole: Span, size: BinSize, count: BinCount }
  where whole.start <= whole.end and (count - 1) * size < whole.end - whole.start <= count * size

// A period can be too long for an Int, since it needn't be in the recording.
fn Axis.of(whole: Span, size: BinSize) -> Axis fails BadGrid {
  proved require whole.start <= whole.end
  claim succeeds == (count(whole, size) <= most_cells)
  claim if succeeds {
    result.whole == whole and result.size == size and result.count == count(whole, size)
  }

  bins = BinCount.of((i128(whole.end) - whole.start + size - 1) / size) else fail :too_large
  Axis { whole, size, count: bins }
}

pub fn Axis.bin(self, number: Size) -> Span {
  proved require number < @count
  claim result == bin(@whole, @size, number)
    and @whole.start <= result.start < result.end <= @whole.end
  claim result.start == edge(@whole, @size, number)
    and result.end == edge(@whole, @size, number + 1)

  start = @whole.start + i128(number) * @size
  Span { start: Int(start), end: Int(min(start + @size, i128(@whole.end))) }
}

// Returns the rows and the columns.
pub fn cut(band: Span, period: Span, row_channels: Int, column_instants: Int) -> (Axis, Axis)
    fails BadGrid {
  proved require band.start <= band.end and period.start <= period.end
  claim succeeds == is_allowed(band, period, row_channels, column_instants)
  claim if succeeds {
    result.0.whole == band
      and result.0.size == row_channels
      and result.0.count == count(band, row_channels)
  }

  claim if succeeds {
    result.1.whole == period
      and result.1.size == column_instants
      and result.1.count == count(period, column_instants)
  }

  if row_channels < 1 or column_instants < 1 { fail :size_under_one }
  (rows, columns) = (Axis.of(band, row_channels), Axis.of(period, column_instants))
  if rows.count * columns.count > most_cells { fail :too_large }
  (rows, columns)
}
