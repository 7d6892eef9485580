// Cuts a band into rows, and a period into columns.

must not panic

import ./recording { Span }

pub const most_cells = 1 << 24

pub type PartSize = Int where it >= 1
pub type PartCount = Int where 0 <= it <= most_cells

pub type BadGrid = size_under_one | too_large

BadGrid is Shown {
  fn text(self) -> Text {
    match self {
      :size_under_one => "a row needs at least one frequency, and a column at least one instant"
      :too_large => "a spectrum can't have more than 16,777,216 cells, rows or columns"
    }
  }
}

// A span that's cut into `count` parts from its start. The last may be smaller than `size`.
pub data Axis { whole: Span, size: PartSize, count: PartCount }
  where whole.start <= whole.end and (count - 1) * size < whole.end - whole.start <= count * size

// A period can be too long for an Int, since it needn't be in the recording.
fn Axis.of(whole: Span, size: PartSize) -> Axis fails BadGrid {
  proved require whole.start <= whole.end

  count = PartCount.of((i128(whole.end) - whole.start + size - 1) / size) else fail :too_large
  Axis { whole, size, count }
}

pub fn Axis.part(self, number: Size) -> Span {
  proved require number < @count

  start = @whole.start + i128(number) * @size
  Span { start: Int(start), end: Int(min(start + @size, i128(@whole.end))) }
}

// Returns the rows and the columns.
pub fn cut(band: Span, period: Span, row_channels: Int, column_instants: Int) -> (Axis, Axis)
    fails BadGrid {
  proved require band.start <= band.end and period.start <= period.end

  if row_channels < 1 or column_instants < 1 { fail :size_under_one }
  (rows, columns) = (Axis.of(band, row_channels), Axis.of(period, column_instants))
  if rows.count * columns.count > most_cells { fail :too_large }
  (rows, columns)
}
