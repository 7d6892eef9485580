// Measures a strip's original samples a slice at a time, while they're still in the core's cache.

must not panic

import ./measurement { Measurement }
import ./strength { Sums }
import ./strips { InstantCount, Row, Rows, lanes }

// What each lane's samples add up to so far, and the least and greatest of them.
type Meter {
  sums: Sums = Sums.new(),
  least: Row = [32_767; lanes],
  greatest: Row = [-32_768; lanes],
}

inline fn Meter.add(edit self, rows: [Row]) {
  for pair in 0..rows.size / 2 {
    (first, second) = (rows[2 * pair], rows[2 * pair + 1])
    @sums.add_pair(first, second)
    widen(edit @least, edit @greatest, first)
    widen(edit @least, edit @greatest, second)
  }

  if rows.size % 2 == 1 {
    @sums.add_one(rows[rows.size - 1])
    widen(edit @least, edit @greatest, rows[rows.size - 1])
  }
}

inline fn widen(edit least: Row, edit greatest: Row, row: Row) {
  for k in 0..lanes {
    least[k] = min(least[k], row[k])
    greatest[k] = max(greatest[k], row[k])
  }
}

// Adds the measurements of a strip's first `width` frequencies to `output`.
pub simd fn measure_strip(
  rows: Rows,
  slice_instants: InstantCount,
  width: Size,
  edit output: List<u8>,
) {
  instants = rows.earlier.size + rows.latest.size
  slices = instants.ceil_div(slice_instants)
  offset = output.size
  output.grow_by(width * slices * measurement.size, 0)
  edit bytes = output[offset..]
  split = rows.earlier.size
  for slice in 0..slices {
    start = slice * slice_instants
    end = min(start + slice_instants, instants)
    var meter = Meter {}
    meter.add(rows.earlier[min(start, split)..min(end, split)])
    meter.add(rows.latest[max(start - split, 0)..max(end - split, 0)])
    for lane in 0..width {
      (sum, squares) = meter.sums.of_lane(lane)
      measured = Measurement {
        sum,
        squares,
        least: meter.least[lane],
        greatest: meter.greatest[lane],
      }

      measurement.write(
        measured,
        edit bytes[(lane * slices + slice) * measurement.size..][..measurement.size],
      )
    }
  }
}
