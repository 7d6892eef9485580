// Measures a strip's original samples a slice at a time, while they're still in the core's cache.

must not panic

import ./gather { Gathered }
import ./measurement { Measurement }
import ./strength { Sums, Totals }
import ./strips { InstantCount, Row, lanes }

// Each lane's least and greatest sample so far.
type Extremes { least: Row = [32_767; lanes], greatest: Row = [-32_768; lanes] }

inline fn Extremes.add(edit self, row: Row) {
  for k in 0..lanes {
    @least[k] = min(@least[k], row[k])
    @greatest[k] = max(@greatest[k], row[k])
  }
}

inline fn Extremes.add_all(edit self, rows: [Row]) {
  for row in rows { @add(row) }
}

inline fn add_rows(rows: [Row], edit sums: Sums, edit extremes: Extremes) {
  for pair in 0..rows.size / 2 {
    (first, second) = (rows[2 * pair], rows[2 * pair + 1])
    sums.add_pair(first, second)
    extremes.add(first)
    extremes.add(second)
  }

  if rows.size % 2 == 1 {
    sums.add_one(rows[rows.size - 1])
    extremes.add(rows[rows.size - 1])
  }
}

inline fn measure_slice(
  earlier: Gathered,
  latest: Gathered,
  start: Size,
  end: Size,
) -> (Totals, Extremes) {
  split = earlier.rows().size
  var extremes = Extremes {}

  // The whole block was added up as it was gathered.
  if end - start == split + latest.rows().size {
    extremes.add_all(earlier.rows())
    extremes.add_all(latest.rows())
    return (strength.totals(earlier.sums, latest.sums), extremes)
  }

  var sums = Sums.new()
  add_rows(earlier.rows()[min(start, split)..min(end, split)], edit sums, edit extremes)
  add_rows(latest.rows()[max(start - split, 0)..max(end - split, 0)], edit sums, edit extremes)
  (strength.totals(sums, Sums.new()), extremes)
}

// Adds the measurements of a strip's first `width` frequencies to `output`.
pub simd fn measure_strip(
  earlier: Gathered,
  latest: Gathered,
  slice_instants: InstantCount,
  width: Size,
  edit output: List<u8>,
) {
  proved require width <= lanes, earlier.sums.added.size + latest.sums.added.size <= 0xffff

  instants = earlier.rows().size + latest.rows().size
  slices = instants.ceil_div(slice_instants)
  offset = output.size
  output.grow_by(width * slices * measurement.size, 0)
  edit bytes = output[offset..]
  for slice in 0..slices {
    start = slice * slice_instants
    (totals, extremes) =
      measure_slice(earlier, latest, start, min(start + slice_instants, instants))
    for lane in 0..width {
      measured = Measurement {
        sum: totals.sums[lane],
        squares: Int(totals.squares[lane]),
        least: extremes.least[lane],
        greatest: extremes.greatest[lane],
      }

      measurement.write(
        measured,
        edit bytes[(lane * slices + slice) * measurement.size..][..measurement.size],
      )
    }
  }
}
