// Measures a strip's original samples a slice at a time, while they're still in the core's cache.

must not panic

part proofs/meter

import ./gather { WholeStrip }
import ./measurement { Measurement }
import ./model
import ./strength { Sums, Totals }
import ./strips { InstantCount, Row, column, lanes }

// Each lane's least and greatest sample so far.
type Extremes { least: Row = [32_767; lanes], greatest: Row = [-32_768; lanes] }

inline fn Extremes.add(edit self, row: Row, seen: ProofOnly<List<Row>>) {
  proved require @are_of(seen)
  claim @are_of(seen + [row])

  for k in 0..lanes {
    @least[k] = min(@least[k], row[k])
    @greatest[k] = max(@greatest[k], row[k])
  }

  proof takes_row(self, old self, seen, row)
}

inline fn Extremes.add_all(edit self, rows: [Row], seen: ProofOnly<List<Row>>) {
  proved require @are_of(seen)
  claim @are_of(seen + rows)

  for at, row in rows { @add(row, proof_only(seen + rows[..at])) }
}

inline fn add_rows(rows: [Row], edit sums: Sums, edit extremes: Extremes) {
  proved require extremes.are_of(sums.added)
  claim sums.added == old sums.added + rows and extremes.are_of(sums.added)

  for pair in 0..rows.size / 2 {
    (first, second) = (rows[2 * pair], rows[2 * pair + 1])
    extremes.add(first, sums.added)
    extremes.add(second, proof_only(sums.added + [first]))
    sums.add_pair(first, second)
  }

  if rows.size % 2 == 1 {
    extremes.add(rows[rows.size - 1], sums.added)
    sums.add_one(rows[rows.size - 1])
  }
}

inline fn measure_slice(strip: WholeStrip, start: Size, end: Size) -> (Totals, Extremes) {
  spec all = strip.rows().all()

  proved require start < end <= all.size <= 0xffff
  claim result.0.are_of(all[start..end]) and result.1.are_of(all[start..end])

  rows = strip.rows()
  var extremes = Extremes {}

  // The whole block was added up as it was gathered.
  if end - start == rows.earlier.size + rows.latest.size {
    extremes.add_all(rows.earlier, proof_only([]))
    extremes.add_all(rows.latest, proof_only(rows.earlier))
    return (strength.totals(strip.earlier.sums, strip.latest.sums), extremes)
  }

  (earlier, latest) = rows.between(start, end)
  var sums = Sums.new()
  add_rows(earlier, edit sums, edit extremes)
  add_rows(latest, edit sums, edit extremes)
  (strength.totals(sums, Sums.new()), extremes)
}

// Adds the measurements of a strip's first `width` frequencies to `output`.
pub simd fn measure_strip(
  strip: WholeStrip,
  slice_instants: InstantCount,
  width: Size,
  edit output: List<u8>,
) {
  spec rows = strip.rows().all()
  spec each_size = rows.size.ceil_div(slice_instants) * measurement.size

  proved require width <= lanes, rows.size <= 0xffff
  claim (old output).is_prefix_of(output) and output.size == old output.size + width * each_size
  claim every lane in 0..width {
    model.piece(output[old output.size..], lane, each_size)
      == model.measurements(column(rows, lane), slice_instants)
  }

  instants = strip.earlier.rows().size + strip.latest.rows().size
  slices = instants.ceil_div(slice_instants)
  offset = output.size
  output.grow_by(width * slices * measurement.size, 0)
  edit bytes = output[offset..]
  for slice in 0..slices {
    invariant every lane in 0..width {
      every done in 0..slice { has_slice(bytes, rows, slice_instants, slices, lane, done) }
    }

    start = slice * slice_instants
    end = min(start + slice_instants, instants)
    (totals, extremes) = measure_slice(strip, start, end)
    write_slice(totals, extremes, width, slices, slice, edit bytes, proof_only(rows[start..end]))
    prove every lane in 0..width {
      every done in 0..slice + 1 { has_slice(bytes, rows, slice_instants, slices, lane, done) }
    } by {
      prove column(rows[start..end], lane) == model.slice(column(rows, lane), slice, slice_instants)
    }
  }

  proof slices_make_strip(bytes, rows, slice_instants, slices, width)
}

// Writes one slice's measurement among each lane's.
inline fn write_slice(
  totals: Totals,
  extremes: Extremes,
  width: Size,
  slices: Size,
  slice: Size,
  edit bytes: [u8],
  rows: ProofOnly<List<Row>>,
) {
  proved require width <= lanes,
    slice < slices <= 0xffff,
    bytes.size == width * slices * measurement.size
  proved require rows.size <= 0xffff, totals.are_of(rows), extremes.are_of(rows)
  claim bytes.size == old bytes.size
  claim every lane in 0..width {
    model.piece(bytes, lane * slices + slice, 14) == model.measurement(column(rows, lane))
  }

  claim every lane in 0..width {
    every done in 0..slice {
      model.piece(bytes, lane * slices + done, 14)
        == model.piece(old bytes, lane * slices + done, 14)
    }
  }

  for lane in 0..width {
    measured = Measurement {
      sum: totals.sums[lane],
      squares: Int(totals.squares[lane]),
      least: extremes.least[lane],
      greatest: extremes.greatest[lane],
    }

    proof measurement.has_model_bytes(measured, column(rows, lane))
    write_piece(measured, lane * slices + slice, edit bytes)
  }
}

inline fn write_piece(measured: Measurement, number: Size, edit bytes: [u8]) {
  proved require (number + 1) * measurement.size <= bytes.size
  claim bytes.size == old bytes.size and model.piece(bytes, number, 14) == measured.bytes()
  claim every other: Int {
    other == number or model.piece(bytes, other, 14) == model.piece(old bytes, other, 14)
  }

  measurement.write(measured, edit bytes[number * measurement.size..][..measurement.size])
}
