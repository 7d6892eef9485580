part of meter

spec fn Extremes.are_of(self, rows: [Row]) -> Bool {
  opaque

  every lane in 0..lanes {
    @least[lane] == model.least(column(rows, lane))
      and @greatest[lane] == model.greatest(column(rows, lane))
  }
}

proof fn takes_row(after: Extremes, before: Extremes, rows: [Row], row: Row) {
  require before.are_of(rows)
  require every k in 0..lanes {
    after.least[k] == min(before.least[k], row[k])
      and after.greatest[k] == max(before.greatest[k], row[k])
  }

  claim after.are_of(rows + [row])
}

// Whether these bytes have a lane's measurement of a slice, in its place.
spec fn has_slice(
  bytes: [u8],
  rows: [Row],
  length: InstantCount,
  slices: Int,
  lane: Int,
  slice: Int,
) -> Bool {
  model.piece(bytes, lane * slices + slice, 14)
    == model.measurement(model.slice(column(rows, lane), slice, length))
}

proof fn slices_make_strip(
  bytes: [u8],
  rows: [Row],
  length: InstantCount,
  slices: Int,
  width: Int,
) {
  require width >= 0, slices == rows.size.ceil_div(length), bytes.size == width * slices * 14
  require every lane in 0..width {
    every slice in 0..slices { has_slice(bytes, rows, length, slices, lane, slice) }
  }

  claim every lane in 0..width {
    model.piece(bytes, lane, slices * 14) == model.measurements(column(rows, lane), length)
  } by {
    own = model.piece(bytes, lane, slices * 14)
    prove every slice in 0..slices {
      model.piece(own, slice, 14)
        == model.measurement(model.slice(column(rows, lane), slice, length))
    } by {
      model.piece_of_piece(bytes, lane, slices, slice, 14)
    }

    model.pieces_join(
      own,
      0,
      slices,
      14,
      number => model.measurement(model.slice(column(rows, lane), number, length)),
    )
  }
}
