import ./tests/helpers { span }

fn bins(axis: Axis) -> List<Span> { List.filled_by(axis.count, number => axis.bin(number)) }

test "rows and columns are cut from the start, and the last may be smaller" {
  (rows, columns) = cut(span(2, 6), span(-3, 4), 2, 3)
  expect bins(rows) == [span(2, 4), span(4, 6)]
  expect bins(columns) == [span(-3, 0), span(0, 3), span(3, 4)]
}

test "a period as long as any, and a size as large, overflow nothing" {
  (least, most) = (Int.min_value(), Int.max_value())
  (rows, columns) = cut(span(1, 5), span(least, most), most, most)
  expect bins(rows) == [span(1, 5)]
  expect bins(columns) == [span(least, -1), span(-1, most - 1), span(most - 1, most)]
  expect cut(span(1, 5), span(least, most), 1, 1) fails :too_large
}

test "a size under 1 is refused, even with nothing to cut" {
  size = each(0, -1, Int.min_value())
  expect cut(span(0, 0), span(0, 0), size, 1) fails :size_under_one
  expect cut(span(0, 0), span(0, 0), 1, size) fails :size_under_one
}

test "there may be 16,777,216 cells, rows or columns, and no more" {
  (width, length) = each((4096, 4096), (16_777_216, 0), (0, 16_777_216))
  (rows, columns) = cut(span(0, width), span(0, length), 1, 1)
  expect rows.count == width and columns.count == length
  expect cut(span(0, width + width.sign()), span(0, length + length.sign()), 1, 1) fails :too_large
  expect cut(span(0, 97), span(0, 172_961), 1, 1) fails :too_large  // This is one cell too many.
}
