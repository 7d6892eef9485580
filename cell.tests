test "a cell of unpacked samples, worked by hand" {
  found = estimated([3, -4, 7, 0])
  expect found
    == Cell { count: 4, sum: 6, sum_of_squares: 74, least: -4, greatest: 7, estimated: 4 }
  expect found.mean() == 1.5 and found.mean_square() == 18.5
}

test "two cells join, and an empty one adds nothing" {
  first = measured(Measurement { sum: 11, squares: 61, least: 5, greatest: 6 }, 2)
  expect joined(first, estimated([9]))
    == Cell { count: 3, sum: 20, sum_of_squares: 142, least: 5, greatest: 9, estimated: 1 }
  expect joined(first, none) == first and joined(none, first) == first
  expect joined(none, none) is none
}

test "totals stay exact past 64 bits" {
  var doubled: Cell? = estimated(List.filled(65_535, i16(-32_768)))
  for _ in 0..40 { doubled = joined(doubled, doubled) }
  found = joined(doubled, estimated([1])) else panic("it has samples")
  expect found.count == (65_535 << 40) + 1
  expect "{found.sum}" == "-2361147212637803642879"
  expect "{found.sum_of_squares}" == "77370071863715549769891841"
  expect found.mean() == -32_768.0 and found.mean_square() == F64(1 << 30)
}
