test "a measurement, worked by hand" {
  measured = Measurement { sum: -2, squares: 0x0605_0403_0201, least: -256, greatest: 7 }
  var bytes = [u8(0); size]
  write(measured, edit bytes)
  expect bytes == [0xfe, 0xff, 0xff, 0xff, 1, 2, 3, 4, 5, 6, 0, 0xff, 7, 0]
  expect read(bytes) == measured
}

test "a measurement is damaged just past each of its limits" {
  // Four samples from -5 to 3.
  (sum, squares, is_possible) = each(
    (i32(12), 100, true),
    (i32(13), 100, false),
    (i32(-20), 100, true),
    (i32(-21), 100, false),
    (i32(10), 25, true),
    (i32(10), 24, false),
    (i32(0), 100, true),
    (i32(0), 101, false),
  )

  expect Measurement { sum, squares, least: -5, greatest: 3 }.is_possible(4) == is_possible
}

test "the largest numbers that a measurement can hold overflow nothing" {
  full = Measurement { sum: -32_768 * 65_535, squares: 65_535 << 30, least: -32_768, greatest: 0 }
  expect full.is_possible(65_535)
  expect not Measurement { ..full, squares: (1 << 48) - 1 }.is_possible(65_535)
  expect not Measurement { ..full, squares: full.squares - 1 }.is_possible(65_535)
}
