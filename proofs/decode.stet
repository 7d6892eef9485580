part of decode

// A row that was read from its own bytes, in sums that wrap, has its codes' values.
proof fn row_values(codes: [u8], chosen: Scale, start: Int, own: [u8], row: Row) {
  require start >= 0, start % 4 == 0, (start + lanes) * chosen.depth.bits <= 8 * codes.size
  require own == codes[start * chosen.depth.bits / 8..(start + lanes) * chosen.depth.bits / 8]
  require is_row_of(row, own, chosen.depth, u16.wrap(chosen.value_of(0)), chosen.step)
  claim row[..] == values(codes, chosen, start, start + lanes)

  prove every k in 0..lanes {
    row[k] == chosen.value_of(format.stored_code(codes, start + k, chosen.depth))
  } by {
    prove format.stored_code(own, k, chosen.depth)
      == format.stored_code(codes, start + k, chosen.depth)
    wrapped_value(chosen, format.stored_code(own, k, chosen.depth))
  }
}

proof fn wrapped_value(chosen: Scale, code: u8) {
  require code < chosen.depth.levels
  claim chosen.value_of(code) == i16.wrap(u16.wrap(chosen.value_of(0)) +% u16(code) *% chosen.step)
}
