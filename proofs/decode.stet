part of decode

// A row that was read from its own bytes, in 16-bit sums, has its codes' values.
proof fn row_values(codes: [u8], chosen: Scale, start: Int, own: [u8], ramp: Ramp, row: Row) {
  require start >= 0, start % 4 == 0, (start + lanes) * chosen.depth.bits <= 8 * codes.size
  require own == codes[start * chosen.depth.bits / 8..(start + lanes) * chosen.depth.bits / 8]
  require is_row_of(row, own, chosen.depth, ramp), ramp.follows(chosen)
  claim row[..] == values(codes, chosen, start, start + lanes)
}
