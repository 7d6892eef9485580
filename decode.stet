// Turns one frequency's packed codes back into samples.

must not panic

import ./scale { Scale }
import ./strips { Row, lanes }

// A list's room is checked once for this many rows.
const rows_per_batch = 4

// Memory is asked for this many samples before they're written to it.
pub const lead = 8 * lanes

// Adds the values of `count` codes, from number `first` on, to `samples`.
pub fn read_values(codes: [u8], first: Size, count: Size, chosen: Scale, edit samples: List<i16>) {
  require (first + count) * chosen.depth.bits <= 8 * codes.size
  claim samples.size == old samples.size + count
  tested claim samples[..old samples.size] == old samples
  tested claim every at, sample in samples[old samples.size..] {
    sample == chosen.value_of(code_at(codes, first + at, chosen.depth.bits))
  }

  match chosen.depth {
    :two => read_rows<2>(codes, first, count, chosen, edit samples)
    :four => read_rows<4>(codes, first, count, chosen, edit samples)
  }
}

inline fn code_at(codes: [u8], index: Size, bits: Int) -> u8 {
  require bits == 2 or bits == 4, index * bits < 8 * codes.size

  (codes[index * bits / 8] >> (index * bits % 8)) & if bits == 2 { 3 } else { 15 }
}

simd fn read_rows<bits>(
  codes: [u8],
  first: Size,
  count: Size,
  chosen: Scale,
  edit samples: List<i16>,
) {
  require bits == chosen.depth.bits, (first + count) * bits <= 8 * codes.size
  claim samples.size == old samples.size + count

  // Whole rows start on a byte. The few codes before and after them are read singly.
  rows_start = min((4 - first % 4) % 4, count)
  rows = (count - rows_start) / lanes
  for at in 0..rows_start {
    samples.push(chosen.value_of(code_at(codes, first + at, bits)))
  }

  lowest = u16.wrap(chosen.value_of(0))
  row_size = lanes * bits / 8
  packed = codes[(first + rows_start) * bits / 8..][..rows * row_size]
  batches = rows / rows_per_batch
  for index in 0..batches {
    var batch = [i16(0); rows_per_batch * lanes]
    for n in 0..rows_per_batch {
      samples.prefetch(samples.size + lead + n * lanes)
      from = (index * rows_per_batch + n) * row_size
      row = read_row<bits>(packed[from..from + row_size], lowest, chosen.step)
      for k in 0..lanes { batch[n * lanes + k] = row[k] }
    }

    samples.extend(batch)
  }

  for index in batches * rows_per_batch..rows {
    samples.extend(read_row<bits>(packed[index * row_size..][..row_size], lowest, chosen.step))
  }

  for at in rows_start + rows * lanes..count {
    samples.push(chosen.value_of(code_at(codes, first + at, bits)))
  }
}

inline fn read_row<bits>(codes: [u8], lowest: u16, step: u16) -> Row {
  require codes.size == lanes * bits / 8

  codes_per_word = 16 / bits
  var words = [u16(0); 8], row = [i16(0); lanes]
  for k in 0..lanes / codes_per_word { words[k] = codes.load_le16(2 * k) }
  for k in 0..lanes {
    // A multiplication lifts the code to the top, as AVX2 can't shift 16-bit lanes separately.
    lift = u16(1) << (16 - bits - k % codes_per_word * bits)
    code = (words[k / codes_per_word] *% lift) >> (16 - bits)
    row[k] = i16.wrap(lowest +% code *% step)
  }

  row
}
