// Turns one frequency's packed codes back into samples.

must not panic

import ./scale { Scale }
import ./strips { lanes }

// Fills `samples` with the values of the codes from number `first` on.
pub fn read_values(codes: [u8], first: Size, chosen: Scale, edit samples: [i16]) {
  require (first + samples.size) * chosen.depth.bits <= 8 * codes.size
  tested claim every at, sample in samples {
    sample == chosen.value_of(code_at(codes, first + at, chosen.depth.bits))
  }

  match chosen.depth {
    :two => read_rows<2>(codes, first, chosen, edit samples)
    :four => read_rows<4>(codes, first, chosen, edit samples)
  }
}

inline fn code_at(codes: [u8], index: Size, bits: Int) -> u8 {
  require bits == 2 or bits == 4, index * bits < 8 * codes.size

  (codes[index * bits / 8] >> (index * bits % 8)) & if bits == 2 { 3 } else { 15 }
}

simd fn read_rows<bits>(codes: [u8], first: Size, chosen: Scale, edit samples: [i16]) {
  require bits == chosen.depth.bits, (first + samples.size) * bits <= 8 * codes.size

  // Whole rows start on a byte. The few codes before and after them are read singly.
  rows_start = min((4 - first % 4) % 4, samples.size)
  rows = (samples.size - rows_start) / lanes
  for at in 0..rows_start {
    samples[at] = chosen.value_of(code_at(codes, first + at, bits))
  }

  for row in 0..rows {
    at = rows_start + row * lanes
    from = (first + at) * bits / 8
    read_row<bits>(codes[from..from + lanes * bits / 8], chosen, edit samples[at..at + lanes])
  }

  for at in rows_start + rows * lanes..samples.size {
    samples[at] = chosen.value_of(code_at(codes, first + at, bits))
  }
}

inline fn read_row<bits>(codes: [u8], chosen: Scale, edit samples: [i16]) {
  require codes.size == lanes * bits / 8, samples.size == lanes

  codes_per_word = 16 / bits
  lowest = u16.wrap(chosen.value_of(0))
  var words = [u16(0); 8]
  for k in 0..lanes / codes_per_word { words[k] = codes.load_le16(2 * k) }
  for k in 0..lanes {
    // A multiplication lifts the code to the top, as AVX2 can't shift 16-bit lanes separately.
    lift = u16(1) << (16 - bits - k % codes_per_word * bits)
    code = (words[k / codes_per_word] *% lift) >> (16 - bits)
    samples[k] = i16.wrap(lowest +% code *% chosen.step)
  }
}
