// Turns one frequency's packed codes back into samples.

must not panic

part proofs/decode

import ./format
import ./scale { Depth, Scale }
import ./strips { Row, lanes }

// A list's room is checked once for this many rows.
const rows_per_batch = 4

// Memory is asked for this many samples before they're written to it.
pub const lead = 8 * lanes

// How `read_rows` adds up a value. These are numbers so that it's compiled once for each.
const wrapping = 0
const saturating = 1

// The samples that the codes from number `start` up to `end` stand for.
pub spec fn values(codes: [u8], chosen: Scale, start: Int, end: Int) -> [i16] {
  range_list(start, end).map(at => chosen.value_of(format.stored_code(codes, at, chosen.depth)))
}

// Adds the values of `count` codes, from number `first` on, to `samples`.
pub fn read_values(codes: [u8], first: Size, count: Size, chosen: Scale, edit samples: List<i16>) {
  require (first + count) * chosen.depth.bits <= 8 * codes.size
  claim samples.size == old samples.size + count
  claim samples == old samples + values(codes, chosen, first, first + count)

  // Saturating is slower, so it's only done for a scale that passes an end of the range.
  match chosen.depth {
    :two => read_rows<2, wrapping>(codes, first, count, chosen, edit samples)
    :four if chosen.is_within_range() =>
      read_rows<4, wrapping>(codes, first, count, chosen, edit samples)
    :four => read_rows<4, saturating>(codes, first, count, chosen, edit samples)
  }
}

// A scale as 16-bit lanes use it. `first` and `second` are the values of codes 0 and 1.
type Ramp { first: i16, second: i16, step: u16, saturates: Bool }

inline fn Ramp.of(chosen: Scale, saturates: Bool) -> Ramp {
  proved require saturates or chosen.is_within_range()
  claim result.follows(chosen)

  Ramp { first: chosen.value_of(0), second: chosen.value_of(1), step: chosen.step, saturates }
}

spec fn Ramp.follows(self, chosen: Scale) -> Bool {
  every code in 0..chosen.depth.levels { @value_of(u16(code)) == chosen.value_of(u8(code)) }
}

inline fn Ramp.value_of(self, code: u16) -> i16 {
  if not @saturates { return @first +% i16.wrap(code *% @step) }

  // Only code 0's middle can be under the range, so the others need only stop at its top.
  rise = min((code -% 1) *% @step, u16.wrap(32_767 -% @second))
  if code == 0 { @first } else { @second +% i16.wrap(rise) }
}

inline fn code_at(codes: [u8], index: Size, bits: Int) -> u8 {
  require bits == 2 or bits == 4, index * bits < 8 * codes.size
  claim result == format.stored_code(codes, index, format.depth_of(bits))

  (codes[index * bits / 8] >> (index * bits % 8)) & if bits == 2 { 3 } else { 15 }
}

simd fn read_rows<bits, sums>(
  codes: [u8],
  first: Size,
  count: Size,
  chosen: Scale,
  edit samples: List<i16>,
) {
  require bits == chosen.depth.bits, (first + count) * bits <= 8 * codes.size
  proved require sums == saturating or chosen.is_within_range()
  claim samples.size == old samples.size + count
  claim samples == old samples + values(codes, chosen, first, first + count)

  // Whole rows start on a byte. The few codes before and after them are read singly.
  rows_start = min((4 - first % 4) % 4, count)
  rows = (count - rows_start) / lanes
  for at in 0..rows_start {
    invariant samples == old samples + values(codes, chosen, first, first + at)

    samples.push(chosen.value_of(code_at(codes, first + at, bits)))
  }

  ramp = Ramp.of(chosen, sums == saturating)
  row_size = lanes * bits / 8
  packed = codes[(first + rows_start) * bits / 8..][..rows * row_size]
  spec start = first + rows_start
  batches = rows / rows_per_batch
  for index in 0..batches {
    invariant samples
      == old samples + values(codes, chosen, first, start + index * rows_per_batch * lanes)

    spec batch_start = start + index * rows_per_batch * lanes
    var batch = [i16(0); rows_per_batch * lanes]
    for n in 0..rows_per_batch {
      invariant every k in 0..n * lanes {
        batch[k] == chosen.value_of(format.stored_code(codes, batch_start + k, chosen.depth))
      }

      samples.prefetch(samples.size + lead + n * lanes)
      from = (index * rows_per_batch + n) * row_size
      row = read_row<bits>(packed[from..from + row_size], ramp)
      prove row[..]
          == values(codes, chosen, batch_start + n * lanes, batch_start + (n + 1) * lanes) by {
        row_values(codes, chosen, batch_start + n * lanes, packed[from..from + row_size], ramp, row)
      }

      for k in 0..lanes { batch[n * lanes + k] = row[k] }
    }

    samples.extend(batch)
  }

  for index in batches * rows_per_batch..rows {
    invariant samples == old samples + values(codes, chosen, first, start + index * lanes)

    own = packed[index * row_size..][..row_size]
    row = read_row<bits>(own, ramp)
    proof row_values(codes, chosen, start + index * lanes, own, ramp, row)
    samples.extend(row)
  }

  for at in rows_start + rows * lanes..count {
    invariant samples == old samples + values(codes, chosen, first, first + at)

    samples.push(chosen.value_of(code_at(codes, first + at, bits)))
  }
}

inline fn read_row<bits>(codes: [u8], ramp: Ramp) -> Row {
  require codes.size == lanes * bits / 8
  claim is_row_of(result, codes, format.depth_of(bits), ramp)

  codes_per_word = 16 / bits
  var words = [u16(0); 8], row = [i16(0); lanes]
  for k in 0..lanes / codes_per_word { words[k] = codes.load_le16(2 * k) }
  for k in 0..lanes {
    // A multiplication lifts the code to the top, as AVX2 can't shift 16-bit lanes separately.
    lift = u16(1) << (16 - bits - k % codes_per_word * bits)
    code = (words[k / codes_per_word] *% lift) >> (16 - bits)
    prove code == format.stored_code(codes, k, format.depth_of(bits))
    row[k] = ramp.value_of(code)
  }

  row
}

spec fn is_row_of(row: Row, codes: [u8], depth: Depth, ramp: Ramp) -> Bool {
  every k in 0..lanes { row[k] == ramp.value_of(format.stored_code(codes, k, depth)) }
}
