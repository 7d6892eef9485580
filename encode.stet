// Reduces, transposes and packs a strip's samples in one pass.
//
// The work is done in tiles: a strip's 32 frequencies, for as many instants as fill 16 bytes of
// each history. Codes are packed into 16-bit words while each frequency is still in its own lane,
// so the transposition only has a quarter or an eighth as much to move.

import ./divider
import ./format { Header, Label, label_size }
import ./scale { Scale }
import ./strips { Row, Rows, Words, lanes, tallest_tile }

const words_per_tile = 8
const tile_bytes = 2 * words_per_tile

// Rows that have waited may have left the core's cache, so they're fetched this far ahead.
const lead = 32

type Tile = [Words; words_per_tile]
type HistorySize = Int where label_size < it < 1 << 16

// A strip's scales, and how many samples each has clipped so far.
type Strip {
  low: Row = [0; lanes],
  high: Row = [0; lanes],
  step: Words = [0; lanes],
  // These three are a Divider's fields, and are only set at four bits.
  lift: Words = [0; lanes],
  nudge: Words = [0; lanes],
  reciprocal: Words = [0; lanes],
  clipped: Words = [0; lanes],
}

// How many samples each lane's scale would clip, and its least and greatest ones.
pub data Survey { clipped: Words, least: Row, most: Row }

pub simd fn survey(scales: [Scale], rows: Rows) -> Survey {
  var low: Row = [0; lanes], reach: Words = [0; lanes]
  for lane, chosen in scales {
    low[lane] = chosen.low
    reach[lane] = u16.wrap(chosen.high() -% chosen.low)
  }

  var clipped: Words = [0; lanes], least: Row = [32_767; lanes], most: Row = [-32_768; lanes]
  for part in [rows.earlier, rows.latest] {
    for row in part {
      for k in 0..lanes {
        is_clipped = u16.wrap(row[k] -% low[k]) > reach[k]
        clipped[k] = if is_clipped { clipped[k] +% 1 } else { clipped[k] }
        least[k] = min(least[k], row[k])
        most[k] = max(most[k], row[k])
      }
    }
  }

  Survey { clipped, least, most }
}

// Writes every byte of a strip's histories, and returns how many samples each lane clipped.
pub fn write_strip(header: Header, scales: [Scale], rows: Rows, edit histories: [u8]) -> Words {
  require scales.size <= lanes, scales.all(each => each.depth == header.depth)
  require rows.earlier.size + rows.latest.size == header.instants
  require histories.size == scales.size * header.history_size()

  // The histories were cleared by another core, and are fetched from it while the scales are set
  // up.
  for at in 0..min(histories.size, 32 * 1024) by 64 { histories.prefetch(at) }
  var strip = Strip {}
  for lane, chosen in scales {
    strip.low[lane] = chosen.low
    strip.high[lane] = chosen.high()
    strip.step[lane] = chosen.step
    if chosen.depth is :four {
      by_step = divider.for_step(chosen.step)
      strip.lift[lane] = by_step.lift
      strip.nudge[lane] = by_step.nudge
      strip.reciprocal[lane] = by_step.reciprocal
    }
  }

  size = header.history_size()
  var offset = label_size
  for part in [rows.earlier, rows.latest] {
    match header.depth {
      :two => write_codes<2>(part, edit strip, size, edit histories[offset..])
      :four => write_codes<4>(part, edit strip, size, edit histories[offset..])
    }

    offset += part.size * header.depth.bits / 8
  }

  for lane, chosen in scales {
    label = Label { scale: chosen, clipped: strip.clipped[lane] }
    format.write_label(label, edit histories[lane * size..][..label_size])
  }

  strip.clipped
}

// `histories` starts where the first lane's codes go.
simd fn write_codes<bits>(
  rows: [Row],
  edit strip: Strip,
  history_size: HistorySize,
  edit histories: [u8],
) {
  height = tile_bytes * 8 / bits
  tiles = rows.size / height
  var registers = copy strip
  for index in 0..tiles {
    tile = registers.reduce_tile<bits>(rows[index * height..][..height])
    store_tile(transposed(tile), history_size, edit histories[index * tile_bytes..])
  }

  rest = rows[tiles * height..]
  if not rest.is_empty() {
    // Each lane is padded with its scale's `low`, which has code 0 and isn't clipped.
    var padded = [strip.low; tallest_tile]
    padded[..rest.size].copy_from(rest)
    tile = transposed(registers.reduce_tile<bits>(padded[..height]))
    size = (rest.size * bits).ceil_div(8)
    store_short_tile(tile, size, history_size, edit histories[tiles * tile_bytes..])
  }

  strip.clipped = registers.clipped
}

inline fn Strip.reduce_tile<bits>(edit self, rows: [Row]) -> Tile {
  require rows.size == tile_bytes * 8 / bits

  codes_per_word = 16 / bits
  var tile = [[u16(0); lanes]; words_per_tile]
  for index in 0..words_per_tile {
    var words = [u16(0); lanes]
    for instant in 0..codes_per_word {
      rows.prefetch(index * codes_per_word + instant + lead)
      row = rows[index * codes_per_word + instant]
      if bits == 2 {
        @add_two_bits(row, u16(1) <<% (2 * instant), edit words)
      } else {
        @shift_in_four_bits(row, edit words)
      }
    }

    tile[index] = words
  }

  tile
}

// Adds each lane's code, times `place`, to its word. The middle threshold decides the code's high
// bit, and which of the other two decides its low bit.
inline fn Strip.add_two_bits(edit self, row: Row, place: u16, edit words: Words) {
  for k in 0..lanes {
    step = i16.wrap(@step[k])
    middle = @low[k] +% step +% step
    is_upper = row[k] >= middle
    threshold = if is_upper { middle +% step } else { @low[k] +% step }
    words[k] = if is_upper { words[k] +% 2 *% place } else { words[k] }
    words[k] = if row[k] >= threshold { words[k] +% place } else { words[k] }

    // A sample that's below `low` wraps to a height above the scale's.
    is_clipped = u16.wrap(row[k] -% @low[k]) > u16.wrap(@high[k] -% @low[k])
    @clipped[k] = if is_clipped { @clipped[k] +% 1 } else { @clipped[k] }
  }
}

// Shifts each lane's code into the high end of its word.
inline fn Strip.shift_in_four_bits(edit self, row: Row, edit words: Words) {
  for k in 0..lanes {
    held = min(max(row[k], @low[k]), @high[k])
    @clipped[k] = if held != row[k] { @clipped[k] +% 1 } else { @clipped[k] }
    by_step = divider.Divider { lift: @lift[k], nudge: @nudge[k], reciprocal: @reciprocal[k] }
    words[k] = (words[k] >> 4) | by_step.top_code(u16.wrap(held -% @low[k]))
  }
}

// Transposes each group of eight lanes as an 8 by 8 square. So lane 8 * group + n's words end up in
// row n, in that group's lanes. No word leaves its group, since those shuffles are the cheap ones.
inline fn transposed(tile: Tile) -> Tile { interleaved(interleaved(interleaved(tile))) }

inline fn interleaved(tile: Tile) -> Tile {
  var result = [[u16(0); lanes]; words_per_tile]
  for row in 0..words_per_tile {
    for k in 0..lanes {
      from = k / 8 * 8 + row % 2 * 4 + k % 8 / 2
      result[row][k] = if k % 2 == 0 { tile[row / 2][from] } else { tile[row / 2 + 4][from] }
    }
  }

  result
}

// Adds 16 bytes to the history of each lane that has one.
inline fn store_tile(tile: Tile, history_size: HistorySize, edit histories: [u8]) {
  for group in 0..lanes / 8 {
    for row in 0..words_per_tile {
      at = (8 * group + row) * history_size
      if at + tile_bytes <= histories.size {
        var bytes = [u8(0); tile_bytes]
        for k in 0..words_per_tile { bytes.store_le16(2 * k, tile[row][8 * group + k]) }
        histories[at..at + tile_bytes].copy_from(bytes)
      }
    }
  }
}

// Adds `size` bytes to the history of each lane that has one.
fn store_short_tile(tile: Tile, size: Size, history_size: HistorySize, edit histories: [u8]) {
  for lane in 0..histories.size.ceil_div(history_size) {
    var bytes = [u8(0); tile_bytes]
    for k in 0..words_per_tile { bytes.store_le16(2 * k, tile[lane % 8][lane / 8 * 8 + k]) }
    histories[lane * history_size..][..size].copy_from(bytes[..size])
  }
}
