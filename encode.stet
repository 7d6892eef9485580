// Reduces, transposes and packs a block's samples in one pass.
//
// The work is done in tiles: a strip's 32 frequencies, for as many instants as fill 16 bytes of
// each history. Codes are packed into 16-bit words while each frequency is still in its own lane,
// so the transposition only has a quarter or an eighth as much to move.

import ./divider
import ./format { Header, Label, header_size, label_size }
import ./scale { Scale }
import ./strips { Row, lanes }

const words_per_tile = 8
const tile_bytes = 2 * words_per_tile

// A two-bit tile has this many instants, and a four-bit one has half as many.
const tallest_tile = 4 * tile_bytes

type Words = [u16; lanes]
type Tile = [Words; words_per_tile]

// A strip's scales, and how many samples each has clipped so far.
type Strip {
  low: Row = [0; lanes],
  high: Row = [0; lanes],
  step: Words = [0; lanes],
  // These three are a Divider's fields, and are only set at four bits.
  lift: Words = [0; lanes],
  nudge: Words = [0; lanes],
  reciprocal: Words = [0; lanes],
  clipped: Words = [0; lanes],
}

// Writes every byte of a block, and returns how many samples each frequency clipped.
pub fn write_block(header: Header, scales: [Scale], samples: [i16], edit block: [u8]) -> List<u16> {
  require scales.size == header.channels, scales.all(each => each.depth == header.depth)
  require samples.size == header.channels * header.instants, block.size == header.block_size()

  var all_strips = List.filled(scales.size.ceil_div(lanes), Strip {})
  for channel, chosen in scales {
    edit strip = all_strips[channel / lanes]
    strip.low[channel % lanes] = chosen.low
    strip.high[channel % lanes] = chosen.high()
    strip.step[channel % lanes] = chosen.step
    if chosen.depth is :four {
      by_step = divider.for_step(chosen.step)
      strip.lift[channel % lanes] = by_step.lift
      strip.nudge[channel % lanes] = by_step.nudge
      strip.reciprocal[channel % lanes] = by_step.reciprocal
    }
  }

  match header.depth {
    :two => write_codes<2>(header, samples, edit all_strips, edit block[header_size..])
    :four => write_codes<4>(header, samples, edit all_strips, edit block[header_size..])
  }

  format.write_header(header, edit block[..header_size])
  counts = List.filled_by(scales.size, at => all_strips[at / lanes].clipped[at % lanes])
  for channel, chosen in scales {
    at = header_size + channel * header.history_size()
    label = Label { scale: chosen, clipped: counts[channel] }
    format.write_label(label, edit block[at..at + label_size])
  }

  counts
}

simd fn write_codes<bits>(
  header: Header,
  samples: [i16],
  edit all_strips: [Strip],
  edit histories: [u8],
) {
  height = tile_bytes * 8 / bits
  channels = header.channels
  history_size = header.history_size()
  var padded = [i16(0); tallest_tile * lanes]
  for start in 0..header.instants by height {
    offset = label_size + start * bits / 8
    size = min(tile_bytes, history_size - offset)
    for index in 0..all_strips.size {
      edit strip = all_strips[index]
      corner = start * channels + index * lanes

      // The tiles at the end of a block would read past it, so they're reduced from a padded copy.
      is_inside = corner + (height - 1) * channels + lanes <= samples.size
      if not is_inside {
        pad_tile(samples[corner..], channels, strip.low, edit padded)
      }

      source = if is_inside { samples[corner..] } else { padded[..] }
      tile = reduce_tile<bits>(source, if is_inside { channels } else { lanes }, edit strip)

      first = index * lanes * history_size + offset
      store_tile(transposed(tile), size, history_size, edit histories[first..])
    }
  }
}

// Pads each lane with its scale's `low`, which has code 0 and isn't clipped.
fn pad_tile(samples: [i16], stride: Size, low: Row, edit padded: [i16]) {
  for row in 0..tallest_tile {
    edit target = padded[row * lanes..(row + 1) * lanes]
    target.copy_from(low)
    if row * stride < samples.size {
      rest = samples[row * stride..].first_items(lanes)
      target[..rest.size].copy_from(rest)
    }
  }
}

inline fn reduce_tile<bits>(
  samples: [i16],
  stride: strips.ChannelCount,
  edit strip: Strip,
) -> Tile {
  codes_per_word = 16 / bits
  var tile = [[u16(0); lanes]; words_per_tile], registers = copy strip
  for index in 0..words_per_tile {
    var words = [u16(0); lanes]
    for instant in 0..codes_per_word {
      row = strips.load_row(samples, (index * codes_per_word + instant) * stride)
      if bits == 2 {
        registers.add_two_bits(row, u16(1) <<% (2 * instant), edit words)
      } else {
        registers.shift_in_four_bits(row, edit words)
      }
    }

    tile[index] = words
  }

  strip.clipped = registers.clipped
  tile
}

// Adds each lane's code, times `place`, to its word. The middle threshold decides the code's high
// bit, and which of the other two decides its low bit.
inline fn Strip.add_two_bits(edit self, row: Row, place: u16, edit words: Words) {
  for k in 0..lanes {
    step = i16.wrap(@step[k])
    middle = @low[k] +% step +% step
    is_upper = row[k] >= middle
    threshold = if is_upper { middle +% step } else { @low[k] +% step }
    words[k] = if is_upper { words[k] +% 2 *% place } else { words[k] }
    words[k] = if row[k] >= threshold { words[k] +% place } else { words[k] }

    // A sample that's below `low` wraps to a height above the scale's.
    is_clipped = u16.wrap(row[k] -% @low[k]) > u16.wrap(@high[k] -% @low[k])
    @clipped[k] = if is_clipped { @clipped[k] +% 1 } else { @clipped[k] }
  }
}

// Shifts each lane's code into the high end of its word.
inline fn Strip.shift_in_four_bits(edit self, row: Row, edit words: Words) {
  for k in 0..lanes {
    held = min(max(row[k], @low[k]), @high[k])
    @clipped[k] = if held != row[k] { @clipped[k] +% 1 } else { @clipped[k] }
    by_step = divider.Divider { lift: @lift[k], nudge: @nudge[k], reciprocal: @reciprocal[k] }
    words[k] = (words[k] >> 4) | by_step.top_code(u16.wrap(held -% @low[k]))
  }
}

// Transposes each group of eight lanes as an 8 by 8 square. So lane 8 * group + n's words end up in
// row n, in that group's lanes. No word leaves its group, since those shuffles are the cheap ones.
inline fn transposed(tile: Tile) -> Tile { interleaved(interleaved(interleaved(tile))) }

inline fn interleaved(tile: Tile) -> Tile {
  var result = [[u16(0); lanes]; words_per_tile]
  for row in 0..words_per_tile {
    for k in 0..lanes {
      from = k / 8 * 8 + row % 2 * 4 + k % 8 / 2
      result[row][k] = if k % 2 == 0 { tile[row / 2][from] } else { tile[row / 2 + 4][from] }
    }
  }

  result
}

// Adds `size` bytes to the history of each lane that has one.
inline fn store_tile(tile: Tile, size: Size, history_size: Size, edit histories: [u8]) {
  require size <= tile_bytes

  for group in 0..lanes / 8 {
    for row in 0..words_per_tile {
      at = (8 * group + row) * history_size
      if at < histories.size {
        var bytes = [u8(0); tile_bytes]
        for k in 0..words_per_tile { bytes.store_le16(2 * k, tile[row][8 * group + k]) }
        if size == tile_bytes {
          histories[at..at + tile_bytes].copy_from(bytes)
        } else {
          histories[at..at + size].copy_from(bytes[..size])
        }
      }
    }
  }
}
