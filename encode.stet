// Reduces, transposes and packs a block's samples in one pass.
//
// The work is done in tiles: a strip's 32 frequencies, for as many instants as fill 16 bytes of
// each history. Codes are packed into 16-bit words while each frequency is still in its own lane,
// so the transposition only has a quarter or an eighth as much to move.

import ./format { Header, Label, header_size, label_size }
import ./scale { Scale }
import ./strips { lanes }

const words_per_tile = 8
const tile_bytes = 2 * words_per_tile

// A two-bit tile has this many instants, and a four-bit one has half as many.
const tallest_tile = 4 * tile_bytes

type Words = [u16; lanes]
type Tile = [Words; words_per_tile]

// A strip's scales, and how many samples each has clipped so far.
type Strip {
  low: [i16; lanes] = [0; lanes],
  high: [i16; lanes] = [0; lanes],
  step: Words = [0; lanes],
  clipped: Words = [0; lanes],
}

// Writes every byte of a block, and returns how many samples each frequency clipped.
pub fn write_block(header: Header, scales: [Scale], samples: [i16], edit block: [u8]) -> List<u16> {
  require scales.size == header.channels, scales.all(each => each.depth == header.depth)
  require samples.size == header.channels * header.instants, block.size == header.block_size()

  var all_strips = List.filled(scales.size.ceil_div(lanes), Strip {})
  for channel, chosen in scales {
    edit strip = all_strips[channel / lanes]
    strip.low[channel % lanes] = chosen.low
    strip.high[channel % lanes] = chosen.high()
    strip.step[channel % lanes] = chosen.step
  }

  match header.depth {
    :two => write_codes<2>(header, samples, edit all_strips, edit block[header_size..])
    :four => write_codes<4>(header, samples, edit all_strips, edit block[header_size..])
  }

  format.write_header(header, edit block[..header_size])
  counts = List.filled_by(scales.size, at => all_strips[at / lanes].clipped[at % lanes])
  for channel, chosen in scales {
    at = header_size + channel * header.history_size()
    label = Label { scale: chosen, clipped: counts[channel] }
    format.write_label(label, edit block[at..at + label_size])
  }

  counts
}

simd fn write_codes<bits>(
  header: Header,
  samples: [i16],
  edit all_strips: [Strip],
  edit histories: [u8],
) {
  height = tile_bytes * 8 / bits
  channels = header.channels
  history_size = header.history_size()
  var padded = [i16(0); tallest_tile * lanes]
  for start in 0..header.instants by height {
    offset = label_size + start * bits / 8
    size = min(tile_bytes, history_size - offset)
    for index in 0..all_strips.size {
      edit strip = all_strips[index]
      corner = start * channels + index * lanes

      // The tiles at the end of a block would read past it, so they're reduced from a padded copy.
      is_inside = corner + (height - 1) * channels + lanes <= samples.size
      if not is_inside {
        pad_tile(samples[corner..], channels, strip.low, edit padded)
      }

      source = if is_inside { samples[corner..] } else { padded[..] }
      tile = reduce_tile<bits>(source, if is_inside { channels } else { lanes }, edit strip)

      first = index * lanes * history_size + offset
      store_tile(transposed(tile), size, history_size, edit histories[first..])
    }
  }
}

// Pads each lane with its scale's `low`, which has code 0 and isn't clipped.
fn pad_tile(samples: [i16], stride: Size, low: strips.Row, edit padded: [i16]) {
  for row in 0..tallest_tile {
    edit target = padded[row * lanes..(row + 1) * lanes]
    target.copy_from(low)
    if row * stride < samples.size {
      rest = samples[row * stride..].first_items(lanes)
      target[..rest.size].copy_from(rest)
    }
  }
}

inline fn reduce_tile<bits>(
  samples: [i16],
  stride: strips.ChannelCount,
  edit strip: Strip,
) -> Tile {
  codes_per_word = 16 / bits
  var tile = [[u16(0); lanes]; words_per_tile], registers = copy strip
  for index in 0..words_per_tile {
    // The last instant goes in first, so that it's shifted up to the highest bits.
    var words = [u16(0); lanes]
    for instant in reverse 0..codes_per_word {
      row = strips.load_row(samples, (index * codes_per_word + instant) * stride)
      registers.shift_in<bits>(row, edit words)
    }

    tile[index] = words
  }

  strip.clipped = registers.clipped
  tile
}

// Shifts each lane's code into the low end of its word. A code is the sample's height above `low`
// divided by the step, and long division finds it a bit at a time.
inline fn Strip.shift_in<bits>(edit self, row: strips.Row, edit words: Words) {
  var rest = [u16(0); lanes]
  for k in 0..lanes {
    held = min(max(row[k], @low[k]), @high[k])
    @clipped[k] = @clipped[k] +% if held != row[k] { 1 } else { 0 }
    rest[k] = u16.wrap(held -% @low[k])
  }

  for bit in reverse 0..bits {
    for k in 0..lanes {
      part = @step[k] <<% bit
      words[k] = words[k] +% words[k] +% if rest[k] >= part { 1 } else { 0 }

      // If the part doesn't fit, the difference wraps to a larger number, and `rest` stays.
      rest[k] = min(rest[k], rest[k] -% part)
    }
  }
}

// Transposes each group of eight lanes as an 8 by 8 square. So lane 8 * group + n's words end up in
// row n, in that group's lanes. No word leaves its group, since those shuffles are the cheap ones.
inline fn transposed(tile: Tile) -> Tile { interleaved(interleaved(interleaved(tile))) }

inline fn interleaved(tile: Tile) -> Tile {
  var result = [[u16(0); lanes]; words_per_tile]
  for row in 0..words_per_tile {
    for k in 0..lanes {
      from = k / 8 * 8 + row % 2 * 4 + k % 8 / 2
      result[row][k] = if k % 2 == 0 { tile[row / 2][from] } else { tile[row / 2 + 4][from] }
    }
  }

  result
}

// Adds `size` bytes to the history of each lane that has one.
inline fn store_tile(tile: Tile, size: Size, history_size: Size, edit histories: [u8]) {
  require size <= tile_bytes

  for group in 0..lanes / 8 {
    for row in 0..words_per_tile {
      at = (8 * group + row) * history_size
      if at < histories.size {
        var bytes = [u8(0); tile_bytes]
        for k in 0..words_per_tile { bytes.store_le16(2 * k, tile[row][8 * group + k]) }
        if size == tile_bytes {
          histories[at..at + tile_bytes].copy_from(bytes)
        } else {
          histories[at..at + size].copy_from(bytes[..size])
        }
      }
    }
  }
}
