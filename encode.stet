// Reduces, transposes and packs a strip's samples in one pass.
//
// The work is done in tiles: a strip's 32 frequencies, for as many instants as fill 16 bytes of
// each history. Codes are packed into 16-bit words while each frequency is still in its own lane,
// so the transposition only has a quarter or an eighth as much to move.

must not panic

part proofs/encode

import ./divider
import ./format { Header, Label, label_size }
import ./model
import ./scale { Scale }
import ./strips { Row, Rows, Words, column, lanes, tallest_tile }

const words_per_tile = 8
const tile_bytes = 2 * words_per_tile

// Rows that have waited may have left the core's cache, so they're fetched this far ahead.
const lead = 96

// Asks for a strip's first rows, which its own loop is too late to fetch ahead.
pub fn prefetch_start(rows: [Row]) {
  for at in 0..min(lead, rows.size) { rows.prefetch(at) }
}

type Tile = [Words; words_per_tile]
type HistorySize = Int where label_size < it < 1 << 16

// A strip's scales, and how many samples each has clipped so far.
type Strip {
  // The lowest and highest samples that aren't clipped.
  low: Row = [0; lanes],
  high: Row = [0; lanes],
  step: Words = [0; lanes],
  // These four are only set at four bits. The last three are a Divider's fields.
  lowest_top: Row = [0; lanes],
  lift: Words = [0; lanes],
  nudge: Words = [0; lanes],
  reciprocal: Words = [0; lanes],
  clipped: Words = [0; lanes],
  scales: ProofOnly<List<Scale>>,
}

// How many samples each lane's scale would clip, and its least and greatest ones.
pub data Survey { clipped: Words, least: Row, greatest: Row }

pub spec fn Survey.describes(self, lane: Int, chosen: Scale, samples: [i16]) -> Bool {
  opaque

  0 <= lane < lanes
    and @clipped[lane] == model.clipped(chosen, samples)
    and @least[lane] == model.least(samples)
    and @greatest[lane] == model.greatest(samples)
}

pub simd fn survey(scales: [Scale], rows: Rows) -> Survey {
  require scales.size <= lanes, rows.earlier.size + rows.latest.size <= 0xffff
  claim every lane, chosen in scales { result.describes(lane, chosen, column(rows.all(), lane)) }

  var low: Row = [0; lanes], reach: Words = [0; lanes]
  for lane, chosen in scales {
    low[lane] = chosen.lowest()
    reach[lane] = u16.wrap(chosen.high() -% chosen.lowest())
  }

  var clipped: Words = [0; lanes], least: Row = [32_767; lanes], greatest: Row = [-32_768; lanes]
  spec var seen = List<Row>()
  for number, part in [rows.earlier, rows.latest] {
    invariant seen == first_parts(rows, number)

    for row in part {
      spec before = Survey { clipped, least, greatest }
      for k in 0..lanes {
        is_clipped = u16.wrap(row[k] -% low[k]) > reach[k]
        clipped[k] = if is_clipped { clipped[k] +% 1 } else { clipped[k] }
        least[k] = min(least[k], row[k])
        greatest[k] = max(greatest[k], row[k])
      }

      proof survey_row(before, Survey { clipped, least, greatest }, scales, seen, row)
      spec seen = seen + [row]
    }
  }

  Survey { clipped, least, greatest }
}

// Writes every byte of a strip's histories, and returns how many samples each lane clipped.
pub fn write_strip(header: Header, scales: [Scale], rows: Rows, edit histories: [u8]) -> Words {
  require 1 <= scales.size <= lanes
  require rows.earlier.size + rows.latest.size == header.instants
  require histories.size == scales.size * header.history_size()
  proved require every chosen in scales { chosen.depth == header.depth }
  claim histories.size == old histories.size
  claim every lane, chosen in scales {
    result[lane] == model.clipped(chosen, column(rows.all(), lane))
      and model.piece(histories, lane, header.history_size())
        == model.history(chosen, column(rows.all(), lane))
  }

  // The histories were cleared by another core, and are fetched from it while the scales are set
  // up.
  for at in 0..min(histories.size, 32 * 1024) by 64 { histories.prefetch(at) }
  var strip = Strip { scales: proof_only(scales) }
  for lane, chosen in scales {
    invariant strip.scales == scales and every done in 0..lane { strip.is_set(done, scales[done]) }

    strip.low[lane] = chosen.lowest()
    strip.high[lane] = chosen.high()
    strip.step[lane] = chosen.step
    if chosen.depth is :four {
      by_step = divider.for_step(chosen.step)
      strip.lowest_top[lane] = chosen.lowest_top()
      strip.lift[lane] = by_step.lift
      strip.nudge[lane] = by_step.nudge
      strip.reciprocal[lane] = by_step.reciprocal
    }
  }

  size = header.history_size()
  var offset = label_size
  spec blank = strip
  proof no_codes(histories[label_size..], size, blank)
  for number, part in [rows.earlier, rows.latest] {
    invariant offset == label_size + first_parts(rows, number).size * header.depth.bits / 8
    invariant strip.has_counted(blank, first_parts(rows, number))

    spec before = histories
    spec counted = strip
    match header.depth {
      :two => write_codes<2>(part, edit strip, size, edit histories[offset..])
      :four => write_codes<4>(part, edit strip, size, edit histories[offset..])
    }

    proof counts_more(strip, counted, blank, first_parts(rows, number), part)
    proof more_codes(
      histories[label_size..],
      before[label_size..],
      (old histories)[label_size..],
      size,
      scales,
      first_parts(rows, number),
      part,
      header.depth.bits,
    )
    offset += part.size * header.depth.bits / 8
  }

  prove every lane, chosen in scales {
    strip.clipped[lane] == model.clipped(chosen, column(rows.all(), lane))
  }

  prove every lane, chosen in scales {
    has_lane(histories, lane, size, chosen, rows.all(), false)
  } by {
    lane_codes(histories, old histories, size, scales, rows.all(), lane)
  }

  for lane, chosen in scales {
    invariant every other in 0..scales.size {
      has_lane(histories, other, size, scales[other], rows.all(), other < lane)
    }

    spec before = histories
    label = Label { scale: chosen, clipped: strip.clipped[lane] }
    format.write_label(label, edit histories[lane * size..][..label_size])
    prove has_lane(histories, lane, size, chosen, rows.all(), true) by {
      labels_lane(histories, before, lane, size, chosen, rows.all())
    }

    prove every other in 0..scales.size {
      if other != lane {
        model.piece(histories, other, size) == model.piece(before, other, size)
      }
    } by {
      keeps_piece(histories, before, lane, other, size)
    }
  }

  strip.clipped
}

// `histories` starts where the first lane's codes go.
simd fn write_codes<bits>(
  rows: [Row],
  edit strip: Strip,
  history_size: HistorySize,
  edit histories: [u8],
) {
  proved require strip.is_ready(bits)
  proved require has_room(
    histories.size,
    history_size,
    strip.scales.size,
    (rows.size * bits + 7) / 8,
  )
  claim strip.has_counted(old strip, rows)
  claim has_codes(histories, old histories, history_size, old strip.scales, rows)

  height = tile_bytes * 8 / bits
  tiles = rows.size / height
  var registers = copy strip
  spec scales = strip.scales
  for index in 0..tiles {
    // The tiles so far are stored and counted.
    invariant has_codes(histories, old histories, history_size, scales, rows[..index * height])
    invariant registers.has_counted(strip, rows[..index * height])

    spec before = histories
    spec counted = registers
    spec done = rows[..index * height]
    own = rows[index * height..][..height]
    tile = registers.reduce_tile<bits>(own)
    store_tile(transposed(tile), history_size, edit histories[index * tile_bytes..])
    proof tile_codes(
      histories[index * tile_bytes..],
      before[index * tile_bytes..],
      history_size,
      tile,
      transposed(tile),
      scales,
      own,
      bits,
      lanes,
    )
    proof more_codes(histories, before, old histories, history_size, scales, done, own, bits)
    proof counts_more(registers, counted, strip, done, own)
  }

  rest = rows[tiles * height..]
  if not rest.is_empty() {
    // Each lane is padded with the lowest sample that it doesn't clip, which has code 0.
    var padded = [strip.low; tallest_tile]
    padded[..rest.size].copy_from(rest)
    spec before = histories
    spec counted = registers
    spec done = rows[..tiles * height]
    tile = registers.reduce_tile<bits>(padded[..height])
    size = (rest.size * bits).ceil_div(8)
    store_short_tile(transposed(tile), size, history_size, edit histories[tiles * tile_bytes..])
    proof padding_is_blank(registers, counted, tile, rest, padded[..height], bits)
    proof tile_codes(
      histories[tiles * tile_bytes..],
      before[tiles * tile_bytes..],
      history_size,
      tile,
      transposed(tile),
      scales,
      rest,
      bits,
      scales.size,
    )
    proof more_codes(histories, before, old histories, history_size, scales, done, rest, bits)
  }

  strip.clipped = registers.clipped
}

inline fn Strip.reduce_tile<bits>(edit self, rows: [Row]) -> Tile {
  require rows.size == tile_bytes * 8 / bits
  proved require @is_ready(bits)
  claim @has_counted(old self, rows) and is_tile_of(result, old @scales, rows)

  codes_per_word = 16 / bits
  var tile = [[u16(0); lanes]; words_per_tile]
  for index in 0..words_per_tile {
    var words = [u16(0); lanes]
    for instant in 0..codes_per_word {
      // Each lane's word has its codes for the instants so far.
      invariant are_words(words, old @scales, rows, index * codes_per_word, instant)

      spec counted = self
      spec before = words
      rows.prefetch(index * codes_per_word + instant + lead)
      row = rows[index * codes_per_word + instant]
      if bits == 2 {
        @add_two_bits(row, u16(1) <<% (2 * instant), edit words)
      } else {
        @shift_in_four_bits(row, edit words)
      }

      proof next_words(words, before, old @scales, rows, index * codes_per_word, instant, bits)
      proof counts_more(self, counted, old self, rows[..index * codes_per_word + instant], [row])
    }

    tile[index] = words
  }

  proof words_make_tile(tile, old @scales, rows, bits)
  tile
}

// Adds each lane's code, times `place`, to its word. The middle threshold decides the code's high
// bit, and which of the other two decides its low bit.
inline fn Strip.add_two_bits(edit self, row: Row, place: u16, edit words: Words) {
  proved require @is_ready(2)
  claim @has_counted(old self, [row])
  claim every lane, chosen in old @scales {
    words[lane] == with_code((old words)[lane], chosen.code_of(row[lane]), place)
  }

  for k in 0..lanes {
    invariant every lane, chosen in old @scales {
      words[lane]
        == if lane < k {
          with_code((old words)[lane], chosen.code_of(row[lane]), place)
        } else {
          (old words)[lane]
        }
    }

    step = i16.wrap(@step[k])
    middle = @low[k] +% step +% step
    is_upper = row[k] >= middle
    threshold = if is_upper { middle +% step } else { @low[k] +% step }
    words[k] = if is_upper { words[k] +% 2 *% place } else { words[k] }
    words[k] = if row[k] >= threshold { words[k] +% place } else { words[k] }

    // A sample that's below `low` wraps to a height above the scale's.
    is_clipped = u16.wrap(row[k] -% @low[k]) > u16.wrap(@high[k] -% @low[k])
    prove if (old @scales).get(k) is some(chosen) {
      is_clipped == chosen.clips(row[k])
        and words[k] == with_code((old words)[k], chosen.code_of(row[k]), place)
    } by {
      two_bit_code((old @scales)[k], row[k], step, middle, threshold)
    }

    @clipped[k] = if is_clipped { @clipped[k] +% 1 } else { @clipped[k] }
  }
}

// Shifts each lane's code into the high end of its word. Heights are measured from the first
// threshold, since 16 bits may be too few for a height above the scale's start.
inline fn Strip.shift_in_four_bits(edit self, row: Row, edit words: Words) {
  proved require @is_ready(4)
  claim @has_counted(old self, [row])
  claim every lane, chosen in old @scales {
    words[lane] == shifted_in((old words)[lane], chosen.code_of(row[lane]))
  }

  for k in 0..lanes {
    held = min(max(row[k], @low[k]), @high[k])
    @clipped[k] = if held != row[k] { @clipped[k] +% 1 } else { @clipped[k] }
    by_step = divider.Divider { lift: @lift[k], nudge: @nudge[k], reciprocal: @reciprocal[k] }
    above = by_step.top_code(u16.wrap(held), origin: u16.wrap(@lowest_top[k] +% 1))
    code = if held > @lowest_top[k] { above +% 4096 } else { 0 }
    words[k] = (words[k] >> 4) | code
    prove if (old @scales).get(k) is some(chosen) {
      words[k] == shifted_in((old words)[k], chosen.code_of(row[k]))
    } by {
      four_bit_code((old @scales)[k], row[k], held, by_step, code, (old words)[k])
    }
  }
}

// Transposes each group of eight lanes as an 8 by 8 square. So lane 8 * group + n's words end up in
// row n, in that group's lanes. No word leaves its group, since those shuffles are the cheap ones.
inline fn transposed(tile: Tile) -> Tile {
  claim is_transposed(result, tile)

  proof three_interleavings(
    tile,
    interleaved(tile),
    interleaved(interleaved(tile)),
    interleaved(interleaved(interleaved(tile))),
  )
  interleaved(interleaved(interleaved(tile)))
}

inline fn interleaved(tile: Tile) -> Tile {
  claim is_interleaved(result, tile)

  var mixed = [[u16(0); lanes]; words_per_tile]
  for row in 0..words_per_tile {
    for k in 0..lanes {
      from = k / 8 * 8 + row % 2 * 4 + k % 8 / 2
      mixed[row][k] = if k % 2 == 0 { tile[row / 2][from] } else { tile[row / 2 + 4][from] }
    }
  }

  mixed
}

// Adds 16 bytes to the history of each lane that has one.
inline fn store_tile(tile: Tile, history_size: HistorySize, edit histories: [u8]) {
  claim has_tile(histories, old histories, history_size, tile, tile_bytes, lanes)

  for group in 0..lanes / 8 {
    for row in 0..words_per_tile {
      spec before = histories
      at = (8 * group + row) * history_size
      if at + tile_bytes <= histories.size {
        histories[at..at + tile_bytes].copy_from(lane_bytes(tile, group, row))
      }

      proof stores_lane(
        histories,
        before,
        old histories,
        history_size,
        tile,
        tile_bytes,
        8 * group + row,
      )
    }
  }
}

// Adds `size` bytes to the history of each lane that has one.
fn store_short_tile(tile: Tile, size: Size, history_size: HistorySize, edit histories: [u8]) {
  proved require size <= tile_bytes
  proved require has_room(histories.size, history_size, histories.size.ceil_div(history_size), size)
  claim has_tile(
    histories,
    old histories,
    history_size,
    tile,
    size,
    histories.size.ceil_div(history_size),
  )

  for lane in 0..histories.size.ceil_div(history_size) {
    spec before = histories
    histories[lane * history_size..][..size].copy_from(lane_bytes(tile, lane / 8, lane % 8)[..size])
    proof stores_lane(histories, before, old histories, history_size, tile, size, lane)
  }
}

inline fn lane_bytes(tile: Tile, group: Size, row: Size) -> [u8; tile_bytes] {
  require group < lanes / 8, row < words_per_tile
  claim every at in 0..tile_bytes { result[at] == tile_byte(tile, 8 * group + row, at) }

  var bytes = [u8(0); tile_bytes]
  for k in 0..words_per_tile { bytes.store_le16(2 * k, tile[row][8 * group + k]) }

  bytes
}
