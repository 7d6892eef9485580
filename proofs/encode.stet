part of encode

// The rows in the first `count` of a block's two parts.
spec fn first_parts(rows: Rows, count: Int) -> [Row] {
  if count == 0 { [] } else if count == 1 { rows.earlier } else { rows.all() }
}

proof fn columns_join(a: [Row], b: [Row], lane: Int) {
  claim column(a + b, lane) == column(a, lane) + column(b, lane)
}

// Surveying

spec fn is_survey(found: Survey, scales: [Scale], rows: [Row]) -> Bool {
  opaque

  every lane, chosen in scales { found.describes(lane, chosen, column(rows, lane)) }
}

proof fn survey_row(before: Survey, after: Survey, scales: [Scale], seen: [Row], row: Row) {
  require scales.size <= lanes, seen.size < 0xffff, is_survey(before, scales, seen)
  require every lane, chosen in scales {
    after.clipped[lane] == before.clipped[lane] +% u16(Int(chosen.clips(row[lane])))
      and after.least[lane] == min(before.least[lane], row[lane])
      and after.greatest[lane] == max(before.greatest[lane], row[lane])
  }

  claim is_survey(after, scales, seen + [row])
}

// Counting clipped samples

spec fn Strip.is_set(self, lane: Int, chosen: Scale) -> Bool {
  0 <= lane < lanes
    and @low[lane] == chosen.lowest()
    and @high[lane] == chosen.high()
    and @step[lane] == chosen.step
    and if chosen.depth is :four {
      @lowest_top[lane] == chosen.lowest_top()
        and divider.Divider {
          lift: @lift[lane],
          nudge: @nudge[lane],
          reciprocal: @reciprocal[lane],
        }.divides_by(chosen.step)
    }
}

spec fn Strip.is_ready(self, bits: Int) -> Bool {
  have_bits(@scales, bits) and every lane, chosen in @scales { @is_set(lane, chosen) }
}

spec fn have_bits(scales: [Scale], bits: Int) -> Bool {
  (bits == 2 or bits == 4)
    and scales.size <= lanes
    and every chosen in scales { chosen.depth.bits == bits }
}

// Whether this is `before`, with these rows' clipped samples added to its counts.
spec fn Strip.has_counted(self, before: Strip, rows: [Row]) -> Bool {
  identical(self, Strip { ..before, clipped: @clipped })
    and are_counts(@clipped, before.clipped, before.scales, rows)
}

spec fn are_counts(after: Words, before: Words, scales: [Scale], rows: [Row]) -> Bool {
  opaque

  scales.size <= lanes and every lane, chosen in scales {
    after[lane] == (before[lane] + model.clipped(chosen, column(rows, lane))) % 65_536
  }
}

proof fn counts_more(after: Strip, middle: Strip, before: Strip, done: [Row], more: [Row]) {
  require middle.has_counted(before, done), after.has_counted(middle, more)
  claim after.has_counted(before, done + more)
}

// Finding one code

spec fn with_code(word: Int, code: Int, place: Int) -> Int {
  opaque

  (word + code * place) % 65_536
}

spec fn shifted_in(word: Int, code: Int) -> Int {
  opaque

  word / 16 + 4096 * code
}

proof fn two_bit_code(chosen: Scale, sample: i16, step: i16, middle: i16, threshold: i16) {
  require chosen.depth is :two,
    step == i16.wrap(chosen.step),
    middle == chosen.lowest() +% step +% step
  require threshold == if sample >= middle { middle +% step } else { chosen.lowest() +% step }
  claim chosen.code_of(sample) == 2 * Int(sample >= middle) + Int(sample >= threshold)
  claim chosen.clips(sample)
    == (u16.wrap(sample -% chosen.lowest()) > u16.wrap(chosen.high() -% chosen.lowest()))
}

proof fn four_bit_code(
  chosen: Scale,
  sample: i16,
  held: i16,
  by_step: divider.Divider,
  code: u16,
  word: u16,
) {
  spec above = by_step.top_code(u16.wrap(held), u16.wrap(chosen.lowest_top() +% 1))

  require chosen.depth is :four, by_step.divides_by(chosen.step)
  require held == min(max(sample, chosen.lowest()), chosen.high())
  require code == if held > chosen.lowest_top() { above +% 4096 } else { 0 }

  claim (word >> 4) | code == shifted_in(word, chosen.code_of(sample))

  if held > chosen.lowest_top() {
    height = u16(held - chosen.low - chosen.step)
    prove above == by_step.top_code(height)
    prove chosen.code_of(sample) == height / chosen.step + 1
  }

  prove code == 4096 * chosen.code_of(sample)
}

// Packing codes into words

// A word that has taken `count` codes. Two-bit ones fill it from the bottom, and four-bit ones from
// the top.
spec fn word_of(chosen: Scale, samples: [i16], start: Int, count: Int) -> Int {
  if count <= 0 { return 0 }
  word = word_of(chosen, samples, start, count - 1)
  code = model.code_at(chosen, samples, start + count - 1)
  if chosen.depth is :two {
    with_code(word, code, 1 << (2 * (count - 1)))
  } else {
    shifted_in(word, code)
  }
}

spec fn are_words(words: Words, scales: [Scale], rows: [Row], start: Int, count: Int) -> Bool {
  opaque

  scales.size <= lanes and every lane, chosen in scales {
    words[lane] == word_of(chosen, column(rows, lane), start, count)
  }
}

proof fn next_words(
  after: Words,
  before: Words,
  scales: [Scale],
  rows: [Row],
  start: Int,
  count: Int,
  bits: Int,
) {
  require have_bits(scales, bits), 0 <= start, 0 <= count < 8, start + count < rows.size
  require are_words(before, scales, rows, start, count)
  require every lane, chosen in scales {
    after[lane]
      == if bits == 2 {
        with_code(before[lane], chosen.code_of(rows[start + count][lane]), u16(1) <<% (2 * count))
      } else {
        shifted_in(before[lane], chosen.code_of(rows[start + count][lane]))
      }
  }

  claim are_words(after, scales, rows, start, count + 1)
}

proof fn word_has_bytes(chosen: Scale, samples: [i16], index: Int) {
  spec count = 16 / chosen.depth.bits

  claim word_of(chosen, samples, index * count, count)
    == model.byte_at(chosen, samples, 2 * index)
      + 256 * model.byte_at(chosen, samples, 2 * index + 1)

  if chosen.depth is :two {
    prove every n in 0..=8 { 0 <= word_of(chosen, samples, 8 * index, n) < 1 << (2 * n) } by {
      cases n
    }

    prove every n in 0..8 {
      word_of(chosen, samples, 8 * index, n + 1)
        == word_of(chosen, samples, 8 * index, n)
          + (model.code_at(chosen, samples, 8 * index + n) << (2 * n))
    } by {
      cases n
    }

    prove word_of(chosen, samples, 8 * index, 4) == model.byte_at(chosen, samples, 2 * index) by {
      unfold word_of(chosen, samples, 8 * index, 4) 5
    }

    prove word_of(chosen, samples, 8 * index, 8)
        == word_of(chosen, samples, 8 * index, 4)
          + 256 * model.byte_at(chosen, samples, 2 * index + 1) by {
      unfold word_of(chosen, samples, 8 * index, 8) 4
    }
  } else {
    prove word_of(chosen, samples, 4 * index, 2)
        == 256 * model.byte_at(chosen, samples, 2 * index) by {
      unfold word_of(chosen, samples, 4 * index, 2) 3
    }

    prove word_of(chosen, samples, 4 * index, 3)
      == 16 * model.byte_at(chosen, samples, 2 * index)
        + 4096 * model.code_at(chosen, samples, 4 * index + 2)
  }
}

spec fn half_of(word: Int, at: Int) -> Int {
  if at % 2 == 0 { word % 256 } else { word / 256 }
}

spec fn is_tile_of(tile: Tile, scales: [Scale], rows: [Row]) -> Bool {
  opaque

  scales.size <= lanes and every lane, chosen in scales {
    every at in 0..tile_bytes {
      half_of(tile[at / 2][lane], at) == model.byte_at(chosen, column(rows, lane), at)
    }
  }
}

proof fn words_make_tile(tile: Tile, scales: [Scale], rows: [Row], bits: Int) {
  require have_bits(scales, bits)
  require every index in 0..words_per_tile {
    are_words(tile[index], scales, rows, index * (16 / bits), 16 / bits)
  }

  claim is_tile_of(tile, scales, rows)

  prove every lane, chosen in scales {
    every at in 0..tile_bytes {
      half_of(tile[at / 2][lane], at) == model.byte_at(chosen, column(rows, lane), at)
    }
  } by {
    word_has_bytes(chosen, column(rows, lane), at / 2)
  }
}

proof fn low_is_blank(chosen: Scale, samples: [i16], padded: [i16]) {
  require samples.is_prefix_of(padded),
    every at in samples.size..padded.size { padded[at] == chosen.lowest() }
  claim model.clipped(chosen, padded) == model.clipped(chosen, samples)
  claim every at in 0..tile_bytes {
    model.byte_at(chosen, padded, at) == model.byte_at(chosen, samples, at)
  }
}

proof fn padding_is_blank(
  after: Strip,
  before: Strip,
  tile: Tile,
  rows: [Row],
  padded: [Row],
  bits: Int,
) {
  require before.is_ready(bits), rows.is_prefix_of(padded)
  require every at in rows.size..padded.size { padded[at] == before.low }
  require after.has_counted(before, padded), is_tile_of(tile, before.scales, padded)
  claim after.has_counted(before, rows) and is_tile_of(tile, before.scales, rows)

  prove every lane, chosen in before.scales {
    model.clipped(chosen, column(padded, lane)) == model.clipped(chosen, column(rows, lane))
      and every at in 0..tile_bytes {
        model.byte_at(chosen, column(padded, lane), at)
          == model.byte_at(chosen, column(rows, lane), at)
      }
  } by {
    low_is_blank(chosen, column(rows, lane), column(padded, lane))
  }
}

// Transposing

spec fn word_at(tile: Tile, row: Int, k: Int) -> Int {
  opaque

  if 0 <= row < words_per_tile and 0 <= k < lanes { tile[row][k] } else { 0 }
}

spec fn is_interleaved_row(words: Words, tile: Tile, row: Int, count: Int) -> Bool {
  every k in 0..min(count, lanes) {
    words[k] == word_at(tile, row / 2 + k % 2 * 4, k / 8 * 8 + row % 2 * 4 + k % 8 / 2)
  }
}

spec fn is_interleaved(mixed: Tile, tile: Tile) -> Bool {
  opaque

  every row in 0..words_per_tile { is_interleaved_row(mixed[row], tile, row, lanes) }
}

spec fn is_transposed(turned: Tile, tile: Tile) -> Bool {
  opaque

  every lane in 0..lanes {
    every at in 0..tile_bytes {
      tile_byte(turned, lane, at) == half_of(tile[at / 2][lane], at)
    }
  }
}

// One of a lane's bytes in a transposed tile.
spec fn tile_byte(turned: Tile, lane: Int, at: Int) -> Int {
  opaque

  half_of(word_at(turned, lane % 8, lane / 8 * 8 + at / 2), at)
}

proof fn interleaved_word(mixed: Tile, tile: Tile, group: Int, row: Int, k: Int) {
  require is_interleaved(mixed, tile), 0 <= group < 4, 0 <= row < 8, 0 <= k < 8
  claim word_at(mixed, row, 8 * group + k)
    == word_at(tile, row / 2 + k % 2 * 4, 8 * group + k / 2 + row % 2 * 4)
}

// An interleaving rotates the six bits of a word's row and place by one, so three swap them.
proof fn three_interleavings(tile: Tile, once: Tile, twice: Tile, turned: Tile) {
  require is_interleaved(once, tile), is_interleaved(twice, once), is_interleaved(turned, twice)
  claim is_transposed(turned, tile)

  prove every lane in 0..lanes {
    every at in 0..tile_bytes {
      tile_byte(turned, lane, at) == half_of(tile[at / 2][lane], at)
    }
  } by {
    (row, k) = (lane % 8, at / 2)
    interleaved_word(turned, twice, lane / 8, row, k)
    interleaved_word(twice, once, lane / 8, row / 2 + k % 2 * 4, k / 2 + row % 2 * 4)
    interleaved_word(once, tile, lane / 8, row / 4 + k % 4 * 2, k / 4 + row % 4 * 2)
  }
}

// Storing tiles

// Whether there's room for `count` bytes in each of `width` histories, and no further history.
spec fn has_room(size: Int, stride: Int, width: Int, count: Int) -> Bool {
  1 <= width <= lanes and (width - 1) * stride + count <= size <= width * stride
}

spec fn lane_byte(bytes: [u8], stride: Int, lane: Int, at: Int) -> Int {
  opaque

  bytes.get(lane * stride + at) else 0
}

// Whether the first `count` lanes have had `size` bytes stored, and nothing else has changed.
spec fn has_tile(
  after: [u8],
  before: [u8],
  stride: Int,
  turned: Tile,
  size: Int,
  count: Int,
) -> Bool {
  opaque

  claim if result { after.size == before.size }

  after.size == before.size
    and if size <= stride {
      every lane in 0..lanes {
        every at in 0..stride {
          lane_byte(after, stride, lane, at)
            == if lane < count and at < size and lane * stride + size <= after.size {
              tile_byte(turned, lane, at)
            } else {
              lane_byte(before, stride, lane, at)
            }
        }
      }
    }
}

proof fn stores_lane(
  after: [u8],
  middle: [u8],
  before: [u8],
  stride: Int,
  turned: Tile,
  size: Int,
  next: Int,
) {
  spec start = next * stride

  require 0 <= next,
    0 <= size,
    after.size == middle.size,
    has_tile(middle, before, stride, turned, size, next)
  require every at in 0..after.size {
    after[at]
      == if start <= at < start + size <= after.size {
        tile_byte(turned, next, at - start)
      } else {
        middle[at]
      }
  }

  claim has_tile(after, before, stride, turned, size, next + 1)
}

// Whether each history now starts with these rows' codes, and is otherwise as it was.
spec fn has_codes(after: [u8], before: [u8], stride: Int, scales: [Scale], rows: [Row]) -> Bool {
  opaque

  claim if result { after.size == before.size }

  after.size == before.size and every lane, chosen in scales {
    starts_with(after, before, stride, lane, model.codes(chosen, column(rows, lane)))
  }
}

spec fn starts_with(after: [u8], before: [u8], stride: Int, lane: Int, codes: [u8]) -> Bool {
  opaque

  every at in 0..stride {
    lane_byte(after, stride, lane, at)
      == if at < codes.size { codes[at] } else { lane_byte(before, stride, lane, at) }
  }
}

proof fn no_codes(bytes: [u8], stride: Int, strip: Strip) {
  require strip.scales.size <= lanes
  claim has_codes(bytes, bytes, stride, strip.scales, []) and strip.has_counted(strip, [])
}

proof fn tile_codes(
  after: [u8],
  before: [u8],
  stride: Int,
  tile: Tile,
  turned: Tile,
  scales: [Scale],
  rows: [Row],
  bits: Int,
  count: Int,
) {
  spec size = (rows.size * bits + 7) / 8

  require have_bits(scales, bits),
    size <= tile_bytes,
    has_room(after.size, stride, scales.size, size)
  require is_tile_of(tile, scales, rows), is_transposed(turned, tile)
  require count >= scales.size, has_tile(after, before, stride, turned, size, count)

  claim has_codes(after, before, stride, scales, rows)
}

proof fn codes_join(chosen: Scale, a: [i16], b: [i16]) {
  require a.size % 4 == 0
  claim model.codes(chosen, a + b) == model.codes(chosen, a) + model.codes(chosen, b)
}

proof fn more_codes(
  after: [u8],
  middle: [u8],
  before: [u8],
  stride: Int,
  scales: [Scale],
  done: [Row],
  more: [Row],
  bits: Int,
) {
  spec offset = done.size * bits / 8

  require have_bits(scales, bits), done.size % 4 == 0, offset + (more.size * bits + 7) / 8 <= stride
  require offset <= after.size, after.size == middle.size, after[..offset] == middle[..offset]
  require has_codes(middle, before, stride, scales, done)
  require has_codes(after[offset..], middle[offset..], stride, scales, more)

  claim has_codes(after, before, stride, scales, done + more)

  prove every lane, chosen in scales {
    starts_with(after, before, stride, lane, model.codes(chosen, column(done + more, lane)))
  } by {
    first = model.codes(chosen, column(done, lane))
    second = model.codes(chosen, column(more, lane))
    columns_join(done, more, lane)
    codes_join(chosen, column(done, lane), column(more, lane))
    neighbor = max(lane - 1, 0)
    more_in_lane(
      after,
      middle,
      before,
      stride,
      lane,
      first,
      second,
      model.codes(scales[neighbor], column(more, neighbor)),
    )
  }
}

// A history's earlier codes lie beyond those that were added to the one before it.
proof fn more_in_lane(
  after: [u8],
  middle: [u8],
  before: [u8],
  stride: Int,
  lane: Int,
  first: [u8],
  second: [u8],
  neighbor: [u8],
) {
  spec offset = first.size

  require 0 <= lane, offset + neighbor.size <= stride
  require offset <= after.size, after.size == middle.size, after[..offset] == middle[..offset]
  require starts_with(middle, before, stride, lane, first)
  require starts_with(after[offset..], middle[offset..], stride, lane, second)
  require starts_with(after[offset..], middle[offset..], stride, max(lane - 1, 0), neighbor)

  claim starts_with(after, before, stride, lane, first + second)
}

// Labeling

spec fn has_lane(
  bytes: [u8],
  lane: Int,
  size: Int,
  chosen: Scale,
  rows: [Row],
  is_labeled: Bool,
) -> Bool {
  own = model.piece(bytes, lane, size)
  if is_labeled { return own == model.history(chosen, column(rows, lane)) }
  own.size >= label_size and own[label_size..] == model.codes(chosen, column(rows, lane))
}

proof fn lane_codes(after: [u8], before: [u8], size: Int, scales: [Scale], rows: [Row], lane: Int) {
  require 0 <= lane < scales.size,
    after.size == scales.size * size,
    before.size == after.size,
    after.size >= label_size
  require size == label_size + (rows.size * scales[lane].depth.bits + 7) / 8
  require has_codes(after[label_size..], before[label_size..], size, scales, rows)
  claim has_lane(after, lane, size, scales[lane], rows, false)
}

proof fn labels_lane(after: [u8], before: [u8], lane: Int, size: Int, chosen: Scale, rows: [Row]) {
  spec start = lane * size

  require has_lane(before, lane, size, chosen, rows, false),
    after.size == before.size,
    0 <= start,
    start + label_size <= after.size
  require after[start + label_size..] == before[start + label_size..]
  require after[start..start + label_size]
    == model.le16(chosen.low)
      + model.le16(chosen.step)
      + model.le16(model.clipped(chosen, column(rows, lane)))

  claim has_lane(after, lane, size, chosen, rows, true)
}

proof fn keeps_piece(after: [u8], before: [u8], lane: Int, other: Int, size: Int) {
  spec start = lane * size

  require other != lane, size >= label_size, after.size == before.size
  require every at in 0..after.size { start <= at < start + label_size or after[at] == before[at] }

  claim model.piece(after, other, size) == model.piece(before, other, size)
}
