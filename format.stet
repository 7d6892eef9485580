// The layout of a block. Numbers are little-endian.
//
//   4 bytes  "SUN1", or if the block is measured, "ms" and then its slice length
//   8 bytes  the number of the block's first instant
//   4 bytes  how many frequencies it has
//   2 bytes  how many instants it has
//   1 byte   the bits in each code, 2 or 4
//
// Then comes each frequency's history, in order. They're all the same size, so a band is one run of
// bytes that can be found from the header alone.
//
//   2 bytes  the scale's `low`, modulo 2^16. Threshold n, counting from 1, is low + n * step
//   2 bytes  the scale's `step`
//   2 bytes  how many of these samples were clipped
//   the rest one code for each instant, lowest bits first, padded with zeros to a whole byte
//
// A four-bit scale's `low` may be under -32,768. Its lowest level always ends within an i16's
// range, so only one `low` fits those two bytes.
//
// A measured block goes on with each frequency's measurements in order, one for each slice.
//
//   4 bytes  the sum of the slice's original samples, modulo 2^32
//   6 bytes  the sum of their squares
//   2 bytes  the least of them, modulo 2^16
//   2 bytes  the greatest, modulo 2^16

must not panic

import ./measurement { Measurement }
import ./model
import ./scale { Depth, Scale }
import ./strips { ChannelCount, InstantCount }

const magic = "SUN1"

// This is shorter, so that the slice length fits and every header has the same size.
const measured_magic = "ms"

pub const header_size = 19
pub const label_size = 6

// Instants are numbered by the receiver's ticks, below 2^62. That number is only ever an end.
pub type Instant = Int where 0 <= it <= 1 << 62

// Each case has the offset of the block in which the problem was found.
pub type Damaged =
  | truncated(Size)
  | bad_header(Size)
  | bad_scale(Size)
  | out_of_place(Size)
  | bad_measurement(Size)

Damaged is Shown {
  fn text(self) -> Text {
    match self {
      :truncated(offset) => "the block at byte {offset} is incomplete"
      :bad_header(offset) => "there's no valid block header at byte {offset}"
      :bad_scale(offset) => "the block at byte {offset} has an impossible scale or clipping count"
      :out_of_place(offset) => "the block at byte {offset} can't follow the one before it"
      :bad_measurement(offset) => "the block at byte {offset} has an impossible measurement"
    }
  }
}

pub data Header {
  first_instant: Instant,
  channels: ChannelCount,
  instants: InstantCount,
  depth: Depth,
  // This is none if the block isn't measured.
  slice_instants: InstantCount? = none,
} where first_instant + instants <= 1 << 62

// The size of one frequency's label and codes.
pub fn Header.history_size(self) -> Size { label_size + (@instants * @depth.bits + 7) / 8 }

// How many slices the block has, which is 0 if it isn't measured.
pub fn Header.slices(self) -> Size {
  claim if @slice_instants is some(length) {
    (result - 1) * length < @instants <= result * length and result <= @instants
  } else {
    result == 0
  }

  if @slice_instants is some(length) { @instants.ceil_div(length) } else { 0 }
}

// The size of one frequency's measurements.
internal fn Header.measurements_size(self) -> Size { @slices() * measurement.size }

// Where the histories end in the block, and any measurements begin.
internal fn Header.histories_end(self) -> Size { header_size + @channels * @history_size() }

// The size of the whole block, with its header.
pub fn Header.block_size(self) -> Size { @histories_end() + @channels * @measurements_size() }

// The first instant after the block.
pub fn Header.end_instant(self) -> Int { @first_instant + @instants }

// A spectrum counts a block in grains, which it never cuts: its slices, or else its instants.
internal fn Header.grain_instants(self) -> InstantCount { @slice_instants else 1 }

// A grain's first instant, or the block's end if it has no such grain.
internal spec fn Header.grain_start(self, number: Int) -> Int {
  min(@first_instant + number * @grain_instants(), @end_instant())
}

// How many of the block's grains begin before an instant.
internal fn Header.grains_before(self, instant: Int) -> Size {
  claim result <= if @slice_instants is none { @instants } else { @slices() }
  claim @grain_start(result) >= min(instant, @end_instant())
  claim result == 0 or @grain_start(result - 1) < min(instant, @end_instant())

  (instant.clamp(@first_instant, @end_instant()) - @first_instant).ceil_div(@grain_instants())
}

// How many instants a grain has. The last may be short.
internal fn Header.grain_size(self, number: Size) -> InstantCount {
  proved require number * @grain_instants() < @instants
  claim result == @grain_start(number + 1) - @grain_start(number)

  min(@grain_instants(), @instants - number * @grain_instants())
}

internal spec fn Header.bytes(self) -> [u8] {
  model.header(@first_instant, @channels, @instants, @depth, @slice_instants)
}

pub fn write_header(header: Header, edit bytes: [u8]) {
  require bytes.size == header_size
  claim read_header(bytes, 0) == header
  claim bytes == header.bytes()

  if header.slice_instants is some(length) {
    bytes[..2].copy_from(measured_magic)
    bytes.store_le16(2, u16(length))
  } else {
    bytes[..4].copy_from(magic)
  }

  bytes.store_le64(4, u64(header.first_instant))
  bytes.store_le32(12, u32(header.channels))
  bytes.store_le16(16, u16(header.instants))
  bytes[18] = u8(header.depth.bits)
}

// Reads the header that starts at an offset. The rest of its block needn't be there.
pub fn read_header(bytes: [u8], offset: Size) -> Header fails Damaged {
  claim if offset + header_size > bytes.size {
    fails :truncated(at) and at == offset
  } else {
    succeeds or (fails :bad_header(at) and at == offset)
  }

  claim if offset <= bytes.size {
    if succeeds { header_of(bytes[offset..]) == result } else { header_of(bytes[offset..]) is none }
  }

  fields = bytes.slice(offset, offset + header_size) else fail :truncated(offset)
  slice_instants = if fields[..2] == measured_magic.bytes {
    InstantCount.of(fields.load_le16(2))
  } else {
    none
  }

  if slice_instants is none and fields[..4] != magic.bytes { fail :bad_header(offset) }
  first_instant = Instant.of(fields.load_le64(4)) else fail :bad_header(offset)
  instants = InstantCount.of(fields.load_le16(16)) else fail :bad_header(offset)
  if first_instant + instants > 1 << 62 { fail :bad_header(offset) }
  Header {
    first_instant,
    channels: ChannelCount.of(fields.load_le32(12)) else fail :bad_header(offset),
    instants,
    depth: match fields[18] {
      2 => :two
      4 => :four
      else => fail :bad_header(offset)
    },
    slice_instants,
  }
}

// Whether a whole block begins at any byte after an offset, whatever its instants and frequencies.
pub fn has_whole_block_after(bytes: [u8], offset: Size) -> Bool {
  claim result == any later in offset + 1..bytes.size { is_whole_block_at(bytes, later) }

  for later in offset + 1..bytes.size {
    invariant every done in offset + 1..later { not is_whole_block_at(bytes, done) }

    if bytes[later] != magic[0] and bytes[later] != measured_magic[0] { continue }
    header = read_header(bytes, later) catch _ { continue }
    if later + header.block_size() <= bytes.size { return true }
  }

  false
}

// What a history says about its codes.
pub data Label { scale: Scale, clipped: u16 }

pub inline fn write_label(label: Label, edit bytes: [u8]) {
  require bytes.size == label_size
  claim bytes
    == model.le16(label.scale.low) + model.le16(label.scale.step) + model.le16(label.clipped)
  claim every header: Header {
    if header.depth == label.scale.depth and label.clipped <= header.instants {
      read_label(bytes, header) == label
    }
  }

  bytes.store_le16(0, u16.wrap(label.scale.low))
  bytes.store_le16(2, label.scale.step)
  bytes.store_le16(4, label.clipped)
}

// Returns none for a label that no packer could have written in that block.
pub fn read_label(bytes: [u8], header: Header) -> Label? {
  require bytes.size == label_size
  claim if result is some(label) {
    label.scale.depth == header.depth and label.clipped <= header.instants
  }

  // Older recordings only have scales that fit in an i16's range, whose `low` is just signed.
  spec signed_low = i16.wrap(bytes.load_le16(0))
  spec stored_step = bytes.load_le16(2)
  spec fits = signed_low + header.depth.levels * stored_step <= 32_768
  claim if fits and stored_step >= 1 and bytes.load_le16(4) <= header.instants {
    result is some(label) and label.scale.low == signed_low and label.scale.step == stored_step
  }

  claim if stored_step == 0 or (if header.depth is :two { not fits } else { stored_step > 4370 }) {
    result is none
  }

  step = bytes.load_le16(2)
  lowest_top = i16.wrap(bytes.load_le16(0) +% step -% 1)
  low = i32(lowest_top) + 1 - i32(step)
  clipped = bytes.load_le16(4)
  if not scale.is_possible(header.depth, low, step) or clipped > header.instants { return none }
  Label { scale: Scale { depth: header.depth, low, step }, clipped }
}

pub inline fn read_measurement(
  block: [u8],
  header: Header,
  channel: Size,
  slice: Size,
) -> Measurement {
  proved require block.size == header.block_size(),
    channel < header.channels,
    slice < header.slices()
  claim result == measurement_in(block, header, channel, slice)

  prove channel * header.slices() + slice < header.channels * header.slices()
  at = header.histories_end() + (channel * header.slices() + slice) * measurement.size
  measurement.read(block[at..at + measurement.size])
}

// Code number `at` of a history's codes, or 0 if that's outside them.
pub spec fn stored_code(codes: [u8], at: Int, depth: Depth) -> u8 {
  opaque

  claim result < depth.levels

  match depth {
    :two => ((codes.get(at / 4) else 0) >> (2 * at.floor_mod(4))) & 3
    :four => ((codes.get(at / 2) else 0) >> (4 * at.floor_mod(2))) & 15
  }
}

pub spec fn depth_of(bits: Int) -> Depth {
  if bits == 2 { :two } else { :four }
}

// The header that these bytes begin with, if it's a possible one.
pub spec fn header_of(bytes: [u8]) -> Header? {
  opaque

  if bytes.size < header_size { return none }
  fields = bytes[..header_size]
  is_measured = fields[..2] == measured_magic.bytes
  if not (is_measured or fields[..4] == magic.bytes) or fields[18] is not 2 | 4 { return none }
  if fields.load_le64(4) + fields.load_le16(16) > 1 << 62 { return none }
  Header {
    first_instant: try Instant.of(fields.load_le64(4)),
    channels: try ChannelCount.of(fields.load_le32(12)),
    instants: try InstantCount.of(fields.load_le16(16)),
    depth: depth_of(fields[18]),
    slice_instants: if is_measured { try InstantCount.of(fields.load_le16(2)) } else { none },
  }
}

// Whether these are whole blocks with the same frequencies, in order and with no overlap.
pub spec fn is_recording(bytes: [u8]) -> Bool {
  decreases bytes.size

  header = header_of(bytes) else return bytes.size == 0
  if bytes.size < header.block_size() { return false }
  rest = bytes[header.block_size()..]
  is_recording(rest)
    and if header_of(rest) is some(next) {
      next.channels == header.channels and next.first_instant >= header.end_instant()
    }
}

// Whether these bytes stop partway through a header, or through the block that a header describes.
pub spec fn is_cut_short(bytes: [u8]) -> Bool {
  if header_of(bytes) is some(header) {
    bytes.size < header.block_size()
  } else {
    0 < bytes.size < header_size
  }
}

// Whether a possible header and all the bytes that it describes begin at an offset.
pub spec fn is_whole_block_at(bytes: [u8], offset: Int) -> Bool {
  0 <= offset <= bytes.size
    and header_of(bytes[offset..]) is some(header)
    and offset + header.block_size() <= bytes.size
}

// One frequency's label and codes, or nothing if the block doesn't have them.
pub spec fn history_in(block: [u8], header: Header, channel: Int) -> [u8] {
  opaque

  start = header_size + channel * header.history_size()
  end = start + header.history_size()
  if 0 <= start and end <= block.size { block[start..end] } else { [] }
}

pub spec fn label_in(history: [u8], header: Header) -> Label? {
  opaque

  claim if result is some(label) {
    history.size >= label_size and label.scale.depth == header.depth
  }

  if history.size < label_size { none } else { read_label(history[..label_size], header) }
}

// One frequency's measurement of a slice, or zeros if the block doesn't have it.
pub spec fn measurement_in(block: [u8], header: Header, channel: Int, slice: Int) -> Measurement {
  opaque

  all = block[min(header.histories_end(), block.size)..]
  own = model.piece(all, channel * header.slices() + slice, measurement.size)
  if own.size == measurement.size {
    measurement.read(own)
  } else {
    Measurement { sum: 0, squares: 0, least: 0, greatest: 0 }
  }
}
