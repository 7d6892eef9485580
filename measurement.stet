// What a packer records of one frequency's original samples in one slice, and its bytes.

must not panic

import ./strips { InstantCount }

pub const size = 14

// The squares of 65,535 samples take 46 bits, and are stored in 48.
pub type Squares = Int where 0 <= it < 1 << 48

pub data Measurement { sum: i32, squares: Squares, least: i16, greatest: i16 }

// False for a damaged measurement, which this many samples couldn't have given.
pub fn Measurement.is_possible(self, count: InstantCount) -> Bool {
  (sum, least, greatest) = (Int(@sum), Int(@least), Int(@greatest))
  count * least <= sum <= count * greatest
    and @squares <= count * max(least * least, greatest * greatest)
    and i128(count) * @squares >= sum * sum
}

pub inline fn write(measured: Measurement, edit bytes: [u8]) {
  require bytes.size == size

  bytes.store_le32(0, u32.wrap(measured.sum))
  bytes.store_le32(4, u32.wrap(measured.squares))
  bytes.store_le16(8, u16(measured.squares >> 32))
  bytes.store_le16(10, u16.wrap(measured.least))
  bytes.store_le16(12, u16.wrap(measured.greatest))
}

pub fn read(bytes: [u8]) -> Measurement {
  require bytes.size == size

  Measurement {
    sum: i32.wrap(bytes.load_le32(0)),
    squares: Int(bytes.load_le32(4)) + (Int(bytes.load_le16(8)) << 32),
    least: i16.wrap(bytes.load_le16(10)),
    greatest: i16.wrap(bytes.load_le16(12)),
  }
}
