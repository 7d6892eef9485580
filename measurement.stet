// What a packer records of one frequency's original samples in one slice, and its bytes.

must not panic

import ./model
import ./strength
import ./strips { InstantCount }
import ./tally { Tally }

pub const size = 14

// The squares of 65,535 samples take 46 bits, and are stored in 48.
pub type Squares = Int where 0 <= it < 1 << 48

pub data Measurement { sum: i32, squares: Squares, least: i16, greatest: i16 }

pub spec fn Measurement.is_of(self, samples: [i16]) -> Bool {
  @sum == samples.sum()
    and @squares == model.squares(samples)
    and @least == model.least(samples)
    and @greatest == model.greatest(samples)
}

pub spec fn Measurement.bytes(self) -> [u8] {
  opaque

  model.le32(@sum)
    + model.le32(@squares)
    + model.le16(@squares >> 32)
    + model.le16(@least)
    + model.le16(@greatest)
}

// What it adds to a cell, as a measurement of this many samples.
pub spec fn Measurement.tally(self, count: Int) -> Tally {
  if not (count * @least <= @sum <= count * @greatest)
      or count * @squares < @sum * @sum
      or @squares > count * max(@least * @least, @greatest * @greatest) {
    return tally.damage()
  }

  Tally {
    count,
    sum: @sum,
    squares: @squares,
    least: @least,
    greatest: @greatest,
    estimated: 0,
    is_damaged: false,
  }
}

// False for a damaged measurement, which this many samples couldn't have given.
pub fn Measurement.is_possible(self, count: InstantCount) -> Bool {
  claim result == not @tally(count).is_damaged

  (sum, least, greatest) = (Int(@sum), Int(@least), Int(@greatest))
  count * least <= sum <= count * greatest
    and @squares <= count * max(least * least, greatest * greatest)
    and i128(count) * @squares >= sum * sum
}

pub inline fn write(measured: Measurement, edit bytes: [u8]) {
  require bytes.size == size
  claim bytes == measured.bytes()

  bytes.store_le32(0, u32.wrap(measured.sum))
  bytes.store_le32(4, u32.wrap(measured.squares))
  bytes.store_le16(8, u16(measured.squares >> 32))
  bytes.store_le16(10, u16.wrap(measured.least))
  bytes.store_le16(12, u16.wrap(measured.greatest))
}

pub fn read(bytes: [u8]) -> Measurement {
  require bytes.size == size

  Measurement {
    sum: i32.wrap(bytes.load_le32(0)),
    squares: Int(bytes.load_le32(4)) + (Int(bytes.load_le16(8)) << 32),
    least: i16.wrap(bytes.load_le16(10)),
    greatest: i16.wrap(bytes.load_le16(12)),
  }
}

pub proof fn has_model_bytes(measured: Measurement, samples: [i16]) {
  require measured.is_of(samples)
  claim measured.bytes() == model.measurement(samples)
}

pub proof fn reads_back(samples: [i16]) {
  require samples.size <= 0xffff
  claim read(model.measurement(samples)).is_of(samples)

  prove -32_768 * samples.size <= samples.sum() <= 32_767 * samples.size
}

// No measurement of real samples is taken for a damaged one.
pub proof fn true_is_possible(measured: Measurement, samples: [i16]) {
  require measured.is_of(samples), samples.size >= 1
  claim measured.tally(samples.size) == tally.of_originals(samples)

  (least, greatest) = (Int(measured.least), Int(measured.greatest))
  prove samples.size * least <= samples.sum() <= samples.size * greatest
  most_squared = max(least * least, greatest * greatest)
  prove every sample in samples { sample * sample <= most_squared }
  prove model.squares(samples) <= samples.size * most_squared
  strength.square_distances(samples, samples.size, samples.sum())
}
