// What several test files need to pack samples, and to look at the result.

import sunpack { History, Options, Packer, Recording, Span }

// These go past two tiles.
pub type BlockInstants = Int where 1 <= it <= 150

pub fn span(start: Int, end: Int) -> Span { Span { start, end } }

// A whole recording, which is flushed at its end.
pub fn packed(samples: [i16], channels: Int = 1, options: Options = Options {}) -> List<u8> {
  flushed_after([samples.size / channels], samples, channels, options)
}

// Flushes after each of these numbers of instants.
pub fn flushed_after(
  lengths: [Int],
  samples: [i16],
  channels: Int = 1,
  options: Options = Options {},
) -> List<u8> {
  require lengths.sum() * channels == samples.size

  var packer = Packer.new(channels, options), bytes = List<u8>(), rest = samples
  for length in lengths {
    packer.push(rest[..channels * length], edit bytes)
    packer.flush(edit bytes)
    rest = rest[channels * length..]
  }

  bytes
}

pub fn bits_of_blocks(bytes: [u8]) -> List<Int> {
  Recording.open(bytes).headers().map(header => header.depth.bits)
}

// Every frequency's whole history.
pub fn unpacked(bytes: [u8]) -> List<History> {
  opened = Recording.open(bytes)
  opened.unpack(opened.band(), opened.period())
}
