// Which headers a reader refuses, and how it tells a damaged one from a file that was cut short.

import sunpack { Damaged, Options, Recording, Unavailable }
import ./helpers { packed, span }
import ./signals { alternating }

fn flipped(take bytes: List<u8>, byte: Int, bit: Int) -> List<u8> {
  bytes[byte] ^= u8(1 << bit)
  bytes
}

// Why the bytes don't open, or none if they do.
fn refusal(bytes: [u8]) -> Damaged? {
  _ = Recording.open(bytes) catch problem { return problem }
  none
}

// Each takes 281 bytes.
fn hundred_blocks() -> List<u8> { packed(alternating(100 * 1024, 100, -100)) }

test "a damaged first header isn't a cut, once a whole block follows it" {
  bytes = flipped(hundred_blocks(), 14, 0)
  expect bytes.size == 28_100
  expect refusal(bytes) == :bad_header(0)
  expect refusal(bytes[..562]) == :bad_header(0)
  expect refusal(bytes[..561]) == :truncated(0)
}

test "only damage to the last whole block's header looks like a cut" {
  bytes = hundred_blocks()
  expect refusal(flipped(bytes, 27_555, 7)) == :bad_header(27_538)
  expect refusal(flipped(bytes, 27_836, 0)) == :truncated(27_819)
}

test "every cut inside one of a hundred blocks is reported at that block's start" {
  bytes = hundred_blocks()
  for size in 0..=bytes.size {
    expect refusal(bytes[..size])
      == if size % 281 == 0 { none } else { Damaged.truncated(size / 281 * 281) }
  }
}

// The first `size` bytes of a quiet block's 281 and a burst's 537.
fn torn(size: Int = 400) -> List<u8> {
  bytes = packed(alternating(1024, 100, -100) + alternating(1024, 3000, -3000))
  expect bytes.size == 818
  copy bytes[..size]
}

test "a block that was appended to a torn one isn't reported as part of the cut" {
  options = each(Options {}, Options { slice_instants: 256 })
  bytes =
    torn() + packed(alternating(1024, 100, -100), 1, Options { ..options, first_instant: 2048 })
  expect refusal(bytes) == :bad_header(281)
  expect refusal(bytes[..281]) is none
}

test "a block that just fills a torn one is taken for the rest of it" {
  bytes = torn(537) + packed(alternating(2048, 100, -100), 1, Options { first_instant: 2048 })
  expect bytes.size == 1099
  opened = Recording.open(bytes)
  expect opened.unpack(span(0, 1), span(0, 4096)) fails Unavailable.missing(2048)
  expect opened.unpack(span(0, 1), span(3072, 4096))[0].samples == alternating(1024, 51, -149)
}

type Length = Int where 1 <= it <= 40
type FewChannels = Int where 1 <= it <= 3

// This knows where the packer put its blocks, and doesn't search for them.
test "whichever bit of a header flips, cutting where a reader says erases no sound block" (
  seed: Int,
  channels: FewChannels,
  block_instants: Length,
  slice_instants: Length?,
) {
  samples = signals.varied(seed, channels, 3 * block_instants)
  bytes = packed(samples, channels, Options { block_instants, slice_instants })
  [first, second, _] = Recording.open(bytes).headers() else panic("there are three blocks")
  last_block = first.block_size() + second.block_size()
  for start in [0, first.block_size()] {
    for bit in 0..8 * sunpack.header_size {
      problem = refusal(flipped(bytes, start + bit / 8, bit % 8))
      expect not (problem is some(:truncated(offset)) and offset <= last_block)
    }
  }
}

test "any whole block counts, whatever its instants and frequencies, but not a part of one" {
  block = packed([1, 2, 3], 3)
  expect refusal(torn() + block) == :bad_header(281)
  expect refusal(torn() + block[..block.size - 1]) == :truncated(281)
}

test "codes that spell a whole block make a cut look like damage, but never a sound recording" {
  block = packed([1])
  var bytes = packed(alternating(1024, 100, -100))
  bytes[100..100 + block.size].copy_from(block)
  expect refusal(bytes) is none
  expect refusal(bytes[..280]) == :bad_header(0)
}

// One block of 1,024 instants, whose header is changed to number them from here.
fn numbered_from(first_instant: Int) -> List<u8> {
  var bytes = packed(alternating(1024, 100, -100))
  bytes.store_le64(4, u64(first_instant))
  bytes
}

test "a block that holds an instant from 2^62 on is refused, also by its header alone" {
  bytes = each(flipped(numbered_from(0), 11, 6), numbered_from((1 << 62) - 1023))
  expect refusal(bytes) == :bad_header(0)
  expect sunpack.read_header(bytes[..sunpack.header_size]) fails :bad_header(0)
}

test "a block that ends with the last instant opens and unpacks" {
  (latest, earliest) = (numbered_from((1 << 62) - 1024), numbered_from(0))
  (late, early) = (Recording.open(latest), Recording.open(earliest))
  expect late.period().end == 1 << 62
  expect late.unpack(late.band(), late.period())[0].samples
    == early.unpack(early.band(), early.period())[0].samples
}

test "a block with impossible instants isn't a whole block after a cut" {
  expect refusal(torn() + numbered_from((1 << 62) - 1023)) == :truncated(281)
  expect refusal(torn() + numbered_from((1 << 62) - 1024)) == :bad_header(281)
}

test "a block that's out of place is reported as that, even if the bytes end inside it" {
  expect refusal(flipped(hundred_blocks(), 281 + 14, 0)) == :out_of_place(281)
}
