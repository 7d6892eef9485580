// What the packer has to write, a sample at a time. It has no strips, tiles, cores or floats, and
// its arithmetic is exact. None of it is built: the packer is proved to give these bytes.

part proofs/model

import ./gain { Background, Percent }
import ./scale { Depth, Scale }
import ./strength { Strength }
import ./strips { ChannelCount, InstantCount }

// A packer, and all that it has written. `block` has the samples that aren't stored yet.
pub spec data Stream {
  next_instant: Int,
  slice_instants: InstantCount?,
  block: Block,
  output: List<u8>,
}

pub spec fn Stream.pushed(self, samples: [i16]) -> Stream {
  opaque

  @with_samples(samples).drained()
}

pub spec fn Stream.flushed(self) -> Stream {
  if @block.samples.is_empty() { self } else { @stored(@block.samples.size) }
}

pub spec fn Stream.with_samples(self, more: [i16]) -> Stream {
  Stream { ..self, block: @block.with_samples(more) }
}

pub spec fn Stream.end_instant(self) -> Int { @next_instant + @block.instants() }

// Stores every whole block.
pub spec fn Stream.drained(self) -> Stream {
  claim @output.is_prefix_of(result.output)
  decreases @block.samples.size

  size = @block.capacity * @block.channels
  if @block.samples.size < size { self } else { @stored(size).drained() }
}

// Stores the first `size` samples as a block.
pub spec fn Stream.stored(self, size: Int) -> Stream {
  require 0 <= size <= @block.samples.size

  first = Block { ..@block, samples: @block.samples[..size] }
  Stream {
    ..self,
    next_instant: @next_instant + first.instants(),
    block: first.next().with_samples(@block.samples[size..]),
    output: @output + first.bytes(@next_instant, @slice_instants),
  }
}

// It makes no difference how the samples are split among calls.
pub proof fn pushes_join(stream: Stream, first: [i16], second: [i16]) {
  claim stream.pushed(first).pushed(second) == stream.pushed(first + second)

  drains_later(stream.with_samples(first), second)
}

// Measuring changes a block's first four bytes and adds to its end. The rest of its header, its
// histories and all that later blocks depend on are as they would have been.
pub proof fn measuring_only_adds(stream: Stream, size: Int, length: InstantCount) {
  spec plain = Stream { ..stream, slice_instants: none, output: [] }.stored(size)
  spec measured = Stream { ..stream, slice_instants: length, output: [] }.stored(size)

  require 0 <= size <= stream.block.samples.size

  claim plain.output.size >= 19 and plain.output[4..].is_prefix_of(measured.output[4..])
  claim measured.block == plain.block and measured.next_instant == plain.next_instant
}

// All that a block's histories depend on. The first block has no backgrounds or quiet levels.
pub spec data Block {
  channels: ChannelCount,
  // How many instants it will have, unless it's flushed.
  capacity: InstantCount,
  limit: Percent,
  // The frequencies with known interference.
  marked: List<Int>,
  backgrounds: List<Background>,
  // Each frequency's mean in the latest block that it was quiet in, if there's been one.
  quiet_levels: List<i16?>,
  samples: List<i16>,
}

pub spec fn Block.instants(self) -> Int { @samples.size / @channels }

pub spec fn Block.with_samples(self, more: [i16]) -> Block {
  Block { ..self, samples: @samples + more }
}

// The block after this one, before it has any samples.
pub spec fn Block.next(self) -> Block {
  Block {
    ..self,
    backgrounds: @next_backgrounds(),
    quiet_levels: @next_quiet_levels(),
    samples: [],
  }
}

pub spec fn Block.bytes(self, first_instant: Int, slice_instants: InstantCount?) -> [u8] {
  opaque

  header(first_instant, @channels, @instants(), @depth(), slice_instants)
    + @histories(@depth(), 0, @channels)
    + @measurements(slice_instants, 0, @channels)
}

pub spec fn Block.depth(self) -> Depth {
  if @has_burst(0, @channels) { :four } else { :two }
}

// One frequency's samples.
pub spec fn Block.samples_of(self, channel: Int) -> [i16] {
  opaque

  claim result.size == @instants()

  range_list(0, @instants()).map(instant => @samples.get(instant * @channels + channel) else 0)
}

pub spec fn Block.background(self, channel: Int) -> Background {
  opaque

  @backgrounds.get(channel) else first_background(@samples_of(channel))
}

pub spec fn Block.next_background(self, channel: Int) -> Background {
  opaque

  instants = @instants()
  if not (1 <= instants <= 0xffff) { return @background(channel) }
  found = strength_of(@samples_of(channel))
  gain.next_background(@background(channel), found, instants, instants < @capacity)
}

pub spec fn Block.next_backgrounds(self) -> [Background] {
  claim result.size == @channels

  range_list(0, @channels).map(channel => @next_background(channel))
}

pub spec fn Block.earlier_quiet_level(self, channel: Int) -> i16? {
  opaque

  if 0 <= channel < @quiet_levels.size { @quiet_levels[channel] } else { none }
}

pub spec fn Block.quiet_level(self, channel: Int) -> i16 {
  @earlier_quiet_level(channel) else strength_of(@samples_of(channel)).mean
}

pub spec fn Block.next_quiet_level(self, channel: Int) -> i16? {
  opaque

  if @is_bursting(channel) or (@instants() < @capacity and @instants() <= 32) {
    @earlier_quiet_level(channel)
  } else {
    strength_of(@samples_of(channel)).mean
  }
}

pub spec fn Block.next_quiet_levels(self) -> [i16?] {
  claim result.size == @channels

  range_list(0, @channels).map(channel => @next_quiet_level(channel))
}

pub spec fn Block.two_bit_scale(self, channel: Int) -> Scale {
  opaque

  claim result.depth == :two

  if @marked.has(channel) { return marked_scale(@samples_of(channel), @limit) }
  gain.two_bit_scale(strength_of(@samples_of(channel)), @background(channel))
}

// A marked frequency's two-bit scale follows one block's samples alone, and keeps within the limit.
pub spec fn marked_scale(samples: [i16], limit: Percent) -> Scale {
  opaque

  claim result.depth == :two and 100 * clipped(result, samples) <= limit * samples.size

  found = strength_of(samples)
  usual = gain.marked_scale(found)
  if 100 * clipped(usual, samples) <= limit * samples.size { return usual }
  gain.widened_scale(found.mean, least(samples), greatest(samples))
}

// Whether two bits would clip more of a frequency's samples than the limit allows.
pub spec fn Block.is_bursting(self, channel: Int) -> Bool {
  opaque

  100 * clipped(@two_bit_scale(channel), @samples_of(channel)) > @limit * @instants()
}

pub spec fn Block.has_burst(self, start: Int, end: Int) -> Bool {
  opaque

  any channel in start..end { @is_bursting(channel) }
}

pub spec fn Block.scale_at(self, depth: Depth, channel: Int) -> Scale {
  opaque

  claim result.depth == depth

  if depth is :two { return @two_bit_scale(channel) }
  if not @is_bursting(channel) { return gain.calm_scale(@two_bit_scale(channel)) }
  own = @samples_of(channel)
  proof mean_is_between(own)
  gain.burst_scale(@quiet_level(channel), least(own), greatest(own))
}

// The histories of the frequencies from `start` up to `end`.
pub spec fn Block.histories(self, depth: Depth, start: Int, end: Int) -> [u8] {
  opaque

  range_list(start, end)
    .flat_map(channel => history(@scale_at(depth, channel), @samples_of(channel)))
}

// The measurements of the frequencies from `start` up to `end`.
pub spec fn Block.measurements(self, slice_instants: InstantCount?, start: Int, end: Int) -> [u8] {
  opaque

  claim if start == end or slice_instants is none { result.size == 0 }

  length = slice_instants else return []
  range_list(start, end).flat_map(channel => measurements(@samples_of(channel), length))
}

// No frequency of a stored block clips more than the limit allows, at either depth.
pub proof fn stays_within_limit(block: Block, channel: Int) {
  spec own = block.samples_of(channel)

  require 0 <= channel < block.channels

  claim 100 * clipped(block.scale_at(block.depth(), channel), own) <= block.limit * block.instants()

  if block.is_bursting(channel) {
    burst_is_held(block, channel)
  } else {
    clips_fewer(block.scale_at(:four, channel), block.two_bit_scale(channel), own)
  }
}

// A frequency that exceeded the limit at two bits has no clipped sample at four.
pub proof fn burst_is_held(block: Block, channel: Int) {
  require block.is_bursting(channel)
  claim clipped(block.scale_at(:four, channel), block.samples_of(channel)) == 0
}

// However strong a burst is, it never makes the quiet around it read as a signal.
pub proof fn quiet_stays_quiet(block: Block, channel: Int, sample: i16) {
  spec chosen = block.scale_at(block.depth(), channel)
  spec quiet = block.quiet_level(channel)

  require 0 <= channel < block.channels, block.is_bursting(channel)
  require block.samples_of(channel).has(sample), 2 * (Int(sample) - quiet).abs() < chosen.step

  claim chosen.value_of(chosen.code_of(sample)) == quiet
}

// Whether two packers have the same sizes and limit, and are alike at each frequency that this one
// hasn't marked. The other may have the same marks, or fewer.
pub spec fn Block.is_in_step_with(self, other: Block) -> Bool {
  @channels == other.channels
    and @capacity == other.capacity
    and @limit == other.limit
    and every channel in 0..@channels {
      if not @marked.has(channel) {
        not other.marked.has(channel)
          and @backgrounds.get(channel) == other.backgrounds.get(channel)
          and @earlier_quiet_level(channel) == other.earlier_quiet_level(channel)
      }
    }
}

// A block's depth, and all that it stores for its unmarked frequencies, are as they'd be if the
// marked ones' samples were all 0. The two packers stay in step, so that holds of later blocks too.
pub proof fn interference_is_ignored(block: Block, silenced: Block) {
  require block.is_in_step_with(silenced), block.instants() == silenced.instants()
  require every channel in 0..block.channels {
    if block.marked.has(channel) {
      every sample in silenced.samples_of(channel) { sample == 0 }
    } else {
      silenced.samples_of(channel) == block.samples_of(channel)
    }
  }

  claim block.depth() == silenced.depth() and block.next().is_in_step_with(silenced.next())
  claim every channel in 0..block.channels {
    if not block.marked.has(channel) {
      block.histories(block.depth(), channel, channel + 1)
          == silenced.histories(silenced.depth(), channel, channel + 1)
        and every length: InstantCount {
          block.measurements(length, channel, channel + 1)
            == silenced.measurements(length, channel, channel + 1)
        }
    }
  }

  // The same frequencies burst in both, since a marked one bursts in neither.
  prove every channel in 0..block.channels {
    block.is_bursting(channel) == silenced.is_bursting(channel)
  } by {
    if block.marked.has(channel) {
      marked_never_bursts(block, channel)
      silence_never_bursts(silenced, channel)
    }
  }
}

pub proof fn marked_never_bursts(block: Block, channel: Int) {
  require block.marked.has(channel)
  claim not block.is_bursting(channel)
}

// Twice the deviation of the quietest eighth.
pub spec fn first_background(samples: [i16]) -> Background {
  length = max(samples.size / 8, 1)
  quietest(samples, length, samples.size / length)
}

pub spec fn quietest(samples: [i16], length: Int, parts: Int) -> Background {
  start = (parts - 1) * length
  if parts <= 0 or not (0 <= start <= start + length <= samples.size) { return 65_535 }
  doubled = max(2 * Int(strength_of(samples[start..start + length]).deviation), 1)
  u16(min(Int(quietest(samples, length, parts - 1)), doubled))
}

pub spec fn header(
  first_instant: Int,
  channels: Int,
  instants: Int,
  depth: Depth,
  slice_instants: InstantCount?,
) -> [u8] {
  opaque

  claim result.size == 19

  magic = if slice_instants is some(length) { "ms".bytes + le16(length) } else { "SUN1".bytes }
  magic
    + le32(first_instant)
    + le32(first_instant >> 32)
    + le32(channels)
    + le16(instants)
    + [u8(depth.bits)]
}

// One frequency's label and codes.
pub spec fn history(chosen: Scale, samples: [i16]) -> [u8] {
  opaque

  claim result.size == 6 + (samples.size * chosen.depth.bits + 7) / 8

  le16(chosen.low) + le16(chosen.step) + le16(clipped(chosen, samples)) + codes(chosen, samples)
}

// One frequency's measurements, for slices of this length.
pub spec fn measurements(samples: [i16], length: InstantCount) -> [u8] {
  opaque

  range_list(0, samples.size.ceil_div(length))
    .flat_map(number => measurement(slice(samples, number, length)))
}

// The last slice may be shorter, and any after it is empty.
pub spec fn slice(samples: [i16], number: Int, length: InstantCount) -> [i16] {
  start = number * length
  if 0 <= start <= samples.size { samples[start..min(start + length, samples.size)] } else { [] }
}

pub spec fn measurement(samples: [i16]) -> [u8] {
  opaque

  claim result.size == 14

  le32(samples.sum())
    + le32(squares(samples))
    + le16(squares(samples) >> 32)
    + le16(least(samples))
    + le16(greatest(samples))
}

pub spec fn le16(number: Int) -> [u8] {
  [u8(number.floor_mod(256)), u8(number.floor_mod(65_536) / 256)]
}

pub spec fn le32(number: Int) -> [u8] { le16(number) + le16(number >> 16) }

pub spec fn clipped(chosen: Scale, samples: [i16]) -> Int {
  claim 0 <= result <= samples.size

  samples.count(sample => chosen.clips(sample))
}

pub spec fn codes(chosen: Scale, samples: [i16]) -> [u8] {
  opaque

  claim result.size == (samples.size * chosen.depth.bits + 7) / 8

  range_list(0, (samples.size * chosen.depth.bits + 7) / 8).map(at => byte_at(chosen, samples, at))
}

pub spec fn byte_at(chosen: Scale, samples: [i16], at: Int) -> u8 {
  opaque

  u8(match chosen.depth {
    :two => code_at(chosen, samples, 4 * at)
      + 4 * code_at(chosen, samples, 4 * at + 1)
      + 16 * code_at(chosen, samples, 4 * at + 2)
      + 64 * code_at(chosen, samples, 4 * at + 3)
    :four => code_at(chosen, samples, 2 * at) + 16 * code_at(chosen, samples, 2 * at + 1)
  })
}

// The last byte is padded with zeros.
pub spec fn code_at(chosen: Scale, samples: [i16], at: Int) -> Int {
  opaque

  claim 0 <= result < chosen.depth.levels

  if samples.get(at) is some(sample) { chosen.code_of(sample) } else { 0 }
}

pub spec fn strength_of(samples: [i16]) -> Strength {
  opaque

  Strength { mean: i16(mean(samples)), deviation: u16(deviation(spread(samples), samples.size)) }
}

pub spec fn mean(samples: [i16]) -> Int {
  claim -32_768 <= result <= 32_767

  samples.sum().floor_div(max(samples.size, 1))
}

pub spec fn squares(samples: [i16]) -> Int {
  claim 0 <= result <= (1 << 30) * samples.size

  samples.sum(sample => sample * sample)
}

// The variance, times the square of the number of samples.
pub spec fn spread(samples: [i16]) -> Int {
  samples.size * squares(samples) - samples.sum() * samples.sum()
}

// The least whole number whose square reaches the variance.
pub spec fn deviation(wanted: Int, count: Int) -> Int {
  opaque

  claim 0 <= result <= 32_768

  range_list(0, 32_768).find_where(root => (root * count) * (root * count) >= wanted) else 32_768
}

pub spec fn least(samples: [i16]) -> i16 {
  claim every sample in samples { result <= sample }
  claim samples.size == 0 or samples.has(result)

  last = samples.last() else return 32_767
  min(least(samples[..samples.size - 1]), last)
}

pub spec fn greatest(samples: [i16]) -> i16 {
  claim every sample in samples { sample <= result }
  claim samples.size == 0 or samples.has(result)

  last = samples.last() else return -32_768
  max(greatest(samples[..samples.size - 1]), last)
}

// One of several pieces of equal size, or nothing if there's no such piece.
pub spec fn piece(bytes: [u8], number: Int, size: Int) -> [u8] {
  opaque

  start = number * size
  if 0 <= start <= start + size <= bytes.size { bytes[start..start + size] } else { [] }
}
