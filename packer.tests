import ./format { Header }
import ./recording { Recording }
import ./tests/helpers { BlockInstants, bits_of_blocks, flushed_after, packed }
import ./tests/plain
import ./tests/signals

test "a recording matches the plain version's, however its samples arrive" (
  seed: Int,
  channels: signals.Channels,
  block_instants: BlockInstants,
  limit: Percent,
  pushes: [u8; 4],
) {
  samples = signals.varied(seed, channels, pushes.sum(size => Int(size)))
  var packer = Packer.new(channels, Options { block_instants, clip_limit_percent: limit })
  var output = List<u8>(), rest = samples[..]
  for instants in pushes {
    packer.push(rest[..channels * instants], edit output)
    rest = rest[channels * instants..]
  }

  packer.flush(edit output)
  expect output == plain.pack(samples, channels, block_instants, limit)
}

test "flushing at even intervals matches the plain version's shorter blocks" (
  seed: Int,
  channels: signals.Channels,
  limit: Percent,
) {
  interval = each(1, 32, 33, 63, 64, 65, 128)
  samples = signals.varied(seed, channels, 3 * interval)
  var packer = Packer.new(channels, Options { clip_limit_percent: limit }), output = List<u8>()
  for buffer in samples.chunks(channels * interval) {
    packer.push(buffer, edit output)
    packer.flush(edit output)
  }

  expect output == plain.pack_blocks(samples, channels, [interval; 3], 1024, limit, 0)
}

type Call = push(u8) | push_few(Few) | push_part | flush
type Few = Int where 0 <= it <= 3

// The output is taken away after each call, as a program that writes it to a disk would.
test "any mix of pushes, refusals and flushes matches the plain version's" (
  seed: Int,
  channels: signals.Channels,
  block_instants: BlockInstants,
  limit: Percent,
  calls: [Call; 8],
) {
  first_instant = (1 << 32) - 100
  samples = signals.varied(seed, channels, calls.sum(call => instants_in(call)))
  var packer =
    Packer.new(channels, Options { block_instants, clip_limit_percent: limit, first_instant })
  var disk = List<u8>(), lengths = List<Int>(), rest = samples[..], unstored = 0
  for call in calls[..] + [Call.flush] {
    var output = List<u8>()
    size = instants_in(call) * channels
    match call {
      :push(_) | :push_few(_) => packer.push(rest[..size], edit output)
      :push_part => if channels > 1 {
        expect packer.push(List.filled(channels + 1, i16(99)), edit output) fails :partial_instant
      }
      :flush => packer.flush(edit output)
    }

    rest = rest[size..]
    unstored += instants_in(call)
    while unstored >= if call is :flush { 1 } else { block_instants } {
      length = min(unstored, block_instants)
      lengths.push(length)
      unstored -= length
    }

    disk.extend(output)
    expect bits_of_blocks(disk).size == lengths.size
  }

  expect disk == plain.pack_blocks(samples, channels, lengths, block_instants, limit, first_instant)
}

// The plain version only adds to the unmeasured blocks, so their histories are the same too.
test "measurements match the plain version's, and change nothing else, whatever the calls" (
  seed: Int,
  channels: signals.Channels,
  block_instants: BlockInstants,
  slice_instants: BlockInstants,
  limit: Percent,
  calls: [Call; 6],
) {
  samples = signals.varied(seed, channels, calls.sum(call => instants_in(call)))
  options = Options { block_instants, clip_limit_percent: limit }
  unmeasured = packed_by(calls, samples, channels, options)
  expect packed_by(calls, samples, channels, Options { ..options, slice_instants })
    == plain.measured(unmeasured, samples, slice_instants)
}

// Some of these aren't frequencies, and some name a strip's spare lanes.
type Mark = Int where -2 <= it <= 72

test "marked frequencies match the plain version's, whatever the calls" (
  seed: Int,
  channels: signals.Channels,
  block_instants: BlockInstants,
  limit: Percent,
  marks: List<Mark>,
  calls: [Call; 6],
) {
  samples = signals.varied(seed, channels, calls.sum(call => instants_in(call)))
  options = Options {
    block_instants,
    clip_limit_percent: limit,
    marked_channels: marks.map(mark => Int(mark)),
  }

  bytes = packed_by(calls, samples, channels, options)
  lengths = Recording.open(bytes).headers().map(header => Int(header.instants))
  expect lengths.sum() * channels == samples.size
  expect bytes == plain.pack_blocks(
    samples,
    channels,
    lengths,
    block_instants,
    limit,
    0,
    options.marked_channels,
  )
}

test "every section keeps its marks, also when another one bursts" {
  set_time_limit(120s)
  marked_channels: List<Int> = [0, 287, 288, 700, 1099]
  samples = signals.gaussian(1100, 240, (instant, channel) => {
    is_keyed = marked_channels.has(channel) and instant >= 80
    if is_keyed or (channel == 900 and instant >= 160) { 3000.0 } else { F64(20 + channel % 50) }
  })

  options = Options { block_instants: 80, clip_limit_percent: 85, marked_channels }
  bytes = packed_by([:push(70), :push(170)], samples, 1100, options)
  expect bits_of_blocks(bytes) == [2, 2, 4]
  expect bytes == plain.pack(samples, 1100, 80, 85, marked_channels)
}

fn packed_by(calls: [Call], samples: [i16], channels: Int, options: Options) -> List<u8> {
  var packer = Packer.new(channels, options), output = List<u8>(), rest = samples
  for call in calls + [Call.flush] {
    packer.push(rest[..instants_in(call) * channels], edit output)
    rest = rest[instants_in(call) * channels..]
    if call is :flush { packer.flush(edit output) }
  }

  output
}

test "every section measures its frequencies, also when another one bursts" {
  set_time_limit(120s)
  samples = signals.gaussian(1100, 200, (instant, channel) => {
    if channel == 287 and 80 <= instant < 160 { 3000.0 } else { F64(20 + channel % 50) }
  })

  options = Options { block_instants: 80, clip_limit_percent: 85, slice_instants: 25 }
  bytes = packed_by([:push(70), :push(130)], samples, 1100, options)
  expect bits_of_blocks(bytes) == [2, 4, 2]
  expect bytes == plain.measured(plain.pack(samples, 1100, 80, 85), samples, 25)
}

fn instants_in(call: Call) -> Int {
  match call {
    :push(instants) => instants
    :push_few(instants) => instants
    :push_part | :flush => 0
  }
}

test "a burst in any section puts all of them at four bits, however the samples arrive" {
  set_time_limit(120s)
  bursting = each(0, 287, 1099)
  samples = signals.gaussian(1100, 200, (instant, channel) => {
    if channel == bursting and 80 <= instant < 160 { 3000.0 } else { F64(20 + channel % 50) }
  })

  expected = plain.pack(samples, 1100, 80, 85)
  expect bits_of_blocks(expected) == [2, 4, 2]
  for instants in [1, 70, 200] {
    var packer = Packer.new(1100, Options { block_instants: 80, clip_limit_percent: 85 })
    var output = List<u8>()
    for buffer in samples.chunks(1100 * instants) { packer.push(buffer, edit output) }
    packer.flush(edit output)
    expect packer.writer.sections.size == 4 and output == expected
  }
}

// Blocks this long have two strips to a group, and the first section has three strips.
test "a burst in any group of strips matches the plain version's" {
  set_time_limit(120s)
  bursting = each(0, 95)
  samples = signals.gaussian(260, 2800, (instant, channel) => {
    if channel == bursting and instant >= 2000 { 3000.0 } else { F64(20 + channel % 50) }
  })

  bytes = packed(samples, 260, Options { block_instants: 2800 })
  expect bits_of_blocks(bytes) == [4] and bytes == plain.pack(samples, 260, 2800, 10)
}

test "steady noise stays at two bits, from faint to loud" {
  samples = signals.gaussian(14, 8 * 1024, (_, channel) => 0.7 * F64(1 << channel))
  expect bits_of_blocks(packed(samples, 14)) == [2, 2, 2, 2, 2, 2, 2, 2]
}

test "steady noise stays at two bits in the blocks after a flush" {
  samples = signals.gaussian(4, 3 * 2049, (_, _) => 500.0)
  expect bits_of_blocks(flushed_after([2049, 2049, 2049], samples, 4))
    == [2, 2, 2, 2, 2, 2, 2, 2, 2]
}

// The first block has no past to go by, and the second has only the first.
test "steady noise settles at two bits in short blocks too" {
  block_instants = each(128, 256)
  samples = signals.gaussian(64, 12 * block_instants, (_, _) => 500.0)
  expect bits_of_blocks(packed(samples, 64, Options { block_instants }))[2..] == [2; 10]
}

// Half of these are only a few instants long.
type ShortBlock = few(FewInstants) | many(ManyInstants)
type FewInstants = Int where 1 <= it <= 40
type ManyInstants = Int where 40 < it < 1024

// This doesn't look at how backgrounds are kept. The short blocks may have either depth, since a
// few samples can exceed the limit by chance.
test "however it's been flushed, a whole block has four bits just if it has a burst" (
  short_blocks: [ShortBlock; 3],
  has_burst: Bool,
) {
  lengths = [1024] + short_blocks.map(short => instants_of(short)) + [1024]
  onset = lengths.sum() - 1024
  samples = signals.gaussian(4, lengths.sum(), (instant, channel) => {
    if has_burst and channel == 3 and instant >= onset { 2000.0 } else { 500.0 }
  })

  expect bits_of_blocks(flushed_after(lengths, samples, 4)).last() == if has_burst { 4 } else { 2 }
}

fn instants_of(short: ShortBlock) -> Int {
  match short {
    :few(instants) => instants
    :many(instants) => instants
  }
}

test "a burst at one frequency gets four bits, in whichever block it falls" {
  block = each(0..3)
  samples = signals.gaussian(5, 3 * 1024, (instant, channel) => {
    if channel == 3 and 500 <= instant - 1024 * block < 650 { 2000.0 } else { 50.0 }
  })

  expect bits_of_blocks(packed(samples, 5))
    == List.filled_by(3, n => if n == block { 4 } else { 2 })
}

test "a signal that stays strong returns to two bits, and one that fades never leaves them" {
  samples = signals.gaussian(2, 7 * 1024, (instant, _) => {
    if 1024 <= instant < 6 * 1024 { 700.0 } else { 100.0 }
  })

  expect bits_of_blocks(packed(samples, 2)) == [2, 4, 4, 4, 2, 2, 2]
}

test "a recording that's always flushed early still follows a signal up and down" {
  deviations = [100.0, 700.0, 700.0, 700.0, 700.0, 100.0, 300.0]
  samples = signals.gaussian(2, 7 * 500, (instant, _) => deviations[instant / 500])
  expect bits_of_blocks(flushed_after([500; 7], samples, 2)) == [2, 4, 4, 4, 2, 2, 4]
}

test "a block at the clipping limit keeps two bits, and one more clipped sample takes four" {
  for (spikes, bits) in [(10, 2), (11, 4)] {
    samples = List.filled_by(100, at => if at >= spikes { i16(0) } else { i16(at % 2 * 60 - 30) })
    expect bits_of_blocks(packed(samples, 1)) == [bits]
  }
}

test "flushing ends a block early, and the next one goes on from there" {
  var packer = Packer.new(2, Options { block_instants: 3, first_instant: 50 }), output = List<u8>()
  packer.flush(edit output)
  packer.push([1, 2, 1, 2], edit output)
  expect output.is_empty()

  packer.flush(edit output)
  second_block = output.size
  packer.push([1, 2, 1, 2, 1, 2], edit output)
  expect format.read_header(output, 0) is Header { first_instant: 50, instants: 2, .. }
  expect format.read_header(output, second_block) is Header { first_instant: 52, instants: 3, .. }
}

test "part of an instant, or an instant with no number, is refused" {
  var packer = Packer.new(2, Options { first_instant: (1 << 62) - 1 }), output = List<u8>()
  expect packer.push([1, 2, 3], edit output) fails :partial_instant
  packer.push([1, 2], edit output)
  expect packer.push([3, 4], edit output) fails :out_of_instants
  packer.flush(edit output)
  expect format.read_header(output, 0).end_instant() == 1 << 62
}
