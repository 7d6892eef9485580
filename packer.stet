// Cuts a stream of samples into the tiles and blocks that a Writer takes.

must not panic

import ./format { Instant }
import ./gain { Percent }
import ./model { Block, Stream }
import ./strips { ChannelCount, InstantCount }
import ./writer { Writer }

pub data Options {
  // How many instants a block holds.
  block_instants: InstantCount = 1024,
  // A block is stored at four bits if two would clip more than this share of any one frequency's
  // samples. Gaussian noise alone clips about 5%.
  clip_limit_percent: Percent = 10,
  // The number that readers will know the first instant by.
  first_instant: Instant = 0,
  // If this is set, each block is cut into slices of this many instants, and stores a measurement
  // of each one's original samples for `Recording.spectrum`.
  slice_instants: InstantCount? = none,
  // The frequencies with known interference, which never put a block at four bits. Order and
  // repeats don't matter, and a number that isn't one of the packer's frequencies is ignored.
  marked_channels: List<Int> = [],
}

pub type Refused = partial_instant | out_of_instants

Refused is Shown {
  fn text(self) -> Text {
    match self {
      :partial_instant => "the samples end partway through an instant"
      :out_of_instants => "the samples go on past instant 2^62, the last that a block can name"
    }
  }
}

pub type Packer {
  writer: Writer,
  // The samples after the writer's, which don't fill a tile or end a block yet.
  waiting: List<i16> = [],
}
  claim @waiting.size % @writer.channels == 0 and @waiting.size < @writer.least_run()
  claim @writer.has_instants_for(@waiting.size)

pub fn Packer.new(channels: ChannelCount, options: Options = Options {}) -> Packer {
  claim result.stream([]) == Stream {
    next_instant: options.first_instant,
    slice_instants: options.slice_instants,
    block: Block {
      channels,
      capacity: options.block_instants,
      limit: options.clip_limit_percent,
      marked: options.marked_channels,
      backgrounds: [],
      quiet_levels: [],
      samples: [],
    },
    output: [],
  }

  Packer {
    writer: Writer.new(
      channels, options.block_instants, options.clip_limit_percent, options.marked_channels,
      options.slice_instants, options.first_instant,
    ),
  }
}

// The packer and its output, as the model sees them.
internal spec fn Packer.stream(self, output: [u8]) -> Stream {
  claim result.block.instants() < result.block.capacity

  @writer.stream(output).with_samples(@waiting)
}

// Takes any number of whole instants, each with one sample for every frequency, and adds the blocks
// that they complete to `output`.
pub fn Packer.push(edit self, samples: [i16], edit output: List<u8>) fails Refused {
  spec before = (old self).stream(old output)

  claim if samples.size % before.block.channels != 0 {
    fails :partial_instant
  } else if before.with_samples(samples).end_instant() > 1 << 62 {
    fails :out_of_instants
  } else {
    succeeds and @stream(output) == before.pushed(samples)
  }

  claim (old output).is_prefix_of(output)
  claim if fails { identical(self, old self) and output == old output }
  claim terminates

  channels = @writer.channels
  if samples.size % channels != 0 { fail :partial_instant }
  proof writer.end_of_stream(@writer, output, @waiting + samples)
  if Instant.of(@writer.end_instant() + (@waiting.size + samples.size) / channels) is none {
    fail :out_of_instants
  }

  feed(edit @writer, edit @waiting, samples, edit output)
}

// Adds any samples that are still waiting to `output`, as a shorter block. Call it at the end of a
// recording. More samples may follow.
pub fn Packer.flush(edit self, edit output: List<u8>) {
  claim @stream(output) == (old self).stream(old output).flushed()
  claim (old output).is_prefix_of(output)
  claim terminates

  if @writer.kept > 0 or not @waiting.is_empty() {
    @writer.end_block(@waiting, edit output)
    @waiting.clear()
  }
}

// Hands the writer all that it can take, and leaves the rest waiting.
fn feed(edit into: Writer, edit waiting: List<i16>, samples: [i16], edit output: List<u8>) {
  proved require waiting.size < into.least_run()
    and into.has_instants_for(waiting.size + samples.size)
  proved require waiting.size % into.channels == 0 and samples.size % into.channels == 0
  claim waiting.size % into.channels == 0
    and waiting.size < into.least_run()
    and into.has_instants_for(waiting.size)
  claim into.stream(output).with_samples(waiting)
    == (old into).stream(old output).with_samples(old waiting + samples).drained()
  claim terminates

  spec expected = into.stream(output).with_samples(waiting + samples).drained()
  var rest = samples
  if not waiting.is_empty() {
    filling = rest.first_items(into.least_run() - waiting.size)
    waiting.extend(filling)
    rest = rest[filling.size..]
    if waiting.size < into.least_run() { return }
    into.add_run(waiting, edit output, proof_only(rest))
    waiting.clear()
  }

  while rest.size >= into.least_run() {
    invariant into.stream(output).with_samples(rest).drained() == expected
    decreases rest.size

    size = into.longest_run(rest.size)
    into.add_run(rest[..size], edit output, proof_only(rest[size..]))
    rest = rest[size..]
  }

  waiting.extend(rest)
}
