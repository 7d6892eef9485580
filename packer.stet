// Cuts a stream of samples into blocks, and stores each at two bits or four.

import parallel
import ./format { Header, Instant, header_size }
import ./gain { Percent }
import ./gather { Run }
import ./model { Block }
import ./section { Section }
import ./strips { ChannelCount, InstantCount, lanes, tallest_tile }

// Handing a core fewer samples than this costs more time than it saves.
const least_share = 8192

// More cores than this would mostly wait for memory.
const most_sections = 4

pub data Options {
  // How many instants a block holds.
  block_instants: InstantCount = 1024,
  // A block is stored at four bits if two would clip more than this share of any one frequency's
  // samples. Gaussian noise alone clips about 5%.
  clip_limit_percent: Percent = 10,
  // The number that readers will know the first instant by.
  first_instant: Instant = 0,
}

pub type Refused = partial_instant | out_of_instants

Refused is Shown {
  fn text(self) -> Text {
    match self {
      :partial_instant => "the samples end partway through an instant"
      :out_of_instants => "the samples go on past instant 2^62, the last that a block can name"
    }
  }
}

pub type Packer {
  channels: ChannelCount,
  options: Options,
  // The first instant that isn't in a block yet.
  next_instant: Instant,
  // The frequencies are shared among cores in sections, all but the last of which are this wide.
  section_width: Size,
  // This is empty until the first samples.
  sections: List<Section> = [],
  // How many instants of the next block the sections have. They take whole tiles until the block
  // ends.
  kept: Size = 0,
  // The samples after those, which don't fill a tile yet.
  waiting: List<i16> = [],
  // The samples and backgrounds that the sections have between them.
  past: ProofOnly<Block>,
}

pub fn Packer.new(channels: ChannelCount, options: Options = Options {}) -> Packer {
  shares = (channels * options.block_instants / least_share).clamp(1, most_sections)
  section_width = channels.ceil_div(shares).round_up(lanes)
  spec past = Block { channels, limit: options.clip_limit_percent, backgrounds: [], samples: [] }
  Packer {
    channels,
    options,
    next_instant: options.first_instant,
    section_width,
    past: proof_only(past),
  }
}

// Takes any number of whole instants, each with one sample for every frequency, and adds the blocks
// that they complete to `output`.
pub fn Packer.push(edit self, samples: [i16], edit output: List<u8>) fails Refused {
  claim if samples.size % old @channels != 0 { fails }
  claim if fails { identical(self, old self) and output == old output }

  if samples.size % @channels != 0 { fail :partial_instant }
  if Instant.of(@next_instant + @kept + (@waiting.size + samples.size) / @channels) is none {
    fail :out_of_instants
  }

  var rest = samples
  while not rest.is_empty() {
    room = (@options.block_instants - @kept) * @channels
    tile = tallest_tile * @channels
    if @waiting.is_empty() and rest.size >= min(tile, room) {
      size = if rest.size >= room { room } else { rest.size.round_down(tile) }
      @add_run(rest[..size], size == room, edit output)
      rest = rest[size..]
    } else {
      filling = rest.first_items(min(tile, room) - @waiting.size)
      @waiting.extend(filling)
      rest = rest[filling.size..]
      if @waiting.size == min(tile, room) { @add_waiting(@waiting.size == room, edit output) }
    }
  }
}

// Adds any samples that are still waiting to `output`, as a shorter block. Call it at the end of a
// recording. More samples may follow.
pub fn Packer.flush(edit self, edit output: List<u8>) {
  claim @kept == 0 and @waiting.is_empty()

  if @kept > 0 or not @waiting.is_empty() { @add_waiting(true, edit output) }
}

fn Packer.add_waiting(edit self, ends_block: Bool, edit output: List<u8>) {
  claim @waiting.is_empty() and if ends_block { @kept == 0 }

  // The list is put back afterward, so that its memory serves the next samples too.
  var samples = @waiting.take()
  @add_run(samples, ends_block, edit output)
  samples.clear()
  @waiting = samples
}

fn Packer.add_run(edit self, samples: [i16], ends_block: Bool, edit output: List<u8>) {
  claim if ends_block { @kept == 0 }

  run = Run.of(samples, @channels)
  if @sections.is_empty() {
    for first in 0..@channels by @section_width {
      @sections.push(Section.new(first, min(@section_width, @channels - first)))
    }
  }

  if not ends_block {
    (kept, block_instants, past) = (@kept, @options.block_instants, @past)
    @sections.parallel_each((_, edit each) => each.keep(run, kept, block_instants, past))
    @kept += run.instants
    @past = proof_only(@past.with_samples(samples))
    return
  }

  start = output.size
  instants: InstantCount = @kept + run.instants
  var header = Header { first_instant: @next_instant, channels: @channels, instants, depth: :two }
  if not @write_block(header, run, start, edit output) {
    header.depth = :four
    _ = @write_block(header, run, start, edit output)
  }

  @next_instant += instants
  @kept = 0
  @past = proof_only(@past.with_samples(samples).next())
}

// Returns false, with the block unfinished, if it's at two bits and exceeds the clipping limit.
fn Packer.write_block(
  edit self,
  header: Header,
  run: Run,
  start: Size,
  edit output: List<u8>,
) -> Bool {
  output.grow_to(start + header.block_size(), 0)
  format.write_header(header, edit output[start..start + header_size])
  (limit, past) = (@options.clip_limit_percent, @past)
  share = @section_width * header.history_size()
  edit sections = @sections[..]
  edit histories = output[start + header_size..]
  parallel.each_index(sections.size, at => {
    sections[at].write(header, limit, run, edit histories.chunk_up_to(at, share), past)
  })

  sections.all(each => not each.is_over_limit)
}
