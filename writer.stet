// Shares a block's frequencies among cores, and stores it at two bits or four.

must not panic

import parallel
import ./attempts { Attempt }
import ./format { Header, Instant, header_size }
import ./gain { Percent }
import ./gather { Run }
import ./model { Block, Stream }
import ./scale { Depth }
import ./section { Section }
import ./strips { ChannelCount, InstantCount, lanes, tallest_tile }

// Handing a core fewer samples than this costs more time than it saves.
const least_share = 8192

// More cores than this would mostly wait for memory.
const most_sections = 4

type SectionWidth = Int where 1 <= it <= 1 << 32
pub type RunSize = Size where it >= 1

pub type Writer {
  pub readonly channels: ChannelCount,
  block_instants: InstantCount,
  limit: Percent,
  slice_instants: InstantCount?,
  // The first instant that isn't in a block yet.
  next_instant: Instant,
  // The frequencies are shared among cores in sections, all but the last of which are this wide.
  section_width: SectionWidth,
  pub readonly sections: List<Section>,
  // How many instants of the next block the sections have. They take whole tiles until the block
  // ends.
  pub readonly kept: Size = 0,
  // The samples, backgrounds and quiet levels that the sections have between them.
  past: ProofOnly<Block>,
}
  claim @kept < @block_instants and @kept % tallest_tile == 0 and @next_instant + @kept <= 1 << 62
  claim @past.channels == @channels
    and @past.capacity == @block_instants
    and @past.limit == @limit
    and @past.samples.size == @kept * @channels
  claim divide(@sections, @channels, @section_width)
    and every each in @sections { each.is_at(@past) }

// Whether each frequency is in exactly one of the sections.
spec fn divide(sections: [Section], channels: Int, width: Int) -> Bool {
  sections.size * width >= channels and every at, each in sections {
    each.first_channel == at * width and each.end() == min((at + 1) * width, channels)
  }
}

pub fn Writer.new(
  channels: ChannelCount,
  block_instants: InstantCount,
  limit: Percent,
  marked: [Int],
  slice_instants: InstantCount?,
  next_instant: Instant,
) -> Writer {
  spec block = Block {
    channels,
    capacity: block_instants,
    limit,
    marked,
    backgrounds: [],
    quiet_levels: [],
    samples: [],
  }

  claim result.stream([]) == Stream { next_instant, slice_instants, block, output: [] }

  shares = (channels * block_instants / least_share).clamp(1, most_sections)
  section_width: SectionWidth = channels.ceil_div(shares).round_up(lanes)
  var sections = List<Section>()
  for at in 0..channels.ceil_div(section_width) {
    first = at * section_width
    sections.push(Section.new(first, min(section_width, channels - first), block_instants, marked))
  }

  Writer {
    channels,
    block_instants,
    limit,
    slice_instants,
    next_instant,
    section_width,
    sections,
    past: proof_only(block),
  }
}

pub spec fn Writer.stream(self, output: [u8]) -> Stream {
  Stream { next_instant: @next_instant, slice_instants: @slice_instants, block: @past, output }
}

// The first instant that it hasn't been given.
pub fn Writer.end_instant(self) -> Int { @next_instant + @kept }

// Whether this many more samples would all have an instant's number.
pub spec fn Writer.has_instants_for(self, size: Int) -> Bool {
  size <= ((1 << 62) - @end_instant()) * @channels
}

// How many more samples the block holds.
fn Writer.samples_left(self) -> Size { (@block_instants - @kept) * @channels }

// Whether this many samples end the block, or are whole tiles that don't.
spec fn Writer.is_run(self, size: Int) -> Bool {
  size == @samples_left() or (0 < size < @samples_left() and size % (tallest_tile * @channels) == 0)
}

pub fn Writer.least_run(self) -> Size {
  claim 1 <= result <= @samples_left() and @is_run(result) and result % @channels == 0

  min(tallest_tile * @channels, @samples_left())
}

pub fn Writer.longest_run(self, available: Size) -> RunSize {
  proved require available >= @least_run()
  claim result <= available and @is_run(result) and result % @channels == 0

  if available >= @samples_left() {
    @samples_left()
  } else {
    available.round_down(tallest_tile * @channels)
  }
}

// `later` is the samples that will follow these.
pub fn Writer.add_run(
  edit self,
  samples: [i16],
  edit output: List<u8>,
  later: ProofOnly<List<i16>>,
) {
  proved require @is_run(samples.size) and @has_instants_for(samples.size + later.size)
  claim @channels == old @channels and @has_instants_for(later.size)
  claim @stream(output).with_samples(later).drained()
    == (old self).stream(old output).with_samples(samples + later).drained()

  spec all = @stream(output).with_samples(samples + later)
  if samples.size == @samples_left() {
    spec size = @past.samples.size + samples.size
    prove all.block.samples[..size] == @past.samples + samples
      and all.block.samples[size..] == later
    @end_block(samples, edit output)
  } else {
    @keep(samples)
  }
}

fn Writer.keep(edit self, samples: [i16]) {
  proved require @is_run(samples.size)
    and samples.size < @samples_left()
    and @has_instants_for(samples.size)
  claim @stream([]) == (old self).stream([]).with_samples(samples)
  claim (@end_instant() - (old self).end_instant()) * @channels == samples.size

  run = Run.of(samples, @channels)
  (kept, past) = (@kept, @past)
  spec before = @sections
  edit sections = @sections[..]
  parallel.each_index(sections.size, at => {
    invariant every other in 0..sections.size {
      sections[other].has_band_of(before[other])
        and sections[other].is_at(if other < at { past.with_samples(samples) } else { past })
    }

    sections[at].keep(run, kept, past)
  })

  @kept += run.instants
  @past = proof_only(@past.with_samples(samples))
}

// Stores what it has and these samples as a block.
pub fn Writer.end_block(edit self, samples: [i16], edit output: List<u8>) {
  spec all = (old self).stream(old output).with_samples(samples)

  proved require samples.size % @channels == 0 and samples.size <= @samples_left()
  proved require @kept + samples.size > 0 and @has_instants_for(samples.size)
  claim @stream(output) == all.stored(all.block.samples.size)
  claim (@end_instant() - (old self).end_instant()) * @channels == samples.size

  run = Run.of(samples, @channels)
  start = output.size
  instants: InstantCount = @kept + run.instants
  prove all.block.instants() == instants and @next_instant + instants <= 1 << 62

  // An attempt at four bits always succeeds.
  for tried, depth in [Depth.two, :four] {
    invariant tried == 0 or (tried == 1 and all.block.depth() is :four)
    invariant (old output).is_prefix_of(output)
      and output.size
        <= start + header_size + @channels * (format.label_size + (2 * instants + 7) / 8)
    invariant divide(@sections, @channels, @section_width) and every each in @sections {
      if tried == 0 { each.is_at(@past) } else { each.has_tried(@past, run) }
    }

    header = Header {
      first_instant: @next_instant,
      channels: @channels,
      instants,
      depth,
      slice_instants: @slice_instants,
    }

    attempt = Attempt { header, is_flushed: instants < @block_instants, limit: @limit }
    output.grow_to(start + header.histories_end(), 0)
    if write_block(edit @sections, @section_width, attempt, run, edit output[start..], @past) {
      break
    }
  }

  add_measurements(
    @sections,
    edit output,
    proof_only(@section_width),
    proof_only(@slice_instants),
    proof_only(all.block),
  )
  prove output[start..] == all.block.bytes(@next_instant, @slice_instants)
  @next_instant += instants
  @kept = 0
  @past = proof_only(all.block.next())
}

fn add_measurements(
  sections: [Section],
  edit output: List<u8>,
  section_width: ProofOnly<SectionWidth>,
  slice_instants: ProofOnly<InstantCount?>,
  block: ProofOnly<Block>,
) {
  proved require divide(sections, block.channels, section_width)
  proved require every each in sections { each.has_measured(block, slice_instants) }
  claim output == old output + block.measurements(slice_instants, 0, block.channels)

  for at, each in sections {
    invariant output
      == old output + block.measurements(slice_instants, 0, min(at * section_width, block.channels))

    proof model.measurements_join(block, slice_instants, 0, each.first_channel, each.end())
    output.extend(each.measurements)
  }
}

// Writes the header and the histories, and leaves any measurements in the sections. Returns false,
// with the block unfinished, if it's at two bits and exceeds the clipping limit.
fn write_block(
  edit sections: [Section],
  section_width: SectionWidth,
  attempt: Attempt,
  run: Run,
  edit bytes: [u8],
  past: ProofOnly<Block>,
) -> Bool {
  spec block = past.with_samples(run.samples)
  spec header = attempt.header

  proved require divide(sections, header.channels, section_width)
    and bytes.size == header.histories_end()
  proved require header.channels == past.channels and attempt.is_for(block)
  proved require section.follows(run, past, header.instants - run.instants)
  proved require every each in sections { each.is_ready_for(attempt, past, run) }

  claim divide(sections, header.channels, section_width)
    and every each in sections { each.has_tried(past, run) }
  claim result == (header.depth is :four or block.depth() is :two)
  claim if result {
    every each in sections {
      each.is_at(block.next()) and each.has_measured(block, header.slice_instants)
    }
  }

  claim if result {
    bytes == header.bytes() + block.histories(header.depth, 0, header.channels)
  }

  format.write_header(attempt.header, edit bytes[..header_size])
  size = attempt.header.history_size()
  share = section_width * size
  edit histories = bytes[header_size..]
  parallel.each_index(sections.size, at => {
    spec done = min(at * section_width, header.channels)

    invariant every other in 0..sections.size {
      sections[other].has_band_of((old sections)[other])
        and if other < at {
          sections[other].has_tried(past, run)
            and (sections[other].is_over_limit
              or (sections[other].is_at(block.next())
                and sections[other].has_measured(block, header.slice_instants)))
        } else {
          identical(sections[other], (old sections)[other])
        }
    }

    invariant (any other in 0..at { sections[other].is_over_limit })
      == (header.depth is :two and block.has_burst(0, done))
    invariant if header.depth is :four or not block.has_burst(0, done) {
      histories[..done * size] == block.histories(header.depth, 0, done)
    }

    spec end = min((at + 1) * section_width, header.channels)
    prove sections[at].first_channel == done
      and sections[at].end() == end
      and done == at * section_width
    prove at * share == done * size and min(at * share + share, histories.size) == end * size
    proof model.bands_join(block, header.depth, 0, done, end)
    sections[at].write(attempt, run, edit histories.chunk_up_to(at, share), past)
  })

  sections.all(each => not each.is_over_limit)
}

pub proof fn end_of_stream(given: Writer, output: [u8], samples: [i16]) {
  claim given.stream(output).with_samples(samples).end_instant()
    == given.end_instant() + samples.size / given.channels
}
