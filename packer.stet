// Cuts a stream of samples into blocks, and stores each at two bits or four.

import ./encode
import ./format { Header, Instant }
import ./gain { Background, Percent }
import ./strength
import ./strips { ChannelCount, InstantCount }

pub data Options {
  // How many instants a block holds.
  block_instants: InstantCount = 1024,
  // A block is stored at four bits if two would clip more than this share of any one frequency's
  // samples. Gaussian noise alone clips about 5%.
  clip_limit_percent: Percent = 10,
  // The number that readers will know the first instant by.
  first_instant: Instant = 0,
}

pub type Refused = partial_instant | out_of_instants

Refused is Shown {
  fn text(self) -> Text {
    match self {
      :partial_instant => "the samples end partway through an instant"
      :out_of_instants => "the samples go on past instant 2^62, the last that a block can name"
    }
  }
}

pub type Packer {
  channels: ChannelCount,
  options: Options,
  // The first instant that isn't in a block yet.
  next_instant: Instant,
  // This is empty until the first block.
  backgrounds: List<Background> = [],
  // The samples that don't fill a block yet.
  waiting: List<i16> = [],
}

pub fn Packer.new(channels: ChannelCount, options: Options = Options {}) -> Packer {
  Packer { channels, options, next_instant: options.first_instant }
}

// Takes any number of whole instants, each with one sample for every frequency, and adds the blocks
// that they complete to `output`. Whole blocks are packed where they lie, without being copied.
pub fn Packer.push(edit self, samples: [i16], edit output: List<u8>) fails Refused {
  claim if samples.size % old @channels != 0 { fails }
  claim if fails { identical(self, old self) and output == old output }

  if samples.size % @channels != 0 { fail :partial_instant }
  if Instant.of(@next_instant + (@waiting.size + samples.size) / @channels) is none {
    fail :out_of_instants
  }

  block_samples = @channels * @options.block_instants
  var rest = samples
  if not @waiting.is_empty() {
    filling = rest.first_items(block_samples - @waiting.size)
    @waiting.extend(filling)
    rest = rest[filling.size..]
    if @waiting.size == block_samples { @flush(edit output) }
  }

  while rest.size >= block_samples {
    @add_block(rest[..block_samples], edit output)
    rest = rest[block_samples..]
  }

  @waiting.extend(rest)
}

// Adds any samples that are still waiting to `output`, as a shorter block. Call it at the end of a
// recording. More samples may follow.
pub fn Packer.flush(edit self, edit output: List<u8>) {
  claim @waiting.is_empty()

  if @waiting.is_empty() { return }

  // The list is put back afterward, so that its memory serves the next block too.
  var samples = @waiting.take()
  @add_block(samples, edit output)
  samples.clear()
  @waiting = samples
}

fn Packer.add_block(edit self, samples: [i16], edit output: List<u8>) {
  instants: InstantCount = samples.size / @channels
  limit = @options.clip_limit_percent
  strengths = strength.measure(samples, @channels, instants)
  if @backgrounds.is_empty() {
    @backgrounds = first_backgrounds(samples, @channels, instants)
  }

  start = output.size
  header = Header { first_instant: @next_instant, channels: @channels, instants, depth: :two }
  scales = List.filled_by(@channels, at => gain.two_bit_scale(strengths[at], @backgrounds[at]))
  output.grow_by(header.block_size(), 0)
  clipped = encode.write_block(header, scales, samples, edit output[start..])

  if clipped.any(count => gain.exceeds_limit(count, instants, limit)) {
    deeper = Header { ..header, depth: :four }
    wider = List.filled_by(@channels, at => {
      is_bursting = gain.exceeds_limit(clipped[at], instants, limit)
      if is_bursting { gain.burst_scale(strengths[at]) } else { gain.calm_scale(scales[at]) }
    })

    output.grow_to(start + deeper.block_size(), 0)
    _ = encode.write_block(deeper, wider, samples, edit output[start..])
  }

  for at, measured in strengths {
    @backgrounds[at] = gain.next_background(@backgrounds[at], measured)
  }

  @next_instant += instants
}

// The first block has no past, and may itself hold a burst. So each frequency's background starts
// at twice the deviation of that block's quietest eighth.
fn first_backgrounds(
  samples: [i16],
  channels: ChannelCount,
  instants: InstantCount,
) -> List<Background> {
  run = max(instants / 8, 1)
  var quietest = List.filled(channels, u16.max_value())
  for start in 0..=instants - run by run {
    part = samples[start * channels..(start + run) * channels]
    for at, measured in strength.measure(part, channels, run) {
      quietest[at] = min(quietest[at], measured.deviation)
    }
  }

  quietest.map(deviation => max(deviation.saturating_mul(2), 1))
}
