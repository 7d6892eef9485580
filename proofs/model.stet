part of model

pub proof fn mean_is_between(samples: [i16]) {
  require samples.size >= 1
  claim least(samples) <= strength_of(samples).mean <= most(samples)

  prove least(samples) * samples.size <= samples.sum() <= most(samples) * samples.size
}

pub proof fn bands_join(block: Block, depth: Depth, start: Int, middle: Int, end: Int) {
  require start <= middle <= end
  claim block.histories(depth, start, end)
    == block.histories(depth, start, middle) + block.histories(depth, middle, end)
  claim block.has_burst(start, end)
    == (block.has_burst(start, middle) or block.has_burst(middle, end))

  prove range_list(start, end) == range_list(start, middle) + range_list(middle, end)
}

pub proof fn one_more_history(block: Block, depth: Depth, start: Int, end: Int) {
  require start <= end
  claim block.histories(depth, start, end + 1)
    == block.histories(depth, start, end)
      + history(block.scale_at(depth, end), block.samples_of(end))
}

pub proof fn pieces_make_histories(
  bytes: [u8],
  block: Block,
  depth: Depth,
  first: Int,
  width: Int,
  size: Int,
) {
  require width >= 0, size >= 0, width * size <= bytes.size
  require every lane in 0..width {
    piece(bytes, lane, size)
      == history(block.scale_at(depth, first + lane), block.samples_of(first + lane))
  }

  claim bytes[..width * size] == block.histories(depth, first, first + width)

  if width > 0 {
    pieces_make_histories(bytes, block, depth, first, width - 1, size)
    one_more_history(block, depth, first, first + width - 1)
  }
}

proof fn clips_fewer(wide: Scale, narrow: Scale, samples: [i16]) {
  require every sample in samples {
    if wide.clips(sample) { narrow.clips(sample) }
  }

  claim clipped(wide, samples) <= clipped(narrow, samples)
}

proof fn drains_later(stream: Stream, more: [i16]) {
  claim stream.drained().with_samples(more).drained() == stream.with_samples(more).drained()
  decreases stream.block.samples.size

  size = stream.block.capacity * stream.block.channels
  samples = stream.block.samples
  if size <= samples.size {
    prove stream.with_samples(more).stored(size) == stream.stored(size).with_samples(more)
    drains_later(stream.stored(size), more)
  }
}
