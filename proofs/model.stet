part of model

pub proof fn mean_is_between(samples: [i16]) {
  require samples.size >= 1
  claim least(samples) <= strength_of(samples).mean <= greatest(samples)

  prove least(samples) * samples.size <= samples.sum() <= greatest(samples) * samples.size
}

pub proof fn bands_join(block: Block, depth: Depth, start: Int, middle: Int, end: Int) {
  require start <= middle <= end
  claim block.histories(depth, start, end)
    == block.histories(depth, start, middle) + block.histories(depth, middle, end)
  claim block.has_burst(start, end)
    == (block.has_burst(start, middle) or block.has_burst(middle, end))

  prove range_list(start, end) == range_list(start, middle) + range_list(middle, end)
}

pub proof fn pieces_make_histories(
  bytes: [u8],
  block: Block,
  depth: Depth,
  first: Int,
  width: Int,
  size: Int,
) {
  require width >= 0, size >= 0, width * size <= bytes.size
  require every lane in 0..width {
    piece(bytes, lane, size)
      == history(block.scale_at(depth, first + lane), block.samples_of(first + lane))
  }

  claim bytes[..width * size] == block.histories(depth, first, first + width)

  pieces_join(
    bytes,
    first,
    width,
    size,
    channel => history(block.scale_at(depth, channel), block.samples_of(channel)),
  )
}

proof fn clips_fewer(wide: Scale, narrow: Scale, samples: [i16]) {
  require every sample in samples {
    if wide.clips(sample) { narrow.clips(sample) }
  }

  claim clipped(wide, samples) <= clipped(narrow, samples)
}

proof fn silence_never_bursts(block: Block, channel: Int) {
  spec own = block.samples_of(channel)

  require every sample in own { sample == 0 }

  claim not block.is_bursting(channel)

  if own.size >= 1 { mean_is_between(own) }
}

proof fn drains_later(stream: Stream, more: [i16]) {
  claim stream.drained().with_samples(more).drained() == stream.with_samples(more).drained()
  decreases stream.block.samples.size

  size = stream.block.capacity * stream.block.channels
  samples = stream.block.samples
  if size <= samples.size {
    prove stream.with_samples(more).stored(size) == stream.stored(size).with_samples(more)
    drains_later(stream.stored(size), more)
  }
}

// Lists of equal size, laid end to end

pub proof fn pieces_join(bytes: [u8], first: Int, count: Int, size: Int, each: fn(Int) -> [u8]) {
  require count >= 0, size >= 0, count * size <= bytes.size
  require every number in 0..count { piece(bytes, number, size) == each(first + number) }
  claim bytes[..count * size] == range_list(first, first + count).flat_map(each)

  if count > 0 {
    pieces_join(bytes, first, count - 1, size, each)
    prove range_list(first, first + count)
      == range_list(first, first + count - 1) + [first + count - 1]
    prove piece(bytes, count - 1, size) == each(first + count - 1)
  }
}

pub proof fn pieces_split(count: Int, size: Int, each: fn(Int) -> [u8]) {
  spec bytes = range_list(0, count).flat_map(each)

  require count >= 0, size >= 0, every number in 0..count { each(number).size == size }

  claim bytes.size == count * size
  claim every number in 0..count { piece(bytes, number, size) == each(number) }

  if count > 0 { pieces_split(count - 1, size, each) }
}

pub proof fn piece_of_piece(bytes: [u8], outer: Int, count: Int, inner: Int, size: Int) {
  require 0 <= outer, 0 <= inner < count, size >= 0, (outer + 1) * count * size <= bytes.size
  claim piece(piece(bytes, outer, count * size), inner, size)
    == piece(bytes, outer * count + inner, size)
}

pub proof fn measurements_join(
  block: Block,
  slice_instants: InstantCount?,
  start: Int,
  middle: Int,
  end: Int,
) {
  require start <= middle <= end
  claim block.measurements(slice_instants, start, end)
    == block.measurements(slice_instants, start, middle)
      + block.measurements(slice_instants, middle, end)

  prove range_list(start, end) == range_list(start, middle) + range_list(middle, end)
}
