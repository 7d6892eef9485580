part of source

// One block

proof fn header_reads_back(header: Header, rest: [u8]) {
  claim header_of(header.bytes() + rest) == header
}

proof fn code_reads_back(chosen: Scale, samples: [i16], at: Int) {
  require 0 <= at < samples.size
  claim format.stored_code(model.codes(chosen, samples), at, chosen.depth)
    == chosen.code_of(samples[at])

  prove model.code_at(chosen, samples, at) == chosen.code_of(samples[at])
}

proof fn history_reads_back(given: Source, header: Header, channel: Int, chosen: Scale) {
  spec own = given.between(channel, header.first_instant, header.end_instant())

  require chosen.depth == header.depth,
    100 * model.clipped(chosen, own) <= given.limit * header.instants

  claim given.is_in_history(model.history(chosen, own), header, channel)

  history = model.history(chosen, own)
  prove every at, sample in own {
    format.stored_code(history[label_size..], at, header.depth) == chosen.code_of(sample)
  } by {
    code_reads_back(chosen, own, at)
  }
}

proof fn histories_are_pieces(block: Block, depth: Depth, count: Int, size: Int) {
  require count >= 0, size == label_size + (block.instants() * depth.bits + 7) / 8
  claim block.histories(depth, 0, count).size == count * size
  claim every channel in 0..count {
    model.piece(block.histories(depth, 0, count), channel, size)
      == model.history(block.scale_at(depth, channel), block.samples_of(channel))
  }

  model.pieces_split(
    count,
    size,
    channel => model.history(block.scale_at(depth, channel), block.samples_of(channel)),
  )
}

proof fn slices_read_back(samples: [i16], length: InstantCount) {
  spec slices = samples.size.ceil_div(length)

  claim model.measurements(samples, length).size == slices * 14
  claim every slice in 0..slices {
    model.piece(model.measurements(samples, length), slice, 14)
      == model.measurement(model.slice(samples, slice, length))
  }

  model.pieces_split(slices, 14, number => model.measurement(model.slice(samples, number, length)))
}

proof fn measurements_are_pieces(block: Block, length: InstantCount) {
  spec slices = block.instants().ceil_div(length)
  spec bytes = block.measurements(length, 0, block.channels)

  claim bytes.size == block.channels * (slices * 14)
  claim every channel in 0..block.channels {
    model.piece(bytes, channel, slices * 14)
      == model.measurements(block.samples_of(channel), length)
  }

  prove every channel in 0..block.channels {
    model.measurements(block.samples_of(channel), length).size == slices * 14
  } by {
    slices_read_back(block.samples_of(channel), length)
  }

  model.pieces_split(
    block.channels,
    slices * 14,
    channel => model.measurements(block.samples_of(channel), length),
  )
}

proof fn measurement_reads_back(
  block: Block,
  header: Header,
  length: InstantCount,
  bytes: [u8],
  channel: Int,
  slice: Int,
) {
  spec own = model.slice(block.samples_of(channel), slice, length)

  require header.channels == block.channels,
    header.instants == block.instants(),
    header.slice_instants == length
  require header.histories_end() <= bytes.size,
    bytes[header.histories_end()..] == block.measurements(length, 0, block.channels)
  require 0 <= channel < header.channels, 0 <= slice < header.slices()

  claim format.measurement_in(bytes, header, channel, slice).is_of(own)

  all = block.measurements(length, 0, block.channels)
  measurements_are_pieces(block, length)
  slices_read_back(block.samples_of(channel), length)
  model.piece_of_piece(all, channel, header.slices(), slice, 14)
  prove model.piece(all, channel * header.slices() + slice, 14) == model.measurement(own)
  measurement.reads_back(own)
}

proof fn measurements_read_back(given: Source, block: Block, header: Header, bytes: [u8]) {
  require header.channels == block.channels, header.instants == block.instants()
  require header.histories_end() <= bytes.size,
    bytes[header.histories_end()..] == block.measurements(header.slice_instants, 0, block.channels)
  require every channel in 0..block.channels {
    block.samples_of(channel) == given.between(channel, header.first_instant, header.end_instant())
  }

  claim bytes.size == header.block_size() and given.is_measured_in(bytes, header)

  if header.slice_instants is some(length) {
    measurements_are_pieces(block, length)
    prove every channel in 0..header.channels {
      every slice in 0..header.slices() {
        format.measurement_in(bytes, header, channel, slice)
          .is_of(given.between(channel, header.grain_start(slice), header.grain_start(slice + 1)))
      }
    } by {
      measurement_reads_back(block, header, length, bytes, channel, slice)
      prove model.slice(block.samples_of(channel), slice, length)
        == given.between(channel, header.grain_start(slice), header.grain_start(slice + 1))
    }
  }
}

proof fn block_reads_back(given: Source, block: Block, start: Int) {
  spec end = start + block.instants()

  require 0 <= start, end <= 1 << 62, 1 <= block.instants() <= 0xffff
  require block.channels == given.channels, block.limit == given.limit
  require every channel in 0..block.channels {
    block.samples_of(channel) == given.between(channel, start, end)
  }

  claim given.is_stored(block.bytes(start, given.slice_instants), start, end)

  depth = block.depth()
  header = Header {
    first_instant: start,
    channels: block.channels,
    instants: block.instants(),
    depth,
    slice_instants: given.slice_instants,
  }

  bytes = block.bytes(start, given.slice_instants)
  histories = block.histories(depth, 0, block.channels)
  measurements = block.measurements(given.slice_instants, 0, block.channels)
  header_reads_back(header, histories + measurements)
  histories_are_pieces(block, depth, block.channels, header.history_size())
  measurements_read_back(given, block, header, bytes)
  prove every channel in 0..header.channels {
    given.is_in_history(format.history_in(bytes, header, channel), header, channel)
  } by {
    prove format.history_in(bytes, header, channel)
      == model.piece(histories, channel, header.history_size())
    model.stays_within_limit(block, channel)
    history_reads_back(given, header, channel, block.scale_at(depth, channel))
  }

  prove given.is_stored(bytes[bytes.size..], end, end)
}

// A series of blocks

proof fn stored_join(given: Source, a: [u8], b: [u8], start: Int, middle: Int, end: Int) {
  require given.is_stored(a, start, middle), given.is_stored(b, middle, end)
  claim given.is_stored(a + b, start, end)
  decreases a.size

  if header_of(a) is some(header) {
    size = header.block_size()
    stored_join(given, a[size..], b, header.end_instant(), middle, end)
  }
}

pub proof fn stored_is_recording(given: Source, bytes: [u8], start: Int, end: Int) {
  require given.is_stored(bytes, start, end)
  claim format.is_recording(bytes)
  decreases bytes.size

  if header_of(bytes) is some(header) {
    stored_is_recording(given, bytes[header.block_size()..], header.end_instant(), end)
  }
}

pub proof fn first_block_is_stored(
  given: Source,
  bytes: [u8],
  header: Header,
  start: Int,
  end: Int,
) {
  require given.is_stored(bytes, start, end), header_of(bytes) == header
  claim header.block_size() <= bytes.size
    and given.is_stored(bytes[..header.block_size()], header.first_instant, header.end_instant())

  block = bytes[..header.block_size()]
  prove given.is_stored(block[block.size..], header.end_instant(), header.end_instant())
}

// A packer's calls

proof fn storing_loses_nothing(given: Source, stream: Stream, end: Int, instants: Int) {
  spec size = instants * given.channels

  require given.is_fed(stream, end), 1 <= instants <= 0xffff, size <= stream.block.samples.size

  claim given.is_fed(stream.stored(size), end)

  start = stream.next_instant
  block = Block { ..stream.block, samples: stream.block.samples[..size] }
  prove block.instants() == instants and start + instants <= end
  prove every channel in 0..block.channels {
    block.samples_of(channel) == given.between(channel, start, start + instants)
  }

  block_reads_back(given, block, start)
  stored_join(
    given,
    stream.output,
    block.bytes(start, given.slice_instants),
    given.first_instant,
    start,
    start + instants,
  )
}

proof fn draining_loses_nothing(given: Source, stream: Stream, end: Int) {
  require given.is_fed(stream, end)
  claim given.is_fed(stream.drained(), end)
  decreases stream.block.samples.size

  size = stream.block.capacity * stream.block.channels
  if size <= stream.block.samples.size {
    storing_loses_nothing(given, stream, end, stream.block.capacity)
    draining_loses_nothing(given, stream.stored(size), end)
  }
}

pub proof fn pushing_loses_nothing(given: Source, stream: Stream, start: Int, end: Int) {
  spec from = (start - given.first_instant) * given.channels
  spec to = (end - given.first_instant) * given.channels

  require given.is_fed(stream, start),
    start <= end <= 1 << 62,
    0 <= from <= to <= given.samples.size

  claim stream.block.channels == given.channels and (to - from) % given.channels == 0
  claim stream.with_samples(given.samples[from..to]).end_instant() == end
  claim given.is_fed(stream.pushed(given.samples[from..to]), end)

  longer = stream.with_samples(given.samples[from..to])
  draining_loses_nothing(given, longer, end)
}

pub proof fn flushing_loses_nothing(given: Source, stream: Stream, end: Int) {
  require given.is_fed(stream, end), stream.block.instants() <= 0xffff
  claim given.is_fed(stream.flushed(), end)
  claim given.is_stored(stream.flushed().output, given.first_instant, end)

  instants = end - stream.next_instant
  if instants > 0 { storing_loses_nothing(given, stream, end, instants) }
}
