part of recording

// Cutting a tally in two

proof fn grains_join(block: Block, channel: Int, start: Int, middle: Int, end: Int) {
  require start <= middle <= end
  claim block.grains_tally(channel, start, end)
    == block.grains_tally(channel, start, middle).plus(block.grains_tally(channel, middle, end))
  decreases end - middle

  if middle < end { grains_join(block, channel, start, middle, end - 1) }
}

proof fn block_bands_join(block: Block, start: Int, middle: Int, end: Int, period: Span) {
  require start <= middle <= end
  claim block.tally(start, end, period)
    == block.tally(start, middle, period).plus(block.tally(middle, end, period))
  decreases end - middle

  if middle < end { block_bands_join(block, start, middle, end - 1, period) }
}

proof fn block_periods_join(block: Block, start: Int, end: Int, period: Span, instant: Int) {
  spec before = Span { ..period, end: instant }
  spec after = Span { ..period, start: instant }

  require period.start <= instant <= period.end

  claim block.tally(start, end, period)
    == block.tally(start, end, before).plus(block.tally(start, end, after))

  decreases end - start

  if start < end {
    block_periods_join(block, start, end - 1, period, instant)
    header = block.header
    grains_join(
      block,
      end - 1,
      header.grains_before(period.start),
      header.grains_before(instant),
      header.grains_before(period.end),
    )
  }
}

proof fn bands_join(blocks: [Block], band: Span, channel: Int, period: Span) {
  require band.start <= channel <= band.end
  claim tally_of(blocks, band, period)
    == tally_of(blocks, Span { ..band, end: channel }, period)
      .plus(tally_of(blocks, Span { ..band, start: channel }, period))
  decreases blocks.size

  if blocks.last() is some(last) {
    bands_join(blocks[..blocks.size - 1], band, channel, period)
    block_bands_join(last, band.start, channel, band.end, period)
  }
}

proof fn periods_join(blocks: [Block], band: Span, period: Span, instant: Int) {
  require period.start <= instant <= period.end
  claim tally_of(blocks, band, period)
    == tally_of(blocks, band, Span { ..period, end: instant })
      .plus(tally_of(blocks, band, Span { ..period, start: instant }))
  decreases blocks.size

  if blocks.last() is some(last) {
    periods_join(blocks[..blocks.size - 1], band, period, instant)
    block_periods_join(last, band.start, band.end, period, instant)
  }
}

proof fn blocks_join(blocks: [Block], middle: Int, band: Span, period: Span) {
  require 0 <= middle <= blocks.size
  claim tally_of(blocks, band, period)
    == tally_of(blocks[..middle], band, period).plus(tally_of(blocks[middle..], band, period))
  decreases blocks.size

  if middle < blocks.size { blocks_join(blocks[..blocks.size - 1], middle, band, period) }
}

// Empty tallies

proof fn block_adds_nothing(block: Block, start: Int, end: Int, period: Span) {
  require block.header.grains_before(period.start) == block.header.grains_before(period.end)
  claim block.tally(start, end, period) == tally.nothing()
  decreases end - start

  if start < end { block_adds_nothing(block, start, end - 1, period) }
}

proof fn blocks_add_nothing(blocks: [Block], band: Span, period: Span) {
  require period.start <= period.end
  require band.start == band.end or every block in blocks { not block.touches(period) }
  claim tally_of(blocks, band, period) == tally.nothing()
  decreases blocks.size

  if blocks.last() is some(last) {
    blocks_add_nothing(blocks[..blocks.size - 1], band, period)
    if band.start != band.end { block_adds_nothing(last, band.start, band.end, period) }
  }
}

// Estimates

proof fn estimates(block: Block, channel: Int, start: Int, end: Int) {
  require block.header.slice_instants is none, start <= end
  claim block.grains_tally(channel, start, end)
    == if block.label(channel) is some(label) {
      tally.of_unpacked(
        decode.values(block.history(channel)[label_size..], label.scale, start, end)
      )
    } else if start == end {
      tally.nothing()
    } else {
      tally.damage()
    }

  decreases end - start

  if start < end {
    estimates(block, channel, start, end - 1)
    if block.label(channel) is some(label) {
      codes = block.history(channel)[label_size..]
      before = decode.values(codes, label.scale, start, end - 1)
      last = decode.values(codes, label.scale, end - 1, end)
      prove decode.values(codes, label.scale, start, end) == before + last
      tally.samples_join(before, last)
    }
  }
}

// Adding up what a packer measured

proof fn slices_are_true(block: Block, given: Source, channel: Int, start: Int, end: Int) {
  spec header = block.header

  require given.is_measured_in(block.bytes, header), 0 <= channel < header.channels
  require header.slice_instants is not none, 0 <= start <= end <= header.slices()

  claim block.grains_tally(channel, start, end) == tally.of_originals(
    given.between(channel, header.grain_start(start), header.grain_start(end))
  )

  decreases end - start

  if start < end {
    slices_are_true(block, given, channel, start, end - 1)
    before = given.between(channel, header.grain_start(start), header.grain_start(end - 1))
    last = given.between(channel, header.grain_start(end - 1), header.grain_start(end))
    prove header.grain_start(start) <= header.grain_start(end - 1) < header.grain_start(end)
    prove given.between(channel, header.grain_start(start), header.grain_start(end))
      == before + last
    tally.samples_join(before, last)
    found = format.measurement_in(block.bytes, header, channel, end - 1)
    measurement.true_is_possible(found, last)
    prove block.grain_tally(channel, end - 1) == tally.of_originals(last)
  }
}

// Whether a tally is the true one, or else says why it may not be.
spec fn is_honest(found: Tally, truth: Tally) -> Bool {
  found.estimated >= 0 and (found == truth or found.estimated > 0 or found.is_damaged)
}

proof fn block_is_true(block: Block, given: Source, band: Span, period: Span) {
  spec header = block.header
  spec found = block.tally(band.start, band.end, period)
  spec truth = given.block_tally(header, band, period)

  require given.is_measured_in(block.bytes, header), 0 <= band.start <= band.end <= header.channels
  require period.start <= period.end

  claim is_honest(found, truth) and if header.slice_instants is not none { found == truth }

  decreases band.end - band.start

  if band.start < band.end {
    block_is_true(block, given, Span { ..band, end: band.end - 1 }, period)
    (from, to) = (header.grains_before(period.start), header.grains_before(period.end))
    prove header.grain_start(from) == source.boundary(header, period.start)
      and header.grain_start(to) == source.boundary(header, period.end)
    if header.slice_instants is none {
      estimates(block, band.end - 1, from, to)
    } else {
      slices_are_true(block, given, band.end - 1, from, to)
    }
  }
}

proof fn blocks_are_true(blocks: [Block], given: Source, band: Span, period: Span) {
  spec found = tally_of(blocks, band, period)
  spec truth = given.tally(blocks.map(block => block.header), band, period)

  require 0 <= band.start <= band.end, period.start <= period.end
  require every block in blocks {
    band.end <= block.header.channels and given.is_measured_in(block.bytes, block.header)
  }

  claim is_honest(found, truth)
  claim if every block in blocks { block.header.slice_instants is not none } { found == truth }

  decreases blocks.size

  if blocks.last() is some(last) {
    blocks_are_true(blocks[..blocks.size - 1], given, band, period)
    block_is_true(last, given, band, period)
  }
}
