part of recording

internal proof fn opens_stored(
  opened: Recording,
  bytes: [u8],
  given: Source,
  start: Int,
  end: Int,
) {
  require tiles(opened.blocks, bytes, bytes.size), given.is_stored(bytes, start, end)
  claim opened.stores(given, start, end)

  stored_from(opened.blocks, 0, bytes, given, start, end)
}

proof fn stored_from(
  blocks: [Block],
  first: Int,
  bytes: [u8],
  given: Source,
  start: Int,
  end: Int,
) {
  spec offset = offset_after(blocks, first)

  require tiles(blocks, bytes, bytes.size), 0 <= first <= blocks.size, 0 <= offset <= bytes.size
  require given.is_stored(bytes[offset..], start, end)

  claim every at in first..blocks.size {
    blocks[at].header.channels == given.channels
      and given.is_in_block(blocks[at].bytes, blocks[at].header)
  }

  claim every instant in start..end { is_held(blocks, instant) }

  decreases blocks.size - first

  if blocks.get(first) is some(block) {
    prove block.is_in(bytes) and format.header_of(bytes[offset..]) == block.header
    stored_from(blocks, first + 1, bytes, given, block.end(), end)
  }
}

internal proof fn stored_is_readable(opened: Recording, given: Source, whole: Span, period: Span) {
  require opened.stores(given, whole.start, whole.end), whole.start < whole.end
  require whole.start <= period.start <= period.end <= whole.end
  claim opened.channels == given.channels and opened.holds(period)
  claim every channel in 0..given.channels { is_sound(opened.touching(period), channel) }

  prove every channel in 0..given.channels { is_sound(opened.touching(period), channel) } by {
    prove every block in opened.blocks { block.label(channel) is not none }
  }
}

internal proof fn read_is_true(
  opened: Recording,
  given: Source,
  whole: Span,
  history: History,
  channel: Int,
  period: Span,
) {
  spec blocks = opened.touching(period)

  require opened.stores(given, whole.start, whole.end), 0 <= channel < given.channels
  require whole.start <= period.start <= period.end <= whole.end
  require history.is_read_from(blocks, channel, period)

  claim history.is_true_to(given, channel, period)

  prove every block in blocks {
    given.is_in_history(block.history(channel), block.header, channel)
  }

  prove every at, stretch in history.stretches { stretch.counts_truly(given, channel) } by {
    prove blocks[at].stretch(channel) == stretch
  }

  prove every at, sample in history.samples {
    any stretch in history.stretches {
      stretch.explains(sample, given.sample(channel, period.start + at), period.start + at)
    }
  } by {
    instant = period.start + at
    prove is_held(opened.blocks, instant)
    if blocks.find_where(block => block.holds(instant)) is some(number) {
      sample_is_true(
        blocks[number],
        history.stretches[number],
        given,
        history.samples,
        channel,
        period,
        at,
      )
    }
  }
}

proof fn sample_is_true(
  block: Block,
  stretch: Stretch,
  given: Source,
  samples: [i16],
  channel: Int,
  period: Span,
  at: Int,
) {
  spec instant = period.start + at

  require 0 <= at < samples.size, instant < period.end, block.holds(instant)
  require block.stretch(channel) == stretch, block.is_read_into(samples, channel, period)
  require given.is_in_history(block.history(channel), block.header, channel)

  claim stretch.explains(samples[at], given.sample(channel, instant), instant)
}

internal proof fn stored_tally_is_true(
  opened: Recording,
  given: Source,
  whole: Span,
  band: Span,
  period: Span,
) {
  require opened.stores(given, whole.start, whole.end), given.slice_instants is not none
  require 0 <= band.start <= band.end <= given.channels, period.start <= period.end
  claim opened.tally(band, period) == given.tally(opened.headers(), band, period)
  claim not opened.tally(band, period).is_damaged

  blocks_are_true(opened.blocks, given, band, period)
}

internal proof fn stored_headers(opened: Recording, given: Source, whole: Span) {
  require opened.stores(given, whole.start, whole.end)
  claim every header in opened.headers() { header.slice_instants == given.slice_instants }
  claim every instant in whole.start..whole.end {
    any header in opened.headers() { header.first_instant <= instant < header.end_instant() }
  }
}
