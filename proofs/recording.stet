part of recording

proof fn touching_run(blocks: [Block], period: Span, first: Int, end: Int) {
  require 0 <= first <= end <= blocks.size
  require every at, block in blocks { block.touches(period) == (first <= at < end) }
  claim blocks.filter(block => block.touches(period)) == blocks[first..end]

  prove every count in 0..=blocks.size {
    blocks[..count].filter(block => block.touches(period))
      == blocks[min(first, count)..min(end, count)]
  }
}

proof fn stays_read(block: Block, before: [i16], after: [i16], channel: Int, period: Span) {
  require block.is_read_into(before, channel, period), before.is_prefix_of(after)
  claim block.is_read_into(after, channel, period)
}
