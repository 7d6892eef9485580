part of recording

proof fn touching_run(blocks: [Block], period: Span, first: Int, end: Int) {
  require 0 <= first <= end <= blocks.size
  require every at, block in blocks { block.touches(period) == (first <= at < end) }
  claim blocks.filter(block => block.touches(period)) == blocks[first..end]
}

proof fn stays_read(block: Block, before: [i16], after: [i16], channel: Int, period: Span) {
  require block.is_read_into(before, channel, period), before.is_prefix_of(after)
  claim block.is_read_into(after, channel, period)
}

proof fn tiles_are_recording(blocks: [Block], first: Int, bytes: [u8], end: Int) {
  spec offset = offset_after(blocks, first)

  require tiles(blocks, bytes, end), 0 <= first <= blocks.size, end <= bytes.size
  require every at in 1..blocks.size {
    blocks[at].header.channels == blocks[at - 1].header.channels
      and blocks[at].start() >= blocks[at - 1].end()
  }

  claim 0 <= offset <= end and format.is_recording(bytes[offset..end])
  claim format.header_of(bytes[offset..end]) == blocks.get(first)?.header

  decreases blocks.size - first

  if blocks.get(first) is some(block) {
    tiles_are_recording(blocks, first + 1, bytes, end)
    prove bytes[offset..end][..header_size] == bytes[offset..][..header_size]
    prove format.header_of(bytes[offset..end]) == block.header
  }
}
