// The terms in which the reader's claims say what any bytes hold. None of it is built.

part of recording

spec fn Block.holds(self, instant: Int) -> Bool { @start() <= instant < @end() }

spec fn Block.touches(self, period: Span) -> Bool {
  max(@start(), period.start) < min(@end(), period.end)
}

spec fn Block.history(self, channel: Int) -> [u8] { format.history_in(@bytes, @header, channel) }

spec fn Block.label(self, channel: Int) -> Label? { format.label_in(@history(channel), @header) }

// Whether these blocks are the bytes' own, end to end, with none left out.
spec fn tiles(blocks: [Block], bytes: [u8], end: Int) -> Bool {
  end == offset_after(blocks, blocks.size) and every at, block in blocks {
    block.offset == offset_after(blocks, at) and block.is_in(bytes)
  }
}

spec fn offset_after(blocks: [Block], count: Int) -> Int {
  if blocks.get(count - 1) is some(last) { last.offset + last.bytes.size } else { 0 }
}

spec fn Block.is_in(self, bytes: [u8]) -> Bool {
  opaque

  @offset + @bytes.size <= bytes.size
    and @bytes == bytes[@offset..@offset + @bytes.size]
    and format.header_of(bytes[@offset..]) == @header
}

spec fn Recording.touching(self, period: Span) -> [Block] {
  opaque

  @blocks.filter(block => block.touches(period))
}

spec fn Recording.holds(self, period: Span) -> Bool {
  opaque

  every instant in period.start..period.end { is_held(@blocks, instant) }
}

spec fn is_held(blocks: [Block], instant: Int) -> Bool {
  any block in blocks { block.holds(instant) }
}

// Whether each of these blocks has a possible label for a frequency.
spec fn is_sound(blocks: [Block], channel: Int) -> Bool {
  opaque

  every block in blocks { block.label(channel) is not none }
}

spec fn History.is_read_from(self, blocks: [Block], channel: Int, period: Span) -> Bool {
  opaque

  claim if result {
    @channel == channel and @samples.size == period.end - period.start
  }

  @channel == channel
    and @samples.size == period.end - period.start
    and @clipped == @stretches.sum(stretch => stretch.clipped)
    and @stretches.size == blocks.size
    and every at, block in blocks {
      block.stretch(channel) == @stretches[at] and block.is_read_into(@samples, channel, period)
    }
}

spec fn Block.stretch(self, channel: Int) -> Stretch? {
  label = try @label(channel)
  Stretch {
    period: Span { start: @start(), end: @end() },
    scale: label.scale,
    clipped: label.clipped,
  }
}

// Whether the block's part of a period's samples is what its codes stand for.
spec fn Block.is_read_into(self, samples: [i16], channel: Int, period: Span) -> Bool {
  opaque

  label = @label(channel) else return false
  codes = @history(channel)[label_size..]
  start = max(@start(), period.start)
  end = min(@end(), period.end)
  start <= end <= period.start + samples.size
    and samples[start - period.start..end - period.start]
      == decode.values(codes, label.scale, start - @start(), end - @start())
}

// Whether these blocks hold all of a period, with no gap or overlap, and each holds some of it.
spec fn covers(blocks: [Block], period: Span) -> Bool {
  if blocks.size == 0 { return period.start == period.end }
  blocks[0].start() <= period.start < blocks[0].end()
    and blocks[blocks.size - 1].start() < period.end <= blocks[blocks.size - 1].end()
    and period.start < period.end
    and (every at in 1..blocks.size {
      blocks[at].start() == blocks[at - 1].end() and period.start < blocks[at].start() < period.end
    })
}
