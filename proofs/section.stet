part of section

// Whether these are a block's rows for the strip that starts at a frequency, spare lanes aside.
spec fn is_strip(rows: [Row], block: Block, first: Int) -> Bool {
  opaque

  claim if result { rows.size == block.instants() }

  rows.size == block.instants() and every lane in 0..min(lanes, block.channels - first) {
    column(rows, lane) == block.samples_of(first + lane)
  }
}

spec fn is_share(
  own: Baselines,
  backgrounds: [Background],
  quiet_levels: [i16?],
  first: Int,
  end: Int,
) -> Bool {
  opaque

  every lane in 0..min(lanes, end - first) {
    backgrounds.get(first + lane) == own.backgrounds[lane]
      and first + lane < quiet_levels.size
      and quiet_levels[first + lane] == own.quiet_levels[lane]
  }
}

spec fn are_shares(shares: [Baselines], block: Block, first: Int, end: Int) -> Bool {
  every index, own in shares {
    is_share(own, block.backgrounds, block.quiet_levels, first + index * lanes, end)
  }
}

spec fn Section.are_baselines(self, shares: [Baselines], block: Block) -> Bool {
  if block.backgrounds.is_empty() { return shares.is_empty() and block.quiet_levels.is_empty() }
  shares.size == @width.ceil_div(lanes) and are_shares(shares, block, @first_channel, @end())
}

spec fn is_marked(marks: Map<Int, Marks>, index: Int, lane: Int) -> Bool {
  marks.get(index) is some(own) and own.get(lane) == true
}

spec fn are_marks(marks: Map<Int, Marks>, marked: [Int], first: Int, width: Int) -> Bool {
  opaque

  every place in 0..width {
    is_marked(marks, place / lanes, place % lanes) == marked.has(first + place)
  }
}

spec fn Section.has_marks(self, marked: [Int]) -> Bool {
  are_marks(@marks, marked, @first_channel, @width)
}

spec fn Section.has_begun(self, past: Block) -> Bool {
  @has_marks(past.marked)
    and @are_baselines(@baselines, past)
    and @earlier.size == @width.ceil_div(lanes)
    and every index, strip in @earlier {
      is_strip(strip.sums.added, past, @first_channel + index * lanes)
    }
}

// Whether it has all of a block's rows for one strip.
spec fn Section.has_fetched(self, index: Size, block: Block) -> Bool {
  index < @earlier.size
    and @latest.holds(index)
    and @end() <= block.channels
    and block.instants() <= 0xffff
    and @earlier[index].sums.added.size % tallest_tile == 0
    and is_strip(
      @earlier[index].sums.added + @latest.strip(index).sums.added,
      block,
      @first_channel + index * lanes,
    )
}

proof fn strip_grows(rows: [Row], past: Block, kept: Int, run: Run, first: Int) {
  spec block = past.with_samples(run.samples)

  require is_strip(rows, past, first), follows(run, past, kept), first >= 0

  claim past.instants() == kept and block.instants() == kept + run.instants
  claim is_strip(rows + run.rows(first), block, first)

  prove block.samples.size == (kept + run.instants) * past.channels
  prove past.instants() == kept and block.instants() == kept + run.instants
  all = rows + run.rows(first)
  prove every lane in 0..min(lanes, block.channels - first) {
    column(all, lane) == block.samples_of(first + lane)
  } by {
    prove column(rows, lane) == past.samples_of(first + lane)
    prove every instant in 0..all.size {
      column(all, lane)[instant] == block.samples_of(first + lane)[instant]
    } by {
      at = instant * past.channels + first + lane
      prove block.samples_of(first + lane)[instant] == (block.samples.get(at) else 0)
      if instant < kept {} else {
        prove run.rows(first)[instant - kept][lane]
          == (run.samples.get(at - past.samples.size) else 0)
      }
    }
  }
}

proof fn most_clipped_decides(block: Block, first: Int, counts: [u16], most: u16) {
  require every lane, count in counts {
    count == model.clipped(block.scale_at(:two, first + lane), block.samples_of(first + lane))
  }

  require counts.has(most), every count in counts { count <= most }
  claim block.has_burst(first, first + counts.size) == (100 * most > block.limit * block.instants())
}

proof fn measures_more(
  after: [u8],
  before: [u8],
  rows: [Row],
  block: Block,
  length: InstantCount,
  start: Int,
  first: Int,
  width: Int,
) {
  spec size = rows.size.ceil_div(length) * 14

  require is_strip(rows, block, first),
    start <= first,
    0 <= width <= min(lanes, block.channels - first)
  require before == block.measurements(length, start, first)
  require before.is_prefix_of(after), after.size == before.size + width * size
  require every lane in 0..width {
    model.piece(after[before.size..], lane, size) == model.measurements(column(rows, lane), length)
  }

  claim after == block.measurements(length, start, first + width)

  model.pieces_join(
    after[before.size..],
    first,
    width,
    size,
    channel => model.measurements(block.samples_of(channel), length),
  )
  prove after[before.size..] == block.measurements(length, first, first + width)
  model.measurements_join(block, length, start, first, first + width)
}
