// Packs a band of neighboring frequencies, a strip at a time, and remembers their baselines.
//
// When a block ends, each strip in turn has its latest rows gathered (group.stet), its scales
// chosen (choice.stet), its baselines moved on (baseline.stet), its histories written (encode.stet)
// and any slices measured (meter.stet).

must not panic

part proofs/section

import ./attempts { Attempt }
import ./baseline { Baselines }
import ./budget
import ./choice { Choice, Marks, Signals }
import ./encode
import ./gain { Background }
import ./gather { Gathered, Run, WholeStrip }
import ./group { Group }
import ./meter
import ./model { Block }
import ./strength
import ./strips { ChannelCount, InstantCount, Row, column, lanes, tallest_tile }

pub type Section {
  pub readonly first_channel: Size,
  pub readonly width: ChannelCount,
  block_instants: InstantCount,
  // Which lanes are marked, by the index of each strip that has any.
  marks: Map<Int, Marks>,
  // Whether the last `write` gave up.
  pub readonly is_over_limit: Bool = false,
  // The measurements of the block that it last wrote, if that was measured.
  pub readonly measurements: List<u8> = [],
  // Each strip's instants from before the run that ends the block.
  earlier: List<Gathered> = [],
  // One group's share of that run.
  latest: Group,
  // Each strip's baselines for this block. The first block has none.
  baselines: List<Baselines> = [],
  next_baselines: List<Baselines> = [],
}
  claim @first_channel + @width <= 0xffff_ffff and @earlier.size <= @width.ceil_div(lanes)

pub spec fn Section.end(self) -> Int { @first_channel + @width }

pub spec fn Section.has_band_of(self, other: Section) -> Bool {
  @first_channel == other.first_channel and @width == other.width
}

// Whether it has its share of these marks, samples and baselines, which are a block's so far.
pub spec fn Section.is_at(self, past: Block) -> Bool {
  opaque

  @has_marks(past.marked)
    and if past.samples.is_empty() {
      @are_baselines(@next_baselines, past)
    } else {
      @has_begun(past)
    }
}

// Whether it has tried the block that `run` ends, and can write it again.
pub spec fn Section.has_tried(self, past: Block, run: Run) -> Bool {
  opaque

  @has_begun(past) and @latest.is_of(run, @first_channel)
}

pub spec fn Section.is_ready_for(self, attempt: Attempt, past: Block, run: Run) -> Bool {
  if attempt.header.depth is :two { @is_at(past) } else { @has_tried(past, run) }
}

pub spec fn Section.has_measured(self, block: Block, slice_instants: InstantCount?) -> Bool {
  opaque

  @measurements == block.measurements(slice_instants, @first_channel, @end())
}

// Whether a run is whole instants, which can follow the `kept` ones that a block has so far.
pub spec fn follows(run: Run, past: Block, kept: Int) -> Bool {
  run.channels == past.channels
    and run.samples.size == run.instants * past.channels
    and past.samples.size == kept * past.channels
    and kept >= 0
    and kept % tallest_tile == 0
}

pub fn Section.new(
  first_channel: Size,
  width: ChannelCount,
  block_instants: InstantCount,
  marked: [Int],
) -> Section {
  proved require first_channel + width <= 0xffff_ffff
  claim result.first_channel == first_channel and result.width == width
  claim every past: Block {
    if past.marked == marked
        and past.samples.is_empty()
        and past.backgrounds.is_empty()
        and past.quiet_levels.is_empty() {
      result.is_at(past)
    }
  }

  var marks = Map<Int, Marks>()
  for at, channel in marked {
    invariant are_marks(marks, marked[..at], first_channel, width)

    if first_channel <= channel < first_channel + width {
      place = channel - first_channel
      marks.get_or_insert(place / lanes, [false; lanes])[place % lanes] = true
    }
  }

  Section { first_channel, width, block_instants, marks, latest: Group.new(block_instants) }
}

fn Section.begin_block(edit self, past: ProofOnly<Block>) {
  proved require @is_at(past) and past.samples.is_empty()
  claim @has_band_of(old self) and @has_begun(past)

  @earlier.grow_to(@width.ceil_div(lanes), Gathered.new())
  for edit strip in @earlier { strip.clear() }
  swap(edit @baselines, edit @next_baselines)
}

// Takes a run of whole tiles that doesn't end the block, and follows `kept` instants of it.
pub fn Section.keep(edit self, run: Run, kept: Size, past: ProofOnly<Block>) {
  proved require @is_at(past) and @end() <= past.channels
  proved require follows(run, past, kept) and run.instants > 0
  claim @has_band_of(old self) and @is_at(past.with_samples(run.samples))

  if kept == 0 { @begin_block(past) }
  reserved = budget.earlier_rows(kept + run.instants, @block_instants)
  for edit strip in @earlier { strip.reserve(reserved) }

  spec before = @earlier
  gather.add_run(run.skip(@first_channel), edit @earlier)
  prove every index, strip in @earlier {
    is_strip(strip.sums.added, past.with_samples(run.samples), @first_channel + index * lanes)
  } by {
    strip_grows(before[index].sums.added, past, kept, run, @first_channel + index * lanes)
  }
}

// Writes the histories of the block that `run` ends, and measures it. Call it for two bits first.
// It then gives up once a frequency exceeds the limit, and if any section does, call it again for
// four.
pub fn Section.write(
  edit self,
  attempt: Attempt,
  run: Run,
  edit histories: [u8],
  past: ProofOnly<Block>,
) {
  spec block = past.with_samples(run.samples)

  proved require @is_ready_for(attempt, past, run)
  proved require follows(run, past, attempt.header.instants - run.instants)
    and attempt.is_for(block)
  proved require @end() <= past.channels
    and histories.size == @width * attempt.header.history_size()
  claim @has_band_of(old self) and @has_tried(past, run)
  claim @is_over_limit == (attempt.header.depth is :two and block.has_burst(@first_channel, @end()))
  claim if not @is_over_limit {
    histories == block.histories(attempt.header.depth, @first_channel, @end())
      and @is_at(block.next())
  }

  claim if not @is_over_limit { @has_measured(block, attempt.header.slice_instants) }

  header = attempt.header
  size = header.history_size()
  @begin_attempt(attempt, run, past)
  for index in 0..@earlier.size {
    spec done = min(index * lanes, @width)
    spec first = @first_channel + done

    invariant @next_baselines.size == index
      and are_shares(@next_baselines, block.next(), @first_channel, @end())
    invariant header.depth is :four or not block.has_burst(@first_channel, first)
    invariant histories[..done * size] == block.histories(header.depth, @first_channel, first)
    invariant @measurements == block.measurements(header.slice_instants, @first_channel, first)

    width = @strip_width(index)
    proof strip_grows(@earlier[index].sums.added, past, header.instants - run.instants, run, first)
    proof model.bands_join(block, header.depth, @first_channel, first, first + width)
    @fetch_strip(index, run)
    edit own = histories[index * lanes * size..][..width * size]
    if not @write_strip(index, attempt, edit own, proof_only(block)) {
      @is_over_limit = true
      return
    }

    if header.slice_instants is some(length) { @measure_strip(index, length, proof_only(block)) }
  }
}

// A second attempt can use the group that the first one left.
fn Section.begin_attempt(edit self, attempt: Attempt, run: Run, past: ProofOnly<Block>) {
  proved require @is_ready_for(attempt, past, run)
  proved require follows(run, past, attempt.header.instants - run.instants)
  claim @has_band_of(old self) and @has_begun(past) and @latest.is_of(run, @first_channel)
  claim not @is_over_limit and @next_baselines.is_empty() and @measurements.is_empty()

  if attempt.header.depth is :two {
    if attempt.header.instants == run.instants { @begin_block(past) }
    @latest.clear()
  }

  @is_over_limit = false
  @next_baselines.clear()
  @measurements.clear()
}

// How many of a strip's lanes have frequencies.
fn Section.strip_width(self, index: Size) -> Size {
  proved require index < @earlier.size

  min(lanes, @width - index * lanes)
}

// Gathers a strip's share of the run, and asks for the next strip's earlier rows.
inline fn Section.fetch_strip(edit self, index: Size, run: Run) {
  proved require index < @earlier.size
    and run.reaches(@end() - 1)
    and @latest.is_of(run, @first_channel)
  claim identical(self, Section { ..old self, latest: @latest })
  claim @latest.is_of(run, @first_channel) and @latest.holds(index)

  @latest.move_to(index, @earlier.size, run, @first_channel)
  if @earlier.get(index + 1) is some(next) { encode.prefetch_start(next.rows()) }
}

// Writes a strip's histories, and notes its baselines for the next block. Returns false if it's at
// two bits, and one of the strip's frequencies exceeds the limit.
fn Section.write_strip(
  edit self,
  index: Size,
  attempt: Attempt,
  edit histories: [u8],
  block: ProofOnly<Block>,
) -> Bool {
  spec first = old @first_channel + index * lanes
  spec end = min(first + lanes, (old self).end())

  proved require @has_fetched(index, block)
  proved require @are_baselines(@baselines, block) and @has_marks(block.marked)
  proved require attempt.is_for(block)
  proved require histories.size == (end - first) * attempt.header.history_size()
  claim identical(self, Section { ..old self, next_baselines: @next_baselines })
  claim @next_baselines.last() is some(last)
    and @next_baselines == old @next_baselines + [last]
    and if result {
      is_share(last, block.next_backgrounds(), block.next_quiet_levels(), first, @end())
    }

  claim histories == block.histories(attempt.header.depth, first, end)
  claim result == (attempt.header.depth is :four or not block.has_burst(first, end))

  header = attempt.header
  strip = WholeStrip { earlier: @earlier[index], latest: @latest.strip(index) }
  (rows, width) = (strip.rows(), @strip_width(index))
  strengths = strength.of_sums(strip.earlier.sums, strip.latest.sums, header.instants)
  baselines = @baselines.get(index) else Baselines.first(rows, header.instants)
  signals = Signals { width, rows, strengths, baselines, marks: @marks.get(index) }
  prove every lane in 0..width {
    baselines.backgrounds[lane] == block.background(first + lane)
  }

  prove every lane in 0..width {
    baselines.quiet_levels[lane] == block.earlier_quiet_level(first + lane)
  }

  Choice { scales, bursting } = signals.choose(attempt, block, proof_only(first))
  @next_baselines.push(baselines.next(attempt, strengths, bursting, width))
  clipped = encode.write_strip(header, scales, rows, edit histories)
  proof model.pieces_make_histories(
    histories,
    block,
    header.depth,
    first,
    width,
    header.history_size(),
  )
  if header.depth is :four { return true }
  most_clipped = clipped[..width].max() else never
  proof most_clipped_decides(block, first, clipped[..width], most_clipped)
  not attempt.exceeds_limit(most_clipped)
}

inline fn Section.measure_strip(
  edit self,
  index: Size,
  slice_instants: InstantCount,
  block: ProofOnly<Block>,
) {
  spec first = old @first_channel + index * lanes

  proved require @has_fetched(index, block)
  proved require @measurements == block.measurements(slice_instants, @first_channel, first)
  claim identical(self, Section { ..old self, measurements: @measurements })
  claim @measurements
    == block.measurements(slice_instants, @first_channel, min(first + lanes, @end()))

  strip = WholeStrip { earlier: @earlier[index], latest: @latest.strip(index) }
  width = @strip_width(index)
  meter.measure_strip(strip, slice_instants, width, edit @measurements)
  proof measures_more(
    @measurements,
    old @measurements,
    strip.rows().all(),
    block,
    slice_instants,
    @first_channel,
    first,
    width,
  )
}
