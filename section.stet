// Packs a band of neighboring frequencies, a strip at a time, and remembers their baselines.

must not panic

part proofs/section

import ./attempts { Attempt }
import ./baseline { Baselines }
import ./budget
import ./choice { Choice, Marks, Signals }
import ./encode
import ./gain { Background }
import ./gather { Gathered, Run, WholeStrip }
import ./meter
import ./model { Block }
import ./strength
import ./strips { ChannelCount, InstantCount, Row, column, lanes, tallest_tile }

pub type Section {
  pub readonly first_channel: Size,
  pub readonly width: ChannelCount,
  block_instants: InstantCount,
  // Which lanes are marked, by the index of each strip that has any.
  marks: Map<Int, Marks>,
  // Whether the last `write` gave up.
  pub readonly is_over_limit: Bool = false,
  // The measurements of the block that it last wrote, if that was measured.
  pub readonly measurements: List<u8> = [],
  // Each strip's instants from before the run that ends the block.
  earlier: List<Gathered> = [],
  // One group's share of that run.
  latest: List<Gathered> = [],
  // Each strip's baselines for this block. The first block has none.
  baselines: List<Baselines> = [],
  next_baselines: List<Baselines> = [],
}
  claim @first_channel + @width <= 0xffff_ffff and @earlier.size <= @width.ceil_div(lanes)

pub spec fn Section.end(self) -> Int { @first_channel + @width }

pub spec fn Section.has_band_of(self, other: Section) -> Bool {
  @first_channel == other.first_channel and @width == other.width
}

// Whether it has its share of these marks, samples and baselines, which are a block's so far.
pub spec fn Section.is_at(self, past: Block) -> Bool {
  opaque

  @has_marks(past.marked)
    and if past.samples.is_empty() {
      @are_baselines(@next_baselines, past)
    } else {
      @has_begun(past)
    }
}

// Whether it has tried the block that `run` ends, and can write it again.
pub spec fn Section.has_tried(self, past: Block, run: Run) -> Bool {
  opaque

  @has_begun(past) and if @group_size(run) == @earlier.size { @has_group(run, 0, @earlier.size) }
}

pub spec fn Section.is_ready_for(self, attempt: Attempt, past: Block, run: Run) -> Bool {
  if attempt.header.depth is :two { @is_at(past) } else { @has_tried(past, run) }
}

pub spec fn Section.has_measured(self, block: Block, slice_instants: InstantCount?) -> Bool {
  opaque

  @measurements == block.measurements(slice_instants, @first_channel, @end())
}

// Whether a run is whole instants, which can follow the `kept` ones that a block has so far.
pub spec fn follows(run: Run, past: Block, kept: Int) -> Bool {
  run.channels == past.channels
    and run.samples.size == run.instants * past.channels
    and past.samples.size == kept * past.channels
    and kept >= 0
    and kept % tallest_tile == 0
}

pub fn Section.new(
  first_channel: Size,
  width: ChannelCount,
  block_instants: InstantCount,
  marked: [Int],
) -> Section {
  proved require first_channel + width <= 0xffff_ffff
  claim result.first_channel == first_channel and result.width == width
  claim every past: Block {
    if past.marked == marked
        and past.samples.is_empty()
        and past.backgrounds.is_empty()
        and past.quiet_levels.is_empty() {
      result.is_at(past)
    }
  }

  var marks = Map<Int, Marks>()
  for at, channel in marked {
    invariant are_marks(marks, marked[..at], first_channel, width)

    if first_channel <= channel < first_channel + width {
      place = channel - first_channel
      marks.get_or_insert(place / lanes, [false; lanes])[place % lanes] = true
    }
  }

  Section { first_channel, width, block_instants, marks }
}

fn Section.begin_block(edit self, past: ProofOnly<Block>) {
  proved require @is_at(past) and past.samples.is_empty()
  claim @has_band_of(old self) and @has_begun(past)

  @earlier.grow_to(@width.ceil_div(lanes), Gathered.new())
  for edit strip in @earlier { strip.clear() }
  swap(edit @baselines, edit @next_baselines)
}

// Takes a run of whole tiles that doesn't end the block, and follows `kept` instants of it.
pub fn Section.keep(edit self, run: Run, kept: Size, past: ProofOnly<Block>) {
  proved require @is_at(past) and @end() <= past.channels
  proved require follows(run, past, kept) and run.instants > 0
  claim @has_band_of(old self) and @is_at(past.with_samples(run.samples))

  if kept == 0 { @begin_block(past) }
  reserved = budget.earlier_rows(kept + run.instants, @block_instants)
  for edit strip in @earlier { strip.reserve(reserved) }

  spec before = @earlier
  gather.add_run(run.skip(@first_channel), edit @earlier)
  prove every index, strip in @earlier {
    is_strip(strip.sums.added, past.with_samples(run.samples), @first_channel + index * lanes)
  } by {
    strip_grows(before[index].sums.added, past, kept, run, @first_channel + index * lanes)
  }
}

// Writes the histories of the block that `run` ends, and measures it. Call it for two bits first.
// It then gives up once a frequency exceeds the limit, and if any section does, call it again for
// four.
pub fn Section.write(
  edit self,
  attempt: Attempt,
  run: Run,
  edit histories: [u8],
  past: ProofOnly<Block>,
) {
  spec block = past.with_samples(run.samples)

  proved require @is_ready_for(attempt, past, run)
  proved require follows(run, past, attempt.header.instants - run.instants)
    and attempt.is_for(block)
  proved require @end() <= past.channels
    and histories.size == @width * attempt.header.history_size()
  claim @has_band_of(old self) and @has_tried(past, run)
  claim @is_over_limit == (attempt.header.depth is :two and block.has_burst(@first_channel, @end()))
  claim if not @is_over_limit {
    histories == block.histories(attempt.header.depth, @first_channel, @end())
      and @is_at(block.next())
  }

  claim if not @is_over_limit { @has_measured(block, attempt.header.slice_instants) }

  if attempt.header.depth is :two and attempt.header.instants == run.instants { @begin_block(past) }
  prove @has_begun(past)
  @is_over_limit = false
  @next_baselines.clear()
  @measurements.clear()

  group_size = @group_size(run)
  @latest.grow_to(group_size, Gathered.new())
  is_gathered = attempt.header.depth is :four and group_size == @earlier.size
  var group_start: Size = 0, group_end: Size = if is_gathered { group_size } else { 0 }
  spec size = attempt.header.history_size()
  for index in 0..@earlier.size {
    spec done = min(index * lanes, @width)

    invariant group_start <= index <= group_end and @latest.size >= group_size
    invariant @has_group(run, group_start, group_end)
    invariant if group_size == @earlier.size {
      group_start == 0 and (group_end == 0 or group_end == group_size)
    }

    invariant @next_baselines.size == index
      and are_shares(@next_baselines, block.next(), @first_channel, @end())
    invariant attempt.header.depth is :four
      or not block.has_burst(@first_channel, @first_channel + done)
    invariant histories[..done * size]
      == block.histories(attempt.header.depth, @first_channel, @first_channel + done)
    invariant @measurements
      == block.measurements(attempt.header.slice_instants, @first_channel, @first_channel + done)

    if index == group_end {
      (group_start, group_end) = (index, min(index + group_size, @earlier.size))
      @gather_group(run, group_start, group_end)
    }

    if @earlier.get(index + 1) is some(next) { encode.prefetch_start(next.rows()) }
    spec first = @first_channel + index * lanes
    proof strip_grows(
      @earlier[index].sums.added,
      past,
      attempt.header.instants - run.instants,
      run,
      first,
    )
    prove @latest[index - group_start].sums.added == run.rows(first)
    width = min(lanes, @width - index * lanes)
    proof model.bands_join(block, attempt.header.depth, @first_channel, first, first + width)
    edit own = histories[index * lanes * attempt.header.history_size()..][..width
      * attempt.header.history_size()]
    if not @write_strip(attempt, index, index - group_start, edit own, proof_only(block)) {
      @is_over_limit = true
      return
    }

    if attempt.header.slice_instants is some(slice_instants) {
      strip = WholeStrip { earlier: @earlier[index], latest: @latest[index - group_start] }
      spec before = @measurements
      meter.measure_strip(strip, slice_instants, width, edit @measurements)
      proof measures_more(
        @measurements,
        before,
        strip.rows().all(),
        block,
        slice_instants,
        @first_channel,
        first,
        width,
      )
    }
  }
}

fn Section.group_size(self, run: Run) -> Size {
  min(budget.strips_per_group(run.instants), @earlier.size)
}

fn Section.gather_group(edit self, run: Run, start: Size, end: Size) {
  proved require start < end <= @earlier.size
    and end - start <= @latest.size
    and run.reaches(@end() - 1)
  claim identical(self, Section { ..old self, latest: @latest })
    and @latest.size == old @latest.size
  claim @has_group(run, start, end)

  edit group = @latest[..end - start]
  for place, edit strip in group {
    strip.clear()
    strip.reserve(budget.latest_rows(place, @block_instants))
  }

  gather.add_run(run.skip(@first_channel + start * lanes), edit group)
}

// Returns false if it's at two bits, and one of the strip's frequencies exceeds the limit.
fn Section.write_strip(
  edit self,
  attempt: Attempt,
  index: Size,
  place_in_group: Size,
  edit histories: [u8],
  block: ProofOnly<Block>,
) -> Bool {
  spec first = old @first_channel + index * lanes
  spec end = min(first + lanes, (old self).end())

  proved require index < @earlier.size
    and place_in_group < @latest.size
    and @end() <= block.channels
  proved require @earlier[index].sums.added.size % tallest_tile == 0
  proved require is_strip(
    @earlier[index].sums.added + @latest[place_in_group].sums.added,
    block,
    first,
  )
  proved require @are_baselines(@baselines, block) and @has_marks(block.marked)
  proved require attempt.is_for(block)
  proved require histories.size == (end - first) * attempt.header.history_size()
  claim identical(self, Section { ..old self, next_baselines: @next_baselines })
  claim @next_baselines.last() is some(last)
    and @next_baselines == old @next_baselines + [last]
    and if result {
      is_share(last, block.next_backgrounds(), block.next_quiet_levels(), first, @end())
    }

  claim histories == block.histories(attempt.header.depth, first, end)
  claim result == (attempt.header.depth is :four or not block.has_burst(first, end))

  header = attempt.header
  strip = WholeStrip { earlier: @earlier[index], latest: @latest[place_in_group] }
  (rows, width) = (strip.rows(), min(lanes, @width - index * lanes))
  strengths = strength.of_sums(strip.earlier.sums, strip.latest.sums, header.instants)
  baselines = @baselines.get(index) else Baselines.first(rows, header.instants)
  signals = Signals { width, rows, strengths, baselines, marks: @marks.get(index) }
  prove every lane in 0..width { column(rows.all(), lane) == block.samples_of(first + lane) }
  prove every lane in 0..width {
    baselines.backgrounds[lane] == block.background(first + lane)
  }

  prove every lane in 0..width {
    baselines.quiet_levels[lane] == block.earlier_quiet_level(first + lane)
  }

  prove every lane in 0..width {
    is_marked(@marks, index, lane) == block.marked.has(first + lane)
  }

  Choice { scales, bursting } = signals.choose(attempt, block, proof_only(first))
  @next_baselines.push(baselines.next(attempt, strengths, bursting, width))
  clipped = encode.write_strip(header, scales, rows, edit histories)
  proof model.pieces_make_histories(
    histories,
    block,
    header.depth,
    first,
    width,
    header.history_size(),
  )
  if header.depth is :four { return true }
  most_clipped = clipped[..width].max() else never
  proof most_clipped_decides(block, first, clipped[..width], most_clipped)
  not attempt.exceeds_limit(most_clipped)
}
