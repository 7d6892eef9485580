// Packs a band of neighboring frequencies, a strip at a time, and remembers their backgrounds.

import ./encode
import ./format { Header }
import ./gain { Background, Percent }
import ./gather { Gathered, Run }
import ./strength { Sums }
import ./strips { ChannelCount, InstantCount, Rows, lanes }

// A block's last run is gathered and packed a group of strips at a time, so that it stays in a
// core's own cache in between. This many rows take 512 KB.
const rows_per_group = 8192

type Backgrounds = [Background; lanes]

pub type Section {
  first_channel: Size,
  width: ChannelCount,
  // Whether the last `write` gave up.
  pub readonly is_over_limit: Bool = false,
  // Each strip's instants from before the run that ends the block.
  earlier: List<Gathered> = [],
  // One group's share of that run.
  latest: List<Gathered> = [],
  // Each strip's backgrounds for this block. The first block has none.
  backgrounds: List<Backgrounds> = [],
  next_backgrounds: List<Backgrounds> = [],
}

pub fn Section.new(first_channel: Size, width: ChannelCount) -> Section {
  Section { first_channel, width }
}

fn Section.begin_block(edit self) {
  @earlier.grow_to(@width.ceil_div(lanes), Gathered.new())
  for edit strip in @earlier { strip.clear() }
  swap(edit @backgrounds, edit @next_backgrounds)
}

// Takes a run of whole tiles that doesn't end the block, and follows `kept` instants of it.
pub fn Section.keep(edit self, run: Run, kept: Size, block_instants: InstantCount) {
  if kept == 0 {
    @begin_block()

    // Lists that grew together would leave behind memory that none of them fits in. So they start
    // with room for the runs of this size that a block has, or for 16 of them.
    expected = min((block_instants - 1).round_down(run.instants), 16 * run.instants)
    for edit strip in @earlier { strip.reserve(expected) }
  }

  gather.add_run(run.skip(@first_channel), edit @earlier)
}

// Writes the histories of the block that `run` ends. Call it for two bits first. It then gives up
// once a frequency exceeds the limit, and if any section does, call it again for four.
pub fn Section.write(edit self, header: Header, limit: Percent, run: Run, edit histories: [u8]) {
  if header.depth is :two and header.instants == run.instants { @begin_block() }
  @is_over_limit = false
  @next_backgrounds.clear()

  // Strips go at least in pairs, since memory is fetched two rows' width at a time.
  group_size = min(max(rows_per_group / max(run.instants, 1), 2), @earlier.size)
  @latest.grow_to(group_size, Gathered.new())
  is_gathered = header.depth is :four and group_size == @earlier.size
  for index in 0..@earlier.size {
    if index % group_size == 0 and not is_gathered {
      edit group = @latest[..min(group_size, @earlier.size - index)]
      for edit strip in group { strip.clear() }
      gather.add_run(run.skip(@first_channel + index * lanes), edit group)
    }

    edit own = histories.chunk_up_to(index, lanes * header.history_size())
    clipped = @write_strip(header, limit, index, index % group_size, edit own)
    if header.depth is :two and gain.exceeds_limit(clipped, header.instants, limit) {
      @is_over_limit = true
      return
    }
  }
}

// Returns the most samples that any of the strip's frequencies clipped.
fn Section.write_strip(
  edit self,
  header: Header,
  limit: Percent,
  index: Size,
  place_in_group: Size,
  edit histories: [u8],
) -> u16 {
  earlier = @earlier[index]
  latest = @latest[place_in_group]
  rows = Rows { earlier: earlier.rows(), latest: latest.rows() }
  strengths = strength.of_sums(earlier.sums, latest.sums, header.instants)
  var backgrounds = if @backgrounds.is_empty() {
    first_backgrounds(rows, header.instants)
  } else {
    @backgrounds[index]
  }

  width = min(lanes, @width - index * lanes)
  var scales =
    List.filled_by(width, lane => gain.two_bit_scale(strengths.of_lane(lane), backgrounds[lane]))
  if header.depth is :four {
    found = encode.survey(scales, rows)
    for lane, edit chosen in scales {
      chosen = if gain.exceeds_limit(found.clipped[lane], header.instants, limit) {
        gain.burst_scale(strengths.means[lane], found.least[lane], found.most[lane])
      } else {
        gain.calm_scale(chosen)
      }
    }
  }

  for lane in 0..width {
    backgrounds[lane] = gain.next_background(backgrounds[lane], strengths.of_lane(lane))
  }

  @next_backgrounds.push(backgrounds)
  clipped = encode.write_strip(header, scales, rows, edit histories)
  clipped[..width].max() else panic("a strip has a frequency")
}

// The first block has no past, and may itself hold a burst. So each frequency's background starts
// at twice the deviation of that block's quietest eighth.
fn first_backgrounds(rows: Rows, instants: InstantCount) -> Backgrounds {
  length = max(instants / 8, 1)
  split = rows.earlier.size
  var backgrounds: Backgrounds = [u16.max_value(); lanes]
  for start in 0..=instants - length by length {
    var earlier = Sums.new(), latest = Sums.new()
    earlier.add_all(rows.earlier[min(start, split)..min(start + length, split)])
    latest.add_all(rows.latest[max(start - split, 0)..max(start + length - split, 0)])
    for lane, deviation in strength.of_sums(earlier, latest, length).deviations {
      doubled = max(deviation.saturating_mul(2), 1)
      backgrounds[lane] = min(backgrounds[lane], doubled)
    }
  }

  backgrounds
}
