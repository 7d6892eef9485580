// Chooses a strip's scales for one block, by the formulas in gain.stet.

must not panic

import ./attempts { Attempt }
import ./baseline { Baselines }
import ./encode
import ./gain
import ./model { Block }
import ./scale { Scale }
import ./strength { Strengths }
import ./strips { Rows, column, lanes }

// Which lanes have marked frequencies.
pub type Marks = [Bool; lanes]

// All that a strip's scales depend on. Its first `width` lanes have frequencies, and `marks` is
// none if none of those is marked.
pub data Signals {
  width: Size,
  rows: Rows,
  strengths: read Strengths,
  baselines: read Baselines,
  marks: read Marks?,
} where width <= lanes

// Whether these are a block's signals, from one frequency on.
pub spec fn Signals.are_of(self, block: Block, first: Int) -> Bool {
  @rows.all().size == block.instants() and every lane in 0..@width {
    column(@rows.all(), lane) == block.samples_of(first + lane)
      and @strengths.of_lane(lane) == model.strength_of(block.samples_of(first + lane))
      and @baselines.backgrounds[lane] == block.background(first + lane)
      and @baselines.quiet_levels[lane] == block.earlier_quiet_level(first + lane)
      and (@marks is some(marks) and marks[lane]) == block.marked.has(first + lane)
  }
}

// `bursting` says which lanes exceeded the limit at two bits. That's only looked for at four, since
// a two-bit block isn't kept if any did.
pub data Choice { scales: List<Scale>, bursting: [Bool; lanes] }

pub inline fn Signals.choose(
  self,
  attempt: Attempt,
  block: ProofOnly<Block>,
  first: ProofOnly<Int>,
) -> Choice {
  spec depth = attempt.header.depth

  proved require attempt.is_for(block) and @are_of(block, first)
  claim result.scales.size == @width
    and every lane, chosen in result.scales { chosen == block.scale_at(depth, first + lane) }
  claim every lane in 0..@width {
    result.bursting[lane] == (depth is :four and block.is_bursting(first + lane))
  }

  var scales = List.filled_by(
    @width,
    lane => gain.two_bit_scale(@strengths.of_lane(lane), @baselines.backgrounds[lane]),
  )
  if @marks is some(marks) { @rescale_marked(edit scales, marks, attempt) }
  if attempt.header.depth is :two { return Choice { scales, bursting: [false; lanes] } }

  bursting = @deepen(edit scales, attempt, block, first)
  Choice { scales, bursting }
}

// Replaces the two-bit scales of the marked frequencies with ones that are within the limit.
fn Signals.rescale_marked(self, edit scales: [Scale], marks: Marks, attempt: Attempt) {
  proved require scales.size <= lanes and @rows.all().size == attempt.header.instants
  proved require every lane in 0..scales.size {
    @strengths.of_lane(lane) == model.strength_of(column(@rows.all(), lane))
  }

  claim every lane, chosen in scales {
    chosen
      == if marks[lane] {
        model.marked_scale(column(@rows.all(), lane), attempt.limit)
      } else {
        (old scales)[lane]
      }
  }

  for lane, edit chosen in scales {
    if marks[lane] { chosen = gain.marked_scale(@strengths.of_lane(lane)) }
  }

  found = encode.survey(scales, @rows)
  for lane, edit chosen in scales {
    if marks[lane] and attempt.exceeds_limit(found.clipped[lane]) {
      chosen = gain.widened_scale(@strengths.means[lane], found.least[lane], found.greatest[lane])
    }
  }
}

// Replaces the two-bit scales with four-bit ones, and returns which lanes exceeded the limit.
inline fn Signals.deepen(
  self,
  edit scales: [Scale],
  attempt: Attempt,
  block: ProofOnly<Block>,
  first: ProofOnly<Int>,
) -> [Bool; lanes] {
  proved require attempt.is_for(block) and @are_of(block, first) and scales.size == @width
  proved require every lane, chosen in scales { chosen == block.two_bit_scale(first + lane) }
  claim every lane, chosen in scales { chosen == block.scale_at(:four, first + lane) }
  claim every lane in 0..scales.size { result[lane] == block.is_bursting(first + lane) }

  found = encode.survey(scales, @rows)
  var bursting = [false; lanes]
  for lane, edit chosen in scales {
    prove chosen == block.two_bit_scale(first + lane)
      and found.describes(lane, chosen, block.samples_of(first + lane))
    bursting[lane] = attempt.exceeds_limit(found.clipped[lane])
    chosen = if bursting[lane] {
      quiet_level = @baselines.quiet_levels[lane] else @strengths.means[lane]
      gain.burst_scale(quiet_level, found.least[lane], found.greatest[lane])
    } else {
      gain.calm_scale(chosen)
    }

    prove chosen == block.scale_at(:four, first + lane)
  }

  bursting
}
