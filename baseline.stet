// What a strip's frequencies have lately been like, and how each block moves that on.

must not panic

import ./attempts { Attempt }
import ./gain { Background }
import ./model
import ./strength { Strengths, Sums }
import ./strips { InstantCount, Rows, column, lanes }

pub type Backgrounds = [Background; lanes]
pub type QuietLevels = [i16?; lanes]

// A frequency that has always burst has no quiet level.
pub data Baselines { backgrounds: Backgrounds, quiet_levels: QuietLevels }

// The baselines for a packer's first block, which has these rows.
pub fn Baselines.first(rows: Rows, instants: InstantCount) -> Baselines {
  proved require rows.all().size == instants

  Baselines { backgrounds: first_backgrounds(rows, instants), quiet_levels: [none; lanes] }
}

// The baselines for the block after this one, in the first `width` lanes.
pub inline fn Baselines.next(
  self,
  attempt: Attempt,
  strengths: Strengths,
  bursting: [Bool; lanes],
  width: Size,
) -> Baselines {
  proved require width <= lanes
  claim every lane in 0..width {
    result.backgrounds[lane] == gain.next_background(
      @backgrounds[lane],
      strengths.of_lane(lane),
      attempt.header.instants,
      attempt.is_flushed,
    )
  }

  claim every lane in 0..lanes {
    result.quiet_levels[lane] == gain.next_quiet_level(
      @quiet_levels[lane],
      strengths.means[lane],
      bursting[lane],
      attempt.header.instants,
      attempt.is_flushed,
    )
  }

  (instants, is_flushed) = (attempt.header.instants, attempt.is_flushed)
  var next = self
  for lane in 0..width {
    next.backgrounds[lane] =
      gain.next_background(@backgrounds[lane], strengths.of_lane(lane), instants, is_flushed)
  }

  for lane in 0..lanes {
    next.quiet_levels[lane] = gain.next_quiet_level(
      @quiet_levels[lane],
      strengths.means[lane],
      bursting[lane],
      instants,
      is_flushed,
    )
  }

  next
}

// The first block has no past, and may itself hold a burst. So each frequency's background starts
// at twice the deviation of that block's quietest eighth.
fn first_backgrounds(rows: Rows, instants: InstantCount) -> Backgrounds {
  proved require rows.all().size == instants
  claim every lane in 0..lanes {
    result[lane] == model.first_background(column(rows.all(), lane))
  }

  length = max(instants / 8, 1)
  var backgrounds: Backgrounds = [u16.max_value(); lanes]
  for part in 0..instants / length {
    invariant every lane in 0..lanes {
      backgrounds[lane] == model.quietest(column(rows.all(), lane), length, part)
    }

    strengths = strengths_of_part(rows, part * length, length)
    for lane in 0..lanes {
      doubled = max(strengths.deviations[lane].saturating_mul(2), 1)
      backgrounds[lane] = min(backgrounds[lane], doubled)
    }
  }

  backgrounds
}

fn strengths_of_part(rows: Rows, start: Size, length: InstantCount) -> Strengths {
  proved require start + length <= rows.all().size
  claim every lane in 0..lanes {
    result.of_lane(lane) == model.strength_of(column(rows.all(), lane)[start..start + length])
  }

  (earlier_rows, latest_rows) = rows.between(start, start + length)
  var earlier = Sums.new(), latest = Sums.new()
  earlier.add_all(earlier_rows)
  latest.add_all(latest_rows)

  strength.of_sums(earlier, latest, length)
}
