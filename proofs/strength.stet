part of strength

// Adding up

spec data LaneSums { total: i32, squares: u32, high_squares: u32 }

spec fn HalfSums.lane(self, k: Int) -> LaneSums {
  require 0 <= k < half

  LaneSums { total: @total[k], squares: @squares[k], high_squares: @high_squares[k] }
}

spec fn lane_of(front: HalfSums, back: HalfSums, lane: Int) -> LaneSums {
  require 0 <= lane < lanes

  if lane % 8 < 4 {
    front.lane(lane / 8 * 4 + lane % 4)
  } else {
    back.lane(lane / 8 * 4 + lane % 4)
  }
}

spec fn LaneSums.plus(self, a: i16, b: i16) -> LaneSums {
  LaneSums {
    total: i32.wrap(@total + a + b),
    squares: u32.wrap(@squares + a * a + b * b),
    high_squares: u32.wrap(@high_squares + (a * a + b * b) / 65_536),
  }
}

spec fn LaneSums.adds_up(self, samples: [i16]) -> Bool {
  opaque

  @total == samples.sum()
    and @squares == model.squares(samples) % (1 << 32)
    and 0 <= model.squares(samples) - 65_536 * @high_squares <= 65_535 * samples.size
}

spec fn add_up(front: HalfSums, back: HalfSums, rows: [Row]) -> Bool {
  opaque

  rows.size > 0xffff
    or every lane in 0..lanes { lane_of(front, back, lane).adds_up(column(rows, lane)) }
}

spec fn is_zipped(pairs: Row, first: Row, second: Row, offset: Int) -> Bool {
  require offset == 0 or offset == 4

  every k in 0..half {
    pairs[2 * k] == first[k / 4 * 8 + offset + k % 4]
      and pairs[2 * k + 1] == second[k / 4 * 8 + offset + k % 4]
  }
}

spec fn has_added(after: HalfSums, before: HalfSums, first: Row, second: Row, offset: Int) -> Bool {
  require offset == 0 or offset == 4

  every k in 0..half {
    after.lane(k)
      == before.lane(k).plus(first[k / 4 * 8 + offset + k % 4], second[k / 4 * 8 + offset + k % 4])
  }
}

proof fn adds_samples(sums: LaneSums, samples: [i16], a: i16, b: i16) {
  require sums.adds_up(samples)
  claim if samples.size + 2 <= 0xffff { sums.plus(a, b).adds_up(samples + [a, b]) }
  claim if samples.size + 1 <= 0xffff and b == 0 { sums.plus(a, b).adds_up(samples + [a]) }
}

// `more` is a pair of rows, or one that was paired with zeros.
proof fn adds_rows(
  front: HalfSums,
  back: HalfSums,
  old_front: HalfSums,
  old_back: HalfSums,
  rows: [Row],
  more: [Row],
  second: Row,
) {
  require if more.size == 1 { second == [0; lanes] } else { more.size == 2 and second == more[1] }
  require add_up(old_front, old_back, rows)
  require has_added(front, old_front, more[0], second, 0),
    has_added(back, old_back, more[0], second, 4)
  claim add_up(front, back, rows + more)

  if rows.size + more.size <= 0xffff {
    prove every lane in 0..lanes {
      lane_of(front, back, lane).adds_up(column(rows + more, lane))
    } by {
      (a, b) = (more[0][lane], second[lane])
      prove lane_of(front, back, lane) == lane_of(old_front, old_back, lane).plus(a, b)
      adds_samples(lane_of(old_front, old_back, lane), column(rows, lane), a, b)
    }
  }
}

// Joining a block's two parts

spec fn joined_squares(a: LaneSums, b: LaneSums) -> Int {
  high = 65_536 * (a.high_squares + b.high_squares)
  high + (Int(a.squares) + b.squares - high).floor_mod(1 << 32)
}

spec fn joined_spread(a: LaneSums, b: LaneSums, instants: Int) -> Int {
  instants * joined_squares(a, b) - (a.total + b.total) * (a.total + b.total)
}

spec fn can_join(a: LaneSums, b: LaneSums, instants: Int) -> Bool {
  opaque

  -32_768 * instants <= a.total + b.total <= 32_767 * instants
    and a.high_squares + b.high_squares < 1 << 30
    and instants * joined_squares(a, b) < 1 << 62
    and 0 <= joined_spread(a, b, instants) <= (1 << 30) * instants * instants
    and joined_spread(a, b, instants) < 1 << 62
}

spec fn is_strength(mean: Int, deviation: Int, a: LaneSums, b: LaneSums, instants: Int) -> Bool {
  opaque

  instants >= 1
    and mean == (Int(a.total) + b.total).floor_div(instants)
    and deviation == model.deviation(joined_spread(a, b, instants), instants)
}

proof fn joined_samples(a: LaneSums, b: LaneSums, earlier: [i16], latest: [i16]) {
  spec all = earlier + latest

  require a.adds_up(earlier), b.adds_up(latest), 1 <= all.size <= 0xffff

  claim a.total + b.total == all.sum() and joined_spread(a, b, all.size) == model.spread(all)
  claim joined_squares(a, b) == model.squares(all) and can_join(a, b, all.size)

  prove model.squares(all) == model.squares(earlier) + model.squares(latest)
  prove joined_squares(a, b) == model.squares(all)
  square_distances(all, all.size, all.sum())
  prove model.spread(all) >= 0
}

// This is the sum of each (times * sample - from) squared.
pub proof fn square_distances(samples: [i16], times: Int, from: Int) {
  claim times * times * model.squares(samples)
      - 2 * times * from * samples.sum()
      + samples.size * from * from
    >= 0

  if samples.last() is some(last) {
    rest = samples[..samples.size - 1]
    square_distances(rest, times, from)
    prove (times * last - from) * (times * last - from) >= 0
  }
}

proof fn joined_lane(earlier: Sums, latest: Sums, lane: Int) {
  spec all = column(earlier.added + latest.added, lane)

  require 0 <= lane < lanes, 1 <= all.size <= 0xffff

  spec a = lane_of(earlier.front, earlier.back, lane)
  spec b = lane_of(latest.front, latest.back, lane)
  claim a.total + b.total == all.sum() and joined_spread(a, b, all.size) == model.spread(all)
  claim joined_squares(a, b) == model.squares(all) and can_join(a, b, all.size)

  joined_samples(a, b, column(earlier.added, lane), column(latest.added, lane))
}

proof fn joined_sums(earlier: Sums, latest: Sums) {
  spec instants = earlier.added.size + latest.added.size

  require 1 <= instants <= 0xffff

  claim every k in 0..half {
    can_join(earlier.front.lane(k), latest.front.lane(k), instants)
      and can_join(earlier.back.lane(k), latest.back.lane(k), instants)
  } by {
    joined_lane(earlier, latest, k / 4 * 8 + k % 4)
    joined_lane(earlier, latest, k / 4 * 8 + k % 4 + 4)
  }
}

// Roots

spec fn is_near_deviation(nearest: Int, spread: Int, instants: Int) -> Bool {
  below = (nearest - 1) * instants
  above = (nearest + 1) * instants
  0 <= nearest <= 32_768 and above * above >= spread and (nearest == 0 or below * below < spread)
}

proof fn below_root(whole: Int, spread: Int) {
  require 0 <= whole <= 1 << 31, 0 <= spread < 1 << 62, F64(whole) + 0.25 <= F64(spread).sqrt()
  claim whole * whole < spread
}

proof fn above_root(whole: Int, spread: Int) {
  require 0 <= whole <= 1 << 32, 0 <= spread < 1 << 62, F64(whole) - 0.25 >= F64(spread).sqrt()
  claim whole * whole >= spread
}

proof fn rounds_up(spread: Int, instants: Int, nearest: Int) {
  spec rounded = nearest + Int((nearest * instants) * (nearest * instants) < spread)

  require instants >= 1,
    spread <= (1 << 30) * instants * instants,
    is_near_deviation(nearest, spread, instants)

  claim model.deviation(spread, instants) == rounded

  prove rounded <= 32_768 and (rounded * instants) * (rounded * instants) >= spread
  below = (rounded - 1) * instants
  prove rounded == 0 or below * below < spread
  prove every root in 0..rounded { (root * instants) * (root * instants) < spread } by {
    product_grows(root * instants, root * instants, below, below)
  }

  prove rounded == 32_768 or range_list(0, 32_768)[rounded] == rounded
}
