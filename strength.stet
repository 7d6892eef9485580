// Works out each frequency's mean and deviation over a block. The sums are exact, so every
// processor gets the same answers.

must not panic

part proofs/strength

import ./model
import ./strips { InstantCount, Row, Words, column, lanes }

// The mean is rounded down. The deviation is the root mean square distance from the exact mean,
// rounded up.
pub data Strength { mean: i16, deviation: u16 }

// The Strength of each lane.
pub data Strengths { means: Row, deviations: Words }

pub inline fn Strengths.of_lane(self, lane: Size) -> Strength {
  require lane < lanes

  Strength { mean: @means[lane], deviation: @deviations[lane] }
}

// One instruction multiplies neighboring 16-bit numbers and adds up each pair. So two instants are
// zipped together, which makes two rows with half of the lanes in each.
const half = lanes / 2

// A sum of squares takes 46 bits. Two 32-bit sums are quicker than a 64-bit one, so `squares`
// wraps, and `high_squares` adds up the squares' upper halves, from which the lost bits follow.
type HalfSums {
  total: [i32; half] = [0; half],
  squares: [u32; half] = [0; half],
  high_squares: [u32; half] = [0; half],
}

// `front` has the first four lanes of every eight, and `back` has the others.
pub type Sums {
  front: HalfSums = HalfSums {},
  back: HalfSums = HalfSums {},
  pub readonly added: ProofOnly<List<Row>> = proof_only([]),
}
  claim add_up(@front, @back, @added)

pub inline fn Sums.new() -> Sums { Sums {} }

pub inline fn Sums.add_pair(edit self, first: Row, second: Row) {
  claim @added == old @added + [first, second]

  @front.add(zipped<0>(first, second))
  @back.add(zipped<4>(first, second))
  proof adds_rows(@front, @back, old @front, old @back, @added, [first, second], second)
  @added = proof_only(@added + [first, second])
}

pub inline fn Sums.add_one(edit self, row: Row) {
  claim @added == old @added + [row]

  @front.add(zipped<0>(row, [0; lanes]))
  @back.add(zipped<4>(row, [0; lanes]))
  proof adds_rows(@front, @back, old @front, old @back, @added, [row], [0; lanes])
  @added = proof_only(@added + [row])
}

inline fn zipped<offset>(first: Row, second: Row) -> Row {
  require offset == 0 or offset == 4
  claim is_zipped(result, first, second, offset)

  var pairs = [i16(0); lanes]
  for k in 0..lanes {
    from = k / 8 * 8 + offset + k % 8 / 2
    pairs[k] = if k % 2 == 0 { first[from] } else { second[from] }
  }

  pairs
}

// Only `squares` ever wraps: 65,535 samples add up to less than 2^31, as do their upper halves.
inline fn HalfSums.add(edit self, pairs: Row) {
  claim every k in 0..half {
    @lane(k) == (old self).lane(k).plus(pairs[2 * k], pairs[2 * k + 1])
  }

  for k in 0..half {
    (a, b) = (i32(pairs[2 * k]), i32(pairs[2 * k + 1]))
    squares = u32.wrap(a * a +% b * b)
    @total[k] = @total[k] +% (a + b)
    @squares[k] = @squares[k] +% squares
    @high_squares[k] = @high_squares[k] +% (squares >> 16)
  }
}

pub simd fn Sums.add_all(edit self, rows: [Row]) {
  claim @added == old @added + rows

  for pair in 0..rows.size / 2 { @add_pair(rows[2 * pair], rows[2 * pair + 1]) }

  if rows.size % 2 == 1 { @add_one(rows[rows.size - 1]) }
}

// The exact sum of each lane's samples, and of their squares.
pub data Totals { sums: [i32; lanes], squares: [u64; lanes] }

pub spec fn Totals.are_of(self, rows: [Row]) -> Bool {
  opaque

  every lane in 0..lanes {
    @sums[lane] == column(rows, lane).sum() and @squares[lane] == model.squares(column(rows, lane))
  }
}

// The totals of some instants that were added up in two parts.
pub inline fn totals(earlier: Sums, latest: Sums) -> Totals {
  spec rows = earlier.added + latest.added

  proved require 1 <= rows.size <= 0xffff
  claim result.are_of(rows)

  proof joined_sums(earlier, latest)
  spec instants = rows.size
  (front_sums, front_squares) = half_totals(earlier.front, latest.front, proof_only(instants))
  (back_sums, back_squares) = half_totals(earlier.back, latest.back, proof_only(instants))
  (sums, squares) = (in_order(front_sums, back_sums), in_order(front_squares, back_squares))
  prove every lane in 0..lanes {
    sums[lane] == column(rows, lane).sum() and squares[lane] == model.squares(column(rows, lane))
  } by {
    joined_lane(earlier, latest, lane)
  }

  Totals { sums, squares }
}

inline fn half_totals(
  earlier: HalfSums,
  latest: HalfSums,
  instants: ProofOnly<Int>,
) -> ([i32; half], [u64; half]) {
  proved require instants <= 0xffff,
    every k in 0..half { can_join(earlier.lane(k), latest.lane(k), instants) }
  claim every k in 0..half {
    result.0[k] == earlier.total[k] + latest.total[k]
      and result.1[k] == joined_squares(earlier.lane(k), latest.lane(k))
  }

  var sums = [i32(0); half], squares = [u64(0); half]
  for k in 0..half {
    prove can_join(earlier.lane(k), latest.lane(k), instants)
    sums[k] = earlier.total[k] + latest.total[k]
    squares[k] = whole_squares(earlier, latest, k)
  }

  (sums, squares)
}

// Recovers the bits that a sum of squares lost as it wrapped.
inline fn whole_squares(earlier: HalfSums, latest: HalfSums, k: Size) -> u64 {
  proved require k < half and earlier.high_squares[k] + latest.high_squares[k] < 1 << 30
  claim result == joined_squares(earlier.lane(k), latest.lane(k))

  high_squares = earlier.high_squares[k] + latest.high_squares[k]
  low_squares = earlier.squares[k] +% latest.squares[k] -% (high_squares <<% 16)
  (u64(high_squares) << 16) + u64(low_squares)
}

// Undoes the zipping, so that each lane's value is in its own place again.
inline fn in_order<T: Plain>(front: [T; half], back: [T; half]) -> [T; lanes] {
  claim every k in 0..lanes {
    identical(result[k], if k % 8 < 4 { front[k / 8 * 4 + k % 4] } else { back[k / 8 * 4 + k % 4] })
  }

  var all = [front[0]; lanes]
  for k in 0..lanes {
    from = k / 8 * 4 + k % 4
    all[k] = if k % 8 < 4 { front[from] } else { back[from] }
  }

  all
}

// The strengths of a block that was added up in two parts.
pub simd fn of_sums(earlier: Sums, latest: Sums, instants: InstantCount) -> Strengths {
  spec rows = earlier.added + latest.added

  proved require rows.size == instants
  claim every lane in 0..lanes {
    result.of_lane(lane) == model.strength_of(column(rows, lane))
  }

  proof joined_sums(earlier, latest)
  (front_means, front_deviations) = of_half(earlier.front, latest.front, instants)
  (back_means, back_deviations) = of_half(earlier.back, latest.back, instants)
  strengths = Strengths {
    means: in_order(front_means, back_means),
    deviations: in_order(front_deviations, back_deviations),
  }

  prove every lane in 0..lanes {
    strengths.of_lane(lane) == model.strength_of(column(rows, lane))
  } by {
    joined_lane(earlier, latest, lane)
  }

  strengths
}

inline fn of_half(
  earlier: HalfSums,
  latest: HalfSums,
  instants: InstantCount,
) -> ([i16; half], [u16; half]) {
  proved require every k in 0..half { can_join(earlier.lane(k), latest.lane(k), instants) }
  claim every k in 0..half {
    is_strength(result.0[k], result.1[k], earlier.lane(k), latest.lane(k), instants)
  }

  var means = [i16(0); half], deviations = [u16(0); half]
  for k in 0..half {
    prove can_join(earlier.lane(k), latest.lane(k), instants)
    total = Int(earlier.total[k] + latest.total[k])
    squares = whole_squares(earlier, latest, k)

    // This is the variance, times the square of the number of instants.
    spread = Int(u64(instants) * squares) - total * total
    means[k] = mean_of(total, instants)
    deviations[k] = deviation_of(spread, instants)
  }

  (means, deviations)
}

// Vectors can't divide integers or take their roots. Floats come within far less than a half of
// each answer, so the nearest whole number is one of its two neighbors, and integers then say
// which.
inline fn mean_of(total: Int, instants: InstantCount) -> i16 {
  proved require -32_768 * instants <= total <= 32_767 * instants
  claim result == total.floor_div(instants)

  estimate = F64(total) * (1.0 / F64(instants)) + 32_768.5
  mean = estimate.to_int_clamped(0, 65_535) - 32_768
  prove ((estimate - 32_768.5) * F64(instants) - F64(total)).abs() <= 0.01
  prove 0.0 <= estimate < 65_536.0  // So nothing is clamped.
  prove F64(mean + 32_768) <= estimate < F64(mean + 32_769)
  prove (mean - 1) * instants <= total < (mean + 1) * instants
  i16(mean - Int(mean * instants > total))
}

inline fn deviation_of(spread: Int, instants: InstantCount) -> u16 {
  proved require 0 <= spread <= (1 << 30) * instants * instants, spread < 1 << 62
  claim result == model.deviation(spread, instants)

  nearest = nearest_deviation(spread, instants)
  proof rounds_up(spread, instants, nearest)
  u16(nearest + Int((nearest * instants) * (nearest * instants) < spread))
}

inline fn nearest_deviation(spread: Int, instants: InstantCount) -> Int {
  proved require 0 <= spread <= (1 << 30) * instants * instants, spread < 1 << 62
  claim is_near_deviation(result, spread, instants)

  root = F64(spread).sqrt()
  estimate = root * (1.0 / F64(instants)) + 0.5
  nearest = estimate.to_int_clamped(0, 32_768)
  prove ((estimate - 0.5) * F64(instants) - root).abs() <= 0.01
  prove 0.0 <= estimate < 32_769.0  // So nothing is clamped.
  spec below = (nearest - 1) * instants
  spec above = (nearest + 1) * instants
  prove above * above >= spread by { above_root(above, spread) }
  prove if nearest > 0 { below * below < spread } by { below_root(below, spread) }
  nearest
}
