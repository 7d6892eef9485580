// Measures each frequency's signal over a block. The sums are exact, so every processor gets the
// same answers.

import ./strips { InstantCount, Row, Words, lanes }

// The mean is rounded down. The deviation is the root mean square distance from the exact mean,
// rounded up.
pub data Strength { mean: i16, deviation: u16 }

// The Strength of each lane.
pub data Strengths { means: Row, deviations: Words }

pub inline fn Strengths.of_lane(self, lane: Size) -> Strength {
  require lane < lanes

  Strength { mean: @means[lane], deviation: @deviations[lane] }
}

// One instruction multiplies neighboring 16-bit numbers and adds up each pair. So two instants are
// zipped together, which makes two rows with half of the lanes in each.
const half = lanes / 2

// A sum of squares takes 46 bits. Two 32-bit sums are quicker than a 64-bit one, so `squares`
// wraps, and `high_squares` adds up the squares' upper halves, from which the lost bits follow.
type HalfSums {
  total: [i32; half] = [0; half],
  squares: [u32; half] = [0; half],
  high_squares: [u32; half] = [0; half],
}

// `front` has the first four lanes of every eight, and `back` has the others.
pub type Sums { front: HalfSums = HalfSums {}, back: HalfSums = HalfSums {} }

pub inline fn Sums.new() -> Sums { Sums {} }

pub inline fn Sums.add_pair(edit self, first: Row, second: Row) {
  @front.add(zipped<0>(first, second))
  @back.add(zipped<4>(first, second))
}

inline fn zipped<offset>(first: Row, second: Row) -> Row {
  var pairs = [i16(0); lanes]
  for k in 0..lanes {
    from = k / 8 * 8 + offset + k % 8 / 2
    pairs[k] = if k % 2 == 0 { first[from] } else { second[from] }
  }

  pairs
}

// Only `squares` ever wraps: 65,535 samples add up to less than 2^31, as do their upper halves.
inline fn HalfSums.add(edit self, pairs: Row) {
  for k in 0..half {
    (a, b) = (i32(pairs[2 * k]), i32(pairs[2 * k + 1]))
    squares = u32.wrap(a * a +% b * b)
    @total[k] = @total[k] +% (a + b)
    @squares[k] = @squares[k] +% squares
    @high_squares[k] = @high_squares[k] +% (squares >> 16)
  }
}

pub simd fn Sums.add_all(edit self, rows: [Row]) {
  for pair in 0..rows.size / 2 { @add_pair(rows[2 * pair], rows[2 * pair + 1]) }
  if rows.size % 2 == 1 { @add_pair(rows[rows.size - 1], [0; lanes]) }
}

// The strengths of a block that was added up in two parts.
pub simd fn of_sums(earlier: Sums, latest: Sums, instants: InstantCount) -> Strengths {
  (front_means, front_deviations) = of_half(earlier.front, latest.front, instants)
  (back_means, back_deviations) = of_half(earlier.back, latest.back, instants)
  var means: Row = [0; lanes], deviations: Words = [0; lanes]
  for k in 0..lanes {
    from = k / 8 * 4 + k % 4
    means[k] = if k % 8 < 4 { front_means[from] } else { back_means[from] }
    deviations[k] = if k % 8 < 4 { front_deviations[from] } else { back_deviations[from] }
  }

  Strengths { means, deviations }
}

// Vectors can't divide integers or take their roots. Floats come within far less than a half of
// each answer, so the nearest whole number is one of its two neighbors, and integers then say
// which.
inline fn of_half(
  earlier: HalfSums,
  latest: HalfSums,
  instants: InstantCount,
) -> ([i16; half], [u16; half]) {
  var means = [i16(0); half], deviations = [u16(0); half]
  share = 1.0 / F64(instants)
  for k in 0..half {
    total = Int(earlier.total[k] + latest.total[k])
    high_squares = earlier.high_squares[k] + latest.high_squares[k]
    low_squares = earlier.squares[k] +% latest.squares[k] -% (high_squares <<% 16)
    squares = (u64(high_squares) << 16) + u64(low_squares)

    // This is the variance, times the square of the number of instants.
    spread = Int(u64(instants) * squares) - total * total

    // These ranges are the widest that a mean and a deviation have, so nothing is clamped.
    mean = (F64(total) * share + 32_768.5).to_int_clamped(0, 65_535) - 32_768
    deviation = (F64(spread).sqrt() * share + 0.5).to_int_clamped(0, 32_768)
    means[k] = i16(mean - Int(mean * instants > total))
    deviations[k] = u16(deviation + Int((deviation * instants) * (deviation * instants) < spread))
  }

  (means, deviations)
}
