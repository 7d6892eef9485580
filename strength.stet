// Measures each frequency's signal over a block. The sums are exact, so every processor gets the
// same answers.

import ./strips { InstantCount, Row, lanes }

// The mean is rounded down. The deviation is the root mean square distance from the exact mean,
// rounded up.
pub data Strength { mean: i16, deviation: u16, least: i16, most: i16 } where least <= mean <= most

// A sum of squares takes 46 bits. Two 32-bit sums are quicker than a 64-bit one, so `squares`
// wraps, and `high_squares` adds up the squares' upper halves, from which the lost bits follow.
pub type Sums {
  total: [i32; lanes] = [0; lanes],
  squares: [u32; lanes] = [0; lanes],
  high_squares: [u32; lanes] = [0; lanes],
  least: [i16; lanes] = [32_767; lanes],
  most: [i16; lanes] = [-32_768; lanes],
}

pub inline fn Sums.new() -> Sums { Sums {} }

// Only `squares` ever wraps: 65,535 samples add up to less than 2^31, as do their upper halves.
pub inline fn Sums.add(edit self, row: Row) {
  for k in 0..lanes {
    @least[k] = min(@least[k], row[k])
    @most[k] = max(@most[k], row[k])
  }

  for k in 0..lanes {
    sample = i32(row[k])
    square = u32.wrap(sample * sample)
    @total[k] = @total[k] +% sample
    @squares[k] = @squares[k] +% square
    @high_squares[k] = @high_squares[k] +% (square >> 16)
  }
}

pub simd fn Sums.add_all(edit self, rows: [Row]) {
  for row in rows { @add(row) }
}

pub simd fn Sums.plus(self, other: Sums) -> Sums {
  var both = Sums {}
  for k in 0..lanes {
    both.total[k] = @total[k] +% other.total[k]
    both.squares[k] = @squares[k] +% other.squares[k]
    both.high_squares[k] = @high_squares[k] +% other.high_squares[k]
    both.least[k] = min(@least[k], other.least[k])
    both.most[k] = max(@most[k], other.most[k])
  }

  both
}

pub fn Sums.strength(self, lane: Size, instants: InstantCount) -> Strength {
  require lane < lanes

  total = Int(@total[lane])
  low_squares = @squares[lane] -% (@high_squares[lane] <<% 16)
  squares = (Int(@high_squares[lane]) << 16) + Int(low_squares)

  // This is the variance, times the square of the number of instants.
  spread = instants * squares - total * total
  Strength {
    mean: i16(total.floor_div(instants)),
    deviation: u16(ceil_sqrt(spread).ceil_div(instants)),
    least: @least[lane],
    most: @most[lane],
  }
}

fn ceil_sqrt(n: Int) -> Int {
  if n == 0 { 0 } else { (n - 1).isqrt() + 1 }
}
