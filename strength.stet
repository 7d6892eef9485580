// Measures each frequency's signal over a block. The sums are exact, so every processor gets the
// same answers.

import ./strips { ChannelCount, InstantCount, lanes }

// The mean is rounded down. The deviation is the root mean square distance from the exact mean,
// rounded up.
pub data Strength { mean: i16, deviation: u16, least: i16, most: i16 } where least <= mean <= most

// How many instants of a strip are added up in registers before the next strip's turn.
const instants_per_pass = 16

// A sum of squares takes 46 bits. Two 32-bit sums are quicker than a 64-bit one, so `squares`
// wraps, and `high_squares` adds up the squares' upper halves, from which the lost bits follow.
type StripSums {
  total: [i32; lanes] = [0; lanes],
  squares: [u32; lanes] = [0; lanes],
  high_squares: [u32; lanes] = [0; lanes],
  least: [i16; lanes] = [32_767; lanes],
  most: [i16; lanes] = [-32_768; lanes],
}

pub fn measure(samples: [i16], channels: ChannelCount, instants: InstantCount) -> List<Strength> {
  require samples.size == channels * instants

  sums = add_up(samples, channels, instants)
  List.filled_by(channels, channel => sums[channel / lanes].strength(channel % lanes, instants))
}

simd fn add_up(samples: [i16], channels: ChannelCount, instants: InstantCount) -> List<StripSums> {
  var all_sums = List.filled(channels.ceil_div(lanes), StripSums {})
  for start in 0..instants by instants_per_pass {
    // The next pass's samples are fetched in address order, which memory serves much faster.
    var ahead = (start + instants_per_pass) * channels
    for strip in 0..all_sums.size {
      // The copy stays in registers. Without it, each instant would store all of the sums.
      var sums = copy all_sums[strip]
      for instant in start..min(start + instants_per_pass, instants) {
        samples.prefetch(ahead)
        ahead += lanes
        sums.add(strips.load_padded_row(samples, instant * channels + strip * lanes))
      }

      all_sums[strip] = sums
    }
  }

  all_sums
}

// Only `squares` ever wraps: 65,535 samples add up to less than 2^31, as do their upper halves.
inline fn StripSums.add(edit self, row: strips.Row) {
  for k in 0..lanes {
    @least[k] = min(@least[k], row[k])
    @most[k] = max(@most[k], row[k])
  }

  for k in 0..lanes {
    sample = i32(row[k])
    square = u32.wrap(sample * sample)
    @total[k] = @total[k] +% sample
    @squares[k] = @squares[k] +% square
    @high_squares[k] = @high_squares[k] +% (square >> 16)
  }
}

fn StripSums.strength(self, lane: Size, instants: InstantCount) -> Strength {
  require lane < lanes

  total = Int(@total[lane])
  low_squares = @squares[lane] -% (@high_squares[lane] <<% 16)
  squares = (Int(@high_squares[lane]) << 16) + Int(low_squares)

  // This is the variance, times the square of the number of instants.
  spread = instants * squares - total * total
  Strength {
    mean: i16(total.floor_div(instants)),
    deviation: u16(ceil_sqrt(spread).ceil_div(instants)),
    least: @least[lane],
    most: @most[lane],
  }
}

fn ceil_sqrt(n: Int) -> Int {
  if n == 0 { 0 } else { (n - 1).isqrt() + 1 }
}
