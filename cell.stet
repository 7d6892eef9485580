// The totals of the samples in one row and column of a spectrum.

must not panic

import ./measurement { Measurement }
import ./model
import ./strips { InstantCount }
import ./tally { Tally }

// `estimated` is how many of the samples were unpacked from codes, since their block has no
// measurements. A cell always has a sample, so an empty one is none.
pub data Cell {
  count: Int,
  sum: i128,
  sum_of_squares: i128,
  least: i16,
  greatest: i16,
  estimated: Int,
}
  where count >= 1
    and 0 <= estimated <= count
    and -32_768 * count <= sum <= 32_767 * count
    and 0 <= sum_of_squares <= (1 << 30) * count

pub fn Cell.mean(self) -> F64 { F64(@sum) / F64(@count) }

// The power.
pub fn Cell.mean_square(self) -> F64 { F64(@sum_of_squares) / F64(@count) }

pub spec fn tally_of(found: Cell?) -> Tally {
  Cell { count, sum, sum_of_squares, least, greatest, estimated } =
    found else return tally.nothing()
  Tally { count, sum, squares: sum_of_squares, least, greatest, estimated, is_damaged: false }
}

pub spec fn total(cells: [Cell?]) -> Tally {
  claim not result.is_damaged

  if cells.size == 0 { return tally.nothing() }
  total(cells[..cells.size - 1]).plus(tally_of(cells[cells.size - 1]))
}

pub fn measured(found: Measurement, count: InstantCount) -> Cell {
  proved require found.is_possible(count)
  claim tally_of(result) == found.tally(count)

  Cell {
    count,
    sum: found.sum,
    sum_of_squares: found.squares,
    least: found.least,
    greatest: found.greatest,
    estimated: 0,
  }
}

pub simd fn estimated(samples: [i16]) -> Cell {
  proved require 1 <= samples.size <= 0xffff
  claim tally_of(result) == tally.of_unpacked(samples)

  var sum: i32 = 0, squares = 0, least: i16 = 32_767, greatest: i16 = -32_768
  for at, sample in samples {
    invariant -32_768 * at <= sum <= 32_767 * at and 0 <= squares <= (1 << 30) * at

    sum += sample
    squares += i32(sample) * i32(sample)
    least = min(least, sample)
    greatest = max(greatest, sample)
  }

  count = samples.size
  Cell { count, sum, sum_of_squares: squares, least, greatest, estimated: count }
}

// The cell that has the samples of both.
pub inline fn joined(first: Cell?, second: Cell?) -> Cell? {
  proved require tally_of(first).count + tally_of(second).count <= Int.max_value()
  claim tally_of(result) == tally_of(first).plus(tally_of(second))

  a = first else return second
  b = second else return first
  Cell {
    count: a.count + b.count,
    sum: a.sum + b.sum,
    sum_of_squares: a.sum_of_squares + b.sum_of_squares,
    least: min(a.least, b.least),
    greatest: max(a.greatest, b.greatest),
    estimated: a.estimated + b.estimated,
  }
}
