// What a cell has to hold, in exact arithmetic. None of it is built.

import ./model

// `is_damaged` says that something which would have been counted is impossible.
pub spec data Tally {
  count: Int,
  sum: Int,
  squares: Int,
  least: i16,
  greatest: i16,
  estimated: Int,
  is_damaged: Bool,
}

pub spec fn nothing() -> Tally {
  Tally {
    count: 0,
    sum: 0,
    squares: 0,
    least: 32_767,
    greatest: -32_768,
    estimated: 0,
    is_damaged: false,
  }
}

pub spec fn damage() -> Tally { Tally { ..nothing(), is_damaged: true } }

pub spec fn Tally.plus(self, other: Tally) -> Tally {
  Tally {
    count: @count + other.count,
    sum: @sum + other.sum,
    squares: @squares + other.squares,
    least: min(@least, other.least),
    greatest: max(@greatest, other.greatest),
    estimated: @estimated + other.estimated,
    is_damaged: @is_damaged or other.is_damaged,
  }
}

pub spec fn of_originals(samples: [i16]) -> Tally {
  Tally {
    count: samples.size,
    sum: samples.sum(),
    squares: model.squares(samples),
    least: model.least(samples),
    greatest: model.greatest(samples),
    estimated: 0,
    is_damaged: false,
  }
}

pub spec fn of_unpacked(samples: [i16]) -> Tally {
  Tally { ..of_originals(samples), estimated: samples.size }
}

pub proof fn samples_join(first: [i16], second: [i16]) {
  claim of_originals(first + second) == of_originals(first).plus(of_originals(second))
  claim of_unpacked(first + second) == of_unpacked(first).plus(of_unpacked(second))
}
