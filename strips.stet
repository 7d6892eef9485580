// The vector code takes 32 neighboring frequencies at a time, one in each lane. That's a strip.
//
// Where the frequencies don't fill the last strip, its spare lanes read on into the next instant,
// and what's computed in them is ignored. So any number of frequencies takes the same path.

must not panic

pub const lanes = 32

// Codes are packed for this many instants at a time, or half as many at four bits.
pub const tallest_tile = 64

// These limits are the sizes of the fields in a block's header.
pub type ChannelCount = Int where 1 <= it <= 0xffff_ffff
pub type InstantCount = Int where 1 <= it <= 0xffff

// One instant of a strip.
pub type Row = [i16; lanes]

// A count, a step or some packed codes for each lane.
pub type Words = [u16; lanes]

// A strip's instants for a whole block: those that had to wait, and then those that completed it.
pub data Rows { earlier: [Row], latest: [Row] } where earlier.size % tallest_tile == 0

pub spec fn Rows.all(self) -> [Row] { @earlier + @latest }

// The earlier and the latest rows among those from number `start` up to `end`.
pub inline fn Rows.between(self, start: Size, end: Size) -> ([Row], [Row]) {
  proved require start <= end <= @all().size
  claim result.0 + result.1 == @all()[start..end]

  split = @earlier.size
  (
    @earlier[min(start, split)..min(end, split)],
    @latest[max(start - split, 0)..max(end - split, 0)],
  )
}

// One lane's samples.
pub spec fn column(rows: [Row], lane: Int) -> [i16] {
  claim result.size == rows.size

  rows.map(row => row.get(lane) else 0)
}

// The samples from `at` on, with zeros for any that are past the end.
pub spec fn row_at(samples: [i16], at: Int) -> Row {
  opaque

  claim every k in 0..lanes { result[k] == (samples.get(at + k) else 0) }

  var row = [i16(0); lanes]
  for k in 0..lanes { row[k] = samples.get(at + k) else 0 }
  row
}

pub inline fn load_row(samples: [i16], at: Size) -> Row {
  require at + lanes <= samples.size
  claim result == row_at(samples, at)

  var row = [i16(0); lanes]
  for k in 0..lanes { row[k] = samples[at + k] }
  row
}

// Loads a row whose spare lanes may lie past the end of the samples.
pub inline fn load_padded_row(samples: [i16], at: Size) -> Row {
  require at < samples.size
  claim result == row_at(samples, at)

  if at + lanes <= samples.size { return load_row(samples, at) }
  var padded = [i16(0); lanes]
  padded[..samples.size - at].copy_from(samples[at..])
  padded
}
