// How many rows a packer's lists reserve.
//
// With the default options, a packer of 65,536 frequencies may hold at most 145 MiB, however its
// samples are pushed. Its earlier rows take 120 of those, the instants that don't fill a tile yet
// take 8, and its four sections' groups take under 5.
//
// That only adds up if no list grows bit by bit, since one that grows leaves its old memory behind,
// where the other lists no longer fit. So each reserves at once all that it's likely to need, and
// no more. No proof covers this. After any change here, run test/memory.sh, which measures the
// peak.

must not panic

import ./strips { InstantCount, tallest_tile }

// A group has to stay in a core's own cache between being gathered and packed. This many rows take
// 512 KB.
const rows_per_group = 8192

// Every place in a group keeps its own list, so without this cap, the wide groups of short runs
// would add several MiB.
const widest_group = 32

// How many strips are gathered together, for a run of this length. They go at least in pairs, since
// memory is fetched two rows' width at a time.
pub fn strips_per_group(run_instants: Size) -> Size {
  (rows_per_group / max(run_instants, 1)).clamp(2, widest_group)
}

// The rows to reserve for the strip at a place in a group, counting from 0. Only a group of at
// least `place + 1` strips uses that place, and they share `rows_per_group`. So the quotient is the
// longest run that gets there, except in a pair of very long ones. A whole block for every place
// would nearly double a group's memory.
pub fn latest_rows(place: Size, block_instants: InstantCount) -> Size {
  min(rows_per_group / (place + 1), block_instants)
}

// The rows to reserve for a strip that has to keep this many instants. They grow sixteenfold, and
// end at just the most that a block keeps. A default block gets all of that at once.
pub fn earlier_rows(instants: Size, block_instants: InstantCount) -> Size {
  proved require instants >= 1

  var rows: Size = (block_instants - 1).round_down(tallest_tile)
  while rows / 16 >= instants { rows /= 16 }
  rows
}
