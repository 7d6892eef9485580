// The run that ends a block is gathered and packed a group of strips at a time, so that it stays in
// a core's own cache in between.

must not panic

import ./budget
import ./gather { Gathered, Run }
import ./strips { InstantCount, lanes }

// It holds a section's strips from number `start` up to `end`. Any further places are left from
// wider groups, and keep their memory.
pub type Group {
  block_instants: InstantCount,
  start: Size = 0,
  end: Size = 0,
  places: List<Gathered> = [],
}
  claim @end - @start <= @places.size

pub fn Group.new(block_instants: InstantCount) -> Group { Group { block_instants } }

// Whether the strips that it holds are a run's, in the section that starts at a frequency.
pub spec fn Group.is_of(self, run: Run, first_channel: Int) -> Bool {
  every index in @start..@end {
    @places[index - @start].sums.added == run.rows(first_channel + index * lanes)
  }
}

pub fn Group.holds(self, index: Size) -> Bool { @start <= index < @end }

pub fn Group.strip(self, index: Size) -> read Gathered {
  proved require @holds(index)

  @places[index - @start]
}

pub fn Group.clear(edit self) { (@start, @end) = (0, 0) }

// Makes sure that it holds strip number `index`, of the `count` that the section has.
pub fn Group.move_to(edit self, index: Size, count: Size, run: Run, first_channel: Size) {
  proved require index < count and first_channel + (count - 1) * lanes <= 0xffff_ffff
  proved require run.reaches(first_channel + (count - 1) * lanes) and @is_of(run, first_channel)
  claim @holds(index) and @is_of(run, first_channel)

  if @holds(index) { return }
  size = min(budget.strips_per_group(run.instants), count - index)
  @places.grow_to(size, Gathered.new())
  (@start, @end) = (index, index + size)

  edit used = @places[..size]
  for place, edit strip in used {
    strip.clear()
    strip.reserve(budget.latest_rows(place, @block_instants))
  }

  gather.add_run(run.skip(first_channel + index * lanes), edit used)
}
