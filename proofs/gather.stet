part of gather

spec fn spaced_rows(source: [i16], stride: Int, count: Int) -> [Row] {
  range_list(0, count).map(at => row_at(source, at * stride))
}

// Whether strip number `index` has the first `instants` of a run, and room for the rest.
spec fn Gathered.has_taken(self, before: Gathered, run: Run, index: Int, instants: Int) -> Bool {
  opaque

  claim if result { @count + run.instants - instants <= @buffer.size }

  0 <= instants <= run.instants
    and @sums.added == before.sums.added + run.rows(index * lanes)[..instants]
    and @count + run.instants - instants <= @buffer.size
}

proof fn takes_pass(
  after: Gathered,
  middle: Gathered,
  before: Gathered,
  run: Run,
  index: Int,
  start: Int,
  count: Int,
) {
  spec from = start * run.channels + index * lanes

  require middle.has_taken(before, run, index, start), 0 <= count <= run.instants - start
  require 0 <= from <= run.samples.size, after.buffer.size == middle.buffer.size
  require after.sums.added
    == middle.sums.added + spaced_rows(run.samples[from..], run.channels, count)

  claim after.has_taken(before, run, index, start + count)
}
