// Copies samples into a list for each strip, and adds them up on the way.
//
// In the caller's buffer, a strip's rows are a whole instant apart, and caches hold few rows that
// are spaced like that. With this copy, main memory is read just once.

must not panic

part proofs/gather

import ./strength { Sums }
import ./strips { ChannelCount, Row, Rows, lanes, row_at, tallest_tile }

// How many instants of a strip are added up in registers before the next strip's turn.
const instants_per_pass = 16

// Some instants, seen from one frequency on: `samples` starts at that frequency's first sample.
pub data Run { samples: [i16], channels: ChannelCount, instants: Size } where instants <= 0xffff

pub fn Run.of(samples: [i16], channels: ChannelCount) -> Run {
  proved require samples.size / channels <= 0xffff

  Run { samples, channels, instants: samples.size / channels }
}

// Whether every instant has a sample for this frequency.
pub spec fn Run.reaches(self, channel: Int) -> Bool {
  @instants == 0 or (@instants - 1) * @channels + channel < @samples.size
}

// The rows of the strip that starts at a frequency.
pub spec fn Run.rows(self, first: Int) -> [Row] {
  opaque

  claim result.size == @instants

  range_list(0, @instants).map(instant => row_at(@samples, instant * @channels + first))
}

pub fn Run.skip(self, channels: Size) -> Run {
  proved require @reaches(channels)
  claim result.instants == @instants
  claim every first: Size { result.reaches(first) == @reaches(channels + first) }
  claim every first: Size { result.rows(first) == @rows(channels + first) }

  if @instants == 0 { self } else { Run { ..self, samples: @samples[channels..] } }
}

// The first `count` rows of `buffer` are in use. The rest are left from earlier blocks.
pub type Gathered { pub readonly sums: Sums = Sums.new(), buffer: List<Row> = [], count: Size = 0 }
  claim @count <= @buffer.size and @buffer[..@count] == @sums.added

pub fn Gathered.new() -> Gathered { Gathered {} }

pub fn Gathered.reserve(edit self, instants: Size) {
  @buffer.reserve_exact(instants - @buffer.size)
}

pub fn Gathered.rows(self) -> [Row] {
  claim result == @sums.added

  @buffer[..@count]
}

pub fn Gathered.clear(edit self) {
  claim @sums.added.is_empty()

  @sums = Sums.new()
  @count = 0
}

// All that was gathered for one strip of a block.
pub data WholeStrip { earlier: read Gathered, latest: read Gathered }
  where earlier.rows().size % tallest_tile == 0

pub inline fn WholeStrip.rows(self) -> Rows {
  claim result.all() == @earlier.sums.added + @latest.sums.added

  Rows { earlier: @earlier.rows(), latest: @latest.rows() }
}

// Adds a run's first strips to these.
pub simd fn add_run(run: Run, edit all_strips: [Gathered]) {
  proved require run.reaches((all_strips.size - 1) * lanes)
  claim all_strips.size == old all_strips.size
  claim every index, strip in all_strips {
    strip.sums.added == (old all_strips)[index].sums.added + run.rows(index * lanes)
  }

  for index, edit strip in all_strips {
    invariant every at in 0..all_strips.size {
      if at < index {
        all_strips[at].has_taken((old all_strips)[at], run, at, 0)
      } else {
        identical(all_strips[at], (old all_strips)[at])
      }
    }

    strip.buffer.grow_to(strip.count + run.instants, [0; lanes])
  }

  stride = run.channels
  for pass in 0..run.instants.ceil_div(instants_per_pass) {
    invariant every at, strip in all_strips {
      strip.has_taken((old all_strips)[at], run, at, min(pass * instants_per_pass, run.instants))
    }

    start = pass * instants_per_pass
    count = min(instants_per_pass, run.instants - start)
    for index in 0..all_strips.size {
      invariant every at, strip in all_strips {
        strip.has_taken(
          (old all_strips)[at],
          run,
          at,
          if at < index { start + count } else { start },
        )
      }

      from = start * stride + index * lanes
      spec before = all_strips[index]
      all_strips[index].add_pass(run.samples[from..], stride, count)
      proof takes_pass(all_strips[index], before, (old all_strips)[index], run, index, start, count)
    }
  }
}

inline fn Gathered.add_pass(edit self, source: [i16], stride: ChannelCount, count: Size) {
  proved require (count - 1) * stride < source.size, @count + count <= @buffer.size
  claim @buffer.size == old @buffer.size
    and @sums.added == old @sums.added + spaced_rows(source, stride, count)

  edit target = @buffer[@count..][..count]
  if count == instants_per_pass and (instants_per_pass - 1) * stride + lanes <= source.size {
    copy_pass(source, stride, edit target, edit @sums)
  } else {
    for at in 0..count {
      invariant every done in 0..at { target[done] == row_at(source, done * stride) }

      target[at] = strips.load_padded_row(source, at * stride)
    }

    @sums.add_all(target)
  }

  // Both ways copy the same rows.
  prove target == spaced_rows(source, stride, count)
  @count += count
}

inline fn copy_pass(source: [i16], stride: ChannelCount, edit target: [Row], edit sums: Sums) {
  require (instants_per_pass - 1) * stride + lanes <= source.size, target.size == instants_per_pass
  claim target.size == old target.size
    and every at, row in target { row == row_at(source, at * stride) }
  claim sums.added == old sums.added + target

  var registers = copy sums
  for pair in 0..instants_per_pass / 2 {
    invariant registers.added == sums.added + target[..2 * pair]

    at = 2 * pair * stride
    source.prefetch(at + instants_per_pass * stride)
    source.prefetch(at + (instants_per_pass + 1) * stride)
    (first, second) = (strips.load_row(source, at), strips.load_row(source, at + stride))
    registers.add_pair(first, second)
    target[2 * pair] = first
    target[2 * pair + 1] = second
  }

  sums = registers
}
