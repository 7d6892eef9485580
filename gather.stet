// Copies samples into a list for each strip, and adds them up on the way.
//
// In the caller's buffer, a strip's rows are a whole instant apart, and caches hold few rows that
// are spaced like that. With this copy, main memory is read just once.

import ./strength { Sums }
import ./strips { ChannelCount, Row, lanes }

// How many instants of a strip are added up in registers before the next strip's turn.
const instants_per_pass = 16

// Some instants, seen from one frequency on: `samples` starts at that frequency's first sample.
pub data Run { samples: [i16], channels: ChannelCount, instants: Size } where instants <= 0xffff

pub fn Run.of(samples: [i16], channels: ChannelCount) -> Run {
  Run { samples, channels, instants: samples.size / channels }
}

pub fn Run.skip(self, channels: Size) -> Run {
  if @instants == 0 { self } else { Run { ..self, samples: @samples[channels..] } }
}

pub data Gathered { sums: Sums = Sums.new(), rows: List<Row> = [] }

pub fn Gathered.clear(edit self) {
  @sums = Sums.new()
  @rows.clear()
}

// Adds a run's first strips to these.
pub simd fn add_run(run: Run, edit all_strips: [Gathered]) {
  stride = run.channels
  for start in 0..run.instants by instants_per_pass {
    count = min(instants_per_pass, run.instants - start)
    for index in 0..all_strips.size {
      edit strip = all_strips[index]
      source = run.samples[start * stride + index * lanes..]
      if count == instants_per_pass and (instants_per_pass - 1) * stride + lanes <= source.size {
        strip.add_pass(source, stride)
      } else {
        strip.add_last_pass(source, stride, count)
      }
    }
  }
}

inline fn Gathered.add_pass(edit self, source: [i16], stride: ChannelCount) {
  require (instants_per_pass - 1) * stride + lanes <= source.size

  var sums = copy @sums, pass = [[i16(0); lanes]; instants_per_pass]
  for instant in 0..instants_per_pass {
    source.prefetch((instant + instants_per_pass) * stride)
    pass[instant] = strips.load_row(source, instant * stride)
    sums.add(pass[instant])
  }

  @sums = sums
  @rows.extend(pass)
}

inline fn Gathered.add_last_pass(edit self, source: [i16], stride: ChannelCount, count: Size) {
  for instant in 0..count {
    row = strips.load_padded_row(source, instant * stride)
    @sums.add(row)
    @rows.push(row)
  }
}
