// Copies samples into a list for each strip, and adds them up on the way.
//
// In the caller's buffer, a strip's rows are a whole instant apart, and caches hold few rows that
// are spaced like that. With this copy, main memory is read just once.

import ./strength { Sums }
import ./strips { ChannelCount, Row, lanes }

// How many instants of a strip are added up in registers before the next strip's turn.
const instants_per_pass = 16

// Some instants, seen from one frequency on: `samples` starts at that frequency's first sample.
pub data Run { samples: [i16], channels: ChannelCount, instants: Size } where instants <= 0xffff

pub fn Run.of(samples: [i16], channels: ChannelCount) -> Run {
  Run { samples, channels, instants: samples.size / channels }
}

pub fn Run.skip(self, channels: Size) -> Run {
  if @instants == 0 { self } else { Run { ..self, samples: @samples[channels..] } }
}

// The first `count` rows of `room` are in use. The rest are left from earlier blocks.
pub type Gathered { pub readonly sums: Sums = Sums.new(), room: List<Row> = [], count: Size = 0 }

pub fn Gathered.new() -> Gathered { Gathered {} }

pub fn Gathered.reserve(edit self, instants: Size) { @room.reserve_exact(instants - @room.size) }

pub fn Gathered.rows(self) -> [Row] { @room[..@count] }

pub fn Gathered.clear(edit self) {
  @sums = Sums.new()
  @count = 0
}

// Adds a run's first strips to these.
pub simd fn add_run(run: Run, edit all_strips: [Gathered]) {
  for edit strip in all_strips { strip.room.grow_to(strip.count + run.instants, [0; lanes]) }
  stride = run.channels
  for start in 0..run.instants by instants_per_pass {
    count = min(instants_per_pass, run.instants - start)
    for index in 0..all_strips.size {
      edit strip = all_strips[index]
      source = run.samples[start * stride + index * lanes..]
      edit target = strip.room[strip.count..][..count]
      if count == instants_per_pass and (instants_per_pass - 1) * stride + lanes <= source.size {
        copy_pass(source, stride, edit target, edit strip.sums)
      } else {
        for at in 0..count { target[at] = strips.load_padded_row(source, at * stride) }
        strip.sums.add_all(target)
      }

      strip.count += count
    }
  }
}

inline fn copy_pass(source: [i16], stride: ChannelCount, edit target: [Row], edit sums: Sums) {
  require (instants_per_pass - 1) * stride + lanes <= source.size, target.size == instants_per_pass

  var registers = copy sums
  for pair in 0..instants_per_pass / 2 {
    at = 2 * pair * stride
    source.prefetch(at + instants_per_pass * stride)
    source.prefetch(at + (instants_per_pass + 1) * stride)
    (first, second) = (strips.load_row(source, at), strips.load_row(source, at + stride))
    registers.add_pair(first, second)
    target[2 * pair] = first
    target[2 * pair + 1] = second
  }

  sums = registers
}
