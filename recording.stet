// Finds a band and a period in a series of blocks, and unpacks it or adds it up. The terms that
// its claims use are in recording_terms.stet.

// No bytes, band or period can crash a reader.
must not panic

part spectrum, recording_terms, end_to_end, proofs/recording, proofs/spectrum, proofs/end_to_end

import parallel
import ./cell { Cell }
import ./decode
import ./format { Damaged, Header, Label, header_size, label_size }
import ./grid { Axis, BadGrid }
import ./measurement
import ./model
import ./scale { Scale }
import ./source { Source }
import ./spans { Span }
import ./tally { Tally }

// What one block says about one frequency. A block doesn't record which samples it clipped, so
// `period` and `clipped` are the whole block's, even if only part of it was asked for.
pub data Stretch { period: Span, scale: Scale, clipped: u16 }

// One frequency over a period: a sample for each instant, and a stretch for each block that the
// period touches. `clipped` is the total of the stretches' counts.
pub data History { channel: Int, samples: List<i16>, stretches: List<Stretch>, clipped: Int }

// `missing` has the first instant of the period that no block holds.
pub type Unavailable = no_such_band | backward_period | missing(Int)

Unavailable is Shown {
  fn text(self) -> Text {
    match self {
      :no_such_band => "the band runs backward, or outside the recording's frequencies"
      :backward_period => "the period ends before it starts"
      :missing(instant) => "the recording doesn't have instant {instant}"
    }
  }
}

type Block { header: Header, offset: Size, bytes: [u8] } where bytes.size == header.block_size()

fn Block.start(self) -> Int { @header.first_instant }
fn Block.end(self) -> Int { @header.end_instant() }

// An index of blocks, which borrows their bytes. An instant or a frequency's number never means two
// different things in it.
pub type Recording { channels: Size, blocks: List<Block> }
  claim every block in @blocks { block.header.channels == @channels }
  claim every later in 0..@blocks.size {
    every earlier in 0..later { @blocks[earlier].end() <= @blocks[later].start() }
  }

  claim every at, block in @blocks { block.offset == offset_after(@blocks, at) }

// Takes any whole blocks that have the same number of frequencies, in order and with no overlap.
// There may be gaps, so one block is enough. Only their headers are read here, unless the bytes end
// inside a block.
pub fn Recording.open(bytes: [u8]) -> Recording fails Damaged {
  claim terminates
  claim succeeds == format.is_recording(bytes)
  claim if succeeds { tiles(result.blocks, bytes, bytes.size) }

  // A file that was cut short can be opened up to the offset, and that loses no whole block.
  claim if fails :truncated(offset) {
    offset < bytes.size
      and format.is_recording(bytes[..offset])
      and format.is_cut_short(bytes[offset..])
      and every at in offset..bytes.size { not format.is_whole_block_at(bytes, at) }
  }

  // A cut is only taken for a bad header if a whole block follows.
  claim if fails :bad_header(offset) {
    offset < bytes.size
      and format.is_recording(bytes[..offset])
      and if format.is_cut_short(bytes[offset..]) {
        any later in offset + 1..bytes.size { format.is_whole_block_at(bytes, later) }
      } else {
        format.header_of(bytes[offset..]) is none
      }
  }

  var blocks = List<Block>(), channels: Size = 0, offset: Size = 0
  while offset < bytes.size {
    // The blocks so far are the bytes up to the offset, and the rest decides whether it succeeds.
    invariant offset <= bytes.size and tiles(blocks, bytes, offset)
    invariant format.is_recording(bytes)
      == (format.is_recording(bytes[offset..])
        and if blocks.last() is some(last) and format.header_of(bytes[offset..]) is some(next) {
          next.channels == channels and next.first_instant >= last.end()
        })

    proof tiles_are_recording(blocks, 0, bytes, offset)
    header = format.read_header(bytes, offset)
    if blocks.last() is some(last)
        and (header.channels != channels or header.first_instant < last.end()) {
      fail :out_of_place(offset)
    }

    block = bytes.slice(offset, offset + header.block_size()) else {
      // A damaged header can describe too many bytes, and the caller would cut off sound blocks.
      if format.has_whole_block_after(bytes, offset) { fail :bad_header(offset) }
      fail :truncated(offset)
    }

    blocks.push(Block { header, offset, bytes: block })
    channels = header.channels
    offset += block.size
  }

  Recording { channels, blocks }
}

pub fn Recording.headers(self) -> List<Header> { @blocks.map(block => block.header) }

// All of the frequencies. An empty recording has none.
pub fn Recording.band(self) -> Span { Span { start: 0, end: @channels } }

// From the first block's start to the last one's end, including any gaps.
pub fn Recording.period(self) -> Span {
  claim every block in @blocks { result.start <= block.start() and block.end() <= result.end }
  claim if @blocks.is_empty() {
    result.start == result.end
  } else {
    is_held(@blocks, result.start) and is_held(@blocks, result.end - 1)
  }

  first = @blocks.first() else return Span { start: 0, end: 0 }
  Span { start: first.start(), end: @blocks[@blocks.size - 1].end() }
}

// Returns a history for each frequency of the band. It reads no other frequency's bytes.
pub fn Recording.unpack(self, band: Span, period: Span) -> List<History>
    fails Damaged | Unavailable {
  claim if succeeds { result.size == band.end - band.start }

  // It has the samples, scales and clipping counts that the blocks do.
  claim if succeeds {
    every at, history in result {
      history.is_read_from(@touching(period), band.start + at, period)
    }
  }

  // It only fails if something that was asked for is absent or damaged.
  claim succeeds
    == (@band().start <= band.start <= band.end <= @band().end
      and period.start <= period.end
      and @holds(period)
      and every channel in band.start..band.end { is_sound(@touching(period), channel) })
  claim if fails Unavailable.missing(instant) {
    period.start <= instant < period.end
      and not is_held(@blocks, instant)
      and every earlier in period.start..instant { is_held(@blocks, earlier) }
  }

  claim terminates

  @check(band, period)
  blocks = @blocks_of(period)
  width = band.end - band.start
  length = period.end - period.start

  // The caller's thread will free the histories, so it allocates them too. Memory is reused in the
  // reverse of the order that it was freed in, so going backward gives each core the memory that it
  // wrote in the last call, which is still in its cache.
  var histories = List.filled_by(width, _ => History.reserved(length, blocks.size))
  histories.reverse()
  if is_worth_sharing(width, length) {
    // The prover can't follow a parallel loop that fails, so failures are raised after it.
    var problems = List<Damaged?>.filled(width, none)
    parallel.each_index(width, at => {
      invariant every done in 0..at {
        (problems[done] is none) == is_sound(blocks, band.start + done)
          and if problems[done] is none {
            histories[done].is_read_from(blocks, band.start + done, period)
          }
      }

      histories[at].read(blocks, band.start + at, period) catch problem { problems[at] = problem }
    })

    for problem in problems {
      if problem is some(found) { fail found }
    }
  } else {
    for at, edit history in histories { history.read(blocks, band.start + at, period) }
  }

  histories
}

fn Recording.check(self, band: Span, period: Span) fails Unavailable {
  claim if not (0 <= band.start <= band.end <= @channels) {
    fails :no_such_band
  } else if period.end < period.start {
    fails :backward_period
  } else {
    succeeds
  }

  if not (0 <= band.start <= band.end <= @channels) { fail :no_such_band }
  if period.end < period.start { fail :backward_period }
}

// Whether several cores would read faster than one. Short histories take about as long to allocate
// as to fill, so they only gain once they overflow one core's cache.
fn is_worth_sharing(width: Size, length: Int) -> Bool {
  i128(width) * i128(length) >= if length >= 8192 { 1 << 17 } else { 1 << 20 }
}

fn Recording.blocks_of(self, period: Span) -> [Block] fails Unavailable {
  proved require period.start <= period.end
  claim succeeds == @holds(period)
  claim if succeeds { result == @touching(period) and covers(result, period) }
  claim if succeeds {
    every block in result { block.header.channels == @channels }
  }

  // The instant that it reports is the first that's missing.
  claim if fails {
    fails :missing(instant)
      and period.start <= instant < period.end
      and (every block in @blocks { not (block.start() <= instant < block.end()) })
      and every earlier in period.start..instant { is_held(@blocks, earlier) }
  }

  first = @blocks.partition_point(block => block.end() <= period.start)
  var end = first, reached = period.start
  while reached < period.end {
    // The blocks so far hold every instant up to the one that has been reached.
    invariant reached == if end == first { period.start } else { @blocks[end - 1].end() }
    invariant covers(@blocks[first..end], Span { ..period, end: min(reached, period.end) })
    invariant every instant in period.start..reached { is_held(@blocks, instant) }

    if end == @blocks.size or @blocks[end].start() > reached {
      prove not is_held(@blocks, reached)
      fail :missing(reached)
    }

    reached = @blocks[end].end()
    end += 1
  }

  proof touching_run(@blocks, period, first, end)
  @blocks[first..end]
}

fn History.reserved(length: Int, blocks: Size) -> History {
  var history = History { channel: 0, samples: [], stretches: [], clipped: 0 }
  history.samples.reserve_exact(length)
  history.stretches.reserve_exact(blocks)
  history
}

// Replaces all that the history holds, and keeps its memory.
fn History.read(edit self, blocks: [Block], channel: Size, period: Span) fails Damaged {
  proved require covers(blocks, period), every block in blocks { channel < block.header.channels }
  claim succeeds == is_sound(blocks, channel)
  claim if succeeds { @is_read_from(blocks, channel, period) }

  @channel = channel
  @samples.clear()
  @stretches.clear()
  @clipped = 0
  for offset in 0..decode.lead by 32 { @samples.prefetch(offset) }
  for at, block in blocks {
    invariant @channel == channel
    invariant 0 <= @clipped <= if at == 0 { 0 } else { blocks[at - 1].end() }
    invariant @samples.size
      == if at == 0 { 0 } else { min(blocks[at - 1].end(), period.end) - period.start }
    invariant @stretches.size == at and @clipped == @stretches.sum(stretch => stretch.clipped)
    invariant every done in 0..at { blocks[done].stretch(channel) == @stretches[done] }
    invariant every done in 0..at { blocks[done].is_read_into(@samples, channel, period) }

    // A history lies in many places, which are fetched ahead in the order that they'll be read.
    blocks[(at + 2) % blocks.size].prefetch_history(channel + (at + 2) / blocks.size)
    whole = Span { start: block.start(), end: block.end() }
    start = max(period.start, whole.start)
    count = min(period.end, whole.end) - start
    spec before = @samples
    label = block.read(channel, start - whole.start, count, edit @samples)
    @stretches.push(Stretch { period: whole, scale: label.scale, clipped: label.clipped })
    @clipped += label.clipped
    prove block.is_read_into(@samples, channel, period)
    prove every done in 0..at { blocks[done].is_read_into(@samples, channel, period) } by {
      stays_read(blocks[done], before, @samples, channel, period)
    }
  }
}

// Adds `count` of one frequency's samples, from number `start` on, and returns their label.
inline fn Block.read(
  self,
  channel: Size,
  start: Size,
  count: Size,
  edit samples: List<i16>,
) -> Label fails Damaged {
  // Unlike a `proved require`, this lets a build drop the guards below.
  require channel < @header.channels, start + count <= @header.instants
  claim succeeds == (@label(channel) is not none)
  claim if succeeds {
    @label(channel) == result
      and result.clipped <= @header.instants
      and samples
        == old samples
          + decode.values(@history(channel)[label_size..], result.scale, start, start + count)
  }

  bytes = @history_bytes(channel)
  prove @label(channel) == format.read_label(bytes[..label_size], @header)
  label = format.read_label(bytes[..label_size], @header) else fail :bad_scale(@offset)
  decode.read_values(bytes[label_size..], start, count, label.scale, edit samples)
  label
}

fn Block.history_bytes(self, channel: Size) -> [u8] {
  require channel < @header.channels
  claim result.size == @header.history_size()
  claim result == @history(channel)

  size = @header.history_size()
  @bytes[header_size + channel * size..][..size]
}

// Asks for a history's first kilobyte. The processor fetches the rest by itself as that's read.
fn Block.prefetch_history(self, channel: Int) {
  if not (0 <= channel < @header.channels) { return }
  size = @header.history_size()
  for offset in 0..min(size, 1024) by 64 { @bytes.prefetch(header_size + channel * size + offset) }
}
