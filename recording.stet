// Finds a band and a period in a series of blocks, and unpacks it.

// No bytes, band or period can crash a reader.
must not panic

import parallel
import ./decode
import ./format { Damaged, Header, header_size, label_size }
import ./scale { Scale }

// The frequencies or instants from `start` up to, but not including, `end`.
pub data Span { start: Int, end: Int }

// What one block says about one frequency. A block doesn't record which samples it clipped, so
// `period` and `clipped` are the whole block's, even if only part of it was asked for.
pub data Stretch { period: Span, scale: Scale, clipped: u16 }

// One frequency over a period: a sample for each instant, and a stretch for each block that the
// period touches. `clipped` is the total of the stretches' counts.
pub data History { channel: Int, samples: List<i16>, stretches: List<Stretch>, clipped: Int }

// `missing` has the first instant of the period that no block holds.
pub type Unavailable = no_such_band | backward_period | missing(Int)

Unavailable is Shown {
  fn text(self) -> Text {
    match self {
      :no_such_band => "the band runs backward, or outside the recording's frequencies"
      :backward_period => "the period ends before it starts"
      :missing(instant) => "the recording doesn't have instant {instant}"
    }
  }
}

type Block { header: Header, offset: Size, bytes: [u8] } where bytes.size == header.block_size()

fn Block.start(self) -> Int { @header.first_instant }
fn Block.end(self) -> Int { @header.end_instant() }

fn Block.history_bytes(self, channel: Size) -> [u8] {
  proved require channel < @header.channels
  claim result.size == @header.history_size()

  size = @header.history_size()
  @bytes[header_size + channel * size..][..size]
}

// Asks for a history's first kilobyte. The processor fetches the rest by itself as that's read.
fn Block.prefetch_history(self, channel: Int) {
  if not (0 <= channel < @header.channels) { return }
  size = @header.history_size()
  for offset in 0..min(size, 1024) by 64 { @bytes.prefetch(header_size + channel * size + offset) }
}

// An index of blocks, which borrows their bytes. An instant or a frequency's number never means two
// different things in it.
pub type Recording { channels: Size, blocks: List<Block> }
  claim every block in @blocks { block.header.channels == @channels }
  claim every later in 0..@blocks.size {
    every earlier in 0..later { @blocks[earlier].end() <= @blocks[later].start() }
  }

// Takes any whole blocks from one packer, in order. There may be gaps, so one block is enough. Only
// their headers are read here.
pub fn Recording.open(bytes: [u8]) -> Recording fails Damaged {
  claim terminates

  var blocks = List<Block>(), channels: Size = 0, offset: Size = 0
  while offset < bytes.size {
    header = format.read_header(bytes, offset)
    if blocks.last() is some(last)
        and (header.channels != channels or header.first_instant < last.end()) {
      fail :out_of_place(offset)
    }

    block = bytes.slice(offset, offset + header.block_size()) else fail :truncated(offset)
    blocks.push(Block { header, offset, bytes: block })
    channels = header.channels
    offset += block.size
  }

  Recording { channels, blocks }
}

pub fn Recording.headers(self) -> List<Header> { @blocks.map(block => block.header) }

// All of the frequencies. An empty recording has none.
pub fn Recording.band(self) -> Span { Span { start: 0, end: @channels } }

// From the first block's start to the last one's end, including any gaps.
pub fn Recording.period(self) -> Span {
  first = @blocks.first() else return Span { start: 0, end: 0 }
  Span { start: first.start(), end: @blocks[@blocks.size - 1].end() }
}

// Returns a history for each frequency of the band. It reads no other frequency's bytes.
pub fn Recording.unpack(self, band: Span, period: Span) -> List<History>
    fails Damaged | Unavailable {
  claim if succeeds { result.size == band.end - band.start }
  claim if succeeds {
    every at, history in result {
      history.channel == band.start + at and history.samples.size == period.end - period.start
    }
  }

  if not (0 <= band.start <= band.end <= @channels) { fail Unavailable.no_such_band }
  if period.end < period.start { fail Unavailable.backward_period }
  blocks = @blocks_of(period)
  width = band.end - band.start
  length = period.end - period.start

  // The caller's thread will free the histories, so it allocates them too. Memory is reused in the
  // reverse of the order that it was freed in, so going backward gives each core the memory that it
  // wrote in the last call, which is still in its cache.
  var histories = List.filled_by(width, _ => History.reserved(length, blocks.size))
  histories.reverse()
  if is_worth_sharing(width, length) {
    // The prover can't follow a parallel loop that fails, so failures are raised after it.
    var problems = List<Damaged?>.filled(width, none)
    parallel.each_index(width, at => {
      invariant every done in 0..at {
        problems[done] is not none
          or (histories[done].channel == band.start + done
            and histories[done].samples.size == length)
      }

      histories[at].read(blocks, band.start + at, period) catch problem { problems[at] = problem }
    })

    for problem in problems {
      if problem is some(found) { fail found }
    }
  } else {
    for at, edit history in histories { history.read(blocks, band.start + at, period) }
  }

  histories
}

// Whether several cores would read faster than one. Short histories take about as long to allocate
// as to fill, so they only gain once they overflow one core's cache.
fn is_worth_sharing(width: Size, length: Int) -> Bool {
  i128(width) * i128(length) >= if length >= 8192 { 1 << 17 } else { 1 << 20 }
}

// Whether these blocks hold all of a period, with no gap or overlap, and each holds some of it.
spec fn covers(blocks: [Block], period: Span) -> Bool {
  if blocks.size == 0 { return period.start == period.end }
  blocks[0].start() <= period.start < blocks[0].end()
    and blocks[blocks.size - 1].start() < period.end <= blocks[blocks.size - 1].end()
    and period.start < period.end
    and (every at in 1..blocks.size {
      blocks[at].start() == blocks[at - 1].end() and period.start < blocks[at].start() < period.end
    })
}

fn Recording.blocks_of(self, period: Span) -> [Block] fails Unavailable {
  proved require period.start <= period.end
  claim if succeeds { covers(result, period) }
  claim if succeeds {
    every block in result { block.header.channels == @channels }
  }

  // An instant is only reported missing if it is.
  claim if fails {
    fails :missing(instant)
      and period.start <= instant < period.end
      and every block in @blocks { not (block.start() <= instant < block.end()) }
  }

  first = @blocks.partition_point(block => block.end() <= period.start)
  var end = first, reached = period.start
  while reached < period.end {
    invariant reached == if end == first { period.start } else { @blocks[end - 1].end() }
    invariant covers(@blocks[first..end], Span { ..period, end: min(reached, period.end) })

    if end == @blocks.size or @blocks[end].start() > reached { fail :missing(reached) }
    reached = @blocks[end].end()
    end += 1
  }

  @blocks[first..end]
}

fn History.reserved(length: Int, blocks: Size) -> History {
  var history = History { channel: 0, samples: [], stretches: [], clipped: 0 }
  history.samples.reserve_exact(length)
  history.stretches.reserve_exact(blocks)
  history
}

// Replaces all that the history holds, and keeps its memory.
fn History.read(edit self, blocks: [Block], channel: Size, period: Span) fails Damaged {
  proved require covers(blocks, period), every block in blocks { channel < block.header.channels }
  claim if succeeds {
    @channel == channel and @samples.size == period.end - period.start
  }

  @channel = channel
  @samples.clear()
  @stretches.clear()
  @clipped = 0
  for offset in 0..decode.lead by 32 { @samples.prefetch(offset) }
  for at, block in blocks {
    invariant @channel == channel
    invariant 0 <= @clipped <= if at == 0 { 0 } else { blocks[at - 1].end() }
    invariant @samples.size
      == if at == 0 { 0 } else { min(blocks[at - 1].end(), period.end) - period.start }

    // A history lies in many places, which are fetched ahead in the order that they'll be read.
    blocks[(at + 2) % blocks.size].prefetch_history(channel + (at + 2) / blocks.size)
    bytes = block.history_bytes(channel)
    label = format.read_label(bytes[..label_size], block.header) else fail :bad_scale(block.offset)
    whole = Span { start: block.start(), end: block.end() }
    @stretches.push(Stretch { period: whole, scale: label.scale, clipped: label.clipped })
    @clipped += label.clipped

    start = max(period.start, whole.start)
    count = min(period.end, whole.end) - start
    codes = bytes[label_size..]
    decode.read_values(codes, start - whole.start, count, label.scale, edit @samples)
  }
}
