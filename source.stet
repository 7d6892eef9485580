// What it means for bytes to hold a receiver's samples. It says nothing of how scales are chosen or
// blocks are cut, only what a reader would find.

part proofs/source

import ./format { Header, header_of, header_size, label_size }
import ./gain { Percent }
import ./measurement
import ./model { Block, Stream }
import ./scale { Depth, Scale }
import ./spans { Span }
import ./strips { ChannelCount, InstantCount }
import ./tally { Tally }

// All of an observation's samples.
pub spec data Source {
  channels: ChannelCount,
  limit: Percent,
  slice_instants: InstantCount?,
  first_instant: Int,
  samples: List<i16>,
}

pub spec fn Source.sample(self, channel: Int, instant: Int) -> i16 {
  opaque

  @samples.get((instant - @first_instant) * @channels + channel) else 0
}

// One frequency's samples, from one instant up to another.
pub spec fn Source.between(self, channel: Int, start: Int, end: Int) -> [i16] {
  range_list(start, end).map(instant => @sample(channel, instant))
}

// Whether these bytes are blocks that have each instant from `start` up to `end`, once and in
// order.
pub spec fn Source.is_stored(self, bytes: [u8], start: Int, end: Int) -> Bool {
  decreases bytes.size

  header = header_of(bytes) else return bytes.size == 0 and start == end
  size = header.block_size()
  header.first_instant == start
    and header.channels == @channels
    and size <= bytes.size
    and @is_in_block(bytes[..size], header)
    and @is_stored(bytes[size..], header.end_instant(), end)
}

// This looks at one block's bytes alone.
pub spec fn Source.is_in_block(self, block: [u8], header: Header) -> Bool {
  opaque

  header.slice_instants == @slice_instants
    and @is_measured_in(block, header)
    and every channel in 0..header.channels {
      @is_in_history(format.history_in(block, header, channel), header, channel)
    }
}

// Whether each measurement that a block has is that of its slice's samples.
pub spec fn Source.is_measured_in(self, block: [u8], header: Header) -> Bool {
  opaque

  every channel in 0..header.channels {
    every slice in 0..header.slices() {
      format.measurement_in(block, header, channel, slice)
        .is_of(@between(channel, header.grain_start(slice), header.grain_start(slice + 1)))
    }
  }
}

// The totals of a band's original samples, in the slices of these blocks that begin in a period.
pub spec fn Source.tally(self, headers: [Header], band: Span, period: Span) -> Tally {
  claim not result.is_damaged

  last = headers.last() else return tally.nothing()
  @tally(headers[..headers.size - 1], band, period).plus(@block_tally(last, band, period))
}

pub spec fn Source.block_tally(self, header: Header, band: Span, period: Span) -> Tally {
  claim not result.is_damaged and result.estimated == 0
  decreases band.end - band.start

  if band.end <= band.start { return tally.nothing() }
  last = @between(band.end - 1, boundary(header, period.start), boundary(header, period.end))
  @block_tally(header, Span { ..band, end: band.end - 1 }, period).plus(tally.of_originals(last))
}

// The first instant, at or after this one, at which one of a block's slices begins, or else the
// block's end. An unmeasured block can be cut anywhere.
pub spec fn boundary(header: Header, instant: Int) -> Int {
  inside = max(instant - header.first_instant, 0)
  length = header.slice_instants else 1
  header.first_instant + min(inside.ceil_div(length) * length, header.instants)
}

pub spec fn Source.is_in_history(self, history: [u8], header: Header, channel: Int) -> Bool {
  opaque

  label = format.label_in(history, header) else return false
  own = @between(channel, header.first_instant, header.end_instant())
  label.clipped == model.clipped(label.scale, own)
    and 100 * label.clipped <= @limit * header.instants
    and every at, sample in own {
      format.stored_code(history[label_size..], at, header.depth) == label.scale.code_of(sample)
    }
}

// Whether a packer has stored or still holds each instant before `end`, and no other.
pub spec fn Source.is_fed(self, stream: Stream, end: Int) -> Bool {
  opaque

  from = (stream.next_instant - @first_instant) * @channels
  to = (end - @first_instant) * @channels
  0 <= @first_instant <= stream.next_instant <= end <= 1 << 62
    and 0 <= from <= to <= @samples.size
    and stream.block.channels == @channels
    and stream.block.limit == @limit
    and stream.slice_instants == @slice_instants
    and stream.block.samples == @samples[from..to]
    and @is_stored(stream.output, @first_instant, stream.next_instant)
}
