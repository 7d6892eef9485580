// The package's promise from end to end, proved on its real calls. No program needs to run this.

must not panic

import ./cell { Cell }
import ./format { Damaged, Header }
import ./grid { BadGrid }
import ./packer { Options, Packer, Refused }
import ./recording { History, Recording, Spectrum, Unavailable }
import ./source { Source }
import ./spans { Span }
import ./strips { ChannelCount }

// A push takes this many instants, or as many as are left.
pub type Call = push(Size) | flush

// Some whole instants, which all have a number.
pub data Observation {
  channels: ChannelCount,
  instants: Size,
  options: Options,
  samples: List<i16>,
}
  where instants >= 1
    and samples.size / channels == instants
    and samples.size % channels == 0
    and options.first_instant + instants <= 1 << 62

pub spec fn Observation.source(self) -> Source {
  Source {
    channels: @channels,
    limit: @options.clip_limit_percent,
    slice_instants: @options.slice_instants,
    first_instant: @options.first_instant,
    samples: @samples,
  }
}

pub fn Observation.period(self) -> Span {
  Span { start: @options.first_instant, end: @options.first_instant + @instants }
}

// However an observation is pushed and flushed, any band and period of it can be read back.
pub fn round_trip(seen: Observation, calls: [Call], band: Span, period: Span) -> List<History>
    fails Refused | Damaged | Unavailable {
  require 0 <= band.start <= band.end <= seen.channels
  require seen.period().start <= period.start <= period.end <= seen.period().end
  claim succeeds and result.size == band.end - band.start
  claim succeeds
    and every at, history in result { history.is_true_to(seen.source(), band.start + at, period) }
  claim terminates

  read_back(packed(seen, calls), band, period, proof_only(seen.source()), proof_only(seen.period()))
}

// The block that holds an instant can be found by the headers, cut out and read with no other.
pub fn read_alone(seen: Observation, calls: [Call], instant: Int) -> (Span, List<History>)
    fails Refused | Damaged | Unavailable {
  require seen.period().start <= instant < seen.period().end
  claim succeeds and result.0.start <= instant < result.0.end and result.1.size == seen.channels
  claim succeeds
    and every channel, history in result.1 { history.is_true_to(seen.source(), channel, result.0) }
  claim terminates

  spec given = seen.source()
  bytes = packed(seen, calls)
  var rest = bytes[..]
  spec var start = seen.period().start
  loop {
    invariant start <= instant and given.is_stored(rest, start, seen.period().end)
    decreases rest.size

    header = format.read_header(rest, 0)
    if instant < header.end_instant() {
      period = Span { start: header.first_instant, end: header.end_instant() }
      band = Span { start: 0, end: header.channels }
      block = rest[..header.block_size()]
      proof source.first_block_is_stored(given, rest, header, start, seen.period().end)
      return (period, read_back(block, band, period, proof_only(given), proof_only(period)))
    }

    rest = rest[header.block_size()..]
    spec start = header.end_instant()
  }
}

// However a measured observation is pushed and flushed, and whatever was clipped, each cell of its
// spectrum has the totals of its slices' original samples. The headers say where the slices are.
pub fn true_spectrum(
  seen: Observation,
  calls: [Call],
  band: Span,
  period: Span,
  row_channels: Int,
  column_instants: Int,
) -> (List<Header>, Spectrum) fails Refused | Damaged | Unavailable | BadGrid {
  require seen.options.slice_instants is not none
  require 0 <= band.start <= band.end <= seen.channels, period.start <= period.end
  claim succeeds == grid.is_allowed(band, period, row_channels, column_instants)
  claim if succeeds {
    every header in result.0 { header.slice_instants == seen.options.slice_instants }
  }

  claim if succeeds {
    every instant in seen.period().start..seen.period().end {
      any header in result.0 { header.first_instant <= instant < header.end_instant() }
    }
  }

  claim if succeeds {
    every at, each in result.1.cells {
      is_true_cell(
        each,
        seen.source(),
        result.0,
        grid.bin(band, row_channels, at / result.1.columns),
        grid.bin(period, column_instants, at % result.1.columns),
      )
    }
  }

  claim terminates

  spec given = seen.source()
  spec whole = seen.period()
  bytes = packed(seen, calls)
  proof source.stored_is_recording(given, bytes, whole.start, whole.end)
  opened = Recording.open(bytes)
  proof recording.opens_stored(opened, bytes, given, whole.start, whole.end)
  proof recording.stored_headers(opened, given, whole)
  proof recording.stored_tally_is_true(opened, given, whole, band, period)
  found = opened.spectrum(band, period, row_channels, column_instants)
  headers = opened.headers()
  prove every at, each in found.cells {
    is_true_cell(
      each,
      given,
      headers,
      grid.bin(band, row_channels, at / found.columns),
      grid.bin(period, column_instants, at % found.columns),
    )
  } by {
    row = grid.bin(band, row_channels, at / found.columns)
    column = grid.bin(period, column_instants, at % found.columns)
    recording.stored_tally_is_true(opened, given, whole, row, column)
  }

  (headers, found)
}

spec fn is_true_cell(
  found: Cell?,
  given: Source,
  headers: [Header],
  row: Span,
  column: Span,
) -> Bool {
  cell.tally_of(found) == given.tally(headers, row, column)
}

// Opens and unpacks some bytes that store the `whole` period of a source.
fn read_back(
  bytes: [u8],
  band: Span,
  period: Span,
  given: ProofOnly<Source>,
  whole: ProofOnly<Span>,
) -> List<History> fails Damaged | Unavailable {
  proved require given.is_stored(bytes, whole.start, whole.end) and whole.start < whole.end
  proved require 0 <= band.start <= band.end <= given.channels
  proved require whole.start <= period.start <= period.end <= whole.end
  claim succeeds and result.size == band.end - band.start
  claim succeeds
    and every at, history in result { history.is_true_to(given, band.start + at, period) }
  claim terminates

  proof source.stored_is_recording(given, bytes, whole.start, whole.end)
  opened = Recording.open(bytes)
  proof recording.opens_stored(opened, bytes, given, whole.start, whole.end)
  proof recording.stored_is_readable(opened, given, whole, period)
  histories = opened.unpack(band, period)
  prove every at, history in histories { history.is_true_to(given, band.start + at, period) } by {
    recording.read_is_true(opened, given, whole, history, band.start + at, period)
  }

  histories
}

// Makes these calls, and then pushes what's left and flushes.
pub fn packed(seen: Observation, calls: [Call]) -> List<u8> fails Refused {
  claim succeeds and seen.source().is_stored(result, seen.period().start, seen.period().end)

  spec given = seen.source()
  spec first = seen.options.first_instant
  var packer = Packer.new(seen.channels, seen.options), bytes = List<u8>(), done: Size = 0
  for call in calls {
    // Each instant that was pushed is in the bytes or in the packer.
    invariant done <= seen.instants and given.is_fed(packer.stream(bytes), first + done)

    match call {
      :push(instants) => {
        end = min(done + instants, seen.instants)
        proof source.pushing_loses_nothing(given, packer.stream(bytes), first + done, first + end)
        packer.push(seen.samples[done * seen.channels..end * seen.channels], edit bytes)
        done = end
      }
      :flush => {
        proof source.flushing_loses_nothing(given, packer.stream(bytes), first + done)
        packer.flush(edit bytes)
      }
    }
  }

  proof source.pushing_loses_nothing(
    given,
    packer.stream(bytes),
    first + done,
    first + seen.instants,
  )
  packer.push(seen.samples[done * seen.channels..], edit bytes)
  proof source.flushing_loses_nothing(given, packer.stream(bytes), first + seen.instants)
  packer.flush(edit bytes)
  bytes
}
