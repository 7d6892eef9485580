// What it means for a reader's answer to be true to a receiver's samples. Only the proofs from end
// to end, in proved.stet, need these terms.

part of recording

// Whether this is all that a reader was promised of one of a receiver's frequencies.
internal spec fn History.is_true_to(self, given: Source, channel: Int, period: Span) -> Bool {
  opaque

  @channel == channel
    and @samples.size == period.end - period.start
    and @clipped == @stretches.sum(stretch => stretch.clipped)
    and (every stretch in @stretches { stretch.counts_truly(given, channel) })
    and every at, sample in @samples {
      any stretch in @stretches {
        stretch.explains(sample, given.sample(channel, period.start + at), period.start + at)
      }
    }
}

spec fn Stretch.counts_truly(self, given: Source, channel: Int) -> Bool {
  @clipped == model.clipped(@scale, given.between(channel, @period.start, @period.end))
    and 100 * @clipped <= given.limit * (@period.end - @period.start)
}

spec fn Stretch.explains(self, sample: i16, original: i16, instant: Int) -> Bool {
  opaque

  @period.start <= instant < @period.end
    and sample == @scale.value_of(@scale.code_of(original))
    and (@scale.clips(original) or (sample - original).abs() <= @scale.step / 2)
}

// Whether its blocks have each of a receiver's instants from `start` up to `end`.
internal spec fn Recording.stores(self, given: Source, start: Int, end: Int) -> Bool {
  opaque

  (every block in @blocks {
    block.header.channels == given.channels and given.is_in_block(block.bytes, block.header)
  }) and every instant in start..end { is_held(@blocks, instant) }
}
