# Notes

## Rules that must always hold
1. The packed codes and clipping counts are exactly a plain version's, however the samples arrive.
2. A block that exceeds the clipping limit at two bits is stored at four, and no other block is. No
   frequency of a stored block has more clipped samples than the limit allows.
3. Every block carries its own thresholds, and decodes without any other block.
4. A reader gets the frequencies and instants that it asked for, and each sample that wasn't
   clipped comes back within half a step.
5. Bytes that are cut short or impossible are refused, and never crash a reader. When a file is
   reported as cut short, no whole block begins at or after that offset.
6. At a frequency that exceeded the limit, nothing is clipped, and a sample that's less than half a
   step from the quiet level comes back as exactly the quiet level, however strong the burst.
7. Recordings that are already made read as they always did, also with new blocks appended.
8. A spectrum's cell with nothing estimated has exactly the totals of its slices' original samples,
   whatever was clipped and however they were pushed.
9. Cutting a spectrum's band or period in two never loses a sample or counts one twice.
10. Measuring changes no block's depth, scales, codes or clipping counts.
11. A block's depth, and all that it stores for its unmarked frequencies, are as they'd be if the
    marked frequencies' samples were all 0.
12. With the default options, a packer of 65,536 frequencies holds at most 145 MiB, however its
    samples are pushed. That's worth the few percent of speed that it costs on one core.

## Other rules
- A sample is a signed 16-bit number: a voltage, or a power that's been offset to fit.
- A burst's step is (greatest sample − least + 1) / 15, rounded up. Its lowest level holds the least
  sample, and one level is centered on the quiet level. The block's other frequencies, marked or not,
  get 3/8 of their two-bit steps, rounded up.
- A marked frequency's two-bit step is its full deviation in that block, with no background. If that
  would exceed the limit, it's widened to the least that holds every sample around the same middle.
  So rule 6 never covers it, and the quiet between its keyings can read up to half a step out.
- A burst that's short enough to stay within the limit keeps two bits, and is stored clipped. By
  default that's under about 6% of a block, or 10% for a very strong one, and twice that across a
  block's end. 50 instants at 40 times the noise keep 0.1% of their power when they're unpacked.
- Spikes and short bursts count as signal strength, so a series of them can keep a later, long burst
  at two bits. With a full-scale spike in every block, noise of deviation 100 settles at two bits
  with a step of about 1,030, and reads at over 25 times its power.
- Scales narrow at once when a signal fades, so one that returns is a burst. After a silent block, or
  a first one of very few instants, blocks take four bits until the backgrounds have doubled their
  way back, which is nine blocks for noise of deviation 500. A silent block also sets the quiet
  level, to 0.
- A mean is rounded down, and a deviation up. A code comes back as the middle of its level, rounded
  up, so an even step reads half a unit high.
- A step is at least 1, and every scale but a burst's is moved or narrowed to stay within a 16-bit
  sample's range.
- The first block has no past, so its two-bit steps are at most twice the deviation of its quietest
  eighth. A signal that's strong throughout that block isn't a burst.
- A block of under 1,024 instants only lowers a background to its deviation plus a margin, which
  grows from 3% to double at 64 instants. So a weak burst just after a fade may keep two bits.
- A block that's flushed at 32 instants or fewer leaves the backgrounds and quiet levels as they
  were. A packer that's always flushed that soon never adapts, and may use four bits throughout.
- A header whose block would hold an instant from 2^62 on is impossible.
- After a cut, a whole block is a possible header and all the bytes that it describes, whatever its
  instants and frequencies. A block that's out of place is reported as that, even if it's also cut.
- A scale is damaged if its step is 0, or if it has two bits and leaves the 16-bit range. A four-bit
  one is also damaged if its step is over 4,370, or coarser than a burst from its start up to 32,767
  would get.
- An empty period gives empty histories, wherever it lies. In a spectrum, an empty band has no rows,
  and an empty period no columns.
- A header tells the slice length that the packer was given, even if its block is shorter than that.
  It's none if the block isn't measured, and each sample then counts in its own instant's column.
- A spectrum is refused for the first of these that applies: a bad band, a backward period, a row or
  column size under 1, and too many cells, rows or columns. The last two apply even if the band or
  period is empty.
- A measurement of n samples is damaged if its sum lies outside n × least to n × greatest, if n × its
  sum of squares is under its sum squared, or if its sum of squares is over n × the larger of least²
  and greatest². No other is refused.
