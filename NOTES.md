# Notes

## Open questions
- Is rule 15 worth a little speed on one core? There, pushes of 256 instants at 4,096 frequencies or
  more take up to about 7% longer than they would with room for just those pushes. That smaller room
  reaches 151 MiB once the sizes vary, so the rule wins. On four cores, no loss could be measured.

## Rules that must always hold
1. The packed codes and clipping counts are exactly a plain version's, however the samples arrive.
2. A block that exceeds the clipping limit at two bits is stored at four, and no other block is.
3. No frequency of a stored block has more clipped samples than the limit allows.
4. Every block, old or new, carries its own thresholds, and decodes without any other block.
5. A reader gets the frequencies and instants that it asked for, and each sample that wasn't
   clipped comes back within half a step.
6. Bytes that are cut short or impossible are refused, and never crash a reader.
7. At a frequency that exceeded the limit, nothing is clipped, and a sample that's less than half a
   step from the quiet level comes back as exactly the quiet level, however strong the burst.
8. Recordings that are already made read as they always did, also with new blocks appended.
9. A spectrum's cell with nothing estimated has exactly the totals of its slices' original samples,
   whatever was clipped and however they were pushed.
10. Cutting a spectrum's band or period in two never loses a sample or counts one twice.
11. Measuring changes no block's depth, scales, codes or clipping counts.
12. A block's depth, and all that it stores for its unmarked frequencies, are as they'd be if the
    marked frequencies' samples were all 0.
13. With nothing marked, the option to mark frequencies changes no bytes and costs no speed.
14. When a file is reported as cut short, no whole block begins at or after that offset.
15. With the default options, a packer of 65,536 frequencies holds at most 145 MiB, however its
    samples are pushed.

## Other rules
- A sample is a signed 16-bit number: a voltage, or a power that's been offset to fit.
- The clipping limit applies to each frequency, so an unmarked one that bursts puts its whole block at
  four bits.
- A marked frequency never exceeds the limit, so rule 7 doesn't cover it: the quiet between its
  keyings can read up to half a step out, at either depth.
- A burst that's short enough to stay within the limit, which by default is under about 6% of a
  block, keeps two bits. It's stored clipped, and counted: 50 instants at 40 times the noise keep
  0.1% of their power when they're unpacked. A measurement has all of it.
- Spikes count as signal strength. With a full-scale one in every block, noise of deviation 100
  settles at two bits with a step of about 1,030, and reads at over 25 times its power.
- A signal that returns after silence is a burst. After one silent block, noise of deviation 500
  takes four bits for nine blocks.
- A clipping count is a whole block's for that frequency, so it can exceed the samples asked for.
- A block has no checksum, so a flipped bit can give wrong samples or move it in time, with no failure.
- A code comes back as the middle of its level, rounded up, so an even step reads half a unit high.
- A step is at least 1, and every scale but a burst's is moved or narrowed to stay within a 16-bit
  sample's range.
- The first block has no past, so its two-bit steps are at most twice the deviation of its quietest
  eighth. A signal that's strong throughout that block isn't a burst.
- Scales narrow at once when a signal fades. After a silent block, or a first one of very few
  instants, blocks take four bits until the backgrounds have doubled their way back.
- A block of under 1,024 instants only lowers a background to its deviation plus a margin, which
  grows from 3% to double at 64 instants. So a weak burst just after a fade may keep two bits.
- A block that's flushed at 32 instants or fewer leaves the backgrounds as they were. A packer that's
  always flushed that soon never adapts, and may use four bits throughout.
- Instants are numbered from 0 up to, but not including, 2^62. A `push` that needs more is refused.
  A header whose block would hold a later one is bad, so that's no whole block.
- Blocks that overlap, go backward or differ in their number of frequencies can't be opened together.
- A scale is damaged if its step is 0, or if it has two bits and leaves the 16-bit range. A four-bit
  one is also damaged if its step is over 4,370, or coarser than a burst from its start up to 32,767
  would get. A damaged scale fails only the reads that need it.
- An empty period gives empty histories, wherever it lies.
- A header tells the slice length that the packer was given, even if its block is shorter than that.
- A spectrum is refused for the first of these that applies: a bad band, a backward period, a row or
  column size under 1, and more than 16,777,216 cells, rows or columns. The last two apply even if
  the band or period is empty.
- A measurement of n samples is damaged if its sum lies outside n × least to n × greatest, if n × its
  sum of squares is under its sum squared, or if its sum of squares is over n × the larger of least²
  and greatest². No other is refused.
