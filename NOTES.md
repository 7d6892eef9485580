# Notes

## Open questions
SPEC.md is silent on these. Each has the answer that the package gives today.

- **What is a sample?** A signed 16-bit number: a voltage, or a power that's been offset to fit.
- **What is the clipping limit?** A share of *one frequency's* samples in a block, 10% unless the
  caller sets it. A limit on the whole block would miss a narrow-band burst. The price is that one
  bursting frequency puts its whole block at four bits.
- **May the quiet around a very strong burst come back as a signal?** It does. A bursting frequency's
  scale holds all of its samples and stays within 16 bits, so a burst that nears either end of that
  range moves the levels off the mean. Noise of deviation 50, just before a saturating burst, reads
  as ±2,048, with nothing counted as clipped. One full-scale spike over noise of 20 shifts the rest
  of its block by about 1,000. Power samples shift by up to half a step in any burst, since their
  mean isn't their quiet level. The alternatives are a new layout whose levels may pass 16 bits, or
  centering on the median and clipping the peaks, up to the limit.
- **Should a very short burst get four bits?** Plain noise clips about 5% of its samples at two
  bits, so a burst that lasts under about 6% of a block may stay within the default limit. It's then
  stored clipped, and counted: 50 instants at 40 times the noise keep 0.1% of their power. A lower
  limit catches more, but also puts more noise at four bits.
- **Should repeated spikes count as signal strength?** They do. With a full-scale spike in every
  block, noise of deviation 100 settles at two bits with a step of about 1,030, and reads at over 25
  times its power. A measure that ignores outliers would keep the noise and clip the spikes, but be
  slower.
- **Is a signal that returns after silence a burst?** Yes. After one silent block, noise of deviation
  500 takes four bits for nine blocks. Ignoring silence would save that space, but could miss a
  burst on a frequency that really was silent.
- **What is the clipping count for part of a block?** The whole block's count for that frequency,
  since a block doesn't record which samples were clipped. So it can exceed the samples asked for.
- **Should a block have a checksum?** It has none, so a flipped bit can give wrong samples or move a
  block in time, with no failure. One for each frequency would keep bands cheap to read, but change
  the layout.

## Rules that must always hold
1. The packed codes and clipping counts are exactly a plain version's, however the samples arrive.
2. A block that exceeds the clipping limit at two bits is stored at four, and no other block is.
3. No frequency of a stored block has more clipped samples than the limit allows.
4. Every block carries its own thresholds, and decodes without any other block.
5. A reader gets the frequencies and instants that it asked for, and each sample that wasn't
   clipped comes back within half a step.
6. Bytes that are cut short or impossible are refused, and never crash a reader.

## Other rules
- A code comes back as the middle of its level, rounded up, so an even step reads half a unit high.
- A step is at least 1, and a scale is moved or narrowed to stay within a 16-bit sample's range.
- The first block has no past, so its two-bit steps are at most twice the deviation of its quietest
  eighth. A signal that's strong throughout that block isn't a burst.
- Scales narrow at once when a signal fades. After a silent block, or a first one of very few
  instants, blocks take four bits until the backgrounds have doubled their way back.
- A block of under 1,024 instants only lowers a background to its deviation plus a margin, which
  grows from 3% to double at 64 instants. So a weak burst just after a fade may keep two bits.
- A block that's flushed at 32 instants or fewer leaves the backgrounds as they were. A packer that's
  always flushed that soon never adapts, and may use four bits throughout.
- A bursting frequency's four-bit scale has a level on its mean, unless it had to be moved to fit.
- Instants are numbered from 0 up to, but not including, 2^62. A `push` that needs more is refused.
- Blocks that overlap, go backward or differ in their number of frequencies can't be opened together.
- A damaged scale fails only the reads that need it.
- An empty period gives empty histories, wherever it lies.
