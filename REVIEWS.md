# Reviews

## 2027-01-08, at 6b62ea8
I found no wrong answer, lost data, panic or slow case. One small bug is in the memory that a packer uses.

### What I tried
All of it ran in optimized builds of an outside project that took the package by `stet add`.
- 6,727 random recordings against a new plain version in Python, with and without AVX-512, on 1 to 4 cores. The bytes, samples, thresholds, clipping counts and cells all matched. They mixed marks, slices, limits, flushes, refused pushes, appended packers, full-scale samples and the widest periods.
- The sizes in the ticket's cases 1 to 6, and the last instants before 2^62.
- Every cut and every flipped bit of a recording with measured and unmeasured blocks. Nothing crashed, and each cut gave the right offset.
- Eight packers and readers at once, in tasks and inside a parallel loop.
- 16,777,216 frequencies, 4 million blocks, a block of 2.6 billion samples, a 5.4 GB recording and the largest spectrum. Each run took under 7 s.

### Bug: a packer can hold over half as much again as README.md says
- **Input:** 65,536 frequencies of noise and the default options, pushed 900 instants at a time, with the output cleared after each push.
- **Right:** at most about 130 MB. README.md says that a packer holds an unfinished block's samples, which is under 128 MB here, "and about 2 MB more".
- **Seen:** about 198 MB. The process held 346 MB, of which 131 were there before the first push and 17 are a block's output. It was the same after 200 pushes and 1,000, so it's no leak. Pushes of 64 or 1,000 instants took about 140 MB.

### For the owner to decide
These follow the rules as they're written, but could hurt a user. Each has one frequency and the default options. "A/B" means samples that alternate, and "±A" means A/−A.

1. **Following README.md's advice on a cut file can erase good blocks.** Pack 100 blocks of ±100, and flip the lowest bit of byte 14. `open` fails with `:truncated(0)`, as for a torn write. "Cut the file there" then throws away 99 sound blocks. Should the advice warn of this, or should headers be checked?
2. **The quiet after a long burst of power reads at a false level.** Pack 1,536 instants of 510/490, then 10,240 of 21,000/19,000, then 1,536 of 510/490. The quiet just before the burst reads 500, but the 512 instants after it read 848, with nothing clipped. With a burst of 20,600/19,400 they read −115. A burst that has returned to two bits sets the quiet level. Is that wanted?
3. **Short bursts can keep a later, long one at two bits.** Pack a block of ±100, five blocks of 984 instants of ±100 and 40 of ±8,000, and then 512 of ±100 and 512 of ±2,500. Every block has two bits, and the last one's quiet reads 793/−792, at 63 times its power, with nothing clipped. Without the short bursts it has four bits, and its quiet reads 0. This is the false precursor that the quiet level was added to prevent.
4. **Appending to a torn file can give wrong samples with no failure.** Pack a block of ±100 and one of ±3,000, cut the bytes to 537, and append two blocks of ±100 numbered from 2,048. It opens, the burst's later samples read −2,005, and instants 2,048 to 3,071 are missing. README.md warns of this.
5. **A marked frequency's widened scale** is still NOTES.md's open question. After a block of ±100, 820 instants of ±100 and 204 of ±3,000 get a step of 1,501, and the quiet reads 751/−750. The ticket allows coarse samples, so I'd keep it.

The owner has already accepted these two, which can also hurt:
- **No checksum.** Pack two blocks of ±100, and zero the bytes from 400 on, as a power cut can. That part reads as a steady −149, with no failure.
- **A short burst keeps two bits.** Across a block's end it can be twice as long: in ±100, 204 instants of ±30,000 from instant 1,946 on read as 301 at most. They're counted as clipped.
