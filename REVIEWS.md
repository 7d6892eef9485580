# Reviews

## 2027-01-08, at 6b62ea8
I found no wrong answer, lost data, panic or slow case. One small bug is in the memory that a packer uses.

### What I tried
All of it ran in optimized builds of an outside project that took the package by `stet add`.
- 6,727 random recordings against a new plain version in Python, with and without AVX-512, on 1 to 4 cores. The bytes, samples, thresholds, clipping counts and cells all matched. They mixed marks, slices, limits, flushes, refused pushes, appended packers, full-scale samples and the widest periods.
- The sizes in the ticket's cases 1 to 6, and the last instants before 2^62.
- Every cut and every flipped bit of a recording with measured and unmeasured blocks. Nothing crashed, and each cut gave the right offset.
- Eight packers and readers at once, in tasks and inside a parallel loop.
- 16,777,216 frequencies, 4 million blocks, a block of 2.6 billion samples, a 5.4 GB recording and the largest spectrum. Each run took under 7 s.

### Bug: a packer can hold over half as much again as README.md says
- **Input:** 65,536 frequencies of noise and the default options, pushed 900 instants at a time, with the output cleared after each push.
- **Right:** at most about 130 MB. README.md says that a packer holds an unfinished block's samples, which is under 128 MB here, "and about 2 MB more".
- **Seen:** about 198 MB. The process held 346 MB, of which 131 were there before the first push and 17 are a block's output. It was the same after 200 pushes and 1,000, so it's no leak. Pushes of 64 or 1,000 instants took about 140 MB.

### For the owner to decide
These follow the rules as they're written, but could hurt a user. Each has one frequency and the default options. "A/B" means samples that alternate, and "±A" means A/−A.

1. **Following README.md's advice on a cut file can erase good blocks.** Pack 100 blocks of ±100, and flip the lowest bit of byte 14. `open` fails with `:truncated(0)`, as for a torn write. "Cut the file there" then throws away 99 sound blocks. Should the advice warn of this, or should headers be checked?
2. **The quiet after a long burst of power reads at a false level.** Pack 1,536 instants of 510/490, then 10,240 of 21,000/19,000, then 1,536 of 510/490. The quiet just before the burst reads 500, but the 512 instants after it read 848, with nothing clipped. With a burst of 20,600/19,400 they read −115. A burst that has returned to two bits sets the quiet level. Is that wanted?
3. **Short bursts can keep a later, long one at two bits.** Pack a block of ±100, five blocks of 984 instants of ±100 and 40 of ±8,000, and then 512 of ±100 and 512 of ±2,500. Every block has two bits, and the last one's quiet reads 793/−792, at 63 times its power, with nothing clipped. Without the short bursts it has four bits, and its quiet reads 0. This is the false precursor that the quiet level was added to prevent.
4. **Appending to a torn file can give wrong samples with no failure.** Pack a block of ±100 and one of ±3,000, cut the bytes to 537, and append two blocks of ±100 numbered from 2,048. It opens, the burst's later samples read −2,005, and instants 2,048 to 3,071 are missing. README.md warns of this.
5. **A marked frequency's widened scale** is still NOTES.md's open question. After a block of ±100, 820 instants of ±100 and 204 of ±3,000 get a step of 1,501, and the quiet reads 751/−750. The ticket allows coarse samples, so I'd keep it.

The owner has already accepted these two, which can also hurt:
- **No checksum.** Pack two blocks of ±100, and zero the bytes from 400 on, as a power cut can. That part reads as a steady −149, with no failure.
- **A short burst keeps two bits.** Across a block's end it can be twice as long: in ±100, 204 instants of ±30,000 from instant 1,946 on read as 301 at most. They're counted as clipped.

## 2027-01-08, a second look, at 7fee1a7
I found no new bug. The code hasn't changed since the review above, so its bug and questions stand.

### What I tried
I looked where that review didn't, from an outside project that took the package by `stet add`.
- **Earlier versions,** built from b31fd57, 0799504, 3a7815f and 7d9ad8c, on 4,000 random recordings. Their files read as they did. Their readers give today's samples, also with marks, or refuse just as README.md says. With nothing marked, the bytes are b31fd57's, and so is the speed, to within the timings' noise.
- **A packer copied partway through a recording,** and then given other samples. Both matched tests/plain.stet.
- **Other builds.** Those checks also pass in a release, with `--dev`, `--min` and `--no-avx512`, and under valgrind, on 150 to 1,000 recordings each. The package's own `stet release` passes, and the demo and both benchmarks run.
- **500,000 recordings with runs of bytes overwritten.** Nothing crashed, and the bytes before each offset that `open` reported could be opened.
- **Times,** changing one thing at a time: blocks and pushes of 1 to 65,535 instants, slices, flushes, marks, a spectrum's shape, and a machine that's already busy. Nothing was slow.
- **Noise like a real receiver's:** faint, saturating, coarsely digitized and correlated, at up to 16,384 frequencies. That gave questions 1 and 3.

I didn't try arm64, Wasm or JavaScript builds, which I couldn't run here.

### For the owner to decide
These follow the rules as they're written, but could hurt a user, and NOTES.md doesn't list them. The options are the defaults.

1. **Without slices, one frequency's burst shows as a false rise at all the others.** Pack 5,120 instants of 256 frequencies, with Gaussian noise of deviation 100, except that frequency 0's is 3,000 from instant 2,304 up to 2,816. The depths are 2, 2, 4, 2, 2. Frequencies 1 to 255 have a steady power of 10,000, but their spectrum reads 8,926, 8,804, **10,015**, 8,794 and 8,844 in those blocks. Gaussian noise unpacks at 88% of its power from two bits, and all of it from four. So a narrow burst or an unmarked transmitter looks like a 14% burst across the band. With slices, every block is within 0.3%. README.md warns about estimated power only at the bursting frequency. Should it warn of this too?
2. **A dropout becomes the quiet level.** Pack one frequency: a block of 510/490, a block of zeros, 1,536 instants of 510/490, and 512 of 21,000/19,000. The 512 quiet instants before the burst read 0, with nothing clipped. With 510/490 in place of the zeros, they read 500. This is the earlier question 2 with another cause, as when a receiver fills lost packets with zeros. Should a silent block set the quiet level?
3. **Some steady noise takes four bits in most blocks, which nearly doubles the disk.** README.md says that steady noise stays at two bits, and that NOTES.md lists the signals that suit it badly. Are these two to be supported, or listed? Each is 100 blocks of 1,024 frequencies, with no burst.
   - An 8-bit receiver's samples in the upper byte: Gaussian noise of deviation 2, rounded and then multiplied by 256. 80 blocks have four bits, and 99 at deviation 1.5. At deviation 2 without the multiplying, none do.
   - Gaussian noise of deviation 500 whose neighboring instants are correlated, as in an oversampled or smoothed channel. With a correlation of 0.8, 85 blocks have four bits. With 0.7 it's 20, and with 0.5 none.
