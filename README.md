# sunpack
A solar radio receiver produces more samples than its disks can hold. This Stet package reduces each 16-bit sample to two bits, or to four during a sudden burst, and regroups the samples by frequency. You can then unpack any band of frequencies over any period, or add it up as a dynamic spectrum, which is a grid of power by frequency and time.

## How it works
An *instant* is one tick of the receiver, at which it gives one sample for each frequency. The code calls a frequency a *channel*, and numbers them from 0. A packer stores the instants in *blocks*, usually of 1,024. Each block begins with a *header* that describes it, and can be read without any other.

In each block, each frequency gets a *scale*, which is 4 or 16 levels that are all one *step* wide. Only a sample's *code*, the number of its level, is stored, so it comes back within half a step. A sample that's outside all of the levels is *clipped*: it's stored as the nearest level, and counted.

A two-bit scale has thresholds at the frequency's mean and one standard deviation to each side. That deviation is never above the frequency's *background*, which follows its signal but at most doubles with each block, so a burst clips. If any frequency would clip more than the *clipping limit* allows, the whole block gets a *depth* of four bits in place of two. That frequency's scale then holds all of its samples, and the others get finer steps.

## Pack, unpack and get a spectrum
Add the package to your project with `stet add PATH/TO/THIS/FOLDER solar/sunpack`, and run this program.

```stet
import solar/sunpack { Options, Packer, Recording, Span }

// Every frequency swings by 100, but frequency 2 has a burst.
fn sample(instant: Int, channel: Int) -> i16 {
  strength = if channel == 2 and 1536 <= instant < 2048 { 3000 } else { 100 }
  i16(if instant % 2 == 0 { strength } else { -strength })
}

fn main() {
  // Pack 3,072 instants of 4 frequencies. All of an instant's samples are together.
  samples = List.filled_by(3072 * 4, at => sample(at / 4, at % 4))
  var packer = Packer.new(4, Options { slice_instants: 256 }), bytes = List<u8>()
  packer.push(samples, edit bytes)  // Call this as samples arrive. Write `bytes` out and clear it.
  packer.flush(edit bytes)  // Without this, an unfinished last block is never stored.
  Console.print("{2 * samples.size} bytes became {bytes.size}")

  // Unpack frequency 2, for the instants from 1,534 up to, but not including, 1,538.
  recording = Recording.open(bytes)
  for history in recording.unpack(Span { start: 2, end: 3 }, Span { start: 1534, end: 1538 }) {
    Console.print("frequency {history.channel}: {history.samples}, {history.clipped} clipped")
  }

  // Get the power in rows of 2 frequencies and columns of 512 instants.
  spectrum = recording.spectrum(recording.band(), recording.period(), 2, 512)
  for row in 0..spectrum.rows {
    Console.print("row {row}: {spectrum.row(row).filter_map(cell => cell?.mean_square())}")
  }
}
```

It prints this:

```text
24576 bytes became 4897
frequency 2: [0, 0, 2807, -2807], 0 clipped
row 0: [10000, 10000, 10000, 10000, 10000, 10000]
row 1: [10000, 10000, 10000, 4505000, 10000, 10000]
```

The unpacked samples are coarse, but the power is exact, because `slice_instants` was set. For a demo that draws a spectrum, run `stet build demo/main.stet -o tmp/demo && tmp/demo`.

### Packing
`push` takes any number of whole instants. It refuses part of an instant, or one that would be numbered 2^62 or more, and then changes nothing. A packer has these options:

| Option | Default | Meaning |
|-|-|-|
| `block_instants` | 1,024 | A block has this many instants, up to 65,535. With 256 or fewer, noise alone begins to exceed the default limit by chance. |
| `clip_limit_percent` | 10 | Two bits may clip this share of each frequency's samples. Gaussian noise clips about 5%. |
| `first_instant` | 0 | This numbers the first instant, so that one recording can go on from another. |
| `slice_instants` | none | If it's set, from 1 to 65,535, the true power is recorded for *slices* of this many instants. |
| `marked_channels` | empty | These *marked* frequencies have known interference, and never put a block at four bits. |

Besides its codes, a block takes 19 bytes, 6 more for each frequency, and 14 for each slice of each frequency. Slices of 256 add 21% to a default two-bit block, and slices of 1,024 add 5%. The layout is at the top of format.stet.

### Unpacking
`Recording.open` takes any whole blocks that have the same number of frequencies, in order and with no overlap. `unpack(band, period)` returns a `History` for each frequency. Its `samples` are in the receiver's units, and its `stretches` give the `period`, `scale` and `clipped` count of each block that the period touches. **Clipping counts are for whole blocks,** even where the period covers only part of one.

A scale's `code_of(sample)` gives back the stored code. Its `low` and `thresholds()` are `i32`s, since a burst's may lie beyond 16 bits. A code whose middle lies out there comes back as −32,768 or 32,767.

`unpack` fails if the band or period is backward or not all there, and `:missing(instant)` names the first instant that no block holds. If a file is too large for memory, step through it with `read_header` and `block_size()`, and load just the blocks that you need.

### Spectra
With `slice_instants` set, each block is cut into slices from its first instant, and its last one may be shorter. For each slice and frequency, the block stores a *measurement*, which is the sum, sum of squares, least and greatest of the original samples. A recording may mix blocks with any slice lengths or none.

`spectrum(band, period, row_channels, column_instants)` cuts rows from the band's start and columns from the period's, and the last of each may be smaller. A `Cell` has `count`, `sum`, `sum_of_squares`, `least`, `greatest`, `mean()` and `mean_square()`, which is the power. A block with no measurements gives its unpacked samples, and `estimated` says how many of those a cell has. A cell with no samples is none, so gaps and instants beyond the recording are no failure.

A bad band or a backward period fails as in `unpack`. A row or column size under 1 fails with `:size_under_one`, and more than 16,777,216 cells, rows or columns with `:too_large`.

## Limits and warnings

### Estimated power can mislead
**Without slices, the power at every frequency changes with a block's depth,** in a spectrum and in unpacked samples. Gaussian noise reads at about 88% of its power from two bits, and about 100% from four. So a burst at one frequency makes all the others rise by about 14% in that block, which looks like a broadband burst and isn't one. Other signals and very faint noise change by other amounts, so nothing is corrected. A burst that's too short to exceed the limit is also clipped, and loses most of its power.

**Set `slice_instants` to avoid this.** In a recording without slices, check the `depth` in `recording.headers()` before you trust such a rise.

### Columns should line up with slices
**A slice counts, whole, in the column that holds its first instant,** and not at all if it begins outside the period. If columns don't line up with slices, their counts differ, a burst can show up to a slice early, and a narrow column may be empty. To line them up:
1. Choose a slice length that divides `block_instants`, and make `column_instants` a multiple of it.
2. Start and end the period a whole number of slices after a block's `first_instant`, or end it with the recording.
3. Flush or start a new packer only after whole slices, or else ask for a spectrum of each side.

### The quiet beside a burst is coarse
A burst's step can reach 4,370, so much finer noise reads as flat. It reads as the frequency's *quiet level*, which is its mean in the latest earlier block where it didn't exceed the limit. That may not be the true quiet, which can then read half a step out. A silent block sets the level, and so does a long burst that has returned to two bits. Until a frequency has had a block within the limit, as in a packer's first block, the block's own mean stands in, which the burst may have shifted. A two-bit scale has no level on the quiet, which reads about half a step to either side. Slices record the true mean and power in all of these cases.

### Steady noise can take four bits
With the default options, steady noise stays at two bits if it's Gaussian, its instants are independent, and its deviation is at least four of the receiver's own levels. Other noise can exceed the limit with no burst, and since one frequency is enough, **that can nearly double the disk that you need.** These two kinds put most blocks of 1,024 frequencies at four bits:
- The levels are coarse, as when an 8-bit receiver's noise of deviation 1.5 is multiplied by 256.
- Neighboring instants are correlated, as by 0.8 in an oversampled or smoothed signal.

**The remedy is a higher clipping limit.** Both stay at two bits with `Options { clip_limit_percent: 15 }`, but so does a burst that clips no more than that. A deviation of 1 or a correlation of 0.9 needs 20%. So pack some of your receiver's quiet, and count the depths in `recording.headers()`. NOTES.md lists other signals that the scales suit badly.

### Interference looks like a burst
A transmitter that keys on and off puts blocks at four bits. To save that disk, mark its frequencies, as in `Options { marked_channels: [31, 200] }`. Order and repeats don't matter, and a number that isn't one of the packer's frequencies is ignored. A marked frequency is still measured and kept within the clipping limit, but its scale stretches to fit each block, so its samples may come back coarsely.

### Cut and damaged files
**There's no checksum,** so a flipped bit can give wrong samples or times with no failure. Keep your own if that matters. An impossible scale or clipping count fails only the reads that decode with it, with `:bad_scale(offset)`. An impossible measurement fails only the spectra that count it, with `:bad_measurement(offset)`.

When `open` fails, the bytes before the offset can still be opened. What to do next depends on the failure:
- `:truncated(offset)` means that the bytes end inside a block, and no whole block begins later. **Cut the file there before you append to it,** or the new bytes will be taken for the rest of the torn block.
- `:bad_header(offset)` means that a header is impossible, or that the bytes end inside its block although a whole block begins later. **Don't cut the file,** since sound blocks may follow.
- `:out_of_place(offset)` means that a block can't follow the one before it. That's no cut either.

The bytes can't always tell damage from a cut. Damage to the last whole block's header can look like a cut, and codes that happen to spell a whole block make a cut look like damage. If you step through a file by its headers, you don't get this check, so a block that runs past the end may have a damaged header and sound blocks after it.

### Earlier versions
Recordings from earlier versions read as they did, and can be appended to. But **update readers before packers.** An earlier reader refuses a measured block with `:bad_header`, and a burst's scale that lies beyond 16 bits with `:bad_scale`. Marking frequencies needs no update.

### Memory
A packer holds up to a block's samples, with the frequencies rounded up to a multiple of 32, and some working space. **With the default options and 65,536 frequencies, that's at most 145 MiB,** whatever the sizes of the pushes. Your samples and the output aren't counted. Fewer frequencies need less, and other block lengths can need more: the same 128 MiB of samples take about 165 in blocks of 64 or 65,535 instants. With slices, a packer also holds one block's measurements.

A spectrum's memory follows its cells, and is about 1 GB for the most that are allowed.

## Speed
`push` uses up to four cores, and a large `unpack` uses several too. The results are the same on any number, and `STET_CORES=1` keeps a program on one.

These are billions of samples a second, on a virtual Xeon with four CPUs and AVX-512, whose timings vary by about a fifth. To time your own machine, run `stet build bench/main.stet -o tmp/bench && tmp/bench`, or bench/day.stet for a day's work at an observatory.

| Frequencies | Two bits | Four bits | Two bits, on one core | Unpacking whole blocks |
|-:|-:|-:|-:|-:|
| 8 | 2.2 | 1.1 | 2.0 | 15 |
| 1,000 | 6.2 | 4.0 | 2.8 | 11 |
| 4,096 | 8.4 | 5.2 | 3.1 | 12 |
| 16,384 | 9.3 | 5.9 | 3.1 | 13 |

With only AVX2, packing takes about half as long again. Slices of 256 slow it by 20 to 28%, and slices of 1,024 by 7 to 14%. One mark among 1,000 frequencies costs too little to measure, and marking all of them, or one of 8, costs up to 20%.

A spectrum runs on one core. A million cells from a billion samples take 0.2 s with slices of 256, and 0.8 s if they're estimated. Estimating is slowest in columns of one instant, at about 45 ns a sample.

## What's proved
These hold for any options, however the samples are pushed and flushed:
- **What you pack, you can read.** After the last flush, any band and period of it unpacks, and so does any one block by itself. Each sample is within half a step unless it was clipped, and each clipping count is true and within the limit.
- **The fast code writes exactly the bytes of a plain version,** model.stet. A block gets four bits just when two would exceed the limit.
- **A burst that exceeds the limit isn't clipped,** and a sample beside it that's less than half a step from the quiet level comes back as exactly that level.
- **Measured power is true.** A cell with nothing estimated has exactly the totals of its slices' original samples, and cutting a spectrum differently never loses a sample or counts one twice. Measuring changes no depth, scale, code or clipping count.
- **Marked frequencies disturb nothing else.** The depths and the other frequencies are stored as if the marked ones were silent.

These hold for any bytes at all:
- **A reader gives what the bytes hold.** It fails just when the request is bad, or when something that it needs is missing, out of place or impossible. That doesn't mean that it notices all damage.
- **Cutting a file where `:truncated` says loses no whole block.** The bytes before that offset open, as do those before a `:bad_header`'s.

**No call can panic,** unless memory runs out or an argument breaks its type or a `require`, as 0 frequencies would. `push`, `flush`, `open`, `unpack` and `spectrum` always end.

The proofs assume that a parallel loop gives a plain loop's result, and that the compiler keeps the code's meaning. To read them, start at proved.stet. To read the code without them, use `stet doc FILE --code`.

## What's only tested
- The formulas that choose scales are only partly proved, since model.stet shares them with the packer. Tests compare whole recordings with tests/plain.stet, which shares no code with either.
- Only tests show that those formulas suit real signals, so that steady noise keeps two bits and a burst gets four, and how estimated power changes with depth.
- test/full_size.sh checks the optimized builds, with and without AVX-512, and test/memory.sh checks a packer's memory.
- Which scales and counts are impossible, and which failure a reader reports, are partly only tested. The offsets in `:out_of_place`, `:bad_scale` and `:bad_measurement` are only tested.
- Reading and appending to a whole recording from an earlier version is only tested, as are a cell's `mean()` and `mean_square()`, and a recording's `headers()`.
