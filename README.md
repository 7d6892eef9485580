# sunpack
A Stet package that reduces a solar radio receiver's 16-bit samples to two or four bits, and regroups them from one spectrum for each instant into one history for each frequency. Blocks with a sudden burst get four bits and wider scales. Readers can unpack any band and period, with its scales and clipping counts, or add it up as a dynamic spectrum.

Add it to your project with `stet add PATH/TO/THIS/FOLDER solar/sunpack`.

```stet
import solar/sunpack { Packer, Recording, Span }

fn main() {
  // 4,096 instants of 64 frequencies. All of an instant's samples are together.
  samples = List.filled_by(4096 * 64, at => i16(at * at % 199 - 99))

  var packer = Packer.new(64), bytes = List<u8>()
  packer.push(samples, edit bytes)  // Call this as samples arrive. Write `bytes` out and clear it.
  packer.flush(edit bytes)  // Without this, an unfinished last block is never stored.

  // Frequencies 10 and 11, for the instants from 1,000 up to 3,000.
  recording = Recording.open(bytes)
  for history in recording.unpack(Span { start: 10, end: 12 }, Span { start: 1000, end: 3000 }) {
    Console.print("{history.channel}: {history.samples.size} samples, {history.clipped} clipped")
    for stretch in history.stretches { Console.print("  {stretch.scale.thresholds()}") }
  }
}
```

For a demo that packs a burst and draws its spectrum: `stet build demo/main.stet -o tmp/demo && tmp/demo`.

## Writing
`push` takes any number of whole instants. `Packer.new(channels, Options { … })` has these options:

| Option | Default | Meaning |
|-|-|-|
| `block_instants` | 1,024 | The instants in a block, up to 65,535. With 256 or fewer, noise alone begins to exceed the default limit by chance |
| `clip_limit_percent` | 10 | A block is stored at four bits if two would clip more than this share of any one frequency's samples. Gaussian noise clips about 5%, but see Steady noise |
| `first_instant` | 0 | The first instant's number, for a recording that goes on from another |
| `slice_instants` | none | The slice length, from 1 to 65,535. If it's set, the true power is recorded, as under Dynamic spectra |
| `marked_channels` | empty | The frequencies that never put a block at four bits, as under Known interference |

A scale is 4 or 16 levels of equal width, and a sample outside them is *clipped* to the nearest one. Each frequency gets a new scale in each block:
- **At two bits,** the thresholds are at its mean and one standard deviation to each side. The deviation that's used is never above the frequency's *background*, which follows its signal but at most doubles with each block. So a burst clips.
- **At four bits,** a frequency that exceeded the limit gets a scale that holds all of its samples, with a level centered on its *quiet level*. The others get finer steps that reach three deviations.

A frequency's quiet level is its mean, rounded down, in the packer's latest earlier block where it didn't exceed the limit, whichever depth that block got. A block that a flush cut off at 32 instants or fewer doesn't count. A burst's step is (greatest sample − least + 1) / 15, rounded up, so it can reach 4,370, and its lowest level holds the least sample. However strong the burst, a sample that's less than half a step from the quiet level comes back as exactly that level.

**A sample that isn't clipped can still be half a step out,** so these limits remain:
- Noise that's much finer than a burst's step reads as flat.
- A burst in a packer's first block has no quiet level to go by. The block's own mean stands in, which the burst may have shifted, until that frequency has had a block within the limit.
- A two-bit scale has no level on the quiet, which reads about half a step to either side.

A block takes 19 bytes, and 6 more for each frequency, besides its codes and any measurements. Its layout is at the top of format.stet. There's no checksum, so a flipped bit can give wrong samples or times.

### Steady noise
With the default options, steady noise stays at two bits if it's Gaussian, its instants are independent, and its deviation is at least four of the receiver's own levels. Other noise can exceed the limit with no burst, and since one frequency is enough, **that can nearly double the disk that you need.** These two kinds do:

| Kind | Example | Blocks at four bits, in 20 of 1,024 frequencies | With a limit of 15% |
|-|-|-:|-:|
| Coarse levels, as from an 8-bit receiver | Gaussian noise of deviation 1.5, rounded and multiplied by 256 | 19 | 0 |
| Correlated instants, as in an oversampled or smoothed channel | Gaussian noise of deviation 500, with a correlation of 0.8 between neighboring instants | 18 | 0 |

**The remedy is a higher clipping limit,** as in `Options { clip_limit_percent: 15 }`. A burst that clips no more than that share of a block then keeps two bits too. Fainter or more correlated noise can need more, such as 20% for a deviation of 1 in the first example, or a correlation of 0.9 in the second. So pack some of your receiver's quiet, and count the depths in `recording.headers()`.

### Known interference
A transmitter that keys on and off looks like a burst. To save the disk that it would take, *mark* its frequencies, as in `Options { marked_channels: [31, 200] }`. Order and repeats don't matter, and a number that isn't one of the packer's frequencies is ignored.

A block's depth, and all that it stores for its unmarked frequencies, are as they'd be if the marked ones' samples were all 0. A marked frequency is stored and measured like any other, but its samples may come back coarsely:
- **At two bits,** its scale follows that block's samples alone, with no background, also in the first block. The thresholds are at its mean and one full deviation to each side.
- **The clipping limit still applies.** Such a scale can exceed it, as when a transmitter is on for a fifth of the block. The step is then widened to the least that holds every sample around the same middle, so nothing is clipped.
- **At four bits,** which only an unmarked frequency's burst brings, it gets the finer steps of any frequency without a burst: 3/8 of its two-bit step, rounded up.

The marks aren't stored and the layout is the same, so readers need no update. Each run of 32 frequencies that has a marked one takes an extra pass. One mark among 1,000 or more costs too little to measure, and marking all of them, or one of 8, packs up to 20% slower.

## Reading
`Recording.open` takes any whole blocks in order, even a single one. `unpack(band, period)` returns a `History` for each frequency:
- `samples` has one for each instant, in the receiver's units.
- `stretches` has the `period`, `scale` and `clipped` count of each block that the period touches. `scale.code_of(sample)` gives back the stored code.
- `clipped` is their total. **It counts whole blocks,** even where the period covers only part of one.

A burst's scale is never moved to fit in 16 bits, so a scale's `low` and `thresholds()` are `i32`s, and may lie beyond a sample's range. A code whose middle lies beyond it comes back as −32,768 or 32,767. Recordings from earlier versions read as they did and can be appended to, but an earlier version's reader refuses such a scale with `:bad_scale`.

A period that no block holds fails with `:missing(instant)`. For a file that's too large for memory, step through it with `read_header` and `block_size()`, and load just the blocks that you need.

### Cut and damaged files
When the bytes end inside a block, `open` looks for a *whole block* that begins at any later byte. That's a possible header and all the bytes that it describes, whatever its instants and frequencies.
- **If there's none,** the file was cut short, and it fails with `:truncated(offset)`. Cut the file there before you append to it, or the new bytes will be taken for the rest of the torn block.
- **If there is one,** it fails with `:bad_header(offset)`, at the same offset. Don't cut the file, since sound blocks may follow.

Either way, `bytes[..offset]` can still be opened. A header that can't follow the block before it fails first, with `:out_of_place(offset)`, and that's no cut either.

The bytes can't always tell damage from a cut, so these limits remain:
- Damage to the last whole block's header can still look like a cut.
- Codes that happen to spell a whole block make a cut look like damage.
- If you step through a large file by its headers, you don't get this check. A block that runs past the file's end may have a damaged header, and sound blocks after it.

## Dynamic spectra
Unpacked samples give a misleading picture of power, since a short burst is clipped, the quiet beside a strong one reads as flat, and steady noise reads higher at four bits than at two. So set `slice_instants`, and the packer measures the samples before it reduces them.

```stet
var packer = Packer.new(64, Options { slice_instants: 256 }), bytes = List<u8>()
packer.push(samples, edit bytes)
packer.flush(edit bytes)

// Rows of 4 frequencies, and columns of 512 instants.
recording = Recording.open(bytes)
spectrum = recording.spectrum(recording.band(), recording.period(), 4, 512)
for number in 0..spectrum.rows {
  for cell in spectrum.row(number) {
    Console.print(if cell is some(found) { "power {found.mean_square()}" } else { "no samples" })
  }
}
```

Each block is cut into slices from its first instant. The last may be shorter, and no slice spans two blocks. For each slice and frequency, the block stores a *measurement*: the sum, sum of squares, least and greatest of the original samples. Nothing else in the block changes, and it unpacks as it would have.

A header's `slice_instants` is none if its block isn't measured. All headers are the same size, and a recording may mix blocks with any slice lengths or none. An earlier version's reader refuses a measured block with `:bad_header`, so update readers before you turn measuring on.

`spectrum(band, period, row_channels, column_instants)` cuts rows from the band's start and columns from the period's, and the last of each may be smaller. An empty band has no rows, and an empty period no columns. A `Cell` has `count`, `sum`, `sum_of_squares`, `least`, `greatest`, `mean()`, `mean_square()` and `estimated`. The sums are exact `i128`s.
- **A slice counts, whole, in the column that holds its first instant.** One that begins outside the period doesn't count.
- An unmeasured block gives its unpacked samples, each in its own instant's column. `estimated` is how many of those a cell has.
- A cell with no samples is none. Gaps, and instants beyond the recording, are no failure.

A bad band or a backward period fails as in `unpack`. A row or column size under 1 fails with `:size_under_one`, and more than 16,777,216 cells, rows or columns with `:too_large`. An impossible measurement fails the spectra that count it with `:bad_measurement(offset)`, and never an unpacking. A damaged scale or clipping count fails only the spectra that estimate from it.

### Estimated power changes with depth
**Without slices, the estimated power at every frequency changes with a block's depth.** Gaussian noise reads at about 88% of its power from two bits, and about 100% from four. A burst at one frequency puts the whole block at four bits, so all the others rise by about 14% in that block: a steady 10,000 reads about 8,800, and then about 10,050. That looks like a broadband burst, and isn't one. Power that you work out from unpacked samples does the same.

Other signals change by other amounts, as does noise with a deviation of only a few units, so nothing is corrected. **Slices avoid it,** since a measurement doesn't depend on the depth. In a recording without them, check the `depth` in `recording.headers()` before you trust such a rise.

### Columns that line up with slices
A column has exactly its own instants if it begins and ends where slices do. For that:
1. Choose a slice length that divides `block_instants`, as 256 and 1,024 divide the default.
2. Make `column_instants` a multiple of the slice length.
3. Start and end the period a whole number of slices after a block's `first_instant`, or end it with the recording.

A flush partway through a slice shifts all later slices, and so can a new packer. Flush only after whole slices, or ask for a spectrum of each side. Columns that don't line up lose nothing between them, but their counts differ, a burst can show up to a slice early, and a column that's narrower than a slice may be empty.

### What it costs
A measurement takes 14 bytes, and a block takes nothing more. With the default blocks, on the machine that's described under Speed:

| Slice length | Bytes added for each frequency and block | Size at two bits | Size at four bits | Packing speed, for 1,000 to 16,384 frequencies | For 8 frequencies |
|-:|-:|-:|-:|-:|-:|
| 256 | 56 | +21% | +11% | −20% | −28% |
| 1,024 | 14 | +5% | +3% | −7% | −14% |

A slice that's a whole block is the quickest, since the packer has its sums already. bench/main.stet times both. A measuring packer also holds one block's measurements.

A spectrum's memory follows its cells, and is about 1 GB for the most that are allowed. It runs on one core. A million cells from a billion samples take 0.2 s with slices of 256, whose codes aren't decoded, and 0.8 s if they're estimated. Estimating is slowest in columns of one instant, at about 45 ns a sample.

## Speed
`push` shares a block's frequencies among up to four cores, and a large `unpack` uses several too. The results are the same on any number. Set `STET_CORES=1` to keep a program on one.

These are billions of samples a second, for 512 MB of samples, on a virtual Xeon with four CPUs and AVX-512, whose timings vary by about a fifth. With only AVX2, packing takes about half as long again. A block that ends up at four bits is begun at two first. To measure yours: `stet build bench/main.stet -o tmp/bench && tmp/bench`.

| Frequencies | Two bits | Four bits | Two bits, on one core | Unpacking whole blocks |
|-:|-:|-:|-:|-:|
| 8 | 2.2 | 1.1 | 2.0 | 15 |
| 1,000 | 6.2 | 4.0 | 2.8 | 11 |
| 4,096 | 8.4 | 5.2 | 3.1 | 12 |
| 16,384 | 9.3 | 5.9 | 3.1 | 13 |

A band of 64 frequencies over 20,000 instants unpacks at about 27, since it has far fewer lists to allocate. bench/day.stet times a day's work at an observatory, with bursts, two sizes of buffer and both kinds of read.

### Memory
A packer holds up to a block's samples, with the frequencies rounded up to a multiple of 32, and some working space. **With the default options and 65,536 frequencies, that's at most 145 MiB,** of which 128 are samples, whatever the sizes of the pushes, also if they vary. Your samples and the output aren't counted. Fewer frequencies need less working space, and other block lengths can need more: the same 128 MiB take about 165 in blocks of 64 or 65,535 instants.

## What's proved
**From end to end** (`round_trip` in proved.stet). After a packer's last flush, its output opens, and any band and period of it unpacks. That holds for any options, however the samples were pushed and flushed.
- Each sample comes back as the value of its code, which is within half a step unless it was clipped.
- Each clipping count is the true one for that frequency and block, and is within the limit.
- The same holds of any one block that's cut out and opened by itself (`read_alone`).
- If `slice_instants` is set, a spectrum is only refused for a bad request. Each cell has exactly the count, sums, least and greatest of its slices' original samples, and none estimated (`true_spectrum`).

**Writing.** model.stet is a plain version for proofs, which takes one sample at a time in exact arithmetic.
- `push` and `flush` add exactly the model's bytes, with its scales, codes, clipping counts and measurements. That covers the vector code, the sums that wrap, the floats and the sharing among cores. Splitting the samples differently among calls of `push` changes nothing.
- Measuring changes a block's first four bytes and adds to its end. Its depth, scales, codes and clipping counts are as they would have been, and so is all that later blocks depend on (`measuring_only_adds`).
- A block is at four bits if two would exceed the limit at some frequency, and otherwise at two. Such a frequency then clips nothing.
- At such a frequency, a sample that's less than half a step from the quiet level comes back as exactly that level (`quiet_stays_quiet`). That level may not be the true quiet: a long burst that has returned to two bits sets it, and the quiet just after that burst can read half a step out.
- A marked frequency's two-bit scale depends on that block's samples and the limit alone, and never exceeds the limit (`marked_never_bursts`).
- Every block's depth, and all that it stores for its unmarked frequencies, are as they'd be if the marked frequencies' samples were all 0 (`interference_is_ignored`).
- Each instant is stored once and in order, and earlier output is never changed.
- `push` only refuses part of an instant, or an instant numbered 2^62 or more. It then changes nothing.
- No scale's step is coarser than the one described under Writing, and a burst's scale is exactly as described there.
- A background rises to a block's deviation, but at most doubles. It falls to that deviation, plus a margin if the block has under 1,024 instants. A block that's flushed at 32 instants or fewer leaves it alone.

**Reading,** for any bytes at all. These rules say that a reader gets what the bytes hold, and not that it notices all damage. Which scales and counts are *impossible* is partly only tested.
- `Recording.open` accepts just those that are whole blocks, with possible headers and the same number of frequencies, in order and with no overlap.
- Neither it nor `read_header` accepts a block that holds an instant numbered 2^62 or more.
- If it fails with `:truncated(offset)`, the bytes before the offset open, and the rest are too few for a header or for the block that their header describes. No whole block begins at or after the offset.
- If it fails with `:bad_header(offset)`, the bytes before the offset open too. Either the header there is impossible, or the bytes end inside its block and a whole block begins later.
- `band()` is just the frequencies that can be unpacked, and `period()` runs from the first stored instant to the last.
- `unpack` fails just when the band or period is backward or not all there, or a scale or count that it needs is impossible. An instant that it reports missing is the period's first that no block holds.
- Otherwise it returns the samples, scales and counts that the blocks hold. Each block's share depends on that block's bytes alone.
- `spectrum` fails just when the band, period or sizes are bad, or a measurement that it counts or a scale or count that it estimates from is impossible. Otherwise each cell has the exact totals of the measurements and unpacked samples that belong in it, and is none just if there are none.
- A spectrum's cells add up to the same totals whatever their sizes, and so do the two sides of a band or period that's cut anywhere (`cuts_lose_nothing`).
- In any mix of blocks whose measurements are those of the original samples, a cell with nothing estimated has those samples' totals (`unestimated_is_true`).
- A code is how many of its scale's `thresholds()` the sample reaches, and the value of any sample's code has that same code.
- A scale that lies within the 16-bit range, as all of earlier versions' do, is read as it always was.
- A step of 0, a four-bit step over 4,370 and a two-bit scale that leaves that range are refused as impossible.

**No call can panic,** unless memory runs out or an argument breaks its type or a `require`, as 0 frequencies or a two-bit `value_of(4)` would. `push`, `flush`, `open`, `unpack` and `spectrum` always end.

The proofs assume that a parallel loop gives a plain loop's result, and that the compiler keeps the code's meaning. The lemmas are in proofs/, and `stet doc FILE --code` prints a file without its proofs.

## What's only tested
- **The rest of the formulas for scales,** such as that a scale is only moved off its middle when it wouldn't fit in 16 bits. The model uses the packer's own formulas, in gain.stet, so a slip there could choose four bits more or less often, and leave all of the above true. Whole recordings are compared byte for byte with tests/plain.stet, which shares no code with the package or the model.
- **That those formulas suit real signals:** steady, independent Gaussian noise stays at two bits, even after a flush, a burst gets four, and a signal that stays strong returns to two. Coarse or correlated noise may not stay at two, as under Steady noise, and NOTES.md lists other signals that the formulas suit badly.
- How estimated power changes with a block's depth.
- **The built code.** test/full_size.sh compares optimized builds' bytes, samples and spectra with tests/plain.stet, on several cores, with and without AVX-512, up to the longest block and 70,001 frequencies.
- **A packer's memory.** test/memory.sh measures the peak, for steady and drawn sizes of push.
- That a whole recording from an earlier version gives the same samples, also with new blocks appended.
- That a reader refuses the other impossible scales and counts, such as more clipped samples than the block has instants.
- **Which failure a reader reports,** such as `:truncated` for a file that was cut short, and the other failures' offsets.
- A cell's `mean()` and `mean_square()`, which are floats.
- What a recording's `headers()` returns.
